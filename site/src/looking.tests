// Helpers for the tests that look at the page through a tab with a GPU. That GPU is slow, so it
// only draws when a test is about to look.
import shading { Vec2, vec2 }
import test_tabs { BrowserTab, TestColor, css, open_blank_tab, wait }
import ./drawing/lens { Lens }
import ./paper/road { Road }

pub fn open_page(width: Int = 1100, height: Int = 600) -> BrowserTab {
  tab = open_blank_tab()
  tab.add_gpu()
  tab.resize(width, height)
  tab.set_frame_rate(10)
  tab.visit("/")
  tab.set_gpu_drawing(false)
  tab
}

pub fn redraw(tab: BrowserTab) {
  tab.set_gpu_drawing(true)
  wait(100ms)
  tab.set_gpu_drawing(false)
}

// Where a place on a landscape sheet is in the canvas.
pub fn on_canvas(tab: BrowserTab, at: Vec2) -> (F64, F64) {
  box = tab.bounding_box(css("#sheet"))
  fitted = Lens(vec2(1500, 1000), vec2(F32(box.width), F32(box.height)))
  point = (at - fitted.camera.top_left) / fitted.pixel
  (F64(point.x), F64(point.y))
}

pub fn point_at(tab: BrowserTab, at: Vec2) {
  (x, y) = on_canvas(tab, at)
  tab.point_at(css("#sheet"), x, y)
}

pub fn drag(tab: BrowserTab, from: Vec2, to: Vec2) {
  point_at(tab, from)
  tab.pointer_down()
  wait(100ms)
  point_at(tab, to)
  wait(100ms)
  tab.pointer_up()
}

// Whether all that shows of these elements is inside a window of this size.
pub fn is_in_view(tab: BrowserTab, selector: Str, width: Int, height: Int) -> Bool {
  tab.bounding_boxes(css(selector)).all(
    box => min(box.x, box.y) >= 0.0
      and box.x + box.width <= F64(width)
      and box.y + box.height <= F64(height)
  )
}

// The colors at even steps along a road, away from its wells.
pub fn colors_along(tab: BrowserTab, line: Road) -> List<TestColor> {
  List.filled_by(12, step => color_on_sheet(tab, line.point(0.3 + F32(step) / 30)))
}

pub fn color_on_sheet(tab: BrowserTab, at: Vec2) -> TestColor {
  (x, y) = on_canvas(tab, at)
  tab.color_at(css("#sheet"), x, y)
}

pub fn lightness(color: TestColor) -> Int { (color.r + color.g + color.b) / 3 }

pub fn is_paper(color: TestColor) -> Bool {
  lightness(color) > 228 and 10 <= color.r - color.b < 32
}

pub fn is_ink(color: TestColor) -> Bool { min(color.r, color.b) < 125 }

pub fn is_red(color: TestColor) -> Bool { color.r > color.g + 60 and color.r > color.b + 70 }

// It's browner than vermilion, and has less green than ochre.
pub fn is_rust(color: TestColor) -> Bool {
  150 < color.r < 200 and 40 < color.r - color.g < 85 and 15 < color.g - color.b < 50
}

pub fn is_black(color: TestColor) -> Bool { max(color.r, color.b) < 120 }

pub fn is_wash(color: TestColor) -> Bool {
  170 < lightness(color) < 222 and (color.r - color.b).abs() < 14
}

pub fn is_blue(color: TestColor) -> Bool { color.b > color.r + 8 }

pub fn is_indigo(color: TestColor) -> Bool { color.b > color.r + 50 and color.r < 130 }
