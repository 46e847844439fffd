// How a test opens the page and works it. Its tab's GPU is slow, so that only draws when the test
// is about to look.
import shading { Vec2, vec2 }
import test_tabs { BrowserTab, css, open_blank_tab, wait }
import ../drawing/lens { Lens }
import ../page/keeping
import ../pictures/album { Paintings }
import ./fixtures { dot_a, dot_b, dot_c, work_with }

// ## Opening the page

pub fn open_page(
  width: Int = 1100,
  height: Int = 600,
  has_touch_screen: Bool = false,
) -> BrowserTab {
  tab = open_blank_tab()
  if has_touch_screen { tab.add_touch_screen() }
  tab.add_gpu()
  tab.resize(width, height)
  tab.set_frame_rate(10)
  tab.visit("/")
  tab.set_gpu_drawing(false)
  tab
}

// The page has a second in which to save.
pub fn reload(tab: BrowserTab) {
  wait(1s)
  while_drawing(tab, () => tab.reload())
}

pub fn open_strip(paintings: Paintings) -> BrowserTab {
  tab = open_page()
  tab.store_file(keeping.file_name, work_with(paintings).encode())
  reload(tab)
  tab
}

pub fn open_three_dots() -> BrowserTab { open_strip([some(dot_a), some(dot_b), some(dot_c)]) }

// The ink is paused as it sets out, so that only the grooves change Still to travel.
pub fn open_paused(width: Int = 1100, height: Int = 600) -> BrowserTab {
  tab = open_page(width, height)
  tab.click("Pause")
  tab.click("Turn back")
  wait(200ms)
  tab
}

// The second picture is one broad stroke, and is on the easel.
pub fn open_painting() -> BrowserTab {
  tab = open_page()
  tab.click("Paint second")
  tab.click("Clear")
  tab.type("Size", "60")
  drag(tab, vec2(750, 400), vec2(750, 800))
  tab
}

// ## Letting the GPU draw

pub fn redraw(tab: BrowserTab) {
  tab.set_gpu_drawing(true)
  wait(100ms)
  tab.set_gpu_drawing(false)
}

// A picture is only drawn afresh in the frame in which it changes, so the GPU can't skip these.
pub fn while_drawing(tab: BrowserTab, steps: fn()) {
  tab.set_gpu_drawing(true)
  steps()
  wait(200ms)
  tab.set_gpu_drawing(false)
}

// ## The pointer

// Where a place on a lying sheet is in the canvas.
pub fn on_canvas(tab: BrowserTab, at: Vec2) -> (F64, F64) {
  box = tab.bounding_box(css("#sheet"))
  fitted = Lens(vec2(1500, 1000), vec2(F32(box.width), F32(box.height)))
  point = (at - fitted.camera.top_left) / fitted.pixel
  (F64(point.x), F64(point.y))
}

// Where a place on an upright sheet is in the canvas, if the sheet and its margin just fit that.
pub fn on_phone(tab: BrowserTab, at: Vec2) -> (F64, F64) {
  box = tab.bounding_box(css("#sheet"))
  scale = min(box.width / 1044.0, box.height / 1544.0)
  (box.width / 2.0 + F64(at.x - 500) * scale, box.height / 2.0 + F64(at.y - 750) * scale)
}

pub fn point_at(tab: BrowserTab, at: Vec2) {
  (x, y) = on_canvas(tab, at)
  tab.point_at(css("#sheet"), x, y)
}

// The pointer is still down afterward, and there has been no frame since it moved.
pub fn begin_drag(tab: BrowserTab, from: Vec2, to: Vec2) {
  point_at(tab, from)
  tab.pointer_down()
  point_at(tab, to)
}

pub fn drag(tab: BrowserTab, from: Vec2, to: Vec2) {
  point_at(tab, from)
  tab.pointer_down()
  wait(100ms)
  point_at(tab, to)
  wait(100ms)
  tab.pointer_up()
}
