// How a test looks at what the page has drawn, and at where things are.
import shading { Vec2, vec2 }
import test_tabs { BrowserTab, TestColor, css, wait }
import ../paper/road { Road }
import ../pictures/strip { Place, ordinals }
import ./driving { on_canvas, redraw }
import ./fixtures { on_a, on_b, on_c }

// Whether all that shows of these elements is inside a window of this size.
pub fn is_in_view(tab: BrowserTab, selector: Str, width: Int, height: Int) -> Bool {
  tab.bounding_boxes(css(selector)).all(
    box => min(box.x, box.y) >= 0.0
      and box.x + box.width <= F64(width)
      and box.y + box.height <= F64(height)
  )
}

// The colors at even steps along a road, away from its wells.
pub fn colors_along(tab: BrowserTab, line: Road) -> List<TestColor> {
  List.filled_by(12, step => color_on_sheet(tab, line.point(0.3 + F32(step) / 30)))
}

pub fn color_on_sheet(tab: BrowserTab, at: Vec2) -> TestColor {
  (x, y) = on_canvas(tab, at)
  tab.color_at(css("#sheet"), x, y)
}

// Whether the stroke of `open_painting` shows, once any paint has dried.
pub fn shows_painting(tab: BrowserTab) -> Bool {
  wait(1500ms)
  redraw(tab)
  is_indigo(color_on_sheet(tab, vec2(790, 600)))
}

// ## Thumbnails

pub fn color_in_thumbnail(tab: BrowserTab, place: Place, at: Vec2) -> TestColor {
  canvas = css("#picture-{ordinals[place]}")
  box = tab.bounding_box(canvas)
  tab.color_at(canvas, box.width * F64(at.x / 1500), box.height * F64(at.y / 1000))
}

// These are three of the dots, and a stroke that some tests add.
pub const landmarks: List<(Text, Vec2)> = [
  ("A", on_a),
  ("B", on_b),
  ("C", on_c),
  ("+", vec2(750, 450)),
]

// The landmarks that each thumbnail shows, in order.
pub fn thumbnails_of(tab: BrowserTab) -> List<Text> {
  List.filled_by(
    tab.count(css(".pictures canvas")),
    place => landmarks
      .filter(((_, at)) => lightness(color_in_thumbnail(tab, place, at)) < 180)
      .map(((name, _)) => copy name)
      .join(""),
  )
}

// ## Colors

pub fn lightness(color: TestColor) -> Int { (color.r + color.g + color.b) / 3 }

pub fn is_paper(color: TestColor) -> Bool {
  lightness(color) > 228 and 10 <= color.r - color.b < 32
}

pub fn is_ink(color: TestColor) -> Bool { min(color.r, color.b) < 125 }

pub fn is_red(color: TestColor) -> Bool { color.r > color.g + 60 and color.r > color.b + 70 }

// It's browner than vermilion, and has less green than ochre.
pub fn is_rust(color: TestColor) -> Bool {
  150 < color.r < 200 and 40 < color.r - color.g < 85 and 15 < color.g - color.b < 50
}

pub fn is_black(color: TestColor) -> Bool { max(color.r, color.b) < 120 }

pub fn is_wash(color: TestColor) -> Bool {
  170 < lightness(color) < 222 and (color.r - color.b).abs() < 14
}

pub fn is_blue(color: TestColor) -> Bool { color.b > color.r + 8 }

pub fn is_indigo(color: TestColor) -> Bool { color.b > color.r + 50 and color.r < 130 }
