// The brush, the eraser and the other tools of the easel.
import shading { Vec2, vec2 }
import test_tabs { becomes_true, wait }
import ../paper/road
import ../pictures/picture { Dab }
import ../testing/driving { drag, open_page, point_at, redraw }
import ../testing/fixtures { boat_hull, koi_patch, work_with }
import ../testing/looking {
  color_in_thumbnail, color_on_sheet, colors_along, is_black, is_indigo, is_ink, is_red, lightness,
}
import ../testing/reading { kept_work, tally }

with test_tabs

const middle: Vec2 = vec2(750, 500)

test "a stroke shows as wet paint, dries into grains, and is where the ink goes when it's sent" {
  set_time_limit(15m)
  tab = open_page()
  tab.click("Paint second")
  tab.click("Clear")
  wait(1s)
  expect tab.is_visible(
    "Paint anything. If you don't, the ink will lie evenly over the whole sheet."
  )

  tab.type("Size", "60")
  tab.set_gpu_drawing(true)
  drag(tab, vec2(750, 400), vec2(750, 800))
  redraw(tab)
  expect is_indigo(color_on_sheet(tab, vec2(790, 790)))
    and not is_ink(color_on_sheet(tab, vec2(830, 790)))
  expect is_indigo(color_in_thumbnail(tab, 1, middle))
    and not is_indigo(color_in_thumbnail(tab, 0, middle))

  wait(2s)
  redraw(tab)
  expect is_indigo(color_on_sheet(tab, vec2(790, 790)))
  expect tab.is_visible("However much you paint, the picture gets the same 100,000 grains.")

  tab.click("Send the ink")
  wait(1s)
  redraw(tab)
  expect is_red(color_on_sheet(tab, koi_patch)) and not is_ink(color_on_sheet(tab, vec2(790, 790)))

  tab.click("Hurry")
  wait(1s)
  expect becomes_true(30s, () => tally(tab).settled == 100_000)
  wait(1s)
  redraw(tab)
  expect is_indigo(color_on_sheet(tab, vec2(790, 790)))
    and not is_ink(color_on_sheet(tab, koi_patch))
}

test "the eraser takes ink off a picture, and Undo puts it back" {
  set_time_limit(15m)
  tab = open_page()
  tab.click("Paint first")
  wait(100ms)
  expect tab.is_disabled("Undo")

  tab.click("Erase")
  drag(tab, koi_patch - vec2(30, 0), koi_patch + vec2(30, 0))
  wait(2s)
  point_at(tab, vec2(0, 0))
  redraw(tab)
  expect not is_ink(color_on_sheet(tab, koi_patch))

  // The brush is a ring of its own size, here on bare paper.
  ring = colors_along(tab, road.straight(vec2(10, 0), vec2(22, 0)))
  expect ring.any(color => lightness(color) < 190)

  tab.click("Undo")
  wait(2s)
  redraw(tab)
  expect is_red(color_on_sheet(tab, koi_patch)) and tab.is_disabled("Undo")
}

test "Gallery brings the next picture, and the brush has the ink and the tone that were chosen" {
  set_time_limit(15m)
  tab = open_page()
  tab.click("Paint first")
  tab.click("Vermilion")
  tab.type("Size", "60")
  tab.set_gpu_drawing(true)
  tab.click("Gallery")
  drag(tab, vec2(1300, 200), vec2(1300, 400))
  tab.type("Tone", "1")
  drag(tab, vec2(1300, 600), vec2(1300, 800))
  redraw(tab)
  expect is_black(color_on_sheet(tab, boat_hull))
  (thick, thin) = (color_on_sheet(tab, vec2(1290, 300)), color_on_sheet(tab, vec2(1290, 700)))
  expect is_red(thick) and thin.r > thin.g + 20 and lightness(thin) > lightness(thick) + 40
}

test "Clear is no step of Undo on a picture that's bare, but is after a dab of the eraser" {
  set_time_limit(15m)
  tab = open_page(1280, 760)
  for button in ["Paint second", "Add", "Copy", "Clear"] { tab.click(button) }
  wait(200ms)
  expect tab.is_disabled("Undo")

  tab.click("Erase")
  drag(tab, middle, middle)
  for button in ["Clear", "Clear", "Undo"] { tab.click(button) }
  wait(1s)
  expect kept_work(tab)?.paintings is some([none, none, some([]), some([dab])])
    and dab.tone == 0
    and is_dot_at(dab, middle)
  expect not tab.is_disabled("Undo")

  tab.click("Undo")
  wait(1s)
  expect kept_work(tab) == work_with([none, none, some([]), some([])]) and tab.is_disabled("Undo")
}

// One of the canvas's pixels is under two of the sheet's units.
fn is_dot_at(dab: Dab, at: Vec2) -> Bool { dab.from == dab.to and (dab.from - at).length() < 2 }

test "the brush and the switches outlast sending the ink, apart from Pause" {
  set_time_limit(15m)
  tab = open_page(1280, 760)
  switches: List<Text> = ["Hurry", "Prices", "Pause", "Draw"]
  for button in switches + ["Paint first", "Moss"] { tab.click(button) }
  tab.type("Size", "60")
  tab.type("Tone", "4")
  tab.click("Send the ink")
  expect switches.filter_map(button => tab.attribute(button, "aria-pressed"))
    == ["true", "true", "false", "true"]

  tab.click("Paint second")
  tab.click("Clear")
  drag(tab, middle, middle)
  wait(1s)
  expect kept_work(tab)?.paintings is some([none, some([dab])])
    and (dab.ink, dab.radius, dab.tone) == (:moss, 60, 4)
    and is_dot_at(dab, middle)
}
