// Phones, and windows of other shapes.
import shading { Vec2, vec2 }
import test_tabs { BrowserTab, css, wait }
import ../testing/driving { on_phone, open_page, open_paused, redraw }
import ../testing/fixtures { after_command, grains_short, meters_planned }
import ../testing/looking { is_in_view, is_red }
import ../testing/reading { caption, tally_rows }
import ../world { World }

with test_tabs

test "on a phone, the sheet stands upright above the controls" {
  set_time_limit(15m)
  tab = open_page(390, 800)
  wait(300ms)
  redraw(tab)
  box = tab.bounding_box(css("#sheet"))
  expect box.height > 500.0 and box.y + box.height <= tab.bounding_box(css("aside")).y
  expect not tab.overflows_horizontally(css("aside"))

  // The koi is in the top half, and its patch is where it would be on an upright sheet.
  scale = box.height / 1544.0
  expect is_red(tab.color_at(css("#sheet"), box.width / 2.0 - 90.0 * scale, (22.0 + 260.0) * scale))
}

test "an upright phone shows how many grains have settled, and how far the rest have to go" {
  set_time_limit(15m)
  tab = open_page(390, 800)
  wait(300ms)
  expect tally_rows(tab) == ["Settled: 100,000", "Still to travel: 0 m"]

  tab.click("Pause")
  tab.click("Turn back")
  wait(200ms)
  meters = meters_planned(after_command(World(:portrait, 1), :turn_back))
  expect tally_rows(tab) == ["Settled: 0", "Still to travel: {meters.with_commas()} m"]
}

test "in a window of any shape, the two main figures and every control are in view" {
  set_time_limit(15m)
  tab = open_page(390, 800)
  wait(6s)  // The figures are at their longest in mid-journey.
  tab.click("Pause")
  for (width, height) in [(390, 800), (360, 640), (800, 1100), (700, 700), (1280, 760)] {
    tab.resize(width, height)
    wait(100ms)
    for label in ["Settled", "Still to travel"] { expect tab.is_visible(label) }
    expect is_in_view(tab, "button, .tally dt, .tally dd", width, height)
  }
}

fn slide(tab: BrowserTab, finger: Int, from: Vec2, to: Vec2) {
  (start, end) = (on_phone(tab, from), on_phone(tab, to))
  tab.finger_down(css("#sheet"), start.0, start.1, finger: finger)
  tab.finger_move(css("#sheet"), end.0, end.1, finger: finger)
  wait(200ms)
}

test "on a phone, a finger cuts and draws where it is, while a second or an interrupted one doesn't" {
  set_time_limit(15m)
  tab = open_paused(390, 800)
  slide(tab, 1, vec2(-15, 100), vec2(-15, 200))
  slide(tab, 2, vec2(-15, 1190), vec2(1015, 1190))
  tab.finger_up(finger: 2)
  tab.finger_up(finger: 1)
  wait(200ms)
  expect caption(tab) == "Drag across the grooves to cut them, and the ink will find another way."

  twin = after_command(
    after_command(World(:portrait, 1), :turn_back),
    :cut(vec2(-15, 1190), vec2(1015, 1190)),
  )
  stranded = grains_short(twin)
  warning = "The cuts have stranded {stranded.with_commas()} grains. Draw a groove to free the ink."
  slide(tab, 1, vec2(-15, 1190), vec2(1015, 1190))
  tab.finger_up()
  wait(200ms)
  expect caption(tab) == warning

  tab.click("Draw")
  slide(tab, 1, vec2(500, 1000), vec2(500, 1400))
  tab.cancel_touch()
  wait(200ms)
  expect caption(tab) == warning

  slide(tab, 1, vec2(500, 1000), vec2(500, 1400))
  tab.finger_up()
  wait(200ms)
  expect caption(tab)
    == "Drag from any well to another for a short cut, or along a groove to widen it."
}
