// The steps under "Try it" in README.md, with what it says that they show. The page's other
// tests are in page_tests/.
import shading { vec2 }
import test_tabs { becomes_true, wait }
import ./testing/driving { drag, open_page, point_at, redraw, reload }
import ./testing/fixtures { busiest_road, koi_patch }
import ./testing/looking { color_in_thumbnail, color_on_sheet, is_indigo, is_ink, is_red, is_rust }
import ./testing/reading { at_rest, kept_work, tally }

with test_tabs

test "a newcomer paints two pictures, sends the ink and cuts a groove" {
  set_time_limit(15m)
  (on_first, on_second) = (vec2(300, 500), vec2(1200, 500))
  tab = open_page(1280, 760)
  wait(300ms)
  redraw(tab)
  expect is_red(color_on_sheet(tab, koi_patch))

  for button in ["Paint first", "Clear"] { tab.click(button) }
  drag(tab, vec2(300, 200), vec2(300, 800))
  for button in ["Paint second", "Clear", "Vermilion"] { tab.click(button) }
  drag(tab, vec2(1200, 200), vec2(1200, 800))
  tab.click("Send the ink")
  wait(1s)
  redraw(tab)
  expect tally(tab) == at_rest and is_indigo(color_on_sheet(tab, on_first))

  wait(2s)
  at_start = tally(tab).meters_to_go
  wait(2s)
  tab.click("Pause")
  wait(200ms)
  uncut = tally(tab).meters_to_go
  expect 0 < uncut < at_start

  var twin = World.reopen(kept_work(tab) else panic("the pictures were saved"), 1)
  twin.pass_time(5.0)
  on_groove = busiest_road(twin, 700, 800).point(0.5)
  drag(tab, on_groove, on_groove)
  point_at(tab, vec2(0, 0))
  wait(200ms)
  redraw(tab)
  expect is_rust(color_on_sheet(tab, on_groove)) and tally(tab).meters_to_go > uncut

  tab.click("Pause")
  expect becomes_true(60s, () => tally(tab).settled == 100_000)
  wait(1s)
  redraw(tab)
  expect is_red(color_on_sheet(tab, on_second)) and not is_ink(color_on_sheet(tab, on_first))

  reload(tab)
  expect is_indigo(color_on_sheet(tab, on_first)) and is_rust(color_on_sheet(tab, on_groove))
  expect is_red(color_in_thumbnail(tab, 1, on_second))
}
