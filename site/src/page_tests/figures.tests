// The tally and the caption.
import shading { vec2 }
import test_tabs { becomes_true, wait }
import ../testing/driving { drag, open_page, open_paused, point_at, redraw }
import ../testing/fixtures {
  after_command, grains_short, koi_patch, meters_planned, plum_trunk, twin_after,
}
import ../testing/looking { color_on_sheet, is_ink, is_red }
import ../testing/reading { caption, tally, tally_rows }

with test_tabs

test "Still to travel is the plan's cost, which a cut changes even while the ink is paused" {
  set_time_limit(15m)
  tab = open_paused()
  twin = after_command(twin_after(0.0), :turn_back)
  expect tally(tab).waiting == 100_000 and tally(tab).meters_to_go == meters_planned(twin)

  drag(tab, vec2(700, -15), vec2(700, 700))
  wait(200ms)
  longer = meters_planned(after_command(twin, :cut(vec2(700, -15), vec2(700, 700))))
  expect tally(tab).meters_to_go == longer and longer > meters_planned(twin)
  expect tally(tab).waiting == 100_000
}

test "the tally follows the grains, and always comes to a hundred thousand" {
  set_time_limit(15m)
  tab = open_page()
  wait(300ms)
  expect tally_rows(tab) == [
    "Waiting: 0",
    "Queuing: 0",
    "On the road: 0",
    "Settled: 100,000",
    "In all: 100,000",
    "Still to travel: 0 m",
  ]

  wait(5700ms)
  tab.click("Pause")
  wait(200ms)
  shown = tally(tab)
  twins = [5.7, 5.8, 5.9, 6.0].map(seconds => twin_after(seconds + 0.01).traffic.census())
  expect twins.any(
    one => (shown.waiting, shown.queuing, shown.on_the_road, shown.settled)
      == (one.waiting, one.queuing, one.traveling, one.settled)
  )
  expect shown.in_all == 100_000 and 8000 < shown.meters_to_go < 14_000

  wait(1s)
  expect tally(tab) == shown
}

test "the ink can be hurried, and turned back" {
  set_time_limit(15m)
  tab = open_page()
  tab.click("Hurry")
  wait(3s)
  expect (tally(tab).settled - twin_after(9.0).traffic.census().settled).abs() < 3000

  tab.click("Turn back")
  expect becomes_true(10s, () => tally(tab).settled == 100_000)
  wait(1s)
  redraw(tab)
  expect is_red(color_on_sheet(tab, koi_patch)) and not is_ink(color_on_sheet(tab, plum_trunk))
}

test "the caption describes the groove under the pointer, and tells of ink that's cut off" {
  set_time_limit(15m)
  tab = open_page()
  wait(2500ms)
  hint = "Drag across the grooves to cut them, and the ink will find another way."
  expect tab.is_visible(hint)

  twin = twin_after(2.5)
  route = twin.traffic.plan.routes.last_where(
    one => one.groove.width is :narrow
      and one.grains.abs() > 1000
      and twin.sheet.wells[one.from()].x > 900
  ) else panic("the plan uses narrow grooves")
  point_at(tab, twin.sheet.road(route.from(), route.to()).point(0.5))
  wait(100ms)
  expect caption(tab)
    == "This narrow groove is {route.groove.length.ceil_div(5)} mm long, with {route.grains.abs().with_commas()} grains still to enter it."

  // Nothing has yet crossed this line, so all that the plum tree needs beyond it is stranded.
  drag(tab, vec2(1250, -10), vec2(1250, 1010))
  wait(100ms)
  twin_cut = after_command(twin, :cut(vec2(1250, -10), vec2(1250, 1010)))
  stranded = grains_short(twin_cut)
  expect stranded > 1000
  expect caption(tab)
    == "The cuts have stranded {stranded.with_commas()} grains. Draw a groove to free the ink."

  tab.click("Restore")
  wait(100ms)
  expect tab.is_visible(hint)
}

test "Prices is explained with Draw in hand" {
  set_time_limit(15m)
  tab = open_page()
  tab.click("Draw")
  tab.click("Prices")
  wait(200ms)
  expect caption(tab)
    == "The lines join equal prices. Every grain gains just what its trip costs, so no plan is cheaper."
}
