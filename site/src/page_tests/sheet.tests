// What's drawn on the sheet during the tour.
import shading { Vec2, vec2 }
import test_tabs { BrowserTab, TestColor, wait }
import ../paper/carving
import ../paper/road
import ../testing/driving { begin_drag, drag, open_page, open_paused, point_at, redraw }
import ../testing/fixtures { koi_patch, plum_lawn, plum_trunk, twin_after }
import ../testing/looking {
  color_on_sheet, colors_along, is_black, is_blue, is_ink, is_paper, is_red, is_rust, is_wash,
  lightness,
}

with test_tabs

fn is_ghost_of_moss(color: TestColor) -> Bool {
  210 < lightness(color) < 228 and color.r - color.g < 6
}

test "the first screen has the koi, on paper with wells and grooves" {
  set_time_limit(15m)
  tab = open_page()
  wait(300ms)
  redraw(tab)
  expect is_red(color_on_sheet(tab, koi_patch)) and is_paper(color_on_sheet(tab, plum_lawn))

  twin = twin_after(0.0)
  groove =
    twin.traffic.plan.grooves.last_where(one => one.width is :wide) else panic("some are wide")
  road = twin.sheet.road(groove.a, groove.b)
  beside = color_on_sheet(tab, road.point(0.5, 9))
  expect is_paper(beside)
  expect lightness(color_on_sheet(tab, road.point(0.5))) < lightness(beside) - 4
  expect lightness(color_on_sheet(tab, road.from - vec2(2, 3))) < lightness(beside) - 15
}

test "ink runs in the grooves, pools at the narrow ones, and ends as the plum tree" {
  set_time_limit(15m)
  tab = open_page()
  wait(10s)
  redraw(tab)

  twin = twin_after(10.0)
  expect is_ghost_of_moss(color_on_sheet(tab, plum_lawn))

  wells = List.filled_by(twin.traffic.wells.size, id => (id, twin.traffic.wells[id]))
  (jammed, _) = wells
      .filter(((id, _)) => twin.sheet.wells[id].x < 550)
      .max_by(((_, well)) => well.queue.size)
    else panic("there are wells")
  expect is_ink(color_on_sheet(tab, twin.sheet.wells[jammed] + vec2(0, 14)))

  (busy, well) = wells
      .filter(((id, _)) => twin.sheet.wells[id].x > 600)
      .max_by(((_, well)) => well.coming.sum(convoy => convoy.grains.size))
    else panic("there are wells")
  expect is_ink(color_on_sheet(tab, twin.sheet.road(well.coming[0].from, busy).point(0.55)))

  wait(20s)
  redraw(tab)
  trail = twin_after(30.0).stains.trails
      .values()
      .filter(one => twin.sheet.wells[one.a].x < 520)
      .max_by(one => one.grains.to_int_clamped())
    else panic("the koi has left trails")
  expect is_wash(color_on_sheet(tab, twin.sheet.road(trail.a, trail.b).point(0.5, 9)))
  expect is_black(color_on_sheet(tab, plum_trunk))
  expect not is_ink(color_on_sheet(tab, koi_patch))
}

test "the plan is penciled on its grooves, and the knife takes one away" {
  set_time_limit(15m)
  tab = open_page(1500, 860)
  wait(2500ms)
  redraw(tab)

  // The ink hasn't yet got to this side of the sheet.
  twin = twin_after(2.5)
  planned = twin.traffic.plan.routes
      .filter(route => twin.sheet.wells[route.from()].x > 1000)
      .max_by(route => route.grains.abs())
    else panic("the plan reaches the plum tree")
  line = twin.sheet.road(planned.from(), planned.to())
  expect colors_along(tab, line).any(color => lightness(color) < 170)

  // The knife outlines the groove that it's on.
  point_at(tab, line.point(0.5))
  redraw(tab)
  expect colors_along(tab, road.straight(line.point(0.5, 2), line.point(0.5, 12))).any(is_red)

  drag(tab, line.point(0.15, -14), line.point(0.15, 14))
  redraw(tab)
  for step, color in colors_along(tab, line) {
    // The groove's mark is at the sixth step, and touches the next on each side.
    expect if step == 6 { is_rust(color) } else { step is 5 | 7 or lightness(color) > 205 }
  }

  expect colors_along(tab, road.straight(line.point(0.15, -14), line.point(0.15, 14))).any(is_red)
}

test "a groove that's drawn is first shown in blue, and then carries ink" {
  set_time_limit(15m)
  tab = open_page()
  drag(tab, vec2(750, -10), vec2(750, 1010))  // All the ink will need the new groove.
  tab.click("Draw")
  expect tab.is_visible(
    "Drag from any well to another for a short cut, or along a groove to widen it."
  )

  sheet = twin_after(0.0).sheet
  (from, to) = (vec2(450, 730), vec2(1200, 300))
  line = sheet.road(sheet.well_at(from), sheet.well_at(to))
  begin_drag(tab, from, to)
  redraw(tab)
  expect is_blue(color_on_sheet(tab, line.point(0.7)))

  tab.pointer_up()

  // The first grains are only part of the way along.
  wait(6s)
  redraw(tab)
  expect is_ink(color_on_sheet(tab, line.point(0.25)))
    and not is_ink(color_on_sheet(tab, line.point(0.75)))

  wait(3s)
  redraw(tab)
  expect colors_along(tab, line).count(is_ink) >= 6
}

test "each missing groove has a mark until its wells are joined again, but a cut short cut has none" {
  set_time_limit(15m)
  tab = open_paused()
  sheet = twin_after(0.0).sheet
  middle_of = Map.of(
    carving.first_grooves(sheet),
    groove => ((groove.a, groove.b), sheet.road(groove.a, groove.b).point(0.5)),
  )
  parted = middle_of.keys()
    .filter(((a, b)) => sheet.road(a, b).is_crossed_by(vec2(800, -10), vec2(800, 1010)))
  (a, b) = parted[0]
  short_cut = sheet.road(sheet.well_at(vec2(600, 900)), sheet.well_at(vec2(1100, 900)))
  places = parted.map(ends => middle_of[ends]) + [short_cut.point(0.5)]
  expect parted.size > 15 and rust_marks_among(tab, places).is_empty()

  tab.click("Draw")
  drag(tab, short_cut.from, short_cut.to)
  tab.click("Cut")
  drag(tab, vec2(800, -10), vec2(800, 1010))
  expect rust_marks_among(tab, places) == places[..parted.size]

  tab.click("Draw")
  drag(tab, sheet.wells[a], sheet.wells[b])
  expect rust_marks_among(tab, places) == places[1..parted.size]

  tab.click("Restore")
  expect rust_marks_among(tab, places).is_empty()
}

// Those of the places that have a rust-colored mark, once the knife's scratch has faded.
fn rust_marks_among(tab: BrowserTab, places: [Vec2]) -> List<Vec2> {
  wait(1500ms)
  redraw(tab)
  places.filter(at => is_rust(color_on_sheet(tab, at)))
}

test "Prices draws lines on the paper, which is warmer where ink is dearer" {
  set_time_limit(15m)
  tab = open_page()
  tab.click("Prices")
  wait(3s)
  redraw(tab)
  expect tab.is_visible(
    "The lines join equal prices. Every grain gains just what its trip costs, so no plan is cheaper."
  )

  // These are beside the koi, where the ink starts, and beyond the plum tree.
  (cheap, dear) = (color_on_sheet(tab, vec2(170, 640)), color_on_sheet(tab, vec2(1440, 640)))
  expect dear.r - dear.b > cheap.r - cheap.b + 12

  across = List.filled_by(40, step => color_on_sheet(tab, vec2(1240 + F32(step) * 2, 700)))
  expect across.any(color => color.r - color.g > 22) and across.any(color => color.r - color.g < 18)
}
