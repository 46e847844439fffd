import shading { Vec2, vec2 }
import test_tabs { BrowserTab, TestColor, becomes_true, css, open_tab, wait }
import ./paper/carving
import ./paper/road
import ./pictures/gallery
import ./pictures/picture { Picture }
import ./pictures/strip { Place }
import ./testing/driving {
  begin_drag, drag, on_canvas, on_phone, open_page, open_painting, open_paused, point_at, redraw,
}
import ./testing/fixtures {
  after_command, boat_hull, grains_short, koi_patch, meters_planned, plum_lawn, plum_trunk,
  twin_after,
}
import ./testing/looking {
  color_in_thumbnail, color_on_sheet, colors_along, is_black, is_blue, is_in_view, is_indigo,
  is_ink, is_paper, is_red, is_rust, is_wash, lightness, shows_painting,
}
import ./testing/reading { caption, kept_work, tally, tally_rows }

with test_tabs

fn is_ghost_of_moss(color: TestColor) -> Bool {
  210 < lightness(color) < 228 and color.r - color.g < 6
}

test "the first screen has the koi, on paper with wells and grooves" {
  set_time_limit(15m)
  tab = open_page()
  wait(300ms)
  redraw(tab)
  expect is_red(color_on_sheet(tab, koi_patch)) and is_paper(color_on_sheet(tab, plum_lawn))

  twin = twin_after(0.0)
  groove =
    twin.traffic.plan.grooves.last_where(one => one.width is :wide) else panic("some are wide")
  road = twin.sheet.road(groove.a, groove.b)
  beside = color_on_sheet(tab, road.point(0.5, 9))
  expect is_paper(beside)
  expect lightness(color_on_sheet(tab, road.point(0.5))) < lightness(beside) - 4
  expect lightness(color_on_sheet(tab, road.from - vec2(2, 3))) < lightness(beside) - 15
}

test "ink runs in the grooves, pools at the narrow ones, and ends as the plum tree" {
  set_time_limit(15m)
  tab = open_page()
  wait(10s)
  redraw(tab)

  twin = twin_after(10.0)
  expect is_ghost_of_moss(color_on_sheet(tab, plum_lawn))

  wells = List.filled_by(twin.traffic.wells.size, id => (id, twin.traffic.wells[id]))
  (jammed, _) = wells
      .filter(((id, _)) => twin.sheet.wells[id].x < 550)
      .max_by(((_, well)) => well.queue.size)
    else panic("there are wells")
  expect is_ink(color_on_sheet(tab, twin.sheet.wells[jammed] + vec2(0, 14)))

  (busy, well) = wells
      .filter(((id, _)) => twin.sheet.wells[id].x > 600)
      .max_by(((_, well)) => well.coming.sum(convoy => convoy.grains.size))
    else panic("there are wells")
  expect is_ink(color_on_sheet(tab, twin.sheet.road(well.coming[0].from, busy).point(0.55)))

  wait(20s)
  redraw(tab)
  trail = twin_after(30.0).stains.trails
      .values()
      .filter(one => twin.sheet.wells[one.a].x < 520)
      .max_by(one => one.grains.to_int_clamped())
    else panic("the koi has left trails")
  expect is_wash(color_on_sheet(tab, twin.sheet.road(trail.a, trail.b).point(0.5, 9)))
  expect is_black(color_on_sheet(tab, plum_trunk))
  expect not is_ink(color_on_sheet(tab, koi_patch))
}

test "the picture comes back after the GPU has been lost" {
  set_time_limit(15m)
  tab = open_page()
  wait(300ms)
  tab.lose_gpu(missing_for: 3s)
  expect becomes_true(3s, () => tab.is_visible("This page needs WebGPU."))
  expect becomes_true(5s, () => not tab.is_visible("This page needs WebGPU."))
  wait(200ms)
  redraw(tab)
  expect is_red(color_on_sheet(tab, koi_patch))
}

test "ink that's queuing is still red after the GPU has been lost" {
  set_time_limit(15m)
  tab = open_page()
  wait(7s)
  tab.click("Pause")
  tab.lose_gpu(missing_for: 1s)
  wait(3s)
  redraw(tab)
  expect is_red(color_on_sheet(tab, vec2(518, 735)))  // This is a blot by the koi's tail.
}

test "the picture comes back if the GPU was lost and found while the tab was hidden" {
  set_time_limit(15m)
  tab = open_page()
  wait(300ms)
  tab.hide()
  tab.lose_gpu(missing_for: 1s)
  wait(10s)
  tab.show()
  wait(200ms)
  redraw(tab)
  expect is_red(color_on_sheet(tab, koi_patch))
}

test "a painting outlasts each loss of the GPU, whichever part of that the tab is hidden for" {
  set_time_limit(15m)
  tab = open_painting()
  wait(1s)
  for hidden_at_loss in [false, true] {
    for hidden_at_return in [false, true] {
      set_hidden(tab, hidden_at_loss)
      tab.lose_gpu(missing_for: 1s)
      wait(500ms)
      set_hidden(tab, hidden_at_return)
      wait(2s)
      tab.show()
      wait(200ms)
      redraw(tab)
      expect is_indigo(color_on_sheet(tab, vec2(790, 600))) and not tab.is_disabled("Undo")
    }
  }
}

fn set_hidden(tab: BrowserTab, is_hidden: Bool) {
  if is_hidden { tab.hide() } else { tab.show() }
}

test "the plan is penciled on its grooves, and the knife takes one away" {
  set_time_limit(15m)
  tab = open_page(1500, 860)
  wait(2500ms)
  redraw(tab)

  // The ink hasn't yet got to this side of the sheet.
  twin = twin_after(2.5)
  planned = twin.traffic.plan.routes
      .filter(route => twin.sheet.wells[route.from()].x > 1000)
      .max_by(route => route.grains.abs())
    else panic("the plan reaches the plum tree")
  line = twin.sheet.road(planned.from(), planned.to())
  expect colors_along(tab, line).any(color => lightness(color) < 170)

  // The knife outlines the groove that it's on.
  point_at(tab, line.point(0.5))
  redraw(tab)
  expect colors_along(tab, road.straight(line.point(0.5, 2), line.point(0.5, 12))).any(is_red)

  drag(tab, line.point(0.15, -14), line.point(0.15, 14))
  redraw(tab)
  for step, color in colors_along(tab, line) {
    // The groove's mark is at the sixth step, and touches the next on each side.
    expect if step == 6 { is_rust(color) } else { step is 5 | 7 or lightness(color) > 205 }
  }

  expect colors_along(tab, road.straight(line.point(0.15, -14), line.point(0.15, 14))).any(is_red)
}

test "a groove that's drawn is first shown in blue, and then carries ink" {
  set_time_limit(15m)
  tab = open_page()
  drag(tab, vec2(750, -10), vec2(750, 1010))  // All the ink will need the new groove.
  tab.click("Draw")
  expect tab.is_visible(
    "Drag from any well to another for a short cut, or along a groove to widen it."
  )

  sheet = twin_after(0.0).sheet
  (from, to) = (vec2(450, 730), vec2(1200, 300))
  line = sheet.road(sheet.well_at(from), sheet.well_at(to))
  begin_drag(tab, from, to)
  redraw(tab)
  expect is_blue(color_on_sheet(tab, line.point(0.7)))

  tab.pointer_up()

  // The first grains are only part of the way along.
  wait(6s)
  redraw(tab)
  expect is_ink(color_on_sheet(tab, line.point(0.25)))
    and not is_ink(color_on_sheet(tab, line.point(0.75)))

  wait(3s)
  redraw(tab)
  expect colors_along(tab, line).count(is_ink) >= 6
}

test "each missing groove has a mark until its wells are joined again, but a cut short cut has none" {
  set_time_limit(15m)
  tab = open_paused()
  sheet = twin_after(0.0).sheet
  middle_of = Map.of(
    carving.first_grooves(sheet),
    groove => ((groove.a, groove.b), sheet.road(groove.a, groove.b).point(0.5)),
  )
  parted = middle_of.keys()
    .filter(((a, b)) => sheet.road(a, b).is_crossed_by(vec2(800, -10), vec2(800, 1010)))
  (a, b) = parted[0]
  short_cut = sheet.road(sheet.well_at(vec2(600, 900)), sheet.well_at(vec2(1100, 900)))
  places = parted.map(ends => middle_of[ends]) + [short_cut.point(0.5)]
  expect parted.size > 15 and rust_marks_among(tab, places).is_empty()

  tab.click("Draw")
  drag(tab, short_cut.from, short_cut.to)
  tab.click("Cut")
  drag(tab, vec2(800, -10), vec2(800, 1010))
  expect rust_marks_among(tab, places) == places[..parted.size]

  tab.click("Draw")
  drag(tab, sheet.wells[a], sheet.wells[b])
  expect rust_marks_among(tab, places) == places[1..parted.size]

  tab.click("Restore")
  expect rust_marks_among(tab, places).is_empty()
}

// Those of the places that have a rust-colored mark, once the knife's scratch has faded.
fn rust_marks_among(tab: BrowserTab, places: [Vec2]) -> List<Vec2> {
  wait(1500ms)
  redraw(tab)
  places.filter(at => is_rust(color_on_sheet(tab, at)))
}

// ## The words and figures

test "Still to travel is the plan's cost, which a cut changes even while the ink is paused" {
  set_time_limit(15m)
  tab = open_paused()
  twin = after_command(twin_after(0.0), :turn_back)
  expect tally(tab).waiting == 100_000 and tally(tab).meters_to_go == meters_planned(twin)

  drag(tab, vec2(700, -15), vec2(700, 700))
  wait(200ms)
  longer = meters_planned(after_command(twin, :cut(vec2(700, -15), vec2(700, 700))))
  expect tally(tab).meters_to_go == longer and longer > meters_planned(twin)
  expect tally(tab).waiting == 100_000
}

test "the tally follows the grains, and always comes to a hundred thousand" {
  set_time_limit(15m)
  tab = open_page()
  wait(300ms)
  expect tally_rows(tab) == [
    "Waiting: 0",
    "Queuing: 0",
    "On the road: 0",
    "Settled: 100,000",
    "In all: 100,000",
    "Still to travel: 0 m",
  ]

  wait(5700ms)
  tab.click("Pause")
  wait(200ms)
  shown = tally(tab)
  twins = [5.7, 5.8, 5.9, 6.0].map(seconds => twin_after(seconds + 0.01).traffic.census())
  expect twins.any(
    one => (shown.waiting, shown.queuing, shown.on_the_road, shown.settled)
      == (one.waiting, one.queuing, one.traveling, one.settled)
  )
  expect shown.in_all == 100_000 and 8000 < shown.meters_to_go < 14_000

  wait(1s)
  expect tally(tab) == shown
}

test "the ink can be hurried, and turned back" {
  set_time_limit(15m)
  tab = open_page()
  tab.click("Hurry")
  wait(3s)
  expect (tally(tab).settled - twin_after(9.0).traffic.census().settled).abs() < 3000

  tab.click("Turn back")
  expect becomes_true(10s, () => tally(tab).settled == 100_000)
  wait(1s)
  redraw(tab)
  expect is_red(color_on_sheet(tab, koi_patch)) and not is_ink(color_on_sheet(tab, plum_trunk))
}

test "the caption describes the groove under the pointer, and tells of ink that's cut off" {
  set_time_limit(15m)
  tab = open_page()
  wait(2500ms)
  hint = "Drag across the grooves to cut them, and the ink will find another way."
  expect tab.is_visible(hint)

  twin = twin_after(2.5)
  route = twin.traffic.plan.routes.last_where(
    one => one.groove.width is :narrow
      and one.grains.abs() > 1000
      and twin.sheet.wells[one.from()].x > 900
  ) else panic("the plan uses narrow grooves")
  point_at(tab, twin.sheet.road(route.from(), route.to()).point(0.5))
  wait(100ms)
  expect caption(tab)
    == "This narrow groove is {route.groove.length.ceil_div(5)} mm long, with {route.grains.abs().with_commas()} grains still to enter it."

  // Nothing has yet crossed this line, so all that the plum tree needs beyond it is stranded.
  drag(tab, vec2(1250, -10), vec2(1250, 1010))
  wait(100ms)
  twin_cut = after_command(twin, :cut(vec2(1250, -10), vec2(1250, 1010)))
  stranded = grains_short(twin_cut)
  expect stranded > 1000
  expect caption(tab)
    == "The cuts have stranded {stranded.with_commas()} grains. Draw a groove to free the ink."

  tab.click("Restore")
  wait(100ms)
  expect tab.is_visible(hint)
}

// ## Drags whose release never comes

fn meters_shown(tab: BrowserTab) -> Int {
  wait(200ms)
  tally(tab).meters_to_go
}

test "nothing is cut after a context menu, or drawn after the tab was hidden, until a fresh drag" {
  set_time_limit(15m)
  tab = open_paused()
  uncut = meters_shown(tab)
  point_at(tab, vec2(800, -10))
  tab.pointer_down()
  tab.fire_event(css("#sheet"), "contextmenu")
  point_at(tab, vec2(800, 1010))
  expect meters_shown(tab) == uncut

  // Nor does the knife leave its scratch.
  redraw(tab)
  expect colors_along(tab, road.straight(vec2(800, 900), vec2(800, 1000)))
    .all(color => color.r - color.g < 20)

  tab.pointer_up()
  drag(tab, vec2(800, -10), vec2(800, 1010))
  parted = meters_shown(tab)
  expect caption(tab).starts_with("The cuts have stranded")

  tab.click("Draw")
  point_at(tab, vec2(600, 400))
  tab.pointer_down()
  tab.hide()
  tab.show()
  point_at(tab, vec2(1100, 300))
  tab.pointer_up()
  expect meters_shown(tab) == parted

  drag(tab, vec2(600, 400), vec2(1100, 300))
  expect meters_shown(tab) > parted
}

test "a knife that's held still through a change to full screen cuts only what it was pressed on" {
  set_time_limit(15m)

  // The first of these is bare paper, and the second is within the knife's reach of one groove.
  (at, is_on_groove) = each((vec2(1203, 497), false), (vec2(1200, 500), true))
  tab = open_page(1280, 760)
  tab.click("Pause")
  tab.click("Turn back")
  (x, y) = on_canvas(tab, at)
  tab.point_at(css("#sheet"), x, y)
  tab.pointer_down()
  tab.resize(1920, 1080)
  tab.point_at(css("#sheet"), x + 1.0, y)
  tab.pointer_up()
  expect meters_shown(tab) == 12_993
  var links = twin_after(0.0).work().links
  links.retain(link => (link.a, link.b) != (186, 211))
  expect if is_on_groove { kept_work(tab)?.links == links } else { kept_work(tab) is none }

  drag(tab, vec2(700, -15), vec2(700, 700))
  expect meters_shown(tab) > 12_993
}

test "a finger that rests on a phone while it's turned paints one dot, and no line" {
  set_time_limit(15m)
  tab = open_page(390, 800)
  tab.click("Paint first")
  tab.click("Clear")
  (x, y) = on_phone(tab, vec2(500, 750))
  tab.finger_down(css("#sheet"), x, y)
  tab.resize(800, 390)
  tab.finger_move(css("#sheet"), x + 20.0 - tab.bounding_box(css("#sheet")).x, y)
  tab.finger_up()
  wait(1s)
  expect kept_work(tab) is some(kept) and kept.paintings[0] is some([dot]) and dot.from == dot.to
}

// The keyboard opens a menu on whatever has the focus, which needn't be the sheet.
type Interruption = menu_on_sheet | menu_in_margin | hiding | resizing | resizing_and_back

// Drags from `from` to `until`, and after the interruption goes on to `to` and lets go there.
fn drag_through(tab: BrowserTab, interruption: Interruption, from: Vec2, until: Vec2, to: Vec2) {
  begin_drag(tab, from, until)
  match interruption {
    :menu_on_sheet => tab.fire_event(css("#sheet"), "contextmenu")
    :menu_in_margin => tab.fire_event("Paint first", "contextmenu")
    :hiding => {
      tab.hide()
      tab.show()
    }
    :resizing => tab.resize(1100, 640)
    :resizing_and_back => for height in [640, 600] {
      tab.resize(1100, height)
      wait(100ms)
    }
  }

  point_at(tab, to)
  tab.pointer_up()
  tab.resize(1100, 600)
}

test "any interruption stops any tool, and what it had cut or painted stays" {
  set_time_limit(15m)
  interruption = Interruption.all[each(0..5)]
  tab = open_paused()
  (from, until, to) = (vec2(700, -15), vec2(700, 700), vec2(700, 1015))
  twin = after_command(after_command(twin_after(0.0), :turn_back), :cut(from, until))
  drag_through(tab, interruption, from, until, to)
  expect meters_shown(tab) == meters_planned(twin)

  tab.click("Draw")
  drag_through(tab, interruption, vec2(600, 400), vec2(900, 400), vec2(1100, 300))
  expect meters_shown(tab) == meters_planned(twin)

  tab.click("Paint second")
  tab.click("Clear")
  drag_through(tab, interruption, vec2(790, 400), vec2(790, 700), vec2(790, 900))
  expect shows_painting(tab) and not is_ink(color_on_sheet(tab, vec2(790, 800)))
}

test "a drag also ends if the sheet moves in a window that stays the same" {
  set_time_limit(15m)
  tab = open_page(390, 800)
  tab.lose_gpu(missing_for: 3s)
  tab.reload()
  tab.set_gpu_drawing(false)
  tab.click(each("Cut", "Draw"))
  wait(300ms)

  // The tally comes with the GPU, and takes its room from the canvas.
  before = tab.bounding_box(css("#sheet"))
  upright = World(:portrait, 1)
  bare = List
      .filled_by(100, step => vec2(F32(450 + step), 1200))
      .first_where(
        at => carving.groove_near(upright.traffic.plan.grooves, upright.sheet, at, 12) is none
      )
    else panic("there's bare paper")
  (x, y) = on_phone(tab, bare)
  tab.finger_down(css("#sheet"), x, y)
  expect becomes_true(10s, () => tab.bounding_box(css("#sheet")).height < before.height - 20.0)
  if each(true, false) { tab.finger_move(css("#sheet"), x + 60.0, y) }
  tab.finger_up()
  wait(1s)
  expect kept_work(tab) is none
}

// ## Painting

test "a stroke shows as wet paint, dries into grains, and is where the ink goes when it's sent" {
  set_time_limit(15m)
  tab = open_page()
  tab.click("Paint second")
  tab.click("Clear")
  wait(1s)
  expect tab.is_visible(
    "Paint anything. If you don't, the ink will lie evenly over the whole sheet."
  )

  tab.type("Size", "60")
  tab.set_gpu_drawing(true)
  drag(tab, vec2(750, 400), vec2(750, 800))
  redraw(tab)
  expect is_indigo(color_on_sheet(tab, vec2(790, 790)))
    and not is_ink(color_on_sheet(tab, vec2(830, 790)))
  middle = vec2(750, 500)
  expect is_indigo(color_in_thumbnail(tab, 1, middle))
    and not is_indigo(color_in_thumbnail(tab, 0, middle))

  wait(2s)
  redraw(tab)
  expect is_indigo(color_on_sheet(tab, vec2(790, 790)))
  expect tab.is_visible("However much you paint, the picture gets the same 100,000 grains.")

  tab.click("Send the ink")
  wait(1s)
  redraw(tab)
  expect is_red(color_on_sheet(tab, koi_patch)) and not is_ink(color_on_sheet(tab, vec2(790, 790)))

  tab.click("Hurry")
  wait(1s)
  expect becomes_true(30s, () => tally(tab).settled == 100_000)
  wait(1s)
  redraw(tab)
  expect is_indigo(color_on_sheet(tab, vec2(790, 790)))
    and not is_ink(color_on_sheet(tab, koi_patch))
}

test "the eraser takes ink off a picture, and Undo puts it back" {
  set_time_limit(15m)
  tab = open_page()
  tab.click("Paint first")
  wait(100ms)
  expect tab.is_disabled("Undo")

  tab.click("Erase")
  drag(tab, koi_patch - vec2(30, 0), koi_patch + vec2(30, 0))
  wait(2s)
  point_at(tab, vec2(0, 0))
  redraw(tab)
  expect not is_ink(color_on_sheet(tab, koi_patch))

  // The brush is a ring of its own size, here on bare paper.
  ring = colors_along(tab, road.straight(vec2(10, 0), vec2(22, 0)))
  expect ring.any(color => lightness(color) < 190)

  tab.click("Undo")
  wait(2s)
  redraw(tab)
  expect is_red(color_on_sheet(tab, koi_patch)) and tab.is_disabled("Undo")
}

test "Gallery brings the next picture, and the brush has the ink and the tone that were chosen" {
  set_time_limit(15m)
  tab = open_page()
  tab.click("Paint first")
  tab.click("Vermilion")
  tab.type("Size", "60")
  tab.set_gpu_drawing(true)
  tab.click("Gallery")
  drag(tab, vec2(1300, 200), vec2(1300, 400))
  tab.type("Tone", "1")
  drag(tab, vec2(1300, 600), vec2(1300, 800))
  redraw(tab)
  expect is_black(color_on_sheet(tab, boat_hull))
  (thick, thin) = (color_on_sheet(tab, vec2(1290, 300)), color_on_sheet(tab, vec2(1290, 700)))
  expect is_red(thick) and thin.r > thin.g + 20 and lightness(thin) > lightness(thick) + 40
}

test "Prices draws lines on the paper, which is warmer where ink is dearer" {
  set_time_limit(15m)
  tab = open_page()
  tab.click("Prices")
  wait(3s)
  redraw(tab)
  expect tab.is_visible(
    "The lines join equal prices. Every grain gains just what its trip costs, so no plan is cheaper."
  )

  // These are beside the koi, where the ink starts, and beyond the plum tree.
  (cheap, dear) = (color_on_sheet(tab, vec2(170, 640)), color_on_sheet(tab, vec2(1440, 640)))
  expect dear.r - dear.b > cheap.r - cheap.b + 12

  across = List.filled_by(40, step => color_on_sheet(tab, vec2(1240 + F32(step) * 2, 700)))
  expect across.any(color => color.r - color.g > 22) and across.any(color => color.r - color.g < 18)
}

test "Prices is explained with Draw in hand" {
  set_time_limit(15m)
  tab = open_page()
  tab.click("Draw")
  tab.click("Prices")
  wait(200ms)
  expect caption(tab)
    == "The lines join equal prices. Every grain gains just what its trip costs, so no plan is cheaper."
}

// ## The tour

// The tones of a picture at a point and all round it.
fn tones_around(painted: Picture, at: Vec2) -> List<u8> {
  List
    .filled_by(9, k => at + vec2(F32(k % 3 - 1), F32(k / 3 - 1)) * 12)
    .map(near => painted.dabs.last_where(dab => dab.distance_to(near) <= 0)?.tone else 0)
}

// Three places that are thick with paint in one picture and bare in another. They're clear of the
// grooves, and on the half of the sheet where the plum tree leaves no ink.
fn places_only_in(painted: Picture, other: Picture, twin: World) -> List<Vec2> {
  List
    .filled_by(50 * 100, k => vec2(F32(k % 50), F32(k / 50)) * 10)
    .filter(
      at => tones_around(painted, at).all(tone => tone >= 5)
        and tones_around(other, at).all(tone => tone == 0)
        and carving.groove_near(twin.traffic.plan.grooves, twin.sheet, at, 10) is none
    )[..3]
}

fn is_in_thumbnail(tab: BrowserTab, place: Place, at: Vec2) -> Bool {
  lightness(color_in_thumbnail(tab, place, at)) < 200
}

test "when the tour changes a picture, its thumbnail and its ghost change too" {
  set_time_limit(15m)
  var twin = twin_after(0.0), until_change = 0ms
  koi = copy twin.album.leaves[0].picture
  while twin.album.leaves[0].picture == koi {
    twin.pass_time(0.1, speed: 3.0)
    until_change += 100ms
  }

  boat = gallery.picture_of(:sailboat, 0, twin.sheet)
  (on_koi, on_boat) = (places_only_in(koi, boat, twin), places_only_in(boat, koi, twin))
  tab = open_page()
  tab.click("Hurry")
  wait(until_change - 400ms)
  redraw(tab)
  expect on_koi.all(at => is_in_thumbnail(tab, 0, at))
  expect not on_boat.any(at => is_in_thumbnail(tab, 0, at))

  // A picture is only drawn afresh in the frame in which it changes, so the GPU can't skip these.
  tab.set_gpu_drawing(true)
  wait(800ms)
  tab.set_gpu_drawing(false)
  expect on_boat.all(at => is_in_thumbnail(tab, 0, at))
  expect not on_koi.any(at => is_in_thumbnail(tab, 0, at))
  expect is_in_thumbnail(tab, 1, plum_trunk)

  // The ghost comes when the ink sets out, and the pause keeps the ink from covering it.
  before = (on_koi + on_boat).map(at => lightness(color_on_sheet(tab, at)))
  expect becomes_true(3s, () => tally(tab).waiting > 0)
  tab.click("Pause")
  wait(2s)
  redraw(tab)
  darkening =
    List.filled_by(6, k => before[k] - lightness(color_on_sheet(tab, (on_koi + on_boat)[k])))
  expect darkening[..3].all(step => step.abs() <= 3) and darkening[3..].all(step => 6 < step < 25)
}

// ## Keys, and small screens

test "keys work the buttons that are showing, and no others" {
  set_time_limit(2m)
  tab = open_tab("/")
  tab.press("d")
  tab.press("p")
  expect tab.attribute("Draw", "aria-pressed") == "true"
    and tab.attribute("Cut", "aria-pressed") == "false"
  expect tab.attribute("Pause", "aria-pressed") == "true"

  tab.click("Paint first")
  tab.press("c")
  tab.press("e")
  expect tab.attribute("Erase", "aria-pressed") == "true"

  // Sending the ink also ends the pause.
  tab.press("s")
  expect tab.attribute("Draw", "aria-pressed") == "true"
    and tab.attribute("Pause", "aria-pressed") == "false"
}

// A keyboard repeats a key about 30 times a second, so this is a hold of two seconds or so.
fn hold(tab: BrowserTab, key: Str) {
  tab.key_down(key)
  for _ in 0..59 { tab.key_repeat(key) }
  tab.key_up(key)
  wait(100ms)
}

test "Undo brings back a painting after the key for Clear has been held down" {
  set_time_limit(15m)
  tab = open_painting()
  hold(tab, "x")
  expect not shows_painting(tab)
  tab.click("Undo")
  expect shows_painting(tab)
}

test "any key that's held on the easel makes one change, whether it's a shortcut or Enter" {
  set_time_limit(15m)
  tab = open_painting()
  for (button, key) in [("Size", "g"), ("Gallery", "enter"), ("Clear", "enter")] {
    tab.focus(button)
    hold(tab, key)
    expect not shows_painting(tab)
    tab.key_down("control")
    hold(tab, "z")
    tab.key_up("control")
    expect shows_painting(tab)
  }
}

test "any switch whose key is held changes once" {
  set_time_limit(15m)
  tab = open_tab("/")
  (button, shortcut) = each(("Pause", "p"), ("Hurry", "h"), ("Prices", "m"))
  tab.focus(button)
  hold(tab, each(shortcut, "enter"))
  expect tab.attribute(button, "aria-pressed") == "true"
}

test "on a phone, the sheet stands upright above the controls" {
  set_time_limit(15m)
  tab = open_page(390, 800)
  wait(300ms)
  redraw(tab)
  box = tab.bounding_box(css("#sheet"))
  expect box.height > 500.0 and box.y + box.height <= tab.bounding_box(css("aside")).y
  expect not tab.overflows_horizontally(css("aside"))

  // The koi is in the top half, and its patch is where it would be on an upright sheet.
  scale = box.height / 1544.0
  expect is_red(tab.color_at(css("#sheet"), box.width / 2.0 - 90.0 * scale, (22.0 + 260.0) * scale))
}

test "an upright phone shows how many grains have settled, and how far the rest have to go" {
  set_time_limit(15m)
  tab = open_page(390, 800)
  wait(300ms)
  expect tally_rows(tab) == ["Settled: 100,000", "Still to travel: 0 m"]

  tab.click("Pause")
  tab.click("Turn back")
  wait(200ms)
  meters = meters_planned(after_command(World(:portrait, 1), :turn_back))
  expect tally_rows(tab) == ["Settled: 0", "Still to travel: {meters.with_commas()} m"]
}

test "in a window of any shape, the two main figures and every control are in view" {
  set_time_limit(15m)
  tab = open_page(390, 800)
  wait(6s)  // The figures are at their longest in mid-journey.
  tab.click("Pause")
  for (width, height) in [(390, 800), (360, 640), (800, 1100), (700, 700), (1280, 760)] {
    tab.resize(width, height)
    wait(100ms)
    for label in ["Settled", "Still to travel"] { expect tab.is_visible(label) }
    expect is_in_view(tab, "button, .tally dt, .tally dd", width, height)
  }
}

fn slide(tab: BrowserTab, finger: Int, from: Vec2, to: Vec2) {
  (start, end) = (on_phone(tab, from), on_phone(tab, to))
  tab.finger_down(css("#sheet"), start.0, start.1, finger: finger)
  tab.finger_move(css("#sheet"), end.0, end.1, finger: finger)
  wait(200ms)
}

test "on a phone, a finger cuts and draws where it is, while a second or an interrupted one doesn't" {
  set_time_limit(15m)
  tab = open_paused(390, 800)
  slide(tab, 1, vec2(-15, 100), vec2(-15, 200))
  slide(tab, 2, vec2(-15, 1190), vec2(1015, 1190))
  tab.finger_up(finger: 2)
  tab.finger_up(finger: 1)
  wait(200ms)
  expect caption(tab) == "Drag across the grooves to cut them, and the ink will find another way."

  twin = after_command(
    after_command(World(:portrait, 1), :turn_back),
    :cut(vec2(-15, 1190), vec2(1015, 1190)),
  )
  stranded = grains_short(twin)
  warning = "The cuts have stranded {stranded.with_commas()} grains. Draw a groove to free the ink."
  slide(tab, 1, vec2(-15, 1190), vec2(1015, 1190))
  tab.finger_up()
  wait(200ms)
  expect caption(tab) == warning

  tab.click("Draw")
  slide(tab, 1, vec2(500, 1000), vec2(500, 1400))
  tab.cancel_touch()
  wait(200ms)
  expect caption(tab) == warning

  slide(tab, 1, vec2(500, 1000), vec2(500, 1400))
  tab.finger_up()
  wait(200ms)
  expect caption(tab)
    == "Drag from any well to another for a short cut, or along a groove to widen it."
}
