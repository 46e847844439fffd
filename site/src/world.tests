import random { Rng }
import shading { vec2 }
import ./pictures/gallery { Subject }
import ./pictures/picture { Dab, Ink, Picture }
import ./rules/web { WellId }
import ./testing/fixtures {
  distance_planned, dot_a, dot_b, dot_c, meters_planned, three_dots_after, world_with,
}

fn run_until_arrived(edit world: World) {
  start = world.traffic.now
  while not world.traffic.has_arrived() {
    expect world.traffic.now - start < 60 * ticks_per_second
    world.pass_time(0.1)
  }
}

fn expect_picture(world: World, place: Place) {
  wanted = Stipple(world.album.leaves[place].picture, world.sheet).spots
  expect world.traffic.wells.map(well => well.settled.size) == wanted.map(spots => spots.size)

  // The GPU is told to put one grain on each of the picture's spots.
  told = world.errands.map(word => Errand { word })
  expect told.all(errand => errand.is_resting())
  expect told.map(errand => errand.spot()).sorted()
    == wanted.flat_map(spots => spots).map(spot => u32(spot)).sorted()
}

test "the ink rests, goes to the second picture, rests again and goes on" {
  var world = World(:landscape, 1)
  for place in [1, 0] {
    world.pass_time(1.5)
    expect world.traffic.has_arrived() and world.goal != place
    world.pass_time(4.0)
    expect world.goal == place and not world.traffic.has_arrived()

    run_until_arrived(edit world)
    expect_picture(world, place)
  }
}

test "in mid-journey, each grain's errand says where the traffic has it" {
  var world = World(:landscape, 1)
  world.pass_time(8.0)
  census = world.traffic.census()
  expect census.queuing > 1000 and census.traveling > 1000 and census.waiting > 1000

  for id, well in world.traffic.wells {
    for grain in well.waiting {
      errand = Errand { word: world.errands[grain] }
      expect errand.is_resting() and world.sheet.well_at(stipple.place_of(errand.spot())) == id
    }

    for place, grain in well.queue {
      errand = Errand { word: world.errands[grain] }
      expect errand.is_queuing() and errand.well() == id and errand.place_in_queue() == place
    }

    for convoy in well.coming {
      errand = Errand { word: world.errands[convoy.grains[0]] }
      expect not errand.is_resting() and not errand.is_queuing()
      expect (errand.from(), errand.well()) == (convoy.from, id)
      expect errand.width_number() == Int(convoy.width)
      expect errand.ticks_left() == convoy.ticks_left()
    }
  }
}

test "over a whole journey, the grooves that the GPU sees the grains take add up to the plan's cost" {
  set_time_limit(2m)
  var world = World(each(Format.landscape, Format.portrait), 1)
  world.obey(:turn_back)
  planned = distance_planned(world)
  lengths = Map.of(world.traffic.plan.grooves, groove => ((groove.a, groove.b), groove.length))

  // Each grain is followed from well to well, by its errands alone.
  var last_wells = world.errands.map(word => well_of(Errand { word }, world.sheet)), traveled = 0
  while not world.traffic.has_arrived() {
    world.tick()
    for grain, word in world.errands {
      (errand, last) = (Errand { word }, last_wells[grain])
      if errand.is_resting() or errand.well() == last { continue }
      expect not errand.is_queuing() and errand.from() == last
      length = lengths.get((min(last, errand.well()), max(last, errand.well())))
        else panic("the grain left the grooves")
      expect errand.ticks_left() == length.ceil_div(4)
      traveled += length
      last_wells[grain] = errand.well()
    }
  }

  expect traveled == planned and planned > 100_000 * 300
  expect last_wells == world.errands.map(word => well_of(Errand { word }, world.sheet))
}

fn well_of(resting: Errand, sheet: Sheet) -> WellId {
  sheet.well_at(stipple.place_of(resting.spot()))
}

test "a cut makes the rest of the journey longer, and a short cut makes it shorter" {
  var world = World(:landscape, 1)
  world.pass_time(6.0)
  before = distance_planned(world)

  world.obey(:cut(vec2(700, 0), vec2(700, 700)))
  world.pass_time(0.0)
  after_cut = distance_planned(world)
  expect after_cut > before

  world.obey(:draw_groove(vec2(400, 300), vec2(1100, 300)))
  world.pass_time(0.0)
  expect distance_planned(world) < after_cut

  // The planner finds the same cost from here as was left of its first plan.
  world.obey(:restore_grooves)
  world.pass_time(0.0)
  expect distance_planned(world) == before
}

test "a sheet that's cut in two is finished through one new groove" {
  var world = World(:landscape, 1)
  world.pass_time(4.0)
  world.obey(:cut(vec2(700, -20), vec2(700, 500)))
  world.obey(:cut(vec2(700, 500), vec2(700, 1020)))
  world.pass_time(0.0)
  run_until_arrived(edit world)
  expect world.traffic.census().settled < 50_000

  world.obey(:draw_groove(vec2(600, 400), vec2(800, 400)))
  world.pass_time(0.0)
  run_until_arrived(edit world)
  expect world.traffic.census().settled == 100_000
}

test "widening a groove reaches the plan, even while the ink is paused" {
  var world = World(:landscape, 1)
  world.pass_time(3.0)
  before = copy world.traffic.plan.grooves
  narrow = before.first_where(groove => groove.width is :narrow) else panic("some are narrow")
  world.obey(:draw_groove(world.sheet.wells[narrow.a], world.sheet.wells[narrow.b]))
  world.pass_time(0.1, speed: 0.0)
  expect world.traffic.plan.grooves
    == before.filter(groove => groove != narrow) + [Groove { ..narrow, width: :wide }]
}

fn paint_dot(edit world: World, at: Vec2) {
  world.obey(:paint(:clear))
  world.obey(:paint(:touch(Dab { from: at, to: at, radius: 3, ink: :soot, tone: 10 })))
}

test "the ink waits on the easel, and is sent from the first picture to the second" {
  var world = World(:landscape, 1)
  world.pass_time(6.0)
  (start, end) = (world.sheet.wells[25], world.sheet.wells[358])
  world.obey(:open_easel(0))
  paint_dot(edit world, start)
  world.obey(:open_easel(1))
  paint_dot(edit world, end)
  world.obey(:turn_back)
  for _ in 0..20 { world.pass_time(1.0) }
  expect world.stage is :easel and world.traffic.wells[358].settled.size == 100_000

  // This is about the worst journey there is, with every grain on one road across the whole sheet.
  world.obey(:send)
  expect world.traffic.wells[25].settled.size == 100_000
  world.pass_time(90.0)
  expect world.goal == 1
  run_until_arrived(edit world)
  expect world.traffic.wells[358].settled.size == 100_000
}

test "cut and drawn grooves outlast painting, sending and turning back, until they're restored" {
  var world = World(:landscape, 1)
  first = copy world.traffic.plan.grooves
  world.obey(:cut(vec2(700, 0), vec2(700, 700)))
  world.obey(:draw_groove(world.sheet.wells[25], world.sheet.wells[358]))
  world.pass_time(0.0)
  carved = copy world.traffic.plan.grooves
  expect carved.size < first.size and carved.any(groove => (groove.a, groove.b) == (25, 358))

  // A second is long enough for the paint to dry.
  for command in [Command.open_easel(1), :paint(:borrow), :send, :turn_back] {
    world.obey(command)
    world.pass_time(1.0)
    expect world.traffic.plan.grooves == carved
  }

  world.obey(:restore_grooves)
  world.pass_time(0.0)
  expect world.traffic.plan.grooves == first
}

test "opening a picture in mid-journey lays all the ink on it at once, on clean paper" {
  var world = World(:landscape, 1)
  world.pass_time(8.0)
  expect not world.stains.trails.is_empty()

  place = each(0, 1)
  layings = world.layings
  world.obey(:open_easel(place))
  expect world.goal == place and world.layings == layings + 1
  expect_picture(world, place)
  expect world.stains.trails.is_empty() and world.stains.blots.all(blot => blot == 0)
}

test "paint dries once the brush has been still for half a second, even while the ink is paused" {
  var world = World(:landscape, 1)
  world.obey(:open_easel(0))
  for _ in 0..2 {
    paint_dot(edit world, world.sheet.wells[25])
    for _ in 0..4 { world.pass_time(0.1, speed: 0.0) }
    expect world.stage is :wet_easel(_)
  }

  for _ in 0..2 { world.pass_time(0.1, speed: 0.0) }
  expect world.stage is :easel and world.traffic.wells[25].settled.size == 100_000
}

test "nothing is painted during a journey" {
  var world = World(:landscape, 1)
  paint_dot(edit world, vec2(9, 9))
  expect world.stage is :journey and world.album.leaves[0].edition == 0
}

// Waits for the ink to set out, and then for it to arrive.
fn make_next_journey(edit world: World) {
  goal = world.goal
  while world.goal == goal { world.pass_time(0.1) }
  run_until_arrived(edit world)
}

test "left alone, the ink goes through the whole gallery and starts again" {
  set_time_limit(2m)
  var world = World(each(Format.landscape, Format.portrait), 1)
  for subject in Subject.all[1..] + [Subject.koi] {
    make_next_journey(edit world)
    expect world.album.leaves[world.goal].picture
      == gallery.picture_of(subject, world.goal, world.sheet)
    expect world.traffic.census().settled == 100_000
  }
}

test "a picture that has been painted on stays, while the other one changes" {
  var world = World(:landscape, 1)
  world.obey(:open_easel(0))
  world.obey(:paint(:touch(Dab {
    from: vec2(9, 9),
    to: vec2(9, 9),
    radius: 3,
    ink: :soot,
    tone: 10,
  })))

  world.obey(:send)
  painted = world.album.leaves[0].picture
  for _ in 0..3 { make_next_journey(edit world) }
  expect world.album.leaves[0].picture == painted
  expect world.album.leaves[1].picture == gallery.picture_of(:sailboat, 1, world.sheet)
}

test "the tour waits for ink that's stranded, and goes on once that has settled and rested" {
  var world = World(:landscape, 1)
  world.pass_time(6.1)
  pictures = pictures_of(world)
  world.obey(:cut(vec2(800, -10), vec2(800, 1010)))
  for _ in 0..120 {
    world.pass_time(1.0)
    expect world.goal == 1 and pictures_of(world) == pictures
  }

  expect world.traffic.census().settled == 100_000 - 68_955

  world.obey(:restore_grooves)
  world.pass_time(0.0)
  while world.traffic.census().settled < 100_000 { world.tick() }
  expect_picture(world, 1)
  expect ticks_until_it_leaves(edit world) == 149
}

// Every grain lies in the right well from the start, and only has to be lifted and laid again.
test "ink that has nowhere to travel still settles and rests before it leaves" {
  var world = World(:landscape, 1)
  at = vec2(400, 500)
  for (place, ink) in [(0, Ink.indigo), (1, Ink.vermilion)] {
    world.obey(:open_easel(place))
    world.obey(:paint(:clear))
    world.obey(:paint(:touch(Dab { from: at, to: at, radius: 16, ink, tone: 10 })))
  }

  world.obey(:send)
  expect ticks_until_it_leaves(edit world) == 60

  start = world.traffic.now
  while world.traffic.census().settled < 100_000 {
    expect world.goal == 1
    world.tick()
  }

  expect (F64(world.traffic.now - start) / 30.0 - 17.6).abs() < 0.1
  expect ticks_until_it_leaves(edit world) == 149
}

fn pictures_of(world: World) -> List<Picture> { world.album.leaves.map(leaf => copy leaf.picture) }

// The tick in which the last grain settles is the first of the 150 that make five seconds' rest.
fn ticks_until_it_leaves(edit world: World) -> Int {
  (goal, start) = (world.goal, world.traffic.now)
  while world.goal == goal { world.tick() }
  world.traffic.now - start
}

// ## A longer strip

// Waits for every grain to settle, which has to be on this picture.
fn expect_to_settle_on(edit world: World, place: Place) {
  expect world.goal == place
  while not world.traffic.has_arrived() { world.tick() }
  expect world.traffic.census().settled == 100_000
  expect_picture(world, place)
}

test "the ink goes round three pictures by the cheapest plans, and rests five seconds on each" {
  set_time_limit(2m)
  var world = world_with([some(dot_a), some(dot_b), some(dot_c)])
  expect ticks_until_it_leaves(edit world) == 60
  for (place, meters) in [(1, 19_942), (2, 15_468), (0, 15_235), (1, 19_942)] {
    expect meters_planned(world) == meters
    expect_to_settle_on(edit world, place)
    expect ticks_until_it_leaves(edit world) == 149
  }
}

test "Turn back reverses the tour until the next Send, and either way it waits for stranded ink" {
  set_time_limit(2m)
  var world = world_with([some(dot_a), some(dot_b), some(dot_c)])
  world.obey(:cut(vec2(1000, -10), vec2(1000, 1010)))
  world.pass_time(60.0)
  expect world.goal == 1 and world.traffic.plan.left_over.sum(grains => max(grains, 0)) == 100_000

  world.obey(:turn_back)
  for place in [0, 2] {
    expect_to_settle_on(edit world, place)
    expect ticks_until_it_leaves(edit world) == 149
  }

  world.pass_time(60.0)
  expect world.goal == 1 and world.traffic.census().settled == 0

  world.obey(:restore_grooves)
  world.pass_time(0.0)
  expect_to_settle_on(edit world, 1)
  expect ticks_until_it_leaves(edit world) == 149
  expect_to_settle_on(edit world, 0)

  world.obey(:open_easel(2))
  world.obey(:send)
  expect_picture(world, 0)
  expect ticks_until_it_leaves(edit world) == 60 and world.goal == 1
}

test "Turn back heads for the neighbor of the picture that the ink was on or heading for" {
  var world = world_with([none, none, none, none])
  for place in [3, 0, 3] {
    world.obey(:turn_back)
    expect world.goal == place and not world.traffic.has_arrived()
  }
}

fn gallery_strip(subjects: [Subject], sheet: Sheet) -> List<Picture> {
  List.filled_by(subjects.size, place => gallery.picture_of(subjects[place], place, sheet))
}

test "only the picture behind the ink gives way to the gallery's next, whichever way it's going" {
  set_time_limit(2m)
  var world = world_with([none, none, none])
  world.pass_time(2.5)
  expect pictures_of(world) == gallery_strip([:koi, :plum_tree, :sailboat], world.sheet)
  expect_to_settle_on(edit world, 1)
  expect pictures_of(world) == gallery_strip([:butterfly, :plum_tree, :sailboat], world.sheet)
  make_next_journey(edit world)
  expect pictures_of(world) == gallery_strip([:butterfly, :cat, :sailboat], world.sheet)

  world.obey(:turn_back)
  expect_to_settle_on(edit world, 1)
  expect pictures_of(world) == gallery_strip([:butterfly, :cat, :sunflower], world.sheet)
}

test "the ink visits all of eight pictures in turn" {
  set_time_limit(3m)
  var world = world_with(List.filled(8, none))
  expect pictures_of(world) == gallery_strip(Subject.all, world.sheet)
  for place in [1, 2, 3, 4, 5, 6, 7, 0] {
    _ = ticks_until_it_leaves(edit world)
    expect_to_settle_on(edit world, place)
  }
}

test "a place that the strip doesn't have can't be opened" {
  var world = World(:landscape, 1)
  world.obey(:open_easel(2))
  expect world.stage is :journey and world.goal == 0
}

// ## Skipping

fn expect_to_rest_and_leave_for(edit world: World, place: Place, meters: Int) {
  expect ticks_until_it_leaves(edit world) == 149
  expect world.goal == place and meters_planned(world) == meters
}

test "on a first visit, Skip brings the plum tree and then the sailboat, and the gallery goes on" {
  var world = World(:landscape, 1)
  world.pass_time(6.0)
  world.obey(:skip)
  expect_picture(world, 1)
  expect distance_planned(world) == 0
  expect pictures_of(world) == gallery_strip([:sailboat, :plum_tree], world.sheet)
  expect ticks_until_it_leaves(edit world) == 149

  world.pass_time(1.0)
  world.obey(:skip)
  expect_picture(world, 0)
  expect pictures_of(world) == gallery_strip([:sailboat, :butterfly], world.sheet)
  expect world.changes == 0
}

test "after Skip the wash only fades, and the ink rests and leaves for the next picture" {
  var world = three_dots_after(10.0)
  (before, pictures) = (copy world.stains, pictures_of(world))
  world.obey(:skip)
  expect_picture(world, 1)
  expect world.stains == before and before.trails.size > 5

  // It halves in about 11 seconds, so a second takes a seventeenth of it.
  var later = copy world
  later.pass_time(1.0)
  expect later.stains.trails.all(
    (ends, trail) => (trail.grains / before.trails[ends].grains - 0.942).abs() < 0.001
  )
  for id, blot in later.stains.blots {
    expect (blot - 0.942 * before.blots[id]).abs() <= 0.001 * before.blots[id]
  }

  expect_to_rest_and_leave_for(edit world, 2, 15_468)
  expect pictures_of(world) == pictures
}

fn expect_skip_to_do_nothing(edit world: World) {
  before = copy world
  world.obey(:skip)
  expect not before.can_skip() and world == before
}

test "Skip does nothing while the ink rests, or on the easel" {
  var world = three_dots_after(1.9)
  expect_skip_to_do_nothing(edit world)
  world.pass_time(8.1)
  world.obey(:skip)
  expect_skip_to_do_nothing(edit world)
  world.pass_time(3.0)
  expect_skip_to_do_nothing(edit world)
  expect_picture(world, 1)
  expect ticks_until_it_leaves(edit world) == 149 - 90 and world.goal == 2

  for command in [Command.open_easel(0), :paint(:clear)] {
    world.obey(command)
    expect_skip_to_do_nothing(edit world)
  }
}

test "Skip after Turn back lays the ink where it came from, and the tour goes on backward" {
  var world = three_dots_after(10.0)
  obey_all(edit world, [:turn_back, :skip])
  expect_picture(world, 0)
  expect world.direction is :backward
  expect_to_rest_and_leave_for(edit world, 2, 15_235)
}

test "a cut outlasts Skip, even one that was made in the same frame" {
  var world = three_dots_after(10.0)
  world.obey(:cut(vec2(750, -10), vec2(750, 600)))
  if each(true, false) { world.pass_time(1.0) }
  world.obey(:skip)
  expect_picture(world, 1)

  world.obey(:turn_back)
  world.pass_time(0.0)
  expect world.goal == 0 and meters_planned(world) == 24_314
}

test "Skip does nothing while ink is stranded, even in the frame of the cut, and works once it's freed" {
  set_time_limit(2m)
  var world = World(:landscape, 1)
  world.pass_time(6.1)
  world.obey(:cut(vec2(800, -10), vec2(800, 1010)))
  var waited = copy world
  expect not world.can_skip()
  world.obey(:skip)
  waited.pass_time(0.0)
  expect world == waited and world.traffic.plan.left_over.sum(grains => max(grains, 0)) == 68_955

  world.pass_time(120.0)
  expect_skip_to_do_nothing(edit world)
  expect world.goal == 1 and pictures_of(world) == gallery_strip([:koi, :plum_tree], world.sheet)

  remedy = each(Command.restore_grooves, Command.draw_groove(vec2(600, 400), vec2(1100, 300)))
  obey_all(edit world, [remedy, :skip])
  expect_picture(world, 1)
}

test "a parted web can be skipped whenever it strands nothing, as after Turn back" {
  var world = three_dots_after(0.0)
  world.obey(:cut(vec2(1000, -10), vec2(1000, 1010)))
  world.pass_time(30.0)
  expect world.traffic.has_arrived() and world.traffic.census().settled == 0
  expect_skip_to_do_nothing(edit world)

  // A and C are on the same side of the cut, and B is beyond it.
  world.obey(:turn_back)
  for place in [0, 2] {
    world.obey(:skip)
    expect_picture(world, place)
    expect ticks_until_it_leaves(edit world) == 149
  }

  expect world.goal == 1
  expect_skip_to_do_nothing(edit world)
}

test "a journey that's skipped leaves the strip and the plans as one that's waited for does" {
  set_time_limit(2m)
  var waited = world_with([none, some(dot_c), none, none])
  if each(false, true) { waited.obey(:turn_back) } else { waited.pass_time(2.5) }
  var skipped = copy waited
  for _ in 0..4 {
    run_until_arrived(edit waited)
    skipped.obey(:skip)
    expect skipped.album == waited.album and skipped.traffic.plan == waited.traffic.plan

    _ = ticks_until_it_leaves(edit waited)
    expect ticks_until_it_leaves(edit skipped) == 149
    expect (skipped.goal, skipped.direction) == (waited.goal, waited.direction)
    expect skipped.album == waited.album and skipped.traffic.plan == waited.traffic.plan
  }
}

// ## Rearranging

fn obey_all(edit world: World, commands: List<Command>) {
  for command in commands { world.obey(command) }
}

test "Add and Gallery make a third picture, at the first's end of the sheet, which joins the tour" {
  set_time_limit(2m)
  var world = World(:landscape, 1)
  obey_all(edit world, [:open_easel(1), :rearrange(:add)])
  expect world.goal == 2 and world.work().paintings == [none, none, some([])]

  obey_all(edit world, [:paint(:borrow), :send])
  expect pictures_of(world) == gallery_strip([:koi, :plum_tree, :sailboat], world.sheet)
  make_next_journey(edit world)
  expect pictures_of(world) == gallery_strip([:butterfly, :plum_tree, :sailboat], world.sheet)
  make_next_journey(edit world)
  expect pictures_of(world) == gallery_strip([:butterfly, :cat, :sailboat], world.sheet)
}

test "a copy of a gallery picture is a painting of its own, which the tour leaves and a reload keeps" {
  set_time_limit(2m)
  var world = World(:landscape, 1)
  [koi, plum_tree] = pictures_of(world) else panic("there are two")
  obey_all(edit world, [:open_easel(0), :rearrange(:duplicate)])
  expect pictures_of(world) == [koi, Picture { dabs: koi.dabs }, plum_tree]
  expect world.goal == 1 and not world.album.leaves[1].can_undo()

  eraser = Dab { from: vec2(100, 400), to: vec2(900, 400), radius: 40, ink: :soot, tone: 0 }
  erased = Picture { dabs: koi.dabs + [eraser] }
  obey_all(edit world, [:paint(:touch(eraser)), :send])
  expect pictures_of(world) == [koi, erased, plum_tree]

  for _ in 0..6 { make_next_journey(edit world) }
  (cat, sunflower) =
    (gallery.picture_of(:cat, 0, world.sheet), gallery.picture_of(:sunflower, 2, world.sheet))
  expect pictures_of(world) == [cat, erased, sunflower]
  expect pictures_of(reloaded(world))
    == [koi, erased, gallery.picture_of(:sailboat, 2, world.sheet)]
}

test "wet paint goes with its picture, and the ink is laid on whichever is open afterward" {
  var world = world_with([some(dot_a), some(dot_b), some(dot_c)])
  stroke = Dab { from: vec2(100, 900), to: vec2(400, 900), radius: 20, ink: :soot, tone: 10 }
  obey_all(edit world, [:open_easel(1), :paint(:touch(stroke))])
  (a, b, c) = (dot_a, dot_b + [stroke], dot_c)
  outcomes: List<(Rearrangement, List<List<Dab>>, Int)> = [
    (:add, [a, b, [], c], 2),
    (:duplicate, [a, b, b, c], 2),
    (:earlier, [b, a, c], 0),
    (:later, [a, c, b], 2),
    (:remove, [a, c], 1),
  ]
  (change, strip, open) = outcomes[each(0..5)]
  world.obey(:rearrange(change))
  world.pass_time(0.0)
  expect pictures_of(world) == strip.map(dabs => Picture { dabs })
  expect world.goal == open and world.stage is :easel
  expect_picture(world, open)
}

test "a removed picture outlasts the tour and comes back as it was, but doesn't outlast a reload" {
  var world = world_with([none, none, none])
  plum_tree = copy world.album.leaves[1].picture
  obey_all(edit world, [:open_easel(1), :rearrange(:remove), :send])
  make_next_journey(edit world)
  world.obey(:open_easel(0))
  expect reloaded(world).album.removed.is_empty()

  world.obey(:rearrange(:put_back))
  expect world.goal == 1 and world.album.leaves[1].picture == plum_tree
}

// ## Reopening

fn reloaded(world: World) -> World {
  World.reopen(work.decode(world.work().encode()) else panic("it reads back"), 1)
}

test "a painting and a blank picture that were reopened both stay out of the tour" {
  set_time_limit(2m)
  var world = World(:landscape, 1)
  stroke = Dab { from: vec2(300, 300), to: vec2(700, 600), radius: 60, ink: :moss, tone: 10 }
  dabs = [
    stroke,
    Dab { ..stroke, to: vec2(300, 800), ink: :ochre, tone: 4 },
    Dab { ..stroke, from: vec2(200, 600), radius: 16, tone: 0 },
  ]
  for place in [1, 0] {
    world.obey(:open_easel(place))
    world.obey(:paint(:clear))
  }

  for dab in dabs { world.obey(:paint(:touch(dab))) }
  world.obey(:send)
  world.obey(:cut(vec2(800, -10), vec2(800, 1010)))
  world.obey(:draw_groove(vec2(600, 400), vec2(1100, 300)))

  var reopened = reloaded(world)
  expect reopened.traffic.plan.grooves == world.grooves
  for _ in 0..2 {
    make_next_journey(edit reopened)
    expect_picture(reopened, reopened.goal)
    expect pictures_of(reopened) == [Picture { dabs }, Picture {}]
  }
}

test "a command counts as a change if it alters the strip, a picture or the grooves, and not otherwise" {
  var world = World(:landscape, 1)
  (near, far) = (world.sheet.wells[25], world.sheet.wells[358])
  dab = Dab { from: near, to: far, radius: 9, ink: :soot, tone: 10 }
  steps: List<(Command, Bool)> = [
    (:restore_grooves, false),
    (:cut(vec2(-20, -20), vec2(-20, 500)), false),
    (:draw_groove(near, near), false),
    (:turn_back, false),
    (:skip, false),
    (:cut(near, far), true),
    (:draw_groove(near, far), true),
    (:restore_grooves, true),
    (:open_easel(1), false),
    (:paint(:undo), false),
    (:paint(:borrow), true),
    (:paint(:touch(dab)), true),
    (:paint(:drag(dab)), true),
    (:paint(:clear), true),
    (:paint(:undo), true),
    (:rearrange(:later), false),
    (:rearrange(:remove), false),
    (:rearrange(:put_back), false),
    (:rearrange(:earlier), true),
    (:rearrange(:earlier), false),
    (:rearrange(:later), true),
    (:rearrange(:add), true),
    (:rearrange(:duplicate), true),
    (:rearrange(:remove), true),
    (:rearrange(:put_back), true),
    (:send, false),
    (:rearrange(:add), false),
  ]
  for (command, is_change) in steps {
    before = world.changes
    world.obey(command)
    world.pass_time(0.6)
    expect (world.changes > before) == is_change
  }
}

test "Restore isn't a change once each groove that was cut has been drawn just as it was" {
  var world = World(:landscape, 1)
  wide = world.grooves.first_where(groove => groove.width is :wide) else panic("some are wide")
  middle = world.sheet.road(wide.a, wide.b).point(0.5)
  redraw = Command.draw_groove(world.sheet.wells[wide.b], world.sheet.wells[wide.a])
  obey_all(edit world, [:cut(middle, middle), redraw])
  expect world.changes == 2
  obey_all(edit world, [:restore_grooves, redraw])
  expect world.changes == 2
}

// How far the brush stays from the sheet, which is negative if it goes over it. It's measured at
// steps of under one unit.
fn clearance_of(dab: Dab, sheet: Sheet) -> F32 {
  var least: F32 = 1e9
  for step in 0..=3000 {
    at = dab.from.mix(dab.to, F32(step) / 3000)
    nearest = vec2(at.x.clamp(0, sheet.size.x), at.y.clamp(0, sheet.size.y))
    least = min(least, (at - nearest).length())
  }

  least - dab.radius
}

// Most are in the margin, and many of those are by a corner.
fn point_by_the_edge(edit rng: Rng, sheet: Sheet) -> Vec2 {
  (x, y) = rng.float32_pair()
  vec2(F32(rng.below(3)), F32(rng.below(3))) / 2 * sheet.size + vec2(x, y) * 260 - vec2(160, 130)
}

// A click or a drag, none of whose dabs is so near to grazing the sheet that it could go either
// way.
fn any_stroke(edit rng: Rng, sheet: Sheet) -> List<Dab> {
  start = point_by_the_edge(edit rng, sheet)
  (radius, tone) = (F32(3 + rng.below(68)), u8(10 * rng.below(2)))
  var dabs: List<Dab> = [Dab { from: start, to: start, radius, ink: :soot, tone }]
  for at in 0..rng.below(4) {
    dabs.push(Dab { ..dabs[at], from: dabs[at].to, to: point_by_the_edge(edit rng, sheet) })
  }

  if dabs.any(dab => clearance_of(dab, sheet).abs() < 1) {
    any_stroke(edit rng, sheet)
  } else {
    dabs
  }
}

test "a stroke or Clear is a change and one step of Undo, unless it misses or the picture is bare" {
  set_time_limit(2m)
  var world = World(each(Format.landscape, Format.portrait), 1), rng = random.new(each(0..3))
  var versions = List<Picture>(), is_bare = false, idle_steps = 0
  world.obey(:open_easel(0))
  for _ in 0..200 {
    (before, changes) = (copy world.album.leaves[0].picture, world.changes)
    stroke = if rng.below(4) == 0 { List<Dab>() } else { any_stroke(edit rng, world.sheet) }
    if stroke.is_empty() { world.obey(:paint(:clear)) }
    for at, dab in stroke {
      world.obey(:paint(if at == 0 { :touch(dab) } else { :drag(dab) }))
    }

    counts =
      stroke.any(dab => clearance_of(dab, world.sheet) < 0) or (stroke.is_empty() and not is_bare)
    expect (world.changes > changes) == counts
    expect (world.album.leaves[0].picture != before) == counts
    if counts {
      versions.push(before)
      is_bare = stroke.is_empty()
    } else {
      idle_steps += 1
    }
  }

  expect idle_steps > 10 and versions.size > 20
  for version in reverse versions[max(versions.size - 50, 0)..] {
    world.obey(:paint(:undo))
    expect world.album.leaves[0].picture == version
  }

  expect not world.album.leaves[0].can_undo()
}

test "any work at all opens with all the ink on its first picture, and can set out" (kept: Work) {
  set_time_limit(2m)
  var world = World.reopen(kept, 1)
  expect_picture(world, 0)
  world.obey(:turn_back)
  world.pass_time(0.1)
  expect world.traffic.plan.grooves.map(link_for) == kept.links
}

// ## Any meddling

// A drag can go on beyond the sheet.
fn any_point(edit rng: Rng, sheet: Sheet) -> Vec2 {
  (x, y) = rng.float32_pair()
  (vec2(x, y) * 1.6 - 0.3) * sheet.size
}

fn any_command(edit rng: Rng, sheet: Sheet) -> Command {
  (from, to) = (any_point(edit rng, sheet), any_point(edit rng, sheet))
  dab = Dab {
    from,
    to,
    radius: F32(3 + rng.below(68)),
    ink: Ink.all[rng.below(Ink.all.size)],
    tone: u8(rng.below(11)),
  }

  match rng.below(29) {
    0..=3 => :cut(from, to)
    4 => :cut(from, from)
    5..=6 => :draw_groove(from, to)
    7 => :restore_grooves
    8..=10 => :turn_back
    11 => :open_easel(rng.below(2))
    12 => :paint(:touch(dab))
    13 => :paint(:drag(dab))
    14 => :paint(:clear)
    15 => :paint(:borrow)
    16 => :paint(:undo)
    17..=18 => :open_easel(rng.below(8))
    19..=22 => :rearrange(Rearrangement.all[rng.below(6)])
    23..=25 => :skip
    else => :send
  }
}

test "after any commands, waiting grains lie still, and the ink ends as the picture" {
  set_time_limit(2m)
  var world = World(each(Format.landscape, Format.portrait), 1), rng = random.new(each(0..6))
  for _ in 0..50 {
    world.obey(any_command(edit rng, world.sheet))

    // Several commands can come within one frame, and the ink may be paused.
    if rng.below(3) == 0 { continue }
    world.pass_time(0.0)
    for _ in 0..rng.below(30) {
      before = copy world.errands
      world.pass_time(1.0 / ticks_per_second)
      expect_waiting_grains_at(before, world)
    }
  }

  if world.stage is not :journey { world.obey(:send) }
  world.obey(:restore_grooves)
  world.obey(:turn_back)
  goal = world.goal
  for _ in 0..3000 {
    world.pass_time(0.1)
    if world.traffic.has_arrived() { break }
  }

  expect_picture(world, goal)
}

test "after any commands, what's kept reopens with the same paintings and grooves, and no Undo" {
  set_time_limit(2m)
  var world = World(each(Format.landscape, Format.portrait), 1), rng = random.new(each(0..3))
  for _ in 0..6 {
    for _ in 0..15 { world.obey(any_command(edit rng, world.sheet)) }
    reopened = reloaded(world)
    expect reopened.sheet.wells == world.sheet.wells
    expect reopened.traffic.plan.grooves == world.grooves
    expect_picture(reopened, 0)

    unpainted = gallery_strip(Subject.all, world.sheet)
    expect reopened.album.leaves.size == world.album.leaves.size
    for place in 0..world.album.leaves.size {
      (before, after) = (world.album.leaves[place].picture, reopened.album.leaves[place])
      wanted = if before.is_borrowed { unpainted[place] } else { before }
      expect (after.picture.dabs, after.picture.is_borrowed) == (wanted.dabs, wanted.is_borrowed)
      expect not after.can_undo()
    }
  }
}

fn expect_waiting_grains_at(before: [u32], world: World) {
  for id, well in world.traffic.wells {
    expect well.waiting.all(grain => {
      errand = Errand { word: world.errands[grain] }
      errand.word == before[grain] and errand.is_resting() and well_of(errand, world.sheet) == id
    })
  }
}
