// The grains on their journey, which goes on one tick at a time.
import ./plan { Plan, is_supplied }
import ./routes { cost }
import ./web { Groove, WellId, Width, connects_all, is_cut_off, joins, max_length, well_count }
import ./well {
  Convoy, Grain, Well, awaits, chores, copies, has_same_grains, distance_out, most_grains, stride,
  total,
}

part proofs/traffic

// A well lifts its old picture more slowly while its queue is this long.
const long_queue = 120

// A well takes at least this many ticks to lay down its part of a picture.
const settling_ticks = 170

// The grains are numbered from 0 to `grain_count`.
pub type Traffic {
  pub readonly grain_count: Int,
  pub readonly plan: Plan,
  pub readonly wells: List<Well>,
  pub readonly now: Int = 0,
} where wells.size == well_count and 0 <= grain_count <= most_grains
  // Each grain is in exactly one place, and there are no others.
  claim has_each_grain_once(@wells, @grain_count)
  // The plan is about these very grains.
  claim @plan.held.sum() == @grain_count
  claim every id in 0..well_count { total(@wells[id]) == @plan.held[id] }
  // No well settles a grain that it would have to give up again.
  claim every id in 0..well_count { @wells[id].settled.size <= share_of(@plan, id) }
  // Grains never meet head on in a groove, however the plan has changed under them.
  claim is_one_way(@wells)

pub spec fn is_one_way(wells: [Well]) -> Bool {
  require wells.size == well_count

  every id in 0..well_count {
    every convoy in wells[id].coming { not awaits(wells[convoy.from], id) }
  }
}

pub spec fn has_each_grain_once(wells: [Well], grain_count: Int) -> Bool {
  every grain: Grain {
    wells.sum(one => copies(one, grain)) == if grain < grain_count { 1 } else { 0 }
  }
}

// Lays the grains on a picture, where `homes` has the well that each belongs to.
pub fn Traffic.new(take grooves: List<Groove>, homes: [WellId]) -> Traffic {
  proved require homes.size <= most_grains
  claim result.grain_count == homes.size and result.plan.grooves == grooves
  claim every id in 0..well_count { result.plan.targets[id] == homes.count_of(id) }
  claim settled_count(result) == homes.size

  counts = tally(homes)
  Traffic { grain_count: homes.size, plan: Plan(grooves, counts, counts), wells: settled_at(homes) }
}

fn settled_at(homes: [WellId]) -> List<Well> {
  proved require homes.size <= most_grains

  var wells = List.filled(well_count, Well())
  for grain, home in homes {
    invariant wells.size == well_count and has_each_grain_once(wells, grain)
    invariant every id in 0..well_count { wells[id].coming.is_empty() }
    invariant every id in 0..well_count {
      total(wells[id]) == homes[..grain].count_of(id) and wells[id].settled.size == total(wells[id])
    }

    wells[home].pour(grain)
  }

  wells
}

fn tally(homes: [WellId]) -> List<Int> {
  claim result.size == well_count and result.sum() == homes.size
  claim every id in 0..well_count { result[id] == homes.count_of(id) }

  var counts = List.filled(well_count, 0)
  for home in homes { counts[home] += 1 }
  counts
}

// How many grains of the new picture a well will get. That's its target unless it's cut off.
fn share_of(plan: Plan, id: WellId) -> Int { plan.targets[id] + min(plan.left_over[id], 0) }

// ## Changing the plan

// Sets out for another picture, from wherever the grains are now.
pub fn Traffic.head_for(edit self, homes: [WellId]) {
  proved require homes.size == @grain_count
  claim @grain_count == old @grain_count and @plan.grooves == old @plan.grooves
  claim @plan.held == old @plan.held
  claim every id in 0..well_count { @wells[id].coming == (old @wells)[id].coming }
  claim every id in 0..well_count { @plan.targets[id] == homes.count_of(id) }

  for id in 0..well_count { @wells[id].unsettle() }

  @plan = Plan(@plan.grooves, @plan.held, tally(homes))
}

// Plans the rest of the journey over other grooves. The grains that are in a groove when it's cut
// still come out at its far end.
pub fn Traffic.reroute(edit self, take grooves: List<Groove>) {
  claim identical(self, Traffic { ..old self, plan: @plan })
  claim @plan.grooves == grooves and @plan.targets == old @plan.targets

  @plan = Plan(grooves, @plan.held, @plan.targets)
}

// ## Moving

// A measure of what's left of the journey. A groove that's still to be crossed counts for more than
// the chores that crossing it makes.
pub spec fn work_left(traffic: Traffic) -> Int {
  claim result >= 0

  crossings = traffic.plan.routes.sum(route => max(route.grains, -route.grains))
  crossings * (max_length + 1) + traffic.wells.sum(chores)
}

// What's left of the plan, and of the grooves that grains are in.
pub spec fn distance_ahead(traffic: Traffic) -> Int {
  cost(traffic.plan.routes) + traffic.wells.sum(distance_out)
}

pub fn Traffic.tick(edit self) {
  // The distance that's ahead falls by just as much as the grains move.
  claim distance_ahead(self) == distance_ahead(old self) - (old @wells).sum(stride)

  // Every journey ends, since there's less of it left after each tick.
  claim is_over(old self) or work_left(self) < work_left(old self)
  claim terminates
  claim @grain_count == old @grain_count
  claim @plan.grooves == old @plan.grooves and @plan.targets == old @plan.targets
  claim @plan.left_over == old @plan.left_over

  for id in 0..well_count {
    invariant work_left(self) < work_left(old self)
      or (identical(self, old self) and every other in 0..id { is_idle(old self, other) })
    invariant distance_ahead(self) == distance_ahead(old self) - (old @wells)[..id].sum(stride)
    invariant every other in id..well_count { identical(@wells[other], (old @wells)[other]) }

    @tend(id)
  }

  for at in 0..@plan.routes.size {
    invariant work_left(self) < work_left(old self)
      or (identical(self, old self) and is_stuck(old self, at))

    @dispatch(at)
  }

  prove if is_stuck(old self, (old @plan.routes).size) { is_over(old self) } by {
    only_stops_at_the_end(old self)
  }

  @now += 1
}

// Takes in what has arrived at a well, lifts a little of its old picture and lays a little of its
// new one. Ink that has no way out stays where it lies.
fn Traffic.tend(edit self, id: WellId) {
  claim identical(self, Traffic { ..old self, wells: (old @wells).with_item_at(id, @wells[id]) })
  claim has_same_grains(@wells[id], (old @wells)[id])
  claim distance_ahead(self) == distance_ahead(old self) - stride((old @wells)[id])
  claim work_left(self) < work_left(old self) or (identical(self, old self) and is_idle(self, id))

  edit here = @wells[id]
  here.receive()

  movable = max(here.waiting.size - max(@plan.left_over[id], 0), 0)
  here.lift(
    min(movable, if here.queue.size < long_queue { 3 + movable / 80 } else { 1 + movable / 200 })
  )

  share = share_of(@plan, id)
  here.settle(min(min(here.queue.size, share - here.settled.size), 1 + share / settling_ticks))
}

// Sends down one route as many grains as its groove has room for.
fn Traffic.dispatch(edit self, at: Size) {
  proved require at < @plan.routes.size
  claim @grain_count == old @grain_count
  claim @plan.grooves == old @plan.grooves and @plan.targets == old @plan.targets
  claim @plan.routes.size == old @plan.routes.size and @plan.left_over == old @plan.left_over
  claim distance_ahead(self) == distance_ahead(old self)

  // Grains only set out by this route's groove, and with the whole of it ahead of them.
  spec groove = (old @plan.routes)[at].groove
  claim every id in 0..well_count {
    every convoy in @wells[id].coming {
      (old @wells)[id].coming.has(convoy)
        or (joins(groove, convoy.from, id)
          and convoy.distance_left == groove.length
          and convoy.width == groove.width)
    }
  }

  claim work_left(self) < work_left(old self)
    or (identical(self, old self) and is_held_up(self, at))

  route = @plan.routes[at]
  (from, to, width) = (route.from(), route.to(), route.groove.width)
  queued = @wells[from].queue.size
  count = min(min(route.grains.abs(), queued), room_in(width, queued))
  if count == 0 { return }

  // An earlier plan may have sent grains the other way, and those have to get clear first.
  if @wells[from].coming.any(convoy => convoy.from == to) { return }

  grains = @wells[from].release(count)
  @wells[to].await_convoy(Convoy { from, width, distance_left: route.groove.length, grains })
  @plan.send(at, count)
}

// How many grains can enter a groove in one tick. The weight of a long queue presses more through.
fn room_in(width: Width, queued: Size) -> Int {
  claim result > 0

  room = match width {
    :narrow => 7
    :ordinary => 26
    :wide => 70
  }

  room + room * queued / 1200
}

// ## Arriving

// The plan has been carried out, and every grain that has somewhere to settle has done so.
pub spec fn is_over(traffic: Traffic) -> Bool {
  (every route in traffic.plan.routes { route.grains == 0 }) and every id, here in traffic.wells {
    here.coming.is_empty()
      and here.settled.size == traffic.plan.targets[id] + min(traffic.plan.left_over[id], 0)
  }
}

pub spec fn settled_count(traffic: Traffic) -> Int { traffic.wells.sum(here => here.settled.size) }

pub fn Traffic.has_arrived(self) -> Bool {
  claim result == is_over(self)
  claim if result {
    every id in 0..well_count { @plan.held[id] == @plan.targets[id] + @plan.left_over[id] }
  }

  claim if result and connects_all(@plan.grooves) {
    every id in 0..well_count {
      @wells[id].settled.size == @plan.targets[id] and total(@wells[id]) == @plan.targets[id]
    }
  }

  prove if connects_all(@plan.grooves) {
    every id in 0..well_count { @plan.left_over[id] == 0 }
  } by {
    plan.meets_every_target(@plan)
  }

  if @plan.routes.any(route => route.grains != 0) { return false }
  for id, here in @wells {
    if not here.coming.is_empty() or here.settled.size < share_of(@plan, id) { return false }
  }

  true
}

// The journey is over, and no grain was stranded on the way.
pub fn Traffic.has_settled(self) -> Bool {
  claim result == (is_over(self) and settled_count(self) == @grain_count)

  @has_arrived() and @census().settled == @grain_count
}

// Ends the journey at once. Every grain is laid on the picture that it was heading for, whose wells
// are in `homes`.
pub fn Traffic.skip(edit self, homes: [WellId]) {
  proved require not is_cut_off(@plan.grooves, @plan.held, @plan.targets)
  proved require homes.size == @grain_count
  proved require every id in 0..well_count { @plan.targets[id] == homes.count_of(id) }
  claim @grain_count == old @grain_count and @plan.grooves == old @plan.grooves
  claim @plan.targets == old @plan.targets and @plan.prices == old @plan.prices
  claim is_over(self) and settled_count(self) == @grain_count and distance_ahead(self) == 0
  claim every id in 0..well_count { @wells[id].settled.size == @plan.targets[id] }

  @wells = settled_at(homes)
  @plan.finish()
}

// Makes a whole journey that's left alone, and adds up how far the grains move. Nothing calls this:
// it's here for its claims.
pub fn travels_as_planned(start: Traffic) -> ProofOnly<Bool> {
  claim terminates
  claim result

  var traffic = copy start
  spec var traveled = 0
  while not traffic.has_arrived() {
    invariant traveled + distance_ahead(traffic) == distance_ahead(start)
    decreases work_left(traffic)

    spec traveled += traffic.wells.sum(stride)
    traffic.tick()
  }

  // That's the plan's cost, once any grains that were already in grooves have come out of them.
  proof_only(traveled == cost(start.plan.routes) + start.wells.sum(distance_out))
}

// Where the grains are, all told.
pub data Census { waiting: Int, queuing: Int, traveling: Int, settled: Int }

pub fn Traffic.census(self) -> Census {
  claim result.waiting + result.queuing + result.traveling + result.settled == @grain_count
  claim result.waiting == @wells.sum(here => here.waiting.size)
    and result.queuing == @wells.sum(here => here.queue.size)
    and result.settled == @wells.sum(here => here.settled.size)

  var census = Census { waiting: 0, queuing: 0, traveling: 0, settled: 0 }
  for id, here in @wells {
    invariant census.waiting + census.queuing + census.traveling + census.settled
      == @plan.held[..id].sum()

    census.waiting += here.waiting.size
    census.queuing += here.queue.size
    census.traveling += here.coming.sum(convoy => convoy.grains.size)
    census.settled += here.settled.size
  }

  census
}
