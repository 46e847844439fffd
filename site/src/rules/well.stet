// The grains that one well has, each of which is in one of four places.
import ./web { Length, WellId, Width }

pub const most_grains = 100_000

pub type Grain = Int where 0 <= it < most_grains

// A grain goes this far along a groove in each tick.
pub const pace = 4

// The grains that entered a groove at the same tick.
pub data Convoy { from: WellId, width: Width, distance_left: Length, grains: List<Grain> }

pub fn Convoy.ticks_left(self) -> Int { @distance_left.ceil_div(pace) }

// Grains lie `waiting` on the old picture until they're lifted into the `queue`, and others join
// that from the grooves. They leave it by a groove, or to be `settled` on the new picture.
pub type Well {
  pub readonly coming: List<Convoy> = [],
  pub readonly waiting: List<Grain> = [],
  pub readonly queue: List<Grain> = [],
  pub readonly settled: List<Grain> = [],
}

pub fn Well.new() -> Well { Well {} }

pub spec fn total(well: Well) -> Int {
  well.coming.sum(convoy => convoy.grains.size)
    + well.waiting.size
    + well.queue.size
    + well.settled.size
}

// How many times the well has this particular grain.
pub spec fn copies(well: Well, grain: Grain) -> Int {
  well.coming.sum(convoy => convoy.grains.count_of(grain))
    + well.waiting.count_of(grain)
    + well.queue.count_of(grain)
    + well.settled.count_of(grain)
}

pub spec fn has_same_grains(a: Well, b: Well) -> Bool {
  total(a) == total(b) and every grain: Grain { copies(a, grain) == copies(b, grain) }
}

// A measure of what's left to do in a well, which each step of a grain toward settling lessens.
pub spec fn chores(well: Well) -> Int {
  claim result >= 0

  well.coming.sum(convoy => convoy.distance_left + convoy.grains.size)
    + 2 * well.waiting.size
    + well.queue.size
}

// How far the grains that are coming have still to go, all told.
pub spec fn distance_out(well: Well) -> Int {
  well.coming.sum(convoy => convoy.grains.size * convoy.distance_left)
}

// How far they go in the next tick. None goes past the well.
pub spec fn stride(well: Well) -> Int {
  well.coming.sum(convoy => convoy.grains.size * min(convoy.distance_left, pace))
}

// Some grains are on their way here from that well.
pub spec fn awaits(well: Well, from: Int) -> Bool {
  any convoy in well.coming { convoy.from == from }
}

// ## Grains that come and go

pub fn Well.pour(edit self, grain: Grain) {
  claim identical(self, Well { ..old self, settled: old @settled + [grain] })

  @settled.push(grain)
}

pub fn Well.await_convoy(edit self, take convoy: Convoy) {
  claim identical(self, Well { ..old self, coming: old @coming + [old convoy] })

  @coming.push(convoy)
}

// Gives up the grains at the front of the queue.
pub fn Well.release(edit self, count: Size) -> List<Grain> {
  proved require count <= @queue.size
  claim result.size == count and result + @queue == old @queue
  claim identical(self, Well { ..old self, queue: @queue })

  take_front(edit @queue, count)
}

// ## Grains that move within the well

// The convoys come one tick nearer, and those that arrive join the back of the queue.
pub fn Well.receive(edit self) {
  claim has_same_grains(self, old self) and @settled == old @settled
  claim distance_out(self) == distance_out(old self) - stride(old self)
  claim every convoy in @coming { awaits(old self, convoy.from) }
  claim if old @coming.is_empty() {
    identical(self, old self)
  } else {
    chores(self) < chores(old self)
  }

  var at: Size = 0
  while at < @coming.size {
    invariant chores(self) < chores(old self) or (at == 0 and identical(self, old self))
    invariant distance_out(self)
        - @coming[at..].sum(convoy => convoy.grains.size * min(convoy.distance_left, pace))
      == distance_out(old self) - stride(old self)
    invariant every convoy in @coming { awaits(old self, convoy.from) }
    decreases @coming.size - at

    if @coming[at].distance_left <= pace {
      @queue.extend(@coming.remove(at).grains)
    } else {
      @coming[at].distance_left -= pace
      at += 1
    }
  }
}

pub fn Well.lift(edit self, count: Size) {
  proved require count <= @waiting.size
  claim has_same_grains(self, old self) and @settled == old @settled
  claim chores(self) == chores(old self) - count

  @queue.append(take_front(edit @waiting, count))
}

pub fn Well.settle(edit self, count: Size) {
  proved require count <= @queue.size
  claim has_same_grains(self, old self) and @settled.size == old @settled.size + count
  claim chores(self) == chores(old self) - count

  @settled.append(take_front(edit @queue, count))
}

// The new picture becomes the old one.
pub fn Well.unsettle(edit self) {
  claim has_same_grains(self, old self) and @settled.is_empty() and @coming == old @coming

  @waiting.append(replace(edit @settled, []))
}

fn take_front(edit grains: List<Grain>, count: Size) -> List<Grain> {
  proved require count <= grains.size
  claim result.size == count and result + grains == old grains

  front: List<Grain> = grains[..count]
  grains.remove_range(0, count)
  front
}
