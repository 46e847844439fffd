// The marks that the traffic leaves on the paper. They're only marks, and hold no grains.
import ./rules/traffic { Traffic }
import ./rules/web { WellId, well_count }

// At each tick a stain keeps this much of its strength, so it halves in about 11 seconds.
const fastness: F32 = 0.998

// `grains` is how many have gone between the two wells, where older ones count for less.
pub data Trail { a: WellId, b: WellId, grains: F32 = 0 }

// A trail outlasts its groove. `blots` has the longest queue that each well has lately had.
pub type Stains {
  pub readonly trails: Map<Int, Trail> = Map(),
  pub readonly blots: List<F32> = List.filled(well_count, 0),
}

pub fn Stains.new() -> Stains { Stains {} }

// Call this once after each of the traffic's ticks.
pub fn Stains.soak(edit self, traffic: Traffic) {
  for id, well in traffic.wells {
    @blots[id] = max(@blots[id] * fastness, F32(well.queue.size))
    for convoy in well.coming {
      if convoy.ticks_left() != 1 { continue }
      (a, b) = (min(id, convoy.from), max(id, convoy.from))
      @trails.get_or_insert(a * well_count + b, Trail { a, b }).grains += F32(convoy.grains.size)
    }
  }

  for _, edit trail in @trails { trail.grains *= fastness }
  if traffic.now % 100 == 0 { @trails.retain((_, trail) => trail.grains >= 1) }
}
