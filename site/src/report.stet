// The figures that the page shows about the world.
import shading { Vec2 }
import ./paper/carving
import ./pictures/strip { Direction, Length, Place, Rearrangement }
import ./rules/traffic { Census, Traffic, distance_ahead }
import ./rules/web { Width }
import ./world { World }

// The sheet is taken to be 30 centimeters long.
const units_per_meter = 5000

// `stranded` counts the grains that have no road to any well that's short.
pub data Report {
  is_blank: Bool,
  can_undo: Bool,
  census: Census,
  meters_to_go: Int,
  stranded: Int,
  pointed_at: GrooveReport?,
}

pub data GrooveReport { width: Width, millimeters: Int, grains_to_cross: Int }

pub fn Report.new(world: World, pointer: Vec2?) -> Report {
  Report {
    is_blank: world.stipple.is_blank,
    can_undo: world.album.leaves[world.goal].can_undo(),
    census: world.traffic.census(),
    meters_to_go: distance_to_go(world.traffic).ceil_div(units_per_meter),
    stranded: world.traffic.plan.left_over.sum(grains => max(grains, 0)),
    pointed_at: if pointer is some(at) { groove_at(world, at) } else { none },
  }
}

// What the page shows of the strip. `open` is the picture that's being painted, if any. The
// defaults are a first visit's.
pub data Strip {
  length: Length = 2,
  open: Place? = none,
  has_removed: Bool = false,
  direction: Direction = :forward,
  bound_for: Place = 1,
}

pub fn Strip.new(world: World) -> Strip {
  Strip {
    length: world.album.length(),
    open: if world.stage is :journey { none } else { world.goal },
    has_removed: not world.album.removed.is_empty(),
    direction: world.direction,
    bound_for: bound_for(world),
  }
}

pub fn Strip.allows(self, change: Rearrangement) -> Bool {
  @open is some(place) and change.is_allowed(place, @length, @has_removed)
}

// The picture that the ink is heading for, or will be when it next sets out.
fn bound_for(world: World) -> Place {
  if world.stage is not :journey { return 1 }
  if world.traffic.has_settled() { world.ahead() } else { world.goal }
}

// What's left of the plan, and of the grooves that grains are in.
fn distance_to_go(traffic: Traffic) -> Int {
  claim result == distance_ahead(traffic)

  planned = traffic.plan.routes.sum(route => route.grains.abs() * route.groove.length)
  under_way =
    traffic.wells.sum(well => well.coming.sum(convoy => convoy.grains.size * convoy.distance_left))
  planned + under_way
}

fn groove_at(world: World, at: Vec2) -> GrooveReport? {
  plan = world.traffic.plan
  route = plan.routes[try carving.groove_near(plan.grooves, world.sheet, at, carving.knife_reach)]
  GrooveReport {
    width: route.groove.width,
    millimeters: (route.groove.length * 1000).ceil_div(units_per_meter),
    grains_to_cross: route.grains.abs(),
  }
}
