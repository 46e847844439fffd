// Pictures, places and worlds that the world's tests and the page's both use.
import shading { Vec2, vec2 }
import ../paper/road { Road }
import ../pictures/album { Paintings }
import ../pictures/picture { Dab, Ink }
import ../work { Work }
import ../world { Command, World }

// ## Pictures, and places on a lying sheet where they have paint

pub const koi_patch: Vec2 = vec2(380, 290)
pub const plum_lawn: Vec2 = vec2(1190, 868)
pub const plum_trunk: Vec2 = vec2(1025, 800)
pub const boat_hull: Vec2 = vec2(470, 676)

pub const on_a: Vec2 = vec2(300, 300)
pub const on_b: Vec2 = vec2(1200, 300)
pub const on_c: Vec2 = vec2(750, 800)
pub const on_d: Vec2 = vec2(750, 200)

// These are the pictures A, B, C and D.
pub const dot_a: List<Dab> = dot(on_a, :indigo)
pub const dot_b: List<Dab> = dot(on_b, :vermilion)
pub const dot_c: List<Dab> = dot(on_c, :moss)
pub const dot_d: List<Dab> = dot(on_d, :soot)

fn dot(at: Vec2, ink: Ink) -> List<Dab> { [Dab { from: at, to: at, radius: 60, ink, tone: 10 }] }

// ## Worlds

// A new sheet that has this strip.
pub fn work_with(paintings: Paintings) -> Work { Work { ..World(:landscape, 1).work(), paintings } }

pub fn world_with(paintings: Paintings) -> World { World.reopen(work_with(paintings), 1) }

// The pictures A, B and C, this long after Send.
pub fn three_dots_after(seconds: F64) -> World {
  var world = world_with([some(dot_a), some(dot_b), some(dot_c)])
  world.pass_time(seconds)
  world
}

// A world like the page's on a first visit, which tells a test where to look.
pub fn twin_after(seconds: F64) -> World {
  var twin = World(:landscape, 1)
  twin.pass_time(seconds)
  twin
}

// The world at the next frame, by which time the plan is up to date.
pub fn after_command(take twin: World, command: Command) -> World {
  twin.obey(command)
  twin.pass_time(0.0)
  twin
}

// The busiest groove that the plan has between these two distances from the sheet's left edge.
pub fn busiest_road(twin: World, left: F32, right: F32) -> Road {
  route = twin.traffic.plan.routes
      .filter(one => left < twin.sheet.wells[one.from()].x < right)
      .max_by(one => one.grains.abs())
    else panic("the plan crosses the sheet")
  twin.sheet.road(route.from(), route.to())
}

// ## The tests' own arithmetic, which is kept apart from report.stet's

// What's left of the plan. Unlike Still to travel, it leaves out the grains that are in grooves.
pub fn distance_planned(world: World) -> Int {
  world.traffic.plan.routes.sum(route => route.grains.abs() * route.groove.length)
}

// Five thousand of the sheet's units make a meter.
pub fn meters_planned(world: World) -> Int { distance_planned(world).ceil_div(5000) }

// The wells end short by as many grains as are stranded.
pub fn grains_short(world: World) -> Int {
  -world.traffic.plan.left_over.sum(grains => min(grains, 0))
}
