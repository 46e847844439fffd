// The line that a groove follows across the paper. The knife, the planner's lengths and the shaders
// all get it from here, so they agree.
import math { pi }
import shading { Quad, Vec2, abs, cos, random, saturate, sin, sqrt, vec2 }
import ../rules/web { WellId, well_count }

const widest_bow: F32 = 6.0
const widest_wiggle: F32 = 3.0

// To be measured or cut, a road is taken as this many straight pieces.
const pieces = 12

// It leaves the straight line by one arch of height `bow`, and one S of height `wiggle`.
pub data Road { from: Vec2, to: Vec2, bow: F32, wiggle: F32 }

// The road from well `a` to well `b`, given where those are. The road back is the same line.
pub fn between(a: WellId, from: Vec2, b: WellId, to: Vec2) -> Road {
  seed = 2 * (min(a, b) * well_count + max(a, b))
  bow = (random(seed) * 2 - 1) * widest_bow * min((to - from).length() / 70, 1)
  wiggle = (random(seed + 1) * 2 - 1) * widest_wiggle * min((to - from).length() / 70, 1)
  Road { from, to, bow: if a < b { bow } else { -bow }, wiggle }
}

// A road needs a direction, so one from a point to itself is lent a little length.
pub fn straight(from: Vec2, to: Vec2) -> Road {
  Road { from, to: if from == to { to + vec2(0.01, 0) } else { to }, bow: 0, wiggle: 0 }
}

fn Road.span(self) -> F32 { (@to - @from).length() }

fn Road.sideways(self) -> Vec2 { (@to - @from).perpendicular() / @span() }

fn Road.offset(self, along: F32) -> F32 { @bow * sin(along * pi) + @wiggle * sin(along * 2 * pi) }

// The point that's `along` the way from 0.0 to 1.0, and `aside` from the middle of the road.
pub fn Road.point(self, along: F32, aside: F32 = 0) -> Vec2 {
  @from.mix(@to, along) + @sideways() * (@offset(along) + aside)
}

pub fn Road.length(self) -> F32 {
  var length: F32 = 0
  for k in 0..pieces { length += (@joint(k + 1) - @joint(k)).length() }
  length
}

// Whether the straight line between two points goes over the road.
pub fn Road.is_crossed_by(self, from: Vec2, to: Vec2) -> Bool {
  var start = @joint(0)
  for k in 1..=pieces {
    end = @joint(k)
    if parts(from, to, start, end) and parts(start, end, from, to) { return true }
    start = end
  }

  false
}

fn Road.joint(self, k: Int) -> Vec2 { @point(F32(k) / pieces) }

// Whether the endless line through `from` and `to` has `a` on one side and `b` on the other.
fn parts(from: Vec2, to: Vec2, a: Vec2, b: Vec2) -> Bool {
  ((to - from).cross(a - from) > 0) != ((to - from).cross(b - from) > 0)
}

// How far along the road a point is, from 0.0 to 1.0.
pub fn Road.progress_of(self, at: Vec2) -> F32 {
  saturate((at - @from).dot(@to - @from) / (@to - @from).length_squared())
}

// The shortest way from the road to a point. It's close to exact for a point that's near the road.
pub fn Road.gap_to(self, at: Vec2) -> Vec2 {
  along = @progress_of(at)
  gap = at - @point(along)
  if along == 0 or along == 1 { return gap }

  slope = (@bow * cos(along * pi) + 2 * @wiggle * cos(along * 2 * pi)) * pi / @span()
  gap / sqrt(1 + slope * slope)
}

// A quad that covers all that's within `reach` of the road.
pub fn Road.quad(self, reach: F32) -> Quad {
  Quad.stroke(@from, @to, reach + abs(@bow) + abs(@wiggle))
}
