// A brush for the pictures that come with the program. It paints in a square that's 100 on a side.
import math { pi }
import shading { Vec2, Vec3, sin, vec2, vec3 }
import ./picture { Dab, Ink, Picture, Tone, darkest }

pub type Sketch { dabs: List<Dab> = [], ink: Ink = :soot, tone: Tone = darkest }

pub fn Sketch.new() -> Sketch { Sketch {} }

pub fn Sketch.dip(edit self, ink: Ink, tone: Tone) { (@ink, @tone) = (ink, tone) }

// What's painted next leaves the paper bare.
pub fn Sketch.rinse(edit self) { @tone = 0 }

pub fn Sketch.line(edit self, from: Vec2, to: Vec2, radius: F32) {
  @dabs.push(Dab { from, to, radius, ink: @ink, tone: @tone })
}

pub fn Sketch.dot(edit self, at: Vec2, radius: F32) { @line(at, at, radius) }

// Follows a path, which gives x, y and the brush's radius for each number from 0.0 to 1.0.
pub fn Sketch.trace(edit self, steps: Int, path: fn(F32) -> Vec3) {
  for step in 0..steps {
    (from, to) = (path(F32(step) / F32(steps)), path(F32(step + 1) / F32(steps)))
    @line(from.xy(), to.xy(), (from.z + to.z) / 2)
  }
}

// A smooth stroke through these points, each of which is x, y and the brush's radius there.
pub fn Sketch.stroke(edit self, points: [(F32, F32, F32)]) {
  knots = points.map(((x, y, radius)) => vec3(x, y, radius))
  for k in 1..knots.size {
    (before, after) = (knots[max(k - 2, 0)], knots[min(k + 1, knots.size - 1)])
    @trace(14, t => spline(before, knots[k - 1], knots[k], after, t))
  }
}

// Catmull and Rom's curve from `b` to `c`.
fn spline(a: Vec3, b: Vec3, c: Vec3, d: Vec3, t: F32) -> Vec3 {
  b + ((c - a) + ((a * 2 - b * 5 + c * 4 - d) + ((b - c) * 3 + d - a) * t) * t) * t * 0.5
}

// A stroke that swells in the middle and is pointed at both ends. It curves aside by `bend` times
// its length.
pub fn Sketch.leaf(edit self, from: Vec2, to: Vec2, radius: F32, bend: F32 = 0) {
  @trace(20, t => {
    at = from.mix(to, t) + (to - from).perpendicular() * (bend * sin(t * pi))
    Vec3.of(at, 0.12 + radius * max(sin(t * pi), 0))
  })
}

// The finished picture, with its square scaled to `side` and centered at `center`.
pub fn Sketch.placed(self, center: Vec2, side: F32) -> Picture {
  scale = side / 100
  corner = center - vec2(side, side) / 2
  Picture {
    is_borrowed: true,
    dabs: @dabs.map(dab => Dab {
      ..dab,
      from: corner + dab.from * scale,
      to: corner + dab.to * scale,
      radius: dab.radius * scale,
    }),
  }
}
