// The gallery's animals.
import math { pi }
import shading { Vec2, Vec3, direction, mix, sin, vec2 }
import ./sketch { Sketch }

// ## A koi, which swims in a curve

// The middle of its back, from the nose at 0.0 to the root of the tail at 1.0.
fn koi_spine(along: F32) -> Vec2 {
  vec2(60, 54) + direction(-1.25 - along * 2.55) * vec2(37, 33)
}

fn koi_girth(along: F32) -> F32 {
  1.8 + 8.6 * max(sin((along * 0.96 + 0.04).pow(0.55) * pi), 0)
}

fn koi_heading(along: F32) -> Vec2 {
  (koi_spine(along + 0.01) - koi_spine(along)).normalize_or_zero()
}

// `across` is -1.0 at one flank and 1.0 at the other.
fn on_koi(along: F32, across: F32) -> Vec2 {
  koi_spine(along) + koi_heading(along).perpendicular() * (across * koi_girth(along))
}

// Rays that spread from `root` around `toward`, where the outer ones are the longest.
fn fin(edit sketch: Sketch, root: Vec2, toward: Vec2, spread: F32, rays: Int) {
  for ray in 0..rays {
    side = F32(ray) / F32(rays - 1) * 2 - 1
    tip = root + toward.rotate(direction(side * spread)) * (0.72 + 0.28 * side * side)
    sketch.leaf(root, tip, 0.95, bend: 0.07 * (0.6 + side))
  }
}

pub fn koi() -> Sketch {
  var sketch = Sketch()
  sketch.dip(:indigo, 7)
  for ring in 0..3 {
    radius = 4 + F32(ring) * 5.5
    sketch.trace(
      40,
      t => Vec3.of(
        vec2(77, 62) + direction(t * 5.2 + F32(ring) * 2) * radius,
        0.15 + 0.75 * sin(t * pi),
      ),
    )
  }

  sketch.dip(:vermilion, 7)
  fin(edit sketch, koi_spine(0.97), koi_heading(1.1) * 33, 0.55, 9)
  for side in [F32(-1), 1] {
    fin(edit sketch, on_koi(0.2, side * 0.8), koi_heading(0.2).rotate(direction(side)) * 17, 0.4, 5)
    fin(
      edit sketch,
      on_koi(0.62, side * 0.8),
      koi_heading(0.62).rotate(direction(side * 0.7)) * 11,
      0.35,
      3,
    )
  }

  sketch.dip(:soot, 10)
  sketch.trace(70, t => Vec3.of(koi_spine(t), koi_girth(t) + 0.6))
  sketch.dip(:ochre, 3)
  sketch.trace(70, t => Vec3.of(koi_spine(t), koi_girth(t)))
  sketch.dip(:vermilion, 10)
  sketch.dot(on_koi(0.06, 0), 4.6)
  sketch.trace(20, t => Vec3.of(on_koi(mix(0.26, 0.44, t), 0.25 * sin(t * 6)), 6.6 - t))
  sketch.trace(20, t => Vec3.of(on_koi(mix(0.62, 0.86, t), 0.2 * sin(t * 7)), 4.8 - 2.2 * t))
  sketch.dip(:soot, 10)
  sketch.dot(on_koi(0.53, -0.4), 2.4)
  sketch.dot(on_koi(0.18, 0.45), 2)
  for side in [F32(-1), 1] {
    sketch.dot(on_koi(0, side * 0.85), 1.1)
    sketch.leaf(
      on_koi(-0.04, side),
      on_koi(-0.04, side) + vec2(8, side * -7 + 2),
      0.3,
      bend: side * 0.2,
    )
  }

  sketch
}
