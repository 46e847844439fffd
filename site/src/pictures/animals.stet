// The gallery's animals.
import math { pi }
import shading { Vec2, Vec3, direction, exp, mix, sign, sin, vec2 }
import ./picture { Ink }
import ./sketch { Sketch }

// ## A koi, which swims in a curve

// The middle of its back, from the nose at 0.0 to the root of the tail at 1.0.
fn koi_spine(along: F32) -> Vec2 {
  vec2(60, 54) + direction(-1.25 - along * 2.55) * vec2(37, 33)
}

fn koi_girth(along: F32) -> F32 {
  1.8 + 8.6 * max(sin((along * 0.96 + 0.04).pow(0.55) * pi), 0)
}

fn koi_heading(along: F32) -> Vec2 {
  (koi_spine(along + 0.01) - koi_spine(along)).normalize_or_zero()
}

// `across` is -1.0 at one flank and 1.0 at the other.
fn on_koi(along: F32, across: F32) -> Vec2 {
  koi_spine(along) + koi_heading(along).perpendicular() * (across * koi_girth(along))
}

// Rays that spread from `root` around `toward`, where the outer ones are the longest.
fn fin(edit sketch: Sketch, root: Vec2, toward: Vec2, spread: F32, rays: Int) {
  for ray in 0..rays {
    side = F32(ray) / F32(rays - 1) * 2 - 1
    tip = root + toward.rotate(direction(side * spread)) * (0.72 + 0.28 * side * side)
    sketch.leaf(root, tip, 0.95, bend: 0.07 * (0.6 + side))
  }
}

pub fn koi() -> Sketch {
  var sketch = Sketch()
  sketch.dip(:indigo, 7)
  for ring in 0..3 {
    radius = 4 + F32(ring) * 5.5
    sketch.trace(
      40,
      t => Vec3.of(
        vec2(77, 62) + direction(t * 5.2 + F32(ring) * 2) * radius,
        0.15 + 0.75 * sin(t * pi),
      ),
    )
  }

  sketch.dip(:vermilion, 7)
  fin(edit sketch, koi_spine(0.97), koi_heading(1.1) * 33, 0.55, 9)
  for side in [F32(-1), 1] {
    fin(edit sketch, on_koi(0.2, side * 0.8), koi_heading(0.2).rotate(direction(side)) * 17, 0.4, 5)
    fin(
      edit sketch,
      on_koi(0.62, side * 0.8),
      koi_heading(0.62).rotate(direction(side * 0.7)) * 11,
      0.35,
      3,
    )
  }

  sketch.dip(:soot, 10)
  sketch.trace(70, t => Vec3.of(koi_spine(t), koi_girth(t) + 0.6))
  sketch.dip(:ochre, 3)
  sketch.trace(70, t => Vec3.of(koi_spine(t), koi_girth(t)))
  sketch.dip(:vermilion, 10)
  sketch.dot(on_koi(0.06, 0), 4.6)
  sketch.trace(20, t => Vec3.of(on_koi(mix(0.26, 0.44, t), 0.25 * sin(t * 6)), 6.6 - t))
  sketch.trace(20, t => Vec3.of(on_koi(mix(0.62, 0.86, t), 0.2 * sin(t * 7)), 4.8 - 2.2 * t))
  sketch.dip(:soot, 10)
  sketch.dot(on_koi(0.53, -0.4), 2.4)
  sketch.dot(on_koi(0.18, 0.45), 2)
  for side in [F32(-1), 1] {
    sketch.dot(on_koi(0, side * 0.85), 1.1)
    sketch.leaf(
      on_koi(-0.04, side),
      on_koi(-0.04, side) + vec2(8, side * -7 + 2),
      0.3,
      bend: side * 0.2,
    )
  }

  sketch
}

// ## A butterfly, whose two sides are mirror images

pub fn butterfly() -> Sketch {
  var sketch = Sketch()
  for side in [F32(-1), 1] {
    wing(edit sketch, vec2(50 + side * 2, 53), side, 0.85, 36, :indigo)
    wing(edit sketch, vec2(50 + side * 2, 46), side, -0.5, 48, :moss)
    sketch.dip(:soot, 10)
    sketch.leaf(vec2(50, 36), vec2(50 + side * 11, 14), 0.35, bend: side * 0.12)
    sketch.dot(vec2(50 + side * 11, 14), 1.2)
  }

  sketch.stroke([(50, 36, 2.4), (50, 40, 1.9), (50, 46, 3), (50, 60, 2.3), (50, 73, 0.8)])
  sketch
}

// A fan of petals with a dark border, which points `angle` below the level, on one side.
fn wing(edit sketch: Sketch, root: Vec2, side: F32, angle: F32, length: F32, ink: Ink) {
  tips = List.filled_by(5, k => {
    turn = (F32(k) - 2) * 0.235
    root + direction(angle + turn) * vec2(side, 1) * (
      length * (0.86 - 0.45 * turn * turn + 0.24 * turn * sign(angle))
    )
  })

  sketch.dip(:soot, 8)
  for tip in tips {
    sketch.trace(16, t => Vec3.of(root.mix(tip, t), 1 + t * length * 0.135))
  }

  for k, tip in tips {
    sketch.dip(ink, if k % 2 == 0 { 4 } else { 7 })
    sketch.trace(16, t => Vec3.of(root.mix(tip, 0.12 + t * 0.75), 0.2 + t * length * 0.068))
    sketch.dip(:ochre, 10)
    sketch.dot(root.mix(tip, 1.05), length * 0.042)
  }
}

// ## A cat, which sits and looks at us

pub fn cat() -> Sketch {
  var sketch = Sketch()
  sketch.dip(:ochre, 4)
  sketch.dot(vec2(68, 26), 22)
  sketch.dip(:soot, 8)
  sketch.stroke([(42, 42, 9), (43, 52, 12), (46, 66, 16.5), (48, 77, 17)])
  sketch.stroke([(34, 60, 4), (33, 78, 3.4), (32, 90, 3.2), (28, 91.5, 2.8)])
  sketch.stroke([
    (56, 90, 3.6), (73, 90, 3), (84, 80, 2.9), (80, 66, 2.7), (84, 57, 2.5), (90, 58, 2.2),
  ])
  sketch.line(vec2(37, 31), vec2(45, 31), 11.5)
  for side in [F32(-1), 1] { cat_cheek(edit sketch, vec2(41, 31), side) }

  sketch.dip(:vermilion, 10)
  sketch.stroke([(32, 43, 1.1), (41, 46, 1.3), (52, 43, 1.1)])
  sketch.dot(vec2(41, 35), 1.1)
  sketch.dip(:ochre, 10)
  sketch.dot(vec2(41, 48.5), 2)
  sketch.rinse()
  sketch.leaf(vec2(38, 66), vec2(37, 93), 0.35, bend: -0.03)
  sketch.leaf(vec2(55, 68), vec2(44, 91), 0.4, bend: 0.25)
  sketch
}

// The ear, the eye and the whiskers on one side of a face.
fn cat_cheek(edit sketch: Sketch, face: Vec2, side: F32) {
  mirror = vec2(side, 1)
  sketch.dip(:soot, 8)
  sketch.trace(14, t => Vec3.of(face + vec2(8.5 + 4.5 * t, -6 - 14 * t) * mirror, 5.6 - 5.2 * t))
  for whisker in 0..3 {
    sketch.leaf(
      face + vec2(11, 5) * mirror,
      face + vec2(29, F32(whisker) * 4.5) * mirror,
      0.22,
      bend: -0.05 * side,
    )
  }

  sketch.dip(:moss, 2)
  sketch.leaf(face + vec2(2.5, 0.5) * mirror, face + vec2(11, -1.5) * mirror, 2.3)
  sketch.dip(:soot, 10)
  sketch.leaf(face + vec2(6.7, -3) * mirror, face + vec2(6.7, 2) * mirror, 0.7)
}

// ## A snail, whose shell is a logarithmic spiral

const shell_center: Vec2 = vec2(38, 50)

fn whorl(along: F32) -> Vec3 {
  size = 23 * exp((along - 1) * 2.5)
  Vec3.of(shell_center + direction((along - 1) * 17 + 0.7) * size, size * 0.5)
}

pub fn snail() -> Sketch {
  var sketch = Sketch()
  sketch.dip(:moss, 9)
  sketch.leaf(vec2(3, 92), vec2(97, 87), 2.2, bend: -0.02)
  sketch.dip(:ochre, 5)
  sketch.stroke([(6, 85, 0.6), (26, 81, 4), (52, 78, 6.5), (73, 75, 7), (83, 62, 5.5), (86, 53, 5)])
  for tip in [vec2(82, 30), vec2(95, 33)] {
    sketch.dip(:ochre, 8)
    sketch.leaf(vec2(86, 55), tip, 0.8, bend: 0.05)
    sketch.dip(:soot, 10)
    sketch.dot(tip, 1.5)
  }

  sketch.dip(:indigo, 8)
  sketch.dot(shell_center, 2)

  // Each band of the shell overlaps the next, so they're painted from the mouth inward.
  for band in reverse 0..46 {
    (from, to) = (F32(band) / 46, F32(band + 1) / 46)
    sketch.dip(:indigo, if band % 2 == 0 { 3 } else { 8 })
    sketch.trace(4, t => whorl(mix(to, from, t)))
  }

  sketch.dip(:soot, 10)
  sketch.trace(200, t => Vec3.of(shell_center.mix(whorl(t * 0.97).xy(), 1.5), 0.25 + 0.6 * t))
  sketch
}
