// The gallery's views of land and sea.
import math { pi }
import shading { Vec2, abs, exp, sin, vec2, vec3 }
import ./sketch { Sketch }

// ## A boat on a rough sea

pub fn sailboat() -> Sketch {
  var sketch = Sketch()
  sail(edit sketch, vec2(50, 6), vec2(47, 60), vec2(14, 58))
  sketch.dip(:ochre, 5)
  for k in 0..=24 {
    sketch.leaf(
      vec2(53, 12),
      vec2(52, 60).mix(vec2(84, 61), F32(k) / 24),
      1.1,
      bend: -0.004 * F32(k),
    )
  }

  sketch.dip(:soot, 10)
  sketch.line(vec2(51.5, 3), vec2(49.5, 66), 0.6)
  sketch.stroke([(14, 64, 0.8), (26, 68.5, 3.6), (50, 70, 4.6), (74, 68.5, 3.6), (89, 62, 0.6)])
  for row in 0..3 {
    for k in 0..(5 - row % 2) {
      crest = vec2(14 + F32(k) * 18.5 + F32(row % 2) * 9, 77 + F32(row) * 8)
      sketch.dip(:indigo, u8(10 - 3 * row))
      wave(edit sketch, crest)
    }
  }

  sketch
}

// A striped triangle, whose stripes run from the mast to the sail's outer edge.
fn sail(edit sketch: Sketch, top: Vec2, foot: Vec2, corner: Vec2) {
  for k in 1..=48 {
    down = F32(k) / 48
    sketch.dip(:vermilion, if k / 7 % 2 == 0 { 7 } else { 2 })
    sketch.line(top.mix(foot, down), top.mix(corner, down) - vec2(5 * sin(down * pi), 0), 0.7)
  }
}

// A stroke that rises from the left, and curls over at its crest.
fn wave(edit sketch: Sketch, at: Vec2) {
  (x, y) = (at.x, at.y)
  sketch.stroke([
    (x - 13, y + 4, 0.2),
    (x - 6, y + 2.5, 1.4),
    (x, y - 2.5, 1.9),
    (x + 5, y - 2.5, 1.2),
    (x + 5.5, y + 1, 0.8),
    (x + 2.8, y + 1.2, 0.3),
  ])
}

// ## A mountain at sunrise, with geese

// The mountain's outline, which has a flat top and comes down to 84 at each side.
fn ridge(x: F32) -> F32 { 30 + 70 * (1 - exp(-max(abs(x - 50) - 4, 0) / 30)) }

pub fn mountain() -> Sketch {
  var sketch = Sketch()
  sketch.dip(:vermilion, 8)
  sketch.dot(vec2(78, 27), 15)
  for k in 0..=96 {
    x = 2 + F32(k)
    top = ridge(x)
    snow_line = max(48 + 3.5 * sin(x * 0.9) + 2 * sin(x * 0.37), top)
    sketch.dip(:indigo, 1)
    sketch.line(vec2(x, top), vec2(x, snow_line), 0.7)
    for band in 0..6 {
      sketch.dip(:indigo, u8(9 - band - band / 2))
      sketch.line(vec2(x, snow_line + (84 - snow_line) * F32(band) / 6), vec2(x, 84), 0.7)
    }
  }

  sketch.dip(:soot, 10)
  sketch.trace(96, t => vec3(2 + 96 * t, ridge(2 + 96 * t), 0.2 + 0.6 * sin(t * pi)))

  for (x, height) in [(F32(10), F32(20)), (19, 14), (70, 13), (80, 24), (90, 17)] {
    pine(edit sketch, vec2(x, 97), height)
  }

  for goose in [vec2(14, 22), vec2(24, 14), vec2(28, 27)] {
    sketch.dip(:soot, 10)
    sketch.leaf(goose, goose + vec2(-5, -3), 0.45, bend: 0.2)
    sketch.leaf(goose, goose + vec2(5, -2), 0.45, bend: -0.2)
  }

  sketch
}

fn pine(edit sketch: Sketch, foot: Vec2, height: F32) {
  sketch.dip(:moss, 10)
  sketch.line(foot, foot - vec2(0, height), 0.4)
  for tier in 0..6 {
    root = foot - vec2(0, height * (1 - F32(tier) * 0.14))
    for side in [F32(-1), 1] {
      sketch.leaf(
        root,
        root + vec2(side, 0.7) * (height * (0.09 + F32(tier) * 0.045)),
        height * 0.04,
        bend: 0.12 * side,
      )
    }
  }
}
