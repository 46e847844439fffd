// The gallery's plants.
import shading { Vec2, direction, random, vec2 }
import ./sketch { Sketch }

// ## A plum tree in blossom

// Paints a bough and all that grows from it, and notes where its twigs end.
fn bough(
  edit sketch: Sketch,
  edit tips: List<Vec2>,
  from: Vec2,
  angle: F32,
  length: F32,
  seed: Int,
) {
  to = from + direction(angle) * length
  middle =
    from.mix(to, 0.5) + direction(angle).perpendicular() * (length * (random(seed) - 0.5) * 0.3)
  radius = length * length * 0.007 + 0.15
  sketch.stroke([
    (from.x, from.y, radius),
    (middle.x, middle.y, radius * 0.8),
    (to.x, to.y, radius * 0.64),
  ])
  if length < 12 { tips.push(to) }
  if length < 6.5 { return }

  for fork in 0..2 {
    child = seed * 2 + fork
    turn = (F32(fork) * 2 - 1) * (0.3 + random(child + 500) * 0.42)
    bough(
      edit sketch,
      edit tips,
      to,
      angle + turn,
      length * (0.7 + random(child + 900) * 0.14),
      child,
    )
  }
}

pub fn plum_tree() -> Sketch {
  var sketch = Sketch(), tips = List<Vec2>()
  sketch.dip(:moss, 6)
  sketch.leaf(vec2(14, 94), vec2(88, 93), 2.4, bend: -0.03)
  sketch.dip(:soot, 10)
  bough(edit sketch, edit tips, vec2(50, 90), -1.53, 22, 3)
  for k, tip in tips {
    for petal in 0..3 {
      seed = (k * 3 + petal) * 4
      sketch.dip(:vermilion, if random(seed) < 0.5 { 9 } else { 4 })
      sketch.dot(
        tip + direction(random(seed + 1) * 7) * (random(seed + 2) * 5),
        0.9 + random(seed + 3) * 1.1,
      )
    }
  }

  sketch
}
