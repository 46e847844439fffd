// The gallery's plants.
import math { tau }
import shading { Vec2, direction, random, vec2 }
import ./sketch { Sketch }

// ## A plum tree in blossom

// Paints a bough and all that grows from it, and notes where its twigs end.
fn bough(
  edit sketch: Sketch,
  edit tips: List<Vec2>,
  from: Vec2,
  angle: F32,
  length: F32,
  seed: Int,
) {
  to = from + direction(angle) * length
  middle =
    from.mix(to, 0.5) + direction(angle).perpendicular() * (length * (random(seed) - 0.5) * 0.3)
  radius = length * length * 0.007 + 0.15
  sketch.stroke([
    (from.x, from.y, radius),
    (middle.x, middle.y, radius * 0.8),
    (to.x, to.y, radius * 0.64),
  ])
  if length < 12 { tips.push(to) }
  if length < 6.5 { return }

  for fork in 0..2 {
    child = seed * 2 + fork
    turn = (F32(fork) * 2 - 1) * (0.3 + random(child + 500) * 0.42)
    bough(
      edit sketch,
      edit tips,
      to,
      angle + turn,
      length * (0.7 + random(child + 900) * 0.14),
      child,
    )
  }
}

pub fn plum_tree() -> Sketch {
  var sketch = Sketch(), tips = List<Vec2>()
  sketch.dip(:moss, 6)
  sketch.leaf(vec2(14, 94), vec2(88, 93), 2.4, bend: -0.03)
  sketch.dip(:soot, 10)
  bough(edit sketch, edit tips, vec2(50, 90), -1.53, 22, 3)
  for k, tip in tips {
    for petal in 0..5 {
      seed = (k * 5 + petal) * 4
      sketch.dip(:vermilion, if random(seed) < 0.5 { 8 } else { 3 })
      sketch.dot(
        tip + direction(random(seed + 1) * 7) * (random(seed + 2) * 6),
        0.6 + random(seed + 3) * 1.1,
      )
    }
  }

  sketch
}

// ## A sunflower

// Turning by this much for each seed packs them evenly.
const golden_angle: F32 = 2.39996

pub fn sunflower() -> Sketch {
  var sketch = Sketch()
  heart = vec2(50, 35)
  sketch.dip(:moss, 10)
  sketch.stroke([(50, 50, 1.5), (47, 70, 1.6), (49, 86, 1.8), (53, 98, 1.9)])
  for (from, to) in [(vec2(48, 86), vec2(12, 70)), (vec2(50, 92), vec2(88, 70))] {
    sketch.dip(:moss, 6)
    sketch.leaf(from, to, 6.5, bend: 0.07)
    sketch.rinse()
    sketch.leaf(from.mix(to, 0.1), to, 0.3, bend: 0.07)
  }

  for petal in 0..34 {
    is_behind = petal < 17
    angle = F32(petal) * tau / 17 + (if is_behind { tau / 34 } else { 0 })
    sketch.dip(if is_behind { :vermilion } else { :ochre }, if is_behind { 4 } else { 9 })
    tip = heart + direction(angle) * (30 + 3.5 * random(petal))
    sketch.leaf(heart + direction(angle) * 9, tip, 2.8, bend: 0.12 * (random(petal + 50) - 0.5))
  }

  sketch.dip(:ochre, 2)
  sketch.dot(heart, 14)
  sketch.dip(:soot, 10)
  for seed in 1..130 {
    sketch.dot(
      heart + direction(F32(seed) * golden_angle) * (1.2 * F32(seed).sqrt()),
      0.6 + F32(seed) * 0.003,
    )
  }

  sketch
}
