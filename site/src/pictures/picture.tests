import math { tau }
import shading { direction }

test "a slow stroke is kept in a few dabs, which cover the same line" {
  var picture = Picture {}
  for x in 0..300 {
    picture.add(Dab {
      from: vec2(F32(x), 50),
      to: vec2(F32(x + 1), 50),
      radius: 30,
      ink: :moss,
      tone: 7,
    })
  }

  expect picture.dabs.map(dab => (dab.from.x, dab.to.x))
    == List.filled_by(30, k => (F32(k * 10), F32(k * 10 + 10)))
}

test "a dab in another ink or another place is kept apart" {
  dot = Dab { from: vec2(5, 5), to: vec2(5, 5), radius: 30, ink: :moss, tone: 7 }
  var picture = Picture {}
  for dab in [dot, Dab { ..dot, ink: :ochre }, Dab { ..dot, ink: :ochre, from: vec2(6, 5) }] {
    picture.add(dab)
  }

  expect picture.dabs.size == 3
}

fn stroke_through(points: [Vec2], radius: F32) -> List<Dab> {
  List.filled_by(points.size, at => Dab {
    from: points[max(at - 1, 0)],
    to: points[at],
    radius,
    ink: :moss,
    tone: 7,
  })
}

fn picture_of(dabs: [Dab]) -> Picture {
  var picture = Picture {}
  for dab in dabs { picture.add(dab) }
  picture
}

test "paint stays where it was put, when a broad brush goes a little way and comes back" {
  picture = picture_of(stroke_through([vec2(500, 500), vec2(520, 500), vec2(500, 500)], 70))
  expect picture.dabs.any(dab => dab.distance_to(vec2(585, 500)) < 0)
}

type BrushSize = Int where 3 <= it <= 70
type Nudge = Int where -25 <= it <= 25

fn outside_of(dabs: [Dab], at: Vec2) -> F32 {
  dabs.map(dab => dab.distance_to(at)).min() else panic("a stroke has a dab")
}

// Five units are a millimeter.
test "a stroke of any shape covers what the brush went over and no more, to half a millimeter" (
  size: BrushSize,
  nudges: List<(Nudge, Nudge)>,
) {
  var points: List<Vec2> = [vec2(500, 500)]
  scale: F32 = each(0.1, 1.0)
  for (x, y) in nudges {
    points.push(points[points.size - 1] + vec2(F32(x), F32(y)) * scale)
  }

  swept = stroke_through(points, F32(size))
  kept = picture_of(swept).dabs
  for point in points {
    for turn in 0..12 {
      rim = point + direction(F32(turn) * tau / 12) * F32(size)
      expect (outside_of(kept, rim) - outside_of(swept, rim)).abs() < 2.5
    }
  }
}

test "a dab touches the sheet if any part of it does, however far off its ends are" {
  sheet = Sheet(:landscape, 1)
  cases: List<(Vec2, Vec2, F32, Bool)> = [
    (vec2(750, -50), vec2(750, -50), 49, false),
    (vec2(750, -50), vec2(750, -50), 51, true),
    (vec2(1530, 1040), vec2(1530, 1040), 49, false),
    (vec2(1530, 1040), vec2(1530, 1040), 51, true),
    (vec2(-500, -50), vec2(2000, -50), 49, false),
    (vec2(-500, -50), vec2(2000, -50), 51, true),
    (vec2(750, -500), vec2(750, 1500), 3, true),
    (vec2(-500, 500), vec2(2000, 500), 3, true),
    (vec2(1000, -400), vec2(1900, 500), 3, true),
    (vec2(1100, -500), vec2(2000, 400), 70, false),
  ]
  for (from, to, radius, touches) in cases {
    dab = Dab { from, to, radius, ink: :moss, tone: 0 }
    expect dab.touches(sheet) == touches and Picture { dabs: [dab] }.is_bare(sheet) == not touches
  }
}
