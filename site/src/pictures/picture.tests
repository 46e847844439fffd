import shading { vec2 }

test "a slow stroke is kept in a few dabs, which cover the same line" {
  var picture = Picture {}
  for x in 0..300 {
    picture.add(Dab {
      from: vec2(F32(x), 50),
      to: vec2(F32(x + 1), 50),
      radius: 30,
      ink: :moss,
      tone: 7,
    })
  }

  expect picture.dabs.map(dab => (dab.from.x, dab.to.x))
    == List.filled_by(30, k => (F32(k * 10), F32(k * 10 + 10)))
}

test "a dab in another ink or another place is kept apart" {
  dot = Dab { from: vec2(5, 5), to: vec2(5, 5), radius: 30, ink: :moss, tone: 7 }
  var picture = Picture {}
  for dab in [dot, Dab { ..dot, ink: :ochre }, Dab { ..dot, ink: :ochre, from: vec2(6, 5) }] {
    picture.add(dab)
  }

  expect picture.dabs.size == 3
}

fn stroke_through(points: [Vec2], radius: F32) -> List<Dab> {
  List.filled_by(points.size, at => Dab {
    from: points[max(at - 1, 0)],
    to: points[at],
    radius,
    ink: :moss,
    tone: 7,
  })
}

fn picture_of(dabs: [Dab]) -> Picture {
  var picture = Picture {}
  for dab in dabs { picture.add(dab) }
  picture
}

test "paint stays where it was put, when a broad brush goes a little way and comes back" {
  picture = picture_of(stroke_through([vec2(500, 500), vec2(520, 500), vec2(500, 500)], 70))
  expect picture.dabs.any(dab => dab.distance_to(vec2(585, 500)) < 0)
}
