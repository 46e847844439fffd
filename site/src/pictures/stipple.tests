import shading { sin }
import ../paper/sheet { Format }

fn landscape() -> Sheet { Sheet(:landscape, 1) }

fn disc(x: F32, y: F32, radius: F32, ink: Ink, tone: Tone) -> Dab {
  Dab { from: vec2(x, y), to: vec2(x, y), radius, ink, tone }
}

fn spots_of(take dabs: List<Dab>) -> List<Spot> {
  Stipple(Picture { dabs }, landscape()).spots.flat_map(spots => spots)
}

test "grains are shared by area and by tone, and lie where their ink was painted" {
  spots = spots_of([
    disc(300, 500, 100, :vermilion, 2), disc(1000, 400, 50, :moss, 8),
    disc(1000, 800, 100, :ochre, 4),
  ])
  expect spots.size == 100_000
  for (ink, center, radius, share) in [
    (Ink.vermilion, vec2(300, 500), 100, 25_000),
    (Ink.moss, vec2(1000, 400), 50, 25_000),
    (Ink.ochre, vec2(1000, 800), 100, 50_000),
  ] {
    these = spots.filter(spot => ink_number_of(spot) == Int(ink))
    expect (these.size - share).abs() < 300
    expect these.all(spot => (place_of(spot) - center).length() < F32(radius) + 2)
  }
}

test "each well has a spot for every grain that it's home to, and those are its own" {
  sheet = landscape()
  stipple = Stipple(Picture { dabs: [disc(700, 500, 200, :soot, 10)] }, sheet)
  for id, spots in stipple.spots {
    expect spots.size == stipple.homes.count(home => home == id)
    expect spots.all(spot => sheet.well_at(place_of(spot)) == id)
  }
}

test "the eraser takes away what's under it" {
  spots = spots_of([disc(700, 500, 200, :soot, 10), disc(700, 500, 100, :soot, 0)])
  expect spots.all(spot => (place_of(spot) - vec2(700, 500)).length() > 98)
}

test "a speck in a corner gets all the grains" {
  expect spots_of([disc(1500, 1000, 3, :soot, 1)]).count(spot => place_of(spot).x > 1495) == 100_000
}

test "a picture that's empty, erased or off the sheet is spread over every well" {
  pictures: List<List<Dab>> = [
    [],
    [disc(9, 9, 5, :soot, 9), disc(9, 9, 8, :soot, 0)],
    [disc(-90, 2000, 50, :soot, 9)],
  ]
  for dabs in pictures {
    stipple = Stipple(Picture { dabs }, landscape())
    expect stipple.is_blank and stipple.spots.all(spots => 50 < spots.size < 600)
  }
}

test "a stroke's grains lie evenly from one of its ends to the other, whichever way it was drawn" {
  (from, to) = each(
    (vec2(300, 200), vec2(900, 650)),
    (vec2(900, 200), vec2(300, 650)),
    (vec2(900, 650), vec2(300, 200)),
  )
  forward = (to - from) / 750
  places =
    spots_of([Dab { from, to, radius: 20, ink: :indigo, tone: 6 }]).map(spot => place_of(spot))
  expect places.all(at => {
    nearest = from + forward * (at - from).dot(forward).clamp(0, 750)
    (at - nearest).length() < 22
  })

  // A fifth of the stroke's length has 150 * 40 of its area, which is 31,257 with its round ends.
  for fifth in 0..5 {
    count =
      places.count(at => F32(fifth * 150) <= (at - from).dot(forward) < F32(fifth * 150 + 150))
    expect (count - 19_196).abs() < 300
  }
}

test "a blank picture's grains lie evenly all over the page's sheet, each at a nearest well" {
  set_time_limit(2m)
  sheet = Sheet(each(Format.landscape, Format.portrait), 1)
  var by_square = Map<(Int, Int), Int>()
  for id, spots in Stipple(Picture {}, sheet).spots {
    for spot in spots {
      at = place_of(spot)
      by_square.get_or_insert(
        ((at.x / 250).to_int_clamped(), (at.y / 250).to_int_clamped()),
        0,
      ) += 1

      // Five units are a millimeter.
      limit = (sheet.wells[id] - at).length() - 5
      expect sheet.wells.all(well => (well - at).length() > limit)
    }
  }

  expect by_square.size == 24 and by_square.all((_, count) => (count - 100_000 / 24).abs() < 100)
}

// The dabs of a brush that's swung about the sheet for three hours, at 60 frames a second.
fn scribble(radius: F32, speed: F32) -> List<Dab> {
  path = List.filled_by(3 * 60 * 60 * 60, frame => {
    turns = F32(frame) * speed
    vec2(750 + 500 * sin(turns), 500 + 350 * sin(0.37 * turns))
  })

  List.filled_by(path.size - 1, at => Dab {
    from: path[at],
    to: path[at + 1],
    radius,
    ink: :moss,
    tone: u8(at / 100 % 11),
  })
}

// This relies on a test's usual limit of 30 seconds. A run takes about two, and a minute or more if
// each dab is tried on every cell under it.
test "hours of painting and erasing dry without a long wait, with any brush at any speed" {
  expect spots_of(scribble(each(3.0, 16.0, 70.0), each(0.01, 0.125))).size == 100_000
}

test "each part of a picture has the tone and the ink of the last dab over it" (
  seed: u32,
  count: u8,
) {
  var rng = random.new(Int(seed))
  size = vec2(60, 40)
  dabs = List.filled_by(count % 20, _ => {
    ((x, y), (to_x, to_y)) = (rng.float32_pair(), rng.float32_pair())
    Dab {
      from: (vec2(x, y) * 2 - 0.5) * size,
      to: (vec2(to_x, to_y) * 2 - 0.5) * size,
      radius: F32(1 + rng.below(15)),
      ink: Ink.all[rng.below(Ink.all.size)],
      tone: u8(rng.below(11)),
    }
  })

  raster = Raster(Picture { dabs }, size)
  for cell, tone in raster.tones {
    top = dabs.last_where(dab => dab.distance_to(raster.corner_of(cell) + cell_size / 2) <= 0)
    expect tone == (top?.tone else 0) and raster.inks[cell] == (top?.ink else :soot)
  }
}
