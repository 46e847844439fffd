import shading { vec2 }

const dab: Dab = Dab { from: vec2(10, 10), to: vec2(90.5, -3), radius: 5, ink: :moss, tone: 7 }

const sample: Work = Work {
  format: :portrait,
  first: [dab, Dab { ..dab, tone: 0 }],
  second: [],
  links: [Link { a: 3, b: 4, width: :narrow }, Link { a: 0, b: 383, width: :wide }],
}

test "work reads back, unless it's cut off anywhere" {
  kept = sample.encode()
  expect decode(kept) == sample
  for size in 0..kept.size { expect decode(kept[..size]) is none }
}

// These are written as a Link and a Work are, but can hold what those can't.
data AnyLink { a: Int, b: Int, width: Width }
data AnyWork is Bytes { format: Format, links: List<AnyLink> }

// What would be kept of a lying sheet with no paintings, and grooves between just these wells.
pub fn kept_with_grooves(ends: [(Int, Int)]) -> List<u8> {
  links = ends.map(((a, b)) => AnyLink { a, b, width: :wide })
  bytes.encode(AnyWork { format: :landscape, links })
}

test "a groove has to join two wells that exist, and that no other groove joins" {
  expect decode(kept_with_grooves([(0, 1), (1, 383)])) is not none
  expect decode(kept_with_grooves([])) is not none
  bad = each((1, 384), (-1, 5), (7, 7), (1, 0), (0, 1))
  expect decode(kept_with_grooves([(0, 1), bad])) is none
}

test "a dab has to have a place and a size" {
  odd = each(F32.nan(), F32.infinity())
  bad = each(
    Dab { ..dab, from: vec2(odd, 0) },
    Dab { ..dab, to: vec2(0, odd) },
    Dab { ..dab, radius: odd },
  )
  expect decode(Work { ..sample, first: [dab, bad] }.encode()) is none
  expect decode(Work { ..sample, second: [bad] }.encode()) is none
}

test "work is as new if it has no painting, and a new sheet's grooves in any order" {
  format = each(Format.landscape, Format.portrait)
  links = carving.first_grooves(Sheet(format, 1)).map(link_for)
  untouched = Work { format, first: none, second: none, links }
  expect untouched.is_as_new(1) and Work { ..untouched, links: links.reversed() }.is_as_new(1)

  widened = links.map(link => Link { ..link, width: :wide })
  for other in [
    links.filter(link => link != links[0]),
    links + [Link { a: 0, b: 383, width: :wide }],
    widened,
  ] {
    expect not Work { ..untouched, links: other }.is_as_new(1)
  }

  expect not Work { ..untouched, first: [] }.is_as_new(1)
  expect not Work { ..untouched, second: [dab] }.is_as_new(1)
}
