import shading { vec2 }

const dab: Dab = Dab { from: vec2(10, 10), to: vec2(90.5, -3), radius: 5, ink: :moss, tone: 7 }

const sample: Work = Work {
  format: :portrait,
  paintings: [some([dab, Dab { ..dab, tone: 0 }]), none, some([])],
  links: [Link { a: 3, b: 4, width: :narrow }, Link { a: 0, b: 383, width: :wide }],
}

test "work reads back, unless it's cut off anywhere" {
  kept = sample.encode()
  expect decode(kept) == sample
  for size in 0..kept.size { expect decode(kept[..size]) is none }
}

// These are written as a Link and a Work are, but can hold what those can't.
data AnyLink { a: Int, b: Int, width: Width }
data AnyWork { format: Format, paintings: List<List<Dab>?>, links: List<AnyLink> }

AnyWork is Bytes {
  is_saved = true
  version = 2
  fn upgrade(take old: AnyWorkV1) -> AnyWork {
    AnyWork { format: old.format, paintings: [none, none], links: old.links }
  }
}

data AnyWorkV1 is Bytes { format: Format, links: List<AnyLink> }

// What would be kept of a lying sheet with no paintings, and grooves between just these wells.
pub fn kept_with_grooves(ends: [(Int, Int)]) -> List<u8> {
  links = ends.map(((a, b)) => AnyLink { a, b, width: :wide })
  bytes.encode(AnyWork { format: :landscape, paintings: [none, none], links })
}

// What would be kept of a strip of this many paintings.
pub fn kept_with_length(length: Int) -> List<u8> {
  paintings = List.filled_by(length, _ => some(List.filled(1, dab)))
  bytes.encode(AnyWork { format: :landscape, paintings, links: [] })
}

test "a strip has from two to eight pictures" {
  length = each(0..=10)
  read_back = decode(kept_with_length(length)).map(kept => Int(kept.paintings.size))
  expect read_back == if 2 <= length <= 8 { some(length) } else { none }
}

// The page wrote this before it had a strip. It has an indigo dot as its first picture, no painting
// as its second, one long cut and one drawn groove.
pub const kept_before_strips: [u8] = embed "golden/two-pictures.work"

test "work from before there was a strip reads as a strip of two, unless it's cut off" {
  sheet = Sheet(:landscape, 1)
  cut = carving.after_cut(carving.first_grooves(sheet), sheet, vec2(1000, -10), vec2(1000, 1010))
  (from, to) = (vec2(300, 300), vec2(1200, 300))
  grooves = carving.after_drawing(cut, sheet, sheet.well_at(from), sheet.well_at(to))
  expect decode(kept_before_strips) == Work {
    format: :landscape,
    paintings: [some([Dab { from, to: from, radius: 60, ink: :indigo, tone: 10 }]), none],
    links: grooves.map(link_for),
  }

  for size in 0..kept_before_strips.size { expect decode(kept_before_strips[..size]) is none }
}

test "each of two pictures from before there was a strip keeps its place" {
  choices: List<List<Dab>?> = [none, some([]), some([dab])]
  (first, second) = (choices[each(0..3)], choices[each(0..3)])
  before = WorkV1 { format: :portrait, first, second, links: sample.links }
  expect decode(bytes.encode(before)) == Work { ..sample, paintings: [first, second] }
}

test "a groove has to join two wells that exist, and that no other groove joins" {
  expect decode(kept_with_grooves([(0, 1), (1, 383)])) is not none
  expect decode(kept_with_grooves([])) is not none
  bad = each((1, 384), (-1, 5), (7, 7), (1, 0), (0, 1))
  expect decode(kept_with_grooves([(0, 1), bad])) is none
}

test "a dab has to have a place and a size" {
  odd = each(F32.nan(), F32.infinity())
  bad = each(
    Dab { ..dab, from: vec2(odd, 0) },
    Dab { ..dab, to: vec2(0, odd) },
    Dab { ..dab, radius: odd },
  )
  expect decode(Work { ..sample, paintings: [some([dab, bad]), none] }.encode()) is none
  expect decode(Work { ..sample, paintings: [none, some([bad])] }.encode()) is none
  expect decode(Work { ..sample, paintings: [none, none, some([bad])] }.encode()) is none
}

test "work is as new if it has two pictures, no painting, and a new sheet's grooves in any order" {
  format = each(Format.landscape, Format.portrait)
  links = carving.first_grooves(Sheet(format, 1)).map(link_for)
  untouched = Work { format, paintings: [none, none], links }
  expect untouched.is_as_new(1) and Work { ..untouched, links: links.reversed() }.is_as_new(1)

  widened = links.map(link => Link { ..link, width: :wide })
  for other in [
    links.filter(link => link != links[0]),
    links + [Link { a: 0, b: 383, width: :wide }],
    widened,
  ] {
    expect not Work { ..untouched, links: other }.is_as_new(1)
  }

  expect not Work { ..untouched, paintings: [some([]), none] }.is_as_new(1)
  expect not Work { ..untouched, paintings: [none, some([dab])] }.is_as_new(1)
  expect not Work { ..untouched, paintings: [none, none, none] }.is_as_new(1)
}
