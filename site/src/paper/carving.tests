import shading { vec2 }
import ./sheet { Format }

fn wells_reached(grooves: [Groove]) -> Int {
  var reached = Set.of([0])
  loop {
    before = reached.size
    for groove in grooves {
      if reached.has(groove.a) { reached.add(groove.b) }
      if reached.has(groove.b) { reached.add(groove.a) }
    }

    if reached.size == before { return before }
  }
}

test "a new sheet's grooves connect all its wells, and some of them are narrow" {
  grooves =
    first_grooves(Sheet(each(Format.landscape, Format.portrait), each(0, 1, 2, 4_000_000_000)))
  expect wells_reached(grooves) == well_count
  expect 50 < grooves.count(groove => groove.width is :narrow) < grooves.size / 4
}

test "so do the grooves of a sheet with any seed" (format: Format, seed: u32) {
  expect wells_reached(first_grooves(Sheet(format, seed))) == well_count
}

// Points on a groove's line, in far finer steps than the code takes.
fn trace_of(groove: Groove, sheet: Sheet) -> List<Vec2> {
  line = sheet.road(groove.a, groove.b)
  List.filled_by(201, step => line.point(F32(step) / 200))
}

fn traced_length(groove: Groove, sheet: Sheet) -> F32 {
  points = trace_of(groove, sheet)
  var length: F32 = 0
  for at in 1..points.size { length += (points[at] - points[at - 1]).length() }
  length
}

test "a groove's length is measured along its line, whether it came with the sheet or was drawn" {
  sheet = Sheet(each(Format.landscape, Format.portrait), 1)
  drawn =
    List.filled_by(well_count - 1, id => id + 1).flat_map(id => after_drawing([], sheet, id, 0))
  for grooves in [first_grooves(sheet), drawn] {
    // A length is a whole number, so it can be out by a half and a little more.
    for groove in grooves {
      expect (F32(groove.length) - traced_length(groove, sheet)).abs() < 0.6
    }

    // The lines bend enough that the straight distance wouldn't pass.
    expect grooves.any(
      groove => F32(groove.length) > (sheet.wells[groove.b] - sheet.wells[groove.a]).length() + 1
    )
  }
}

test "a cut across the sheet parts it in two, and leaves the other grooves alone" {
  sheet = Sheet(:landscape, 1)
  grooves = first_grooves(sheet)
  left = after_cut(grooves, sheet, vec2(750, -10), vec2(750, 1010))
  expect left.all(groove => (sheet.wells[groove.a].x < 750) == (sheet.wells[groove.b].x < 750))
  for groove in grooves {
    (a, b) = (sheet.wells[groove.a].x, sheet.wells[groove.b].x)
    if max(a, b) < 730 or min(a, b) > 770 { expect left.has(groove) }
  }
}

test "a touch of the knife cuts the one groove under it" {
  sheet = Sheet(:landscape, 1)
  grooves = first_grooves(sheet)
  middle = sheet.road(grooves[300].a, grooves[300].b).point(0.5)
  expect groove_near(grooves, sheet, middle, 10) == 300
  expect after_cut(grooves, sheet, middle, middle) == grooves[..300] + grooves[301..]
}

test "drawing joins any two wells, and widens a groove that's already there" {
  sheet = Sheet(:landscape, 1)
  grooves = [Groove { a: 0, b: 1, length: 60, width: :narrow }]
  expect after_drawing(grooves, sheet, 5, 5) == grooves
  expect after_drawing(grooves, sheet, 1, 0).map(groove => groove.width) == [Width.wide]

  longest = after_drawing(grooves, sheet, 383, 0)[1]
  expect (longest.a, longest.b) == (0, 383)
  expect (F32(longest.length) - (sheet.wells[383] - sheet.wells[0]).length()).abs() < 1
}

test "a cut that passes close by a well leaves the grooves on the well's own side" {
  sheet = Sheet(:landscape, 1)
  grooves = first_grooves(sheet)
  x = sheet.wells[200].x + 2
  left = after_cut(grooves, sheet, vec2(x, 0), vec2(x, 1000))
  expect 0
    < left.count(groove => groove.touches(200))
    < grooves.count(groove => groove.touches(200))
}

test "a slow cut in many small moves takes the same grooves as a quick one" {
  sheet = Sheet(:landscape, 1)
  var slowly = first_grooves(sheet)
  for y in 100..400 {
    slowly = after_cut(slowly, sheet, vec2(700, F32(y)), vec2(700, F32(y + 1)))
  }

  expect slowly == after_cut(first_grooves(sheet), sheet, vec2(700, 100), vec2(700, 400))
}

test "a groove is missing until its own wells are joined again, and a drawn one never is" {
  sheet = Sheet(:landscape, 1)
  first = first_grooves(sheet)
  narrow = first.first_where(groove => groove.width is :narrow) else panic("some are narrow")
  middle = sheet.road(narrow.a, narrow.b).point(0.5)
  expect missing(first, first).is_empty()

  cut = after_cut(first, sheet, middle, middle)
  expect missing(first, cut) == [narrow]
  expect missing(first, after_drawing(cut, sheet, narrow.a, 383)) == [narrow]
  expect missing(first, after_drawing(cut, sheet, narrow.b, narrow.a)).is_empty()
}

// ## The knife, at any angle

// How far a groove's line passes from a stroke of the knife, which is next to nothing if they
// cross.
fn clearance(points: [Vec2], from: Vec2, to: Vec2) -> F32 {
  var least: F32 = 1e9
  for point in points {
    along = ((point - from).dot(to - from) / (to - from).length_squared()).clamp(0, 1)
    least = min(least, (point - from.mix(to, along)).length())
  }

  least
}

// Whether a groove's line goes from well on one side of a stroke to well on the other, and stays
// clear of the stroke's ends in between.
fn plainly_crosses(points: [Vec2], from: Vec2, to: Vec2) -> Bool {
  (forward, length) = ((to - from).normalize_or_zero(), (to - from).length())
  asides = points.map(point => forward.cross(point - from))
  asides.any(aside => aside > 0.5)
    and asides.any(aside => aside < -0.5)
    and points.all(
      point => forward.cross(point - from).abs() > 1 or 1 < forward.dot(point - from) < length - 1
    )
}

test "a stroke at any angle cuts each groove that it crosses, and none that it misses" {
  sheet = Sheet(each(Format.landscape, Format.portrait), 1)
  grooves = first_grooves(sheet)
  traces = grooves.map(groove => trace_of(groove, sheet))
  var crossings = 0
  for stroke in 0..40 {
    from = vec2(random(4 * stroke), random(4 * stroke + 1)) * sheet.size
    to = from + (vec2(random(4 * stroke + 2), random(4 * stroke + 3)) - 0.5) * 900
    left = after_cut(grooves, sheet, from, to)
    expect left == grooves.filter(groove => left.has(groove))
    for at, groove in grooves {
      if clearance(traces[at], from, to) > 0.6 { expect left.has(groove) }
      if plainly_crosses(traces[at], from, to) {
        crossings += 1
        expect not left.has(groove)
      }
    }
  }

  expect crossings > 150
}

test "a touch of the knife on bare paper cuts nothing" {
  sheet = Sheet(:landscape, 1)
  grooves = after_drawing([], sheet, 100, 101)
  line = sheet.road(100, 101)
  expect after_cut(grooves, sheet, line.point(0.5, 5), line.point(0.5, 5)).is_empty()
  expect after_cut(grooves, sheet, line.point(0.5, 8), line.point(0.5, 8)) == grooves
}
