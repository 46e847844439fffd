import shading { vec2 }
import ./sheet { Format }

fn wells_reached(grooves: [Groove]) -> Int {
  var reached = Set.of([0])
  loop {
    before = reached.size
    for groove in grooves {
      if reached.has(groove.a) { reached.add(groove.b) }
      if reached.has(groove.b) { reached.add(groove.a) }
    }

    if reached.size == before { return before }
  }
}

test "a new sheet's grooves connect all its wells, and some of them are narrow" {
  grooves =
    first_grooves(Sheet(each(Format.landscape, Format.portrait), each(0, 1, 2, 4_000_000_000)))
  expect wells_reached(grooves) == well_count
  expect 50 < grooves.count(groove => groove.width is :narrow) < grooves.size / 4
}

test "a cut across the sheet parts it in two, and leaves the other grooves alone" {
  sheet = Sheet(:landscape, 1)
  grooves = first_grooves(sheet)
  left = after_cut(grooves, sheet, vec2(750, -10), vec2(750, 1010))
  expect left.all(groove => (sheet.wells[groove.a].x < 750) == (sheet.wells[groove.b].x < 750))
  for groove in grooves {
    (a, b) = (sheet.wells[groove.a].x, sheet.wells[groove.b].x)
    if max(a, b) < 730 or min(a, b) > 770 { expect left.has(groove) }
  }
}

test "a touch of the knife cuts the one groove under it" {
  sheet = Sheet(:landscape, 1)
  grooves = first_grooves(sheet)
  middle = sheet.road(grooves[300].a, grooves[300].b).point(0.5)
  expect groove_near(grooves, sheet, middle, 10) == 300
  expect after_cut(grooves, sheet, middle, middle) == grooves[..300] + grooves[301..]
}

test "drawing joins any two wells, and widens a groove that's already there" {
  sheet = Sheet(:landscape, 1)
  grooves = [Groove { a: 0, b: 1, length: 60, width: :narrow }]
  expect after_drawing(grooves, sheet, 5, 5) == grooves
  expect after_drawing(grooves, sheet, 1, 0).map(groove => groove.width) == [Width.wide]

  longest = after_drawing(grooves, sheet, 383, 0)[1]
  expect (longest.a, longest.b) == (0, 383)
  expect (F32(longest.length) - (sheet.wells[383] - sheet.wells[0]).length()).abs() < 1
}

test "a cut that passes close by a well leaves the grooves on the well's own side" {
  sheet = Sheet(:landscape, 1)
  grooves = first_grooves(sheet)
  x = sheet.wells[200].x + 2
  left = after_cut(grooves, sheet, vec2(x, 0), vec2(x, 1000))
  expect 0
    < left.count(groove => groove.touches(200))
    < grooves.count(groove => groove.touches(200))
}

test "a slow cut in many small moves takes the same grooves as a quick one" {
  sheet = Sheet(:landscape, 1)
  var slowly = first_grooves(sheet)
  for y in 100..400 {
    slowly = after_cut(slowly, sheet, vec2(700, F32(y)), vec2(700, F32(y + 1)))
  }

  expect slowly == after_cut(first_grooves(sheet), sheet, vec2(700, 100), vec2(700, 400))
}
