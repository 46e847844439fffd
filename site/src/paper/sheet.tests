test "every point drains into a well that's as near as any, to within a patch" {
  sheet = Sheet(each(Format.landscape, Format.portrait), each(1, 2))
  for k in 0..2000 {
    at = vec2(random(2 * k), random(2 * k + 1)) * sheet.size
    least = sheet.wells.map(well => (well - at).length()).min() else panic("there are wells")
    expect (sheet.wells[sheet.well_at(at)] - at).length() <= least + 1.5 * patch
  }
}

test "the wells are on the sheet" {
  sheets = [Sheet(:landscape, 1), Sheet(:portrait, 2)]
  expect sheets.map(sheet => sheet.size) == [vec2(1500, 1000), vec2(1000, 1500)]
  for sheet in sheets {
    expect sheet.wells.all(well => 0 < well.x < sheet.size.x and 0 < well.y < sheet.size.y)
  }
}
