test "every point drains into a well that's as near as any, to within a patch" (x: u8, y: u8) {
  for format in Format.all {
    sheet = sheets[Int(format)]
    at = vec2(F32(x), F32(y)) / 255 * sheet.size
    least = sheet.wells.map(well => (well - at).length()).min() else panic("there are wells")
    expect (sheet.wells[sheet.well_at(at)] - at).length() <= least + 1.5 * patch
  }
}

const sheets: List<Sheet> = [Sheet(:landscape, 1), Sheet(:portrait, 2)]

test "the wells are on the sheet" {
  expect sheets.map(sheet => sheet.size) == [vec2(1500, 1000), vec2(1000, 1500)]
  for sheet in sheets {
    expect sheet.wells.all(well => 0 < well.x < sheet.size.x and 0 < well.y < sheet.size.y)
  }
}
