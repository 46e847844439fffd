import ../paper/sheet { Format }
import ./stipple { Stipple }

test "each picture fits on the sheet, and is spread over many wells" {
  sheet = Sheet(each(Format.landscape, Format.portrait), 1)
  for subject in Subject.all {
    for place in 0..2 {
      drawn = picture_of(subject, place, sheet)
      for dab in drawn.dabs {
        expect dab.radius <= dab.to.x <= sheet.size.x - dab.radius
        expect dab.radius <= dab.to.y <= sheet.size.y - dab.radius
      }
    }

    expect Stipple(picture_of(subject, 0, sheet), sheet).spots.count(spots => spots.size > 0) > 60
  }
}
