import ../paper/sheet { Format }
import ./stipple { Stipple }

test "each picture fits on the sheet, and is spread over many wells" {
  sheet = Sheet(each(Format.landscape, Format.portrait), 1)
  for subject in Subject.all {
    for side in Side.all {
      drawn = picture_of(subject, side, sheet)
      for dab in drawn.dabs {
        expect dab.radius <= dab.to.x <= sheet.size.x - dab.radius
        expect dab.radius <= dab.to.y <= sheet.size.y - dab.radius
      }
    }

    expect Stipple(picture_of(subject, :first, sheet), sheet).spots.count(spots => spots.size > 0)
      > 60
  }
}
