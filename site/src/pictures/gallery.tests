import ../paper/sheet { Format }
import ./stipple { Stipple }

test "each picture fits on the sheet, and is spread over many wells" {
  sheet = Sheet(each(Format.landscape, Format.portrait), 1)
  for subject in Subject.all {
    for place in 0..2 {
      drawn = picture_of(subject, place, sheet)
      for dab in drawn.dabs {
        expect dab.radius <= dab.to.x <= sheet.size.x - dab.radius
        expect dab.radius <= dab.to.y <= sheet.size.y - dab.radius
      }
    }

    expect Stipple(picture_of(subject, 0, sheet), sheet).spots.count(spots => spots.size > 0) > 60
  }
}

test "odd places have a picture at the first's end of the sheet, and even ones at the second's" {
  sheet = Sheet(each(Format.landscape, Format.portrait), 1)
  (first, second) = (picture_of(:cat, 0, sheet), picture_of(:cat, 1, sheet))
  expect (second.dabs[0].to - first.dabs[0].to).dot(shading.vec2(1, 1)).round() == 560
  for place in [2, 4, 6] { expect picture_of(:cat, place, sheet) == first }
  for place in [3, 5, 7] { expect picture_of(:cat, place, sheet) == second }
}
