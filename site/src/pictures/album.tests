import shading { vec2 }

const dab: Dab = Dab { from: vec2(10, 10), to: vec2(90, 10), radius: 5, ink: :moss, tone: 7 }

test "each stroke, clearing and borrowing is undone as one step, and the other picture is left alone" {
  sheet = Sheet(:landscape, 1)
  var album = Album(sheet), versions = List<Picture>()
  untouched = album.leaf(:first).picture
  steps: List<List<Edit>> = [
    [:touch(dab), :drag(dab)],
    [:clear],
    [:touch(dab), :drag(dab), :drag(dab)],
    [:borrow],
  ]
  for step in steps {
    versions.push(album.leaf(:second).picture)
    for change in step { album.apply(:second, change, sheet) }
  }

  expect versions[2].dabs.is_empty() and versions[3].dabs == [dab, dab, dab]
  for version in reverse versions {
    expect album.leaf(:second).can_undo()
    album.apply(:second, :undo, sheet)
    expect album.leaf(:second).picture == version
  }

  expect not album.leaf(:second).can_undo() and album.leaf(:first).picture == untouched
}

test "what's erased after an Undo in mid-stroke can be undone, without losing the stroke before" {
  sheet = Sheet(:landscape, 1)
  var album = Album(sheet)
  album.apply(:first, :touch(dab), sheet)
  painted = album.leaf(:first).picture
  eraser = Dab { ..dab, tone: 0 }
  for change in [Edit.touch(eraser), :undo, :drag(eraser), :undo] {
    album.apply(:first, change, sheet)
  }

  expect album.leaf(:first).picture == painted
}
