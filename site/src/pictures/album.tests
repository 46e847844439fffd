import shading { vec2 }

const dab: Dab = Dab { from: vec2(10, 10), to: vec2(90, 10), radius: 5, ink: :moss, tone: 7 }

test "each stroke, clearing and borrowing is undone as one step, and the other picture is left alone" {
  sheet = Sheet(:landscape, 1)
  var album = Album(sheet), versions = List<Picture>()
  untouched = album.leaves[0].picture
  steps: List<List<Edit>> = [
    [:touch(dab), :drag(dab)],
    [:clear],
    [:touch(dab), :drag(dab), :drag(dab)],
    [:borrow],
  ]
  for step in steps {
    versions.push(album.leaves[1].picture)
    for change in step { album.apply(1, change, sheet) }
  }

  expect versions[2].dabs.is_empty() and versions[3].dabs == [dab, dab, dab]
  for version in reverse versions {
    expect album.leaves[1].can_undo()
    album.apply(1, :undo, sheet)
    expect album.leaves[1].picture == version
  }

  expect not album.leaves[1].can_undo() and album.leaves[0].picture == untouched
}

test "what's erased after an Undo in mid-stroke can be undone, without losing the stroke before" {
  sheet = Sheet(:landscape, 1)
  var album = Album(sheet)
  album.apply(0, :touch(dab), sheet)
  painted = album.leaves[0].picture
  eraser = Dab { ..dab, tone: 0 }
  for change in [Edit.touch(eraser), :undo, :drag(eraser), :undo] { album.apply(0, change, sheet) }

  expect album.leaves[0].picture == painted
}

type Step = press | move | clear | borrow | undo | tour

// Each dab is in a place of its own, so that no two pictures are alike by chance.
fn edit_for(step: Step, number: Int) -> Edit? {
  mark = Dab { ..dab, to: vec2(90, F32(number)) }
  match step {
    :press => :touch(mark)
    :move => :drag(mark)
    :clear => :clear
    :borrow => :borrow
    :undo => :undo
    :tour => none
  }
}

test "in any order of changes, Undo takes back the last one and no more" (steps: List<Step>) {
  sheet = Sheet(:landscape, 1)
  var album = Album(sheet), versions = List<Picture>(), last_step = Step.undo
  for number, step in steps {
    before = album.leaves[0].picture
    change = edit_for(step, number) else {
      album.turn_page(0, sheet)
      continue
    }

    album.apply(0, change, sheet)
    if step is :undo {
      expect album.leaves[0].picture == (versions.pop() else before)
    } else if not (step is :move and last_step is :press | :move) {
      versions.push(before)
      if versions.size > 50 { _ = versions.remove(0) }
    }

    expect album.leaves[0].can_undo() == not versions.is_empty()
    last_step = step
  }
}

test "Undo goes back 50 changes" {
  sheet = Sheet(:landscape, 1)
  var album = Album(sheet)
  album.apply(0, :clear, sheet)
  for _ in 0..60 { album.apply(0, :touch(dab), sheet) }
  while album.leaves[0].can_undo() { album.apply(0, :undo, sheet) }
  expect album.leaves[0].picture.dabs.size == 10
}
