import random
import shading { vec2 }

const dab: Dab = Dab { from: vec2(10, 10), to: vec2(90, 10), radius: 5, ink: :moss, tone: 7 }

test "each stroke, clearing and borrowing is undone as one step, and the other picture is left alone" {
  sheet = Sheet(:landscape, 1)
  var album = Album(sheet), versions = List<Picture>()
  untouched = album.leaves[0].picture
  steps: List<List<Edit>> = [
    [:touch(dab), :drag(dab)],
    [:clear],
    [:touch(dab), :drag(dab), :drag(dab)],
    [:borrow],
  ]
  for step in steps {
    versions.push(album.leaves[1].picture)
    for change in step { album.apply(1, change, sheet) }
  }

  expect versions[2].dabs.is_empty() and versions[3].dabs == [dab, dab, dab]
  for version in reverse versions {
    expect album.leaves[1].can_undo()
    album.apply(1, :undo, sheet)
    expect album.leaves[1].picture == version
  }

  expect not album.leaves[1].can_undo() and album.leaves[0].picture == untouched
}

test "what's erased after an Undo in mid-stroke can be undone, without losing the stroke before" {
  sheet = Sheet(:landscape, 1)
  var album = Album(sheet)
  album.apply(0, :touch(dab), sheet)
  painted = album.leaves[0].picture
  eraser = Dab { ..dab, tone: 0 }
  for change in [Edit.touch(eraser), :undo, :drag(eraser), :undo] { album.apply(0, change, sheet) }

  expect album.leaves[0].picture == painted
}

type Step = press | move | clear | borrow | undo | tour

// Each dab is in a place of its own, so that no two pictures are alike by chance.
fn edit_for(step: Step, number: Int) -> Edit? {
  mark = Dab { ..dab, to: vec2(90, F32(number)) }
  match step {
    :press => :touch(mark)
    :move => :drag(mark)
    :clear => :clear
    :borrow => :borrow
    :undo => :undo
    :tour => none
  }
}

test "in any order of changes, Undo takes back the last one and no more" (steps: List<Step>) {
  sheet = Sheet(:landscape, 1)
  var album = Album(sheet), versions = List<Picture>(), last_step = Step.undo
  for number, step in steps {
    before = album.leaves[0].picture
    change = edit_for(step, number) else {
      album.turn_page(0, sheet)
      continue
    }

    album.apply(0, change, sheet)
    if step is :undo {
      expect album.leaves[0].picture == (versions.pop() else before)
    } else if step is :clear and before == Picture {} {
      expect album.leaves[0].picture == before
    } else if not (step is :move and last_step is :press | :move) {
      versions.push(before)
      if versions.size > 50 { _ = versions.remove(0) }
    }

    expect album.leaves[0].can_undo() == not versions.is_empty()
    last_step = step
  }
}

test "Undo goes back 50 changes" {
  sheet = Sheet(:landscape, 1)
  var album = Album(sheet)
  album.apply(0, :clear, sheet)
  for _ in 0..60 { album.apply(0, :touch(dab), sheet) }
  while album.leaves[0].can_undo() { album.apply(0, :undo, sheet) }
  expect album.leaves[0].picture.dabs.size == 10
}

test "the gallery goes on from the last of its pictures that a reopened strip shows" {
  sheet = Sheet(:landscape, 1)
  cases: List<(Paintings, Subject)> = [
    ([some([]), some([])], :sailboat),
    ([none, some([]), none], :butterfly),
    ([none, some([]), some([]), some([])], :sailboat),
    (List.filled(8, none), :koi),
  ]
  for (paintings, next) in cases {
    var album = Album(sheet, paintings: paintings)
    album.apply(1, :borrow, sheet)
    expect album.leaves[1].picture == gallery.picture_of(next, 1, sheet)
  }
}

// ## Rearranging

type Use = rearrange(Rearrangement) | open(Place) | stroke | undo

// A picture in the model is every version of its dabs that Undo can reach, with the newest last.
type Versions = List<List<Dab>>

// `removed` has the last eight to be removed and their places, with the latest first.
data Model { strip: List<Versions>, open: Int = 0, removed: List<(Int, Versions)> = [] }

fn newest(versions: Versions) -> List<Dab> { versions[versions.size - 1] }

// It's none where the button is disabled.
fn Model.after(self, change: Rearrangement) -> Model? {
  (before, here, behind) = (@strip[..@open], @strip[@open], @strip[@open + 1..])
  next = match change {
    :add => Model { ..self, strip: before + [here, [[]]] + behind, open: @open + 1 }
    :duplicate => Model { ..self, strip: before + [here, [newest(here)]] + behind, open: @open + 1 }
    :earlier => {
      passed = copy try before.last()
      Model { ..self, strip: before[..@open - 1] + [here, passed] + behind, open: @open - 1 }
    }
    :later => {
      passed = copy try behind.first()
      Model { ..self, strip: before + [passed, here] + behind[1..], open: @open + 1 }
    }
    :remove => Model {
      strip: before + behind,
      open: if behind.is_empty() { @open - 1 } else { @open },
      removed: [(@open, here)] + @removed[..min(@removed.size, 7)],
    }
    :put_back => {
      (place, versions) = copy try @removed.first()
      Model {
        strip: @strip[..place] + [versions] + @strip[place..],
        open: place,
        removed: @removed[1..],
      }
    }
  }

  if 2 <= next.strip.size <= 8 { next } else { none }
}

fn expect_as_modeled(length: Length, steps: [Use], sheet: Sheet) {
  firsts = List.filled_by(length, place => List.filled(place + 1, dab))
  var album = Album(sheet, paintings: firsts.map(dabs => some(dabs))), open: Place = 0
  var model = Model { strip: firsts.map(dabs => List.filled(1, dabs)) }
  for number, step in steps {
    match step {
      :rearrange(change) => {
        expect album.allows(open, change) == (model.after(change) is not none)
        model = model.after(change) else continue
        open = album.rearrange(open, change)
      }
      :open(place) => if place < model.strip.size { (open, model.open) = (place, place) }
      :stroke => {
        mark = Dab { ..dab, to: vec2(90, F32(100 + number)) }
        album.apply(open, :touch(mark), sheet)
        edit versions = model.strip[model.open]
        versions.push(newest(versions) + [mark])
        if versions.size > 51 { _ = versions.remove(0) }
      }
      :undo => {
        album.apply(open, :undo, sheet)
        if model.strip[model.open].size > 1 { _ = model.strip[model.open].pop() }
      }
    }

    expect open == model.open
    expect album.paintings() == model.strip.map(versions => some(newest(versions)))
    expect album.leaves.map(leaf => leaf.can_undo())
      == model.strip.map(versions => versions.size > 1)
    expect album.removed.reversed().map(gone => (Int(gone.place), gone.leaf.painting()))
      == model.removed.map(((place, versions)) => (place, some(newest(versions))))
    expect Set.of(album.leaves.map(leaf => leaf.id)).size == album.leaves.size
  }
}

test "an album agrees with a plain list, however it's rearranged, painted on and undone" (
  length: Length,
  steps: List<Use>,
) {
  set_time_limit(2m)
  expect_as_modeled(length, steps, Sheet(:landscape, 1))
}

test "it also agrees over long runs, which reach both limits and put pictures back" {
  var rng = random.new(each(0..4))
  steps = List.filled_by(600, _ => match rng.below(10) {
    0..=5 => Use.rearrange(Rearrangement.all[rng.below(6)])
    6 => Use.rearrange(:remove)
    7 => Use.open(rng.below(8))
    8 => Use.stroke
    else => Use.undo
  })

  expect_as_modeled(2, steps, Sheet(:landscape, 1))
}
