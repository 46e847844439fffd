// The strip's pictures, and the changes that a person makes to them.
import extra/undo { History }
import ../paper/sheet { Sheet }
import ./gallery { Subject }
import ./picture { Dab, Picture }
import ./strip { Length, Place, Rearrangement, fewest_pictures, most_pictures }

// A stroke is one `touch` and then any number of `drag`s. It begins once its brush is over the
// sheet, and is undone as a whole. If another edit interrupts it, the rest is a stroke of its own.
pub type Edit = touch(Dab) | drag(Dab) | clear | borrow | undo

// A leaf keeps its `id` wherever it's moved, and `edition` goes up whenever its picture changes.
pub type Leaf {
  pub readonly id: Int,
  pub readonly picture: Picture,
  pub readonly edition: Int = 0,
  history: History<Picture> = History<Picture>.new(max_steps: 50),
  is_in_stroke: Bool = false,
}

pub fn Leaf.can_undo(self) -> Bool { @history.can_undo() }

// The picture's dabs, if a person has painted on it or cleared it.
pub fn Leaf.painting(self) -> List<Dab>? {
  if @picture.is_borrowed { none } else { @picture.dabs }
}

pub data Removed { leaf: Leaf, place: Place }

const most_removed = 8

// `removed` is what can be put back, with the latest last. `last_borrowed` is the subject that came
// out of the gallery most recently.
pub type Album {
  pub readonly leaves: List<Leaf>,
  pub readonly removed: List<Removed> = [],
  last_borrowed: Subject,
  next_id: Int,
}
  claim fewest_pictures <= @leaves.size <= most_pictures
  claim @removed.size <= most_removed
  // The strip will reach to the place that a removed picture had, once the later ones are back.
  claim every at, gone in @removed { gone.place <= @leaves.size + (@removed.size - 1 - at) }

// Each place's dabs. It has none if it shows a picture from the gallery, and no dabs if it was
// cleared.
pub type Paintings = List<List<Dab>?> where fewest_pictures <= it.size <= most_pictures

// The nth place has the gallery's nth picture if it has no painting, and the gallery goes on from
// the last of those. It never starts before its third picture, just as on a first visit.
pub fn Album.new(sheet: Sheet, paintings: Paintings = [none, none]) -> Album {
  claim identical(result.paintings(), paintings)

  last_unpainted = paintings.find_last_where(dabs => dabs is none) else 0
  Album {
    leaves: List.filled_by(paintings.size, place => first_leaf(paintings[place], place, sheet)),
    last_borrowed: Subject.all[max(last_unpainted, 1)],
    next_id: paintings.size,
  }
}

pub fn Album.paintings(self) -> Paintings { @leaves.map(leaf => leaf.painting()) }

fn first_leaf(take painting: List<Dab>?, place: Place, sheet: Sheet) -> Leaf {
  claim identical(result.painting(), painting)

  dabs = painting
    else return Leaf { id: place, picture: gallery.picture_of(Subject.all[place], place, sheet) }
  Leaf { id: place, picture: Picture { dabs } }
}

pub fn Album.length(self) -> Length { @leaves.size }

// No picture has come, gone or changed, except perhaps for a change to the one in this place.
pub spec fn differs_only_at(before: Album, after: Album, place: Int) -> Bool {
  identical(after.removed, before.removed)
    and after.leaves.size == before.leaves.size
    and every other in 0..before.leaves.size {
      other == place or identical(after.leaves[other], before.leaves[other])
    }
}

// The picture and its Undo history are as they were.
pub spec fn is_unchanged(before: Leaf, after: Leaf) -> Bool {
  identical(after, Leaf { ..before, is_in_stroke: after.is_in_stroke })
}

// Returns whether that counts as a change.
pub fn Album.apply(edit self, place: Place, change: Edit, sheet: Sheet) -> ignorable Bool {
  require place < @leaves.size
  claim differs_only_at(old self, self, place)

  spec before = (old @leaves)[place]
  claim if result {
    @leaves[place].edition > before.edition
  } else {
    is_unchanged(before, @leaves[place])
  }

  // A picture counts as painted on after any stroke that touches the sheet, and after it's cleared.
  claim if change is :touch(dab) | :drag(dab) and dab.touches(sheet) {
    result and not @leaves[place].picture.is_borrowed
  }

  claim if change is :clear { @leaves[place].picture.is_bare(sheet) }
  claim if change is :borrow { result }

  edit leaf = @leaves[place]
  was_in_stroke = replace(edit leaf.is_in_stroke, false)
  match change {
    :drag(dab) if was_in_stroke => leaf.go_on_with(dab)
    :touch(dab) | :drag(dab) if dab.touches(sheet) => leaf.begin_stroke(dab)
    :clear if not leaf.picture.is_bare(sheet) => leaf.start_over(Picture {})
    :borrow => leaf.start_over(take_from_gallery(edit @last_borrowed, place, sheet))
    :undo if leaf.can_undo() => leaf.history.undo(edit leaf.picture)
    else => return false
  }

  leaf.edition += 1
  true
}

// A stroke makes its one step of Undo here, however long it goes on.
fn Leaf.begin_stroke(edit self, dab: Dab) {
  @history.record(@picture)
  @go_on_with(dab)
}

fn Leaf.go_on_with(edit self, dab: Dab) {
  @picture.add(dab)
  @is_in_stroke = true
}

fn Leaf.start_over(edit self, take picture: Picture) {
  @history.record(@picture)
  @picture = picture
}

// The gallery's next picture, as it lies in this place.
fn take_from_gallery(edit last_borrowed: Subject, place: Place, sheet: Sheet) -> Picture {
  last_borrowed = last_borrowed.next()
  gallery.picture_of(last_borrowed, place, sheet)
}

// Swaps a borrowed picture for the gallery's next.
pub fn Album.turn_page(edit self, place: Place, sheet: Sheet) {
  require place < @leaves.size

  // What a person has painted is never thrown away.
  claim if not (old @leaves)[place].picture.is_borrowed { identical(self, old self) }
  claim differs_only_at(old self, self, place)

  // A borrowed one gives way to the next, in a new edition so that it's drawn again.
  claim if (old @leaves)[place].picture.is_borrowed {
    @last_borrowed == (old @last_borrowed).next()
      and identical(@leaves[place].picture, gallery.picture_of(@last_borrowed, place, sheet))
      and @leaves[place].edition > (old @leaves)[place].edition
  }

  edit leaf = @leaves[place]
  if not leaf.picture.is_borrowed { return }
  leaf.picture = take_from_gallery(edit @last_borrowed, place, sheet)
  leaf.edition += 1
}

// ## Rearranging

pub fn Album.allows(self, open: Place, change: Rearrangement) -> Bool {
  change.is_allowed(open, @length(), not @removed.is_empty())
}

// The longer strip is the shorter one, with one more leaf in this place.
spec fn has_one_more(longer: [Leaf], shorter: [Leaf], place: Int) -> Bool {
  longer.size == shorter.size + 1 and 0 <= place <= shorter.size and every at, leaf in shorter {
    identical(longer[if at < place { at } else { at + 1 }], leaf)
  }
}

// Put back remembers this much. The eight is README.md's, and not `most_removed`, so that a slip in
// that is caught.
spec fn last_eight(removed: [Removed]) -> [Removed] { removed[max(removed.size - 8, 0)..] }

// What each of the six does, where `open` was the open place and `opened` is now.
pub spec fn is_outcome(
  change: Rearrangement,
  before: Album,
  open: Place,
  after: Album,
  opened: Place,
) -> Bool {
  require open < before.leaves.size and opened < after.leaves.size

  (was_open, now_open) = (before.leaves[open], after.leaves[opened])
  match change {
    :add | :duplicate => opened == open + 1
      and has_one_more(after.leaves, before.leaves, opened)
      and now_open.painting() is some(dabs)
      and (if change is :add { dabs.is_empty() } else { identical(dabs, was_open.picture.dabs) })
      and not now_open.can_undo()
      and identical(after.removed, before.removed)
    :earlier | :later => opened == (if change is :earlier { open - 1 } else { open + 1 })
      and after.leaves.size == before.leaves.size
      and identical(after.removed, before.removed)
      and every at, leaf in before.leaves {
        identical(
          after.leaves[if at == open { opened } else if at == opened { open } else { at }],
          leaf,
        )
      }
    :remove => has_one_more(before.leaves, after.leaves, open)
      and opened == (if open < after.leaves.size { open } else { open - 1 })
      and identical(
        after.removed[..],
        last_eight(before.removed + [Removed { leaf: was_open, place: open }]),
      )
    :put_back => before.removed.last() is some(gone)
      and opened == gone.place
      and has_one_more(after.leaves, before.leaves, opened)
      and identical(now_open, gone.leaf)
      and identical(after.removed[..], before.removed[..before.removed.size - 1])
  }
}

// Returns the place that's open afterward.
pub fn Album.rearrange(edit self, open: Place, change: Rearrangement) -> Place {
  proved require open < @leaves.size and @allows(open, change)
  claim result < @leaves.size and is_outcome(change, old self, open, self, result)

  // No picture is altered or lost, nor any of its history, unless it's the one to be removed.
  claim every at, leaf in old @leaves {
    (change is :remove and at == open) or any kept in @leaves { identical(kept, leaf) }
  }

  match change {
    :add => @insert_new(open + 1, Picture {})
    :duplicate => @insert_new(open + 1, Picture { dabs: @leaves[open].picture.dabs })
    :earlier => {
      @leaves.swap(open, open - 1)
      open - 1
    }
    :later => {
      @leaves.swap(open, open + 1)
      open + 1
    }
    :remove => {
      if @removed.size == most_removed { _ = @removed.remove(0) }
      @removed.push(Removed { leaf: @leaves.remove(open), place: open })
      min(open, @leaves.size - 1)
    }
    :put_back => {
      Removed { leaf, place } = take @removed.pop() else panic("there's one to put back")
      @leaves.insert(place, leaf)
      place
    }
  }
}

fn Album.insert_new(edit self, place: Place, take picture: Picture) -> Place {
  proved require place <= @leaves.size < most_pictures

  @leaves.insert(place, Leaf { id: @next_id, picture })
  @next_id += 1
  place
}
