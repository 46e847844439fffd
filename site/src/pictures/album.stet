// The two pictures, and the changes that a person makes to them.
import extra/undo { History }
import ../paper/sheet { Sheet }
import ./gallery { Side, Subject }
import ./picture { Dab, Picture }

// A stroke is one `touch` and then any number of `drag`s, and is undone as a whole. If another edit
// interrupts it, the rest is a stroke of its own.
pub type Edit = touch(Dab) | drag(Dab) | clear | borrow | undo

// `edition` goes up whenever the picture changes.
pub type Leaf {
  pub readonly picture: Picture,
  pub readonly edition: Int = 0,
  history: History<Picture> = History<Picture>.new(max_steps: 50),
  is_in_stroke: Bool = false,
}

pub fn Leaf.can_undo(self) -> Bool { @history.can_undo() }

// The picture's dabs, if a person has painted on it or cleared it.
pub fn Leaf.painting(self) -> List<Dab>? {
  if @picture.is_borrowed { none } else { @picture.dabs }
}

// `last_borrowed` is the subject that came out of the gallery most recently.
pub type Album { leaves: [Leaf; 2], last_borrowed: Subject }

// A side with no painting has one of the gallery's first two pictures.
pub fn Album.new(
  sheet: Sheet,
  take first: List<Dab>? = none,
  take second: List<Dab>? = none,
) -> Album {
  Album {
    leaves: [first_leaf(first, :first, sheet), first_leaf(second, :second, sheet)],
    last_borrowed: Subject.all[1],
  }
}

fn first_leaf(take painting: List<Dab>?, side: Side, sheet: Sheet) -> Leaf {
  claim identical(result.painting(), painting)

  dabs = painting
    else return Leaf { picture: gallery.picture_of(Subject.all[Int(side)], side, sheet) }
  Leaf { picture: Picture { dabs } }
}

pub fn Album.leaf(self, side: Side) -> read Leaf { @leaves[Int(side)] }

pub fn Album.apply(edit self, side: Side, change: Edit, sheet: Sheet) {
  claim identical(@leaf(side.other()), (old self).leaf(side.other()))

  // A picture counts as painted on after any stroke, and after it's cleared.
  claim if change is :touch(_) | :drag(_) | :clear { not @leaf(side).picture.is_borrowed }
  claim @leaf(side).edition > (old self).leaf(side).edition

  if change is :borrow { @last_borrowed = @last_borrowed.next() }
  edit leaf = @leaves[Int(side)]
  goes_on = change is :drag(_) and leaf.is_in_stroke
  if change is not :undo and not goes_on { leaf.history.record(leaf.picture) }
  leaf.is_in_stroke = change is :touch(_) | :drag(_)
  leaf.edition += 1
  match change {
    :touch(dab) | :drag(dab) => leaf.picture.add(dab)
    :clear => leaf.picture = Picture {}
    :borrow => leaf.picture = gallery.picture_of(@last_borrowed, side, sheet)
    :undo => leaf.history.undo(edit leaf.picture)
  }
}

// Swaps a borrowed picture for the gallery's next.
pub fn Album.turn_page(edit self, side: Side, sheet: Sheet) {
  // What a person has painted is never thrown away.
  claim if not (old self).leaf(side).picture.is_borrowed { identical(self, old self) }
  claim identical(@leaf(side.other()), (old self).leaf(side.other()))

  // A borrowed one gives way to the next, in a new edition so that it's drawn again.
  claim if (old self).leaf(side).picture.is_borrowed {
    @last_borrowed == (old @last_borrowed).next()
      and identical(@leaf(side).picture, gallery.picture_of(@last_borrowed, side, sheet))
      and @leaf(side).edition > (old self).leaf(side).edition
  }

  edit leaf = @leaves[Int(side)]
  if not leaf.picture.is_borrowed { return }
  @last_borrowed = @last_borrowed.next()
  leaf.picture = gallery.picture_of(@last_borrowed, side, sheet)
  leaf.edition += 1
}
