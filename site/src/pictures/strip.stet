// The places in a strip of pictures, the ways round them, and the ways to rearrange them.

pub const fewest_pictures = 2
pub const most_pictures = 8

pub type Length = Int where fewest_pictures <= it <= most_pictures

// The first picture is in place 0.
pub type Place = Int where 0 <= it < most_pictures

pub const ordinals: List<Text> = [
  "first", "second", "third", "fourth", "fifth", "sixth", "seventh", "eighth",
]

pub type Direction = forward | backward

pub fn Direction.reversed(self) -> Direction {
  if self is :forward { :backward } else { :forward }
}

// The strip is a ring, in which the first picture comes after the last.
pub fn Direction.neighbor(self, place: Place, length: Length) -> Place {
  require place < length
  claim result == match self {
    :forward => if place == length - 1 { 0 } else { place + 1 }
    :backward => if place == 0 { length - 1 } else { place - 1 }
  }

  (place + if self is :forward { 1 } else { length - 1 }) % length
}

// Where this many journeys lead.
spec fn place_after(journeys: Int, start: Place, way: Direction, length: Length) -> Place {
  require start < length and 0 <= journeys <= length
  claim result < length
  claim result == match way {
    :forward => if start + journeys < length { start + journeys } else { start + journeys - length }
    :backward => if start >= journeys { start - journeys } else { start - journeys + length }
  }

  if journeys == 0 { return start }
  way.neighbor(place_after(journeys - 1, start, way, length), length)
}

// From anywhere, and either way round, one round of journeys reaches any place.
pub proof fn skips_no_place(start: Place, wanted: Place, way: Direction, length: Length) {
  require start < length and wanted < length
  claim any journeys in 1..=length { place_after(journeys, start, way, length) == wanted }

  // It takes as many journeys as there are steps between the two places, going that way round.
  gap = if way is :forward { wanted - start } else { start - wanted }
  prove place_after(if gap > 0 { gap } else { gap + length }, start, way, length) == wanted
}

// Each of these is done to the picture that's open, except for `put_back`.
pub type Rearrangement = add | duplicate | earlier | later | remove | put_back

pub fn Rearrangement.is_allowed(self, open: Place, length: Length, has_removed: Bool) -> Bool {
  match self {
    :add | :duplicate => length < most_pictures
    :earlier => open > 0
    :later => open < length - 1
    :remove => length > fewest_pictures
    :put_back => has_removed and length < most_pictures
  }
}
