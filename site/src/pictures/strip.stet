// The places in a strip of pictures, the ways round them, and the ways to rearrange them.

pub const fewest_pictures = 2
pub const most_pictures = 8

pub type Length = Int where fewest_pictures <= it <= most_pictures

// The first picture is in place 0.
pub type Place = Int where 0 <= it < most_pictures

pub const ordinals: List<Text> = [
  "first", "second", "third", "fourth", "fifth", "sixth", "seventh", "eighth",
]

pub type Direction = forward | backward

pub fn Direction.reversed(self) -> Direction {
  if self is :forward { :backward } else { :forward }
}

// The strip is a ring, in which the first picture comes after the last.
pub fn Direction.neighbor(self, place: Place, length: Length) -> Place {
  require place < length

  (place + if self is :forward { 1 } else { length - 1 }) % length
}

// Each of these is done to the picture that's open, except for `put_back`.
pub type Rearrangement = add | duplicate | earlier | later | remove | put_back

pub fn Rearrangement.is_allowed(self, open: Place, length: Length, has_removed: Bool) -> Bool {
  match self {
    :add | :duplicate => length < most_pictures
    :earlier => open > 0
    :later => open < length - 1
    :remove => length > fewest_pictures
    :put_back => has_removed and length < most_pictures
  }
}
