// The places in a strip of pictures, and the ways round them.

pub const fewest_pictures = 2
pub const most_pictures = 8

pub type Length = Int where fewest_pictures <= it <= most_pictures

// The first picture is in place 0.
pub type Place = Int where 0 <= it < most_pictures

pub const ordinals: List<Text> = [
  "first", "second", "third", "fourth", "fifth", "sixth", "seventh", "eighth",
]

pub type Direction = forward | backward

pub fn Direction.reversed(self) -> Direction {
  if self is :forward { :backward } else { :forward }
}

// The strip is a ring, in which the first picture comes after the last.
pub fn Direction.neighbor(self, place: Place, length: Length) -> Place {
  require place < length

  (place + if self is :forward { 1 } else { length - 1 }) % length
}
