// What a person has made, in the form that's kept from one visit to the next.
import bytes { Bytes }
import ./paper/carving
import ./paper/sheet { Format, Sheet }
import ./pictures/album { Paintings }
import ./pictures/picture { Dab }
import ./rules/web { Groove, WellId, Width }

// A groove without its length. That's measured again on the sheet, so that nothing in storage can
// mislead the planner.
pub data Link { a: WellId, b: WellId, width: Width } where a < b

pub data Work { format: Format, paintings: Paintings, links: List<Link> }

Work is Bytes {
  is_saved = true
  version = 2
  fn upgrade(take old: WorkV1) -> Work {
    Work { format: old.format, paintings: [old.first, old.second], links: old.links }
  }
}

// This is what was kept when there were always two pictures.
data WorkV1 { format: Format, first: List<Dab>?, second: List<Dab>?, links: List<Link> }
WorkV1 is Bytes

pub fn link_for(groove: Groove) -> Link { Link { a: groove.a, b: groove.b, width: groove.width } }

// Their order is nothing that a person can see.
pub fn has_same_links(one: [Link], other: [Link]) -> Bool {
  claim result
    == ((every link in one { other.has(link) }) and every link in other { one.has(link) })

  one == other or Set.of(one).same_as(Set.of(other))
}

pub fn Work.encode(self) -> List<u8> {
  claim if @is_sound() { identical(decode(result), some(self)) }

  bytes.encode(self)
}

// It's none if the bytes are damaged.
pub fn decode(kept: [u8]) -> Work? {
  work = try bytes.try_decode<Work>(kept)
  if work.is_sound() { work } else { none }
}

// No brush or graver could have made work that fails this.
fn Work.is_sound(self) -> Bool {
  Set.of(@links.map(link => (link.a, link.b))).size == @links.size and @paintings.all(is_finite)
}

fn is_finite(painting: List<Dab>?) -> Bool {
  dabs = painting else return true
  dabs.all(dab => [dab.from.x, dab.from.y, dab.to.x, dab.to.y, dab.radius].all(n => n.is_finite()))
}

// Whether there are two pictures, no painting, and the grooves of a new sheet in any order.
pub fn Work.is_as_new(self, seed: u32) -> Bool {
  @paintings == [none, none]
    and has_same_links(@links, carving.first_grooves(Sheet(@format, seed)).map(link_for))
}
