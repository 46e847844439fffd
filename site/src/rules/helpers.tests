// Small webs and small pictures for the rules' tests. They use few wells, so that generated grooves
// and grains often meet.
import ./web { Groove, Width, well_count }

pub const few = 6

pub type Near = Int where 0 <= it < few
pub type Short = Int where 1 <= it <= 9

pub data Link { from: Near, to: Near, length: Short, width: Width }

// Two links may join the same wells, but one that joins a well to itself makes no groove.
pub fn grooves_of(links: [Link]) -> List<Groove> {
  links.filter(link => link.from != link.to).map(link => Groove {
    a: min(link.from, link.to),
    b: max(link.from, link.to),
    length: link.length,
    width: link.width,
  })
}

// A number for every well, where those that aren't given have 0.
pub fn padded(numbers: [Int]) -> List<Int> {
  List.filled_by(well_count, well => numbers.get(well) else 0)
}
