// The sheet of paper, and where its wells are. Places on it are measured from its top left corner.
import shading { Vec2, random, vec2 }
import ../rules/web { WellId, well_count }
import ./road { Road }

// The wells stand in staggered rows this far apart, and each strays a little from its place.
pub const spacing: F32 = 62.5
const stray: F32 = 0.62

// The nearest well is looked up on a grid of squares of this size.
const patch: F32 = 2.5

pub type Format = landscape | portrait

pub type Sheet {
  pub readonly format: Format,
  pub readonly size: Vec2,
  pub readonly wells: List<Vec2>,
  nearest: List<WellId>,
}

pub fn Format.columns(self) -> Int {
  if self is :landscape { 24 } else { 16 }
}

pub fn Format.size(self) -> Vec2 {
  vec2(F32(@columns()), F32(well_count / @columns())) * spacing
}

pub fn Sheet.new(format: Format, seed: u32) -> Sheet {
  (columns, size) = (format.columns(), format.size())
  wells = List.filled_by(well_count, id => {
    (column, row, luck) = (id % columns, id / columns, 2 * (Int(seed) * well_count + id))
    place = vec2(F32(column) + if row % 2 == 0 { 0.35 } else { 0.65 }, F32(row) + 0.5)
    (place + (vec2(random(luck), random(luck + 1)) - 0.5) * stray) * spacing
  })

  (across, down) = (patches_in(size.x), patches_in(size.y))
  nearest = List.filled_by(across * down, k => {
    search_around(vec2(F32(k % across) + 0.5, F32(k / across) + 0.5) * patch, wells, columns)
  })

  Sheet { format, size, wells, nearest }
}

fn patches_in(length: F32) -> Int { (length / patch).to_int_clamped() }

fn search_around(at: Vec2, wells: [Vec2], columns: Int) -> WellId {
  (column, row) = ((at.x / spacing).to_int_clamped(), (at.y / spacing).to_int_clamped())
  var best = 0, least: F32 = 1e9
  for y in max(row - 1, 0)..min(row + 2, well_count / columns) {
    for x in max(column - 1, 0)..min(column + 2, columns) {
      distance = (wells[y * columns + x] - at).length_squared()
      if distance < least { (best, least) = (y * columns + x, distance) }
    }
  }

  best
}

// The well that this part of the paper drains into. A point off the sheet counts as on its edge.
pub fn Sheet.well_at(self, at: Vec2) -> WellId {
  across = patches_in(@size.x)
  column = (at.x / patch).to_int_clamped(0, across - 1)
  row = (at.y / patch).to_int_clamped(0, patches_in(@size.y) - 1)
  @nearest[row * across + column]
}

pub fn Sheet.road(self, a: WellId, b: WellId) -> Road { road.between(a, @wells[a], b, @wells[b]) }
