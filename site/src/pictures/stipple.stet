// Turns a picture into a place for each grain. However much or little was painted, there are always
// the same number.
import random { Rng }
import shading { Vec2, vec2 }
import ../paper/sheet { Sheet }
import ../rules/web { WellId, well_count }
import ./picture { Dab, Ink, Picture, Tone }

pub const grain_count = 100_000

// A place on the sheet and the ink that's painted there, in few enough bits to send 100,000 to the
// GPU at each tick. From the top, it has 3 bits of ink, and 13 each of y and x in quarters.
pub type Spot = u32 where it < 1 << 29

fn spot_at(at: Vec2, ink: Ink) -> Spot {
  (x, y) = ((at.x * 4).to_int_clamped(0, 8191), (at.y * 4).to_int_clamped(0, 8191))
  u32((Int(ink) << 26) | (y << 13) | x)
}

pub fn place_of(spot: u32) -> Vec2 { vec2(F32(spot & 8191), F32((spot >> 13) & 8191)) / 4 }

pub fn ink_number_of(spot: u32) -> u32 { (spot >> 26) & 7 }

// `homes` has a well for each grain, and `spots` has each well's places in the order that it fills
// them. A picture with no paint on it `is_blank`, and its grains lie evenly over the whole sheet.
pub type Stipple {
  pub readonly homes: List<WellId>,
  pub readonly spots: List<List<Spot>>,
  pub readonly is_blank: Bool,
}
  claim @homes.size == grain_count and @spots.size == well_count
  claim every id in 0..well_count { @spots[id].size == @homes.count_of(id) }

pub fn Stipple.new(picture: Picture, sheet: Sheet) -> Stipple {
  var raster = Raster(picture, sheet.size)
  is_blank = raster.tones.all(tone => tone == 0)
  if is_blank { raster.tones.fill(1) }

  var rng = random.new(1), homes = List<WellId>(), ranked = List.filled(well_count, List<u64>())
  for cell in raster.share_out(edit rng) {
    (x, y) = rng.float32_pair()
    at = raster.corner_of(cell) + vec2(x, y) * cell_size
    home = sheet.well_at(at)
    homes.push(home)
    ranked[home].push(with_rank(spot_at(at, raster.inks[cell]), at - sheet.wells[home], edit rng))
  }

  Stipple {
    homes,
    spots: ranked.map(ones => ones.sorted().map(one => Spot(one % (1 << 29)))),
    is_blank,
  }
}

// A number by which spots sort from near their well to far, with a ragged edge, so that a picture
// spreads from its wells as a drop does on damp paper.
fn with_rank(spot: Spot, from_well: Vec2, edit rng: Rng) -> u64 {
  rank = (from_well.length() * 8).to_int_clamped(0, 9999) + rng.below(200)
  u64(rank) * (1 << 29) + spot
}

// ## The picture as a grid

const cell_size: F32 = 2

// A cell that's bare has itself in `skips`. One that's covered has a later cell, with none that's
// bare in between. There's one more at the end, which stays bare.
type Raster { columns: Int, rows: Int, tones: List<Tone>, inks: List<Ink>, skips: List<Int> }

fn Raster.new(picture: Picture, size: Vec2) -> Raster {
  (columns, rows) = ((size.x / cell_size).to_int_clamped(), (size.y / cell_size).to_int_clamped())
  var raster = Raster {
    columns,
    rows,
    tones: List.filled(columns * rows, 0),
    inks: List.filled(columns * rows, Ink.soot),
    skips: List.filled_by(columns * rows + 1, cell => cell),
  }

  for dab in reverse picture.dabs { raster.paint_under(dab) }
  raster
}

fn Raster.corner_of(self, cell: Int) -> Vec2 {
  vec2(F32(cell % @columns), F32(cell / @columns)) * cell_size
}

// Paints just the cells that are still bare. A doodle goes over the same paper many times, so it's
// far quicker to start from its last dab and skip what's covered.
fn Raster.paint_under(edit self, dab: Dab) {
  low = (dab.from.min(dab.to) - dab.radius) / cell_size
  high = (dab.from.max(dab.to) + dab.radius) / cell_size + 1
  (left, right) = (low.x.to_int_clamped(0, @columns), high.x.to_int_clamped(0, @columns))
  for row in low.y.to_int_clamped(0, @rows)..high.y.to_int_clamped(0, @rows) {
    start = row * @columns
    var cell = @next_bare(start + left)
    while cell < start + right {
      if dab.distance_to(vec2(F32(cell - start) + 0.5, F32(row) + 0.5) * cell_size) <= 0 {
        (@tones[cell], @inks[cell], @skips[cell]) = (dab.tone, dab.ink, cell + 1)
      }

      cell = @next_bare(cell + 1)
    }
  }
}

// The first bare cell from this one on. It lengthens the skips that it takes, for next time.
fn Raster.next_bare(edit self, from: Int) -> Int {
  var cell = from
  while @skips[cell] != cell {
    @skips[cell] = @skips[@skips[cell]]
    cell = @skips[cell]
  }

  cell
}

// A cell for each grain. The cells' tones are laid end to end and cut into equal lengths, and each
// grain falls somewhere in its own length. That leaves fewer clumps and gaps than pure chance.
fn Raster.share_out(self, edit rng: Rng) -> List<Size> {
  claim result.size == grain_count

  total = @tones.sum(tone => Int(tone))
  var cells = List<Size>(), cell: Size = 0, passed = Int(@tones[0])
  for grain in 0..grain_count {
    mark = (grain * total + rng.below(total)) / grain_count
    while passed <= mark {
      cell += 1
      passed += @tones[cell]
    }

    cells.push(cell)
  }

  cells
}
