// The web of wells and grooves, in whole numbers. Where the wells are on the paper is no concern of
// the rules.

pub const well_count = 384
pub const max_length = 2000

pub type WellId = Int where 0 <= it < well_count
pub type Length = Int where 1 <= it <= max_length

// A groove's width sets how fast grains get through it, and has no bearing on what it costs.
pub type Width = narrow | ordinary | wide

pub data Groove { a: WellId, b: WellId, length: Length, width: Width = :ordinary } where a < b

pub fn Groove.touches(self, well: WellId) -> Bool { well == @a or well == @b }

pub fn Groove.other_end(self, well: WellId) -> WellId {
  if well == @a { @b } else { @a }
}

pub spec fn joins(groove: Groove, one: Int, other: Int) -> Bool {
  (groove.a == one and groove.b == other) or (groove.a == other and groove.b == one)
}

// An island is a set of wells that no groove leads out of.
pub spec fn is_island(grooves: [Groove], wells: [Bool]) -> Bool {
  wells.size == well_count and every groove in grooves { wells[groove.a] == wells[groove.b] }
}

// How many grains these wells have between them, given each well's count.
pub spec fn grains_on(wells: [Bool], counts: [Int]) -> Int {
  require wells.size == counts.size

  range_list(0, wells.size).sum(well => if wells[well] { counts[well] } else { 0 })
}

// Some island has more or less ink than it wants, so some grain has no road to where it's needed.
// This is what it means for ink to be stranded, whatever the plan.
pub spec fn is_cut_off(grooves: [Groove], held: [Int], targets: [Int]) -> Bool {
  require held.size == well_count and targets.size == well_count

  any wells: List<Bool> {
    is_island(grooves, wells) and grains_on(wells, held) != grains_on(wells, targets)
  }
}

// The grooves connect all the wells if every island has all of them or none.
pub spec fn connects_all(grooves: [Groove]) -> Bool {
  every wells: List<Bool> {
    if is_island(grooves, wells) {
      every well in 0..well_count { wells[well] == wells[0] }
    }
  }
}
