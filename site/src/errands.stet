// Tells the GPU where each grain is, in one word for each.
//
// The low two bits give the kind of errand. A resting grain has its spot above those. Any other has
// a well in the next nine bits, and then either its place in that well's queue, or the well that
// it's coming from, the groove's width and the ticks that it has still to go.
import ./pictures/stipple { Spot }
import ./rules/traffic { Traffic }
import ./rules/web { WellId, well_count }

pub data Errand { word: u32 }

const resting = 0
const queuing = 1
const traveling = 2

// Brings each grain's errand up to date. One that's waiting on the old picture keeps the errand
// that put it there.
pub fn update(edit words: List<u32>, traffic: Traffic, spots: [List<Spot>]) {
  for id, well in traffic.wells {
    places = spots[id]
    for place, grain in well.settled { words[grain] = (places[place] << 2) | resting }
    for place, grain in well.queue { words[grain] = (u32(place) << 11) | (u32(id) << 2) | queuing }
    for convoy in well.coming {
      leg = (u32(convoy.ticks_left()) << 11) | (u32(Int(convoy.width)) << 9) | u32(convoy.from)
      word = (leg << 11) | (u32(id) << 2) | traveling
      for grain in convoy.grains { words[grain] = word }
    }
  }
}

pub fn Errand.is_resting(self) -> Bool { @word & 3 == resting }

pub fn Errand.is_queuing(self) -> Bool { @word & 3 == queuing }

// Whether a grain can go from the other errand to this one without a jump.
pub fn Errand.continues(self, before: Errand) -> Bool {
  if @is_resting() { @word == before.word } else { @word & 2047 == before.word & 2047 }
}

pub fn Errand.spot(self) -> u32 { @word >> 2 }

pub fn Errand.well(self) -> WellId { ((@word >> 2) & 511) % well_count }

pub fn Errand.place_in_queue(self) -> u32 { @word >> 11 }

pub fn Errand.from(self) -> WellId { ((@word >> 11) & 511) % well_count }

// 0 for a narrow groove, 1 for an ordinary one and 2 for a wide one.
pub fn Errand.width_number(self) -> u32 { (@word >> 20) & 3 }

pub fn Errand.ticks_left(self) -> u32 { @word >> 22 }
