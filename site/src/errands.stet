// Tells the GPU where each grain is, in one word for each.
//
// The low two bits give the kind of errand. A resting grain has its spot above those. Any other has
// a well in the next nine bits, and then either its place in that well's queue, or the well that
// it's coming from, the groove's width and the ticks that it has still to go.
import ./pictures/stipple { Spot }
import ./rules/web { WellId, well_count }
import ./rules/well { Convoy, Grain, Well }

pub data Errand { word: u32 }

const resting = 0
const queuing = 1
const traveling = 2

// The errand puts this grain just where the wells have it.
pub spec fn is_true_of(word: u32, grain: Int, wells: [Well], spots: [List<Spot>]) -> Bool {
  errand = Errand { word }
  if errand.is_resting() {
    return any id, well in wells {
      any place, settled in well.settled {
        settled == grain
          and id < spots.size
          and place < spots[id].size
          and spots[id][place] == errand.spot()
      }
    }
  }

  if errand.well() >= wells.size { return false }
  here = wells[errand.well()]
  if errand.is_queuing() {
    errand.place_in_queue() < here.queue.size and here.queue[errand.place_in_queue()] == grain
  } else {
    any convoy in here.coming {
      convoy.grains.has(grain)
        and errand.from() == convoy.from
        and errand.width_number() == Int(convoy.width)
        and errand.ticks_left() == convoy.ticks_left()
    }
  }
}

// Each of these grains has a true errand.
pub spec fn are_told(grains: [Grain], words: [u32], wells: [Well], spots: [List<Spot>]) -> Bool {
  every grain in grains {
    grain < words.size and is_true_of(words[grain], grain, wells, spots)
  }
}

// So has each grain at this well, apart from those that are waiting.
pub spec fn is_told(well: Well, words: [u32], wells: [Well], spots: [List<Spot>]) -> Bool {
  are_told(well.settled, words, wells, spots)
    and are_told(well.queue, words, wells, spots)
    and every convoy in well.coming { are_told(convoy.grains, words, wells, spots) }
}

// Any errand that has changed is true.
pub spec fn only_corrects(before: [u32], words: [u32], wells: [Well], spots: [List<Spot>]) -> Bool {
  words.size == before.size and every grain in 0..words.size {
    words[grain] == before[grain] or is_true_of(words[grain], grain, wells, spots)
  }
}

// Brings each grain's errand up to date. One that's waiting on the old picture keeps the errand
// that put it there.
pub fn update(edit words: List<u32>, wells: [Well], spots: [List<Spot>]) {
  proved require wells.size == well_count
  claim every well in wells { is_told(well, words, wells, spots) }
  claim only_corrects(old words, words, wells, spots)

  for id in 0..well_count {
    invariant only_corrects(old words, words, wells, spots)

    update_well(edit words, id, wells, spots)
  }
}

fn update_well(edit words: List<u32>, id: WellId, wells: [Well], spots: [List<Spot>]) {
  proved require wells.size == well_count
  claim is_told(wells[id], words, wells, spots)
  claim only_corrects(old words, words, wells, spots)

  (well, places) = (wells[id], spots[id])
  for place, grain in well.settled {
    invariant only_corrects(old words, words, wells, spots)
    invariant are_told(well.settled[..place], words, wells, spots)

    words[grain] = on_spot(places[place]).word
  }

  for place, grain in well.queue {
    invariant only_corrects(old words, words, wells, spots)
    invariant are_told(well.settled, words, wells, spots)
    invariant are_told(well.queue[..place], words, wells, spots)

    words[grain] = in_queue(id, place).word
  }

  spec before = words
  for at, convoy in well.coming {
    invariant only_corrects(before, words, wells, spots)
    invariant every other in well.coming[..at] { are_told(other.grains, words, wells, spots) }

    word = in_groove(id, convoy).word
    spec so_far = words
    for place, grain in convoy.grains {
      invariant only_corrects(so_far, words, wells, spots)
      invariant are_told(convoy.grains[..place], words, wells, spots)

      words[grain] = word
    }
  }
}

// ## Writing an errand

fn on_spot(spot: Spot) -> Errand {
  claim result.is_resting() and result.spot() == spot

  Errand { word: (spot << 2) | resting }
}

fn in_queue(id: WellId, place: Size) -> Errand {
  claim result.is_queuing() and result.well() == id and result.place_in_queue() == place

  Errand { word: (u32(place) << 11) | (u32(id) << 2) | queuing }
}

fn in_groove(id: WellId, convoy: Convoy) -> Errand {
  claim not result.is_resting() and not result.is_queuing()
  claim result.well() == id and result.from() == convoy.from
  claim result.width_number() == Int(convoy.width) and result.ticks_left() == convoy.ticks_left()

  leg = (u32(convoy.ticks_left()) << 11) | (u32(Int(convoy.width)) << 9) | u32(convoy.from)
  Errand { word: (leg << 11) | (u32(id) << 2) | traveling }
}

// ## Reading one

pub fn Errand.is_resting(self) -> Bool { @word & 3 == resting }

pub fn Errand.is_queuing(self) -> Bool { @word & 3 == queuing }

// Whether a grain can go from the other errand to this one without a jump.
pub fn Errand.continues(self, before: Errand) -> Bool {
  // It's on the same spot, in the same queue or on its way to the same well.
  claim if result {
    @is_resting() == before.is_resting()
      and @is_queuing() == before.is_queuing()
      and if @is_resting() { @spot() == before.spot() } else { @well() == before.well() }
  }

  if @is_resting() { @word == before.word } else { @word & 2047 == before.word & 2047 }
}

pub fn Errand.spot(self) -> u32 { @word >> 2 }

pub fn Errand.well(self) -> WellId { ((@word >> 2) & 511) % well_count }

pub fn Errand.place_in_queue(self) -> u32 { @word >> 11 }

pub fn Errand.from(self) -> WellId { ((@word >> 11) & 511) % well_count }

// 0 for a narrow groove, 1 for an ordinary one and 2 for a wide one.
pub fn Errand.width_number(self) -> u32 { (@word >> 20) & 3 }

pub fn Errand.ticks_left(self) -> u32 { @word >> 22 }
