// The grooves that a sheet starts with, and the two ways to change them: to cut and to draw.
import shading { Vec2, random }
import ../rules/web { Groove, WellId, Width, joins, max_length, well_count }
import ./sheet { Sheet, spacing }

// The knife is on a groove if it's this close.
pub const knife_reach: F32 = 6

// Joins each two wells that have no third between them. The shortest tree through all the wells
// uses only such pairs, so the web is connected.
pub fn first_grooves(sheet: Sheet) -> List<Groove> {
  var grooves = List<Groove>()
  for a, here in sheet.wells {
    near = List
      .filled_by(well_count, id => WellId(id))
      .filter(id => id != a and (sheet.wells[id] - here).length() < 2 * spacing)
    for b in near {
      if b < a or near.any(id => id != b and is_between(sheet.wells[id], here, sheet.wells[b])) {
        continue
      }

      grooves.push(groove_between(sheet, a, b, chance_width(a * well_count + b)))
    }
  }

  grooves
}

// Whether a point is in the lens between two others. A fatter lens makes a sparser web.
fn is_between(at: Vec2, a: Vec2, b: Vec2) -> Bool {
  fatness: F32 = 0.64
  radius = (b - a).length() * fatness
  (at - a.mix(b, fatness)).length() < radius and (at - b.mix(a, fatness)).length() < radius
}

fn chance_width(seed: Int) -> Width {
  luck = random(seed + 1_000_000)
  if luck < 0.16 { :narrow } else if luck < 0.8 { :ordinary } else { :wide }
}

pub fn groove_between(sheet: Sheet, a: WellId, b: WellId, width: Width) -> Groove {
  require a != b
  claim joins(result, a, b) and result.width == width

  length = sheet.road(a, b).length().round().to_int_clamped(1, max_length)
  Groove { a: min(a, b), b: max(a, b), length, width }
}

// The grooves that are left after the knife has gone from one point to another. If it hasn't moved,
// it cuts the one groove that it's on.
pub fn after_cut(grooves: [Groove], sheet: Sheet, from: Vec2, to: Vec2) -> List<Groove> {
  // The knife never makes a groove or alters one.
  claim every groove in result { grooves.has(groove) }

  if from != to {
    return grooves.filter(groove => not sheet.road(groove.a, groove.b).is_crossed_by(from, to))
  }

  touched = groove_near(grooves, sheet, from, knife_reach) else return grooves
  grooves[..touched] + grooves[touched + 1..]
}

// The grooves with a wide one between these two wells, in place of any that was there.
pub fn after_drawing(grooves: [Groove], sheet: Sheet, a: WellId, b: WellId) -> List<Groove> {
  claim if a == b {
    result == grooves
  } else {
    result.filter(groove => joins(groove, a, b)).map(groove => groove.width) == [Width.wide]
  }

  // No other groove comes, goes or changes.
  claim result.filter(groove => not joins(groove, a, b))
    == grooves.filter(groove => not joins(groove, a, b))

  if a == b { return grooves }
  others = grooves.filter(groove => not (groove.touches(a) and groove.touches(b)))
  others + [groove_between(sheet, a, b, :wide)]
}

// Those of the `first` grooves whose wells aren't joined by any of the `present` ones.
pub fn missing(first: [Groove], present: [Groove]) -> List<Groove> {
  claim result == first.filter(groove => not present.any(one => joins(one, groove.a, groove.b)))

  joined = Set.of(present.map(groove => groove.a * well_count + groove.b))
  first.filter(groove => not joined.has(groove.a * well_count + groove.b))
}

// The index of the groove that's nearest to a point, unless they're all further than `reach`.
pub fn groove_near(grooves: [Groove], sheet: Sheet, at: Vec2, reach: F32) -> Size? {
  var best: Size? = none, least = reach
  for index, groove in grooves {
    distance = sheet.road(groove.a, groove.b).gap_to(at).length()
    if distance < least { (best, least) = (index, distance) }
  }

  best
}
