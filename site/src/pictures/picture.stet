// A picture is the dabs of the brush that made it, where later ones cover earlier ones.
import shading { Rgb, Vec2, saturate, srgb, vec2 }
import ../paper/road
import ../paper/sheet { Sheet }

pub table Ink | label: Str  | css: Literal | hex: u32 {
  soot        | "Soot"      | "#1d1b20"    | 0x1d1b20
  indigo      | "Indigo"    | "#1f3f86"    | 0x1f3f86
  vermilion   | "Vermilion" | "#d9502a"    | 0xd9502a
  moss        | "Moss"      | "#2c6b4a"    | 0x2c6b4a
  ochre       | "Ochre"     | "#d08a12"    | 0xd08a12
}

// Each ink's color, by `Int(ink)`.
pub const colors: List<Rgb> = Ink.all.map(ink => srgb(ink.hex))

// How thickly grains lie under a dab, compared with the rest of its picture. A tone of 0 erases.
pub type Tone = u8 where it <= darkest

pub const darkest = 10

// A straight line with round ends.
pub data Dab { from: Vec2, to: Vec2, radius: F32, ink: Ink, tone: Tone }

// A picture `is_borrowed` if it came from the gallery, and nobody has painted on it. `joints` has
// the ends that its last dab had before it was stretched.
pub data Picture { dabs: List<Dab> = [], is_borrowed: Bool = false, joints: List<Vec2> = [] }

// Older work may have dabs that only ever went over the margin.
pub fn Picture.is_bare(self, sheet: Sheet) -> Bool {
  not @is_borrowed and not @dabs.any(dab => dab.touches(sheet))
}

// A stretched dab passes this close to each of its joints. A pointer moves by whole pixels, so even
// a straight stroke strays nearly so far.
const stray: F32 = 2

// A slow stroke comes as many tiny dabs, each of which would cost as much to stipple as a long one.
// So one that goes straight on from a short dab only lengthens that.
pub fn Picture.add(edit self, dab: Dab) {
  claim not @is_borrowed

  @is_borrowed = false
  if edit @dabs.last() is some(last) and last.can_stretch_over(dab, @joints) {
    @joints.push(last.to)
    last.to = dab.to
  } else {
    @joints.clear()
    @dabs.push(dab)
  }
}

fn Dab.can_stretch_over(self, next: Dab, joints: [Vec2]) -> Bool {
  middle = Dab { ..self, to: next.to, radius: stray }
  next == Dab { ..self, from: @to, to: next.to }
    and max((@to - @from).length(), (next.to - @to).length()) < @radius / 3
    and (joints + [@to]).all(joint => middle.distance_to(joint) <= 0)
}

// How far a point is outside the dab, which is negative if it's inside.
pub fn Dab.distance_to(self, at: Vec2) -> F32 {
  line = @to - @from
  along = saturate((at - @from).dot(line) / max(line.length_squared(), 0.0001))
  (at - @from - line * along).length() - @radius
}

// If neither of a dab's ends reaches the sheet, it either passes close by a corner or goes right
// across, and so over a diagonal.
pub fn Dab.touches(self, sheet: Sheet) -> Bool {
  corners = [Vec2.zero(), vec2(sheet.size.x, 0), sheet.size, vec2(0, sheet.size.y)]
  [@from, @to].any(end => (end - end.max(Vec2.zero()).min(sheet.size)).length() <= @radius)
    or corners.any(corner => @distance_to(corner) <= 0)
    or [0, 1].any(k => road.straight(corners[k], corners[k + 2]).is_crossed_by(@from, @to))
}
