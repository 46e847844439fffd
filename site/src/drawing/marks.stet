// Pencil marks that show what the tool in hand is doing, or is about to do, and where the web has
// been parted.
import gpu
import graphics { RenderPass }
import shading { Rgb, Vec2, abs, srgb }
import ../hand { Hand }
import ../paper/carving
import ../paper/road { Road }
import ../paper/sheet { Sheet }
import ../rules/web { Groove }
import ./lens { Lens }
import ./paper

const knife_color: Rgb = srgb(0xc2281a)
const graver_color: Rgb = srgb(0x1f5fb8)
const brush_color: Rgb = srgb(0x6b6458)
const rust: Rgb = srgb(0x9c4a1e)
const scratch_seconds: F32 = 1.5

// A line that's `radius` thick, or its outline.
data Mark { road: Road, radius: F32, color: Rgb, alpha: F32 = 0.9, is_outline: Bool = false }

// The knife leaves `scratches`, which fade.
pub type Marks { first_grooves: List<Groove>, scratches: List<Mark> = [], hand: Hand? = none }

pub fn Marks.new(sheet: Sheet) -> Marks { Marks { first_grooves: carving.first_grooves(sheet) } }

pub fn Marks.follow(edit self, hand: Hand?, seconds: F32) {
  for edit scratch in @scratches { scratch.alpha -= seconds / scratch_seconds }
  @scratches.retain(scratch => scratch.alpha > 0)
  if (@hand, hand) is (some(before), some(now))
      and now.tool is :knife
      and now.drag is some(drag)
      and before.drag?.start == drag.start
      and before.at != now.at {
    @scratches.push(Mark {
      road: road.straight(before.at, now.at),
      radius: 1.2,
      color: knife_color,
    })
  }

  @hand = hand
}

fn ring(at: Vec2, radius: F32, color: Rgb) -> Mark {
  Mark { road: road.straight(at, at), radius, color, is_outline: true }
}

// A short line across the middle of where a groove ran. A pale rim sets it off from any red ink.
fn scar(groove: Groove, sheet: Sheet, lens: Lens) -> List<Mark> {
  line = sheet.road(groove.a, groove.b)
  across = road.straight(line.point(0.5, -8), line.point(0.5, 8))
  radius = max(1.8, 0.8 * lens.pixel)
  [
    Mark { road: across, radius: radius + 1.4, color: paper.cream, alpha: 0.7 },
    Mark { road: across, radius, color: rust },
  ]
}

fn aim(hand: Hand, sheet: Sheet, grooves: [Groove]) -> List<Mark> {
  match hand.tool {
    :knife => {
      at = carving.groove_near(grooves, sheet, hand.at, carving.knife_reach) else return []
      [
        Mark {
          road: sheet.road(grooves[at].a, grooves[at].b),
          radius: 7,
          color: knife_color,
          is_outline: true,
        },
      ]
    }
    :brush(brush) => [ring(hand.at, brush.radius, brush_color)]
    :graver => {
      (a, b) = (sheet.well_at(hand.drag?.start else hand.at), sheet.well_at(hand.at))
      var marks: List<Mark> = [
        ring(sheet.wells[a], 12, graver_color),
        ring(sheet.wells[b], 12, graver_color),
      ]
      if a != b {
        marks.push(Mark { road: sheet.road(a, b), radius: 2.2, color: graver_color })
      }

      marks
    }
  }
}

pub fn Marks.draw(self, edit pass: RenderPass, sheet: Sheet, grooves: [Groove], lens: Lens) {
  aimed: List<Mark> = if @hand is some(hand) { aim(hand, sheet, grooves) } else { [] }
  scars = carving.missing(@first_grooves, grooves).flat_map(groove => scar(groove, sheet, lens))
  pass.draw_quads(
    gpu.Buffer.of(scars + @scratches + aimed),
    :alpha,
    mark => mark.road.quad(mark.radius + 2 * lens.pixel),
    (pixel, mark) => {
      outside = mark.road.gap_to(pixel.position_2d()).length() - mark.radius
      mark.color.with_alpha(
        mark.alpha
          * lens.cover(if mark.is_outline { abs(outside) - 0.7 * lens.pixel } else { outside })
      )
    },
  )
}
