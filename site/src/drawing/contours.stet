// The plan's prices, as a map has heights. Ink only ever goes straight uphill, which is why no plan
// is cheaper, and a cut shows as a cliff.
import gpu
import graphics { RenderPass }
import shading { Rgb, Vec2, Vec3, abs, exp, fract, mix, rgb, smoothstep, white }
import ../paper/sheet { Sheet, spacing }
import ../rules/web { well_count }

// The price rises by this much from one line to the next.
const interval: F32 = 50

const line_color: Rgb = rgb(0.5, 0.2, 0.08)
const high_color: Rgb = rgb(0.97, 0.85, 0.6)

// The map eases toward each new plan's `prices`, and fades in and out by its `strength`.
pub type Contours { prices: List<F32> = List.filled(well_count, 0), strength: F32 = 0 }

pub fn Contours.new() -> Contours { Contours {} }

pub fn Contours.follow(edit self, prices: [Int], is_shown: Bool, seconds: F32) {
  kept = exp(-5 * seconds)
  @strength = mix(if is_shown { 1 } else { 0 }, @strength, kept)
  for id, edit price in @prices { price = mix(F32(prices[id]), price, kept) }
}

pub fn Contours.draw(self, edit pass: RenderPass, sheet: Sheet) {
  if @strength < 0.01 { return }
  heights = gpu.Buffer.of(List.filled_by(well_count, id => Vec3.of(sheet.wells[id], @prices[id])))
  (columns, size, strength) = (i32(sheet.format.columns()), sheet.size, @strength)
  pass.fill_with_alpha(:multiply, pixel => {
    at = pixel.position_2d()
    level = price_at(at, heights.items(), columns) / interval
    slope = pixel.width_of(_ => level)
    line = smoothstep(1.1, 0.2, abs(fract(level) - 0.5) / max(slope, 0.0001))
    on_sheet = smoothstep(4, -4, ((at - size / 2).abs() - size / 2).max(Vec2.zero()).length() - 4)
    tint = white.mix(high_color, 1 - exp(-level / 14)) * white.mix(line_color, 0.6 * line)
    white.mix(tint, strength * on_sheet).opaque()
  })
}

// An average of the prices at the wells around a point, in which the nearer ones count for more.
// Each of the `heights` is a well's place and its price.
fn price_at(at: Vec2, heights: [Vec3], columns: i32) -> F32 {
  column = (at.x / spacing).to_int_clamped(0, 23)
  row = (at.y / spacing).to_int_clamped(0, 23)
  var total: F32 = 0, weights: F32 = 1e-9
  for y in row - 2..row + 3 {
    for x in column - 2..column + 3 {
      if x < 0 or x >= columns { continue }
      well = heights.get(y * columns + x) else continue
      weight = max(1 - (well.xy() - at).length_squared() / (1.9 * spacing).powi(2), 0).powi(3)
      total += weight * well.z
      weights += weight
    }
  }

  total / weights
}
