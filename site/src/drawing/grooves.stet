// The grooves and wells, which are pressed into the paper and lit from the top left.
import gpu
import graphics { RenderPass }
import shading { Quad, Rgb, Rgba, Vec2, gray, rgb, smoothstep, vec2, white }
import ../paper/road { Road }
import ../paper/sheet { Sheet }
import ../rules/plan { Plan }
import ./lens { Lens }

const well_radius: F32 = 6.5
const shadow: Rgb = rgb(0.68, 0.63, 0.55)

// Takes `Int(width)`, which is how an errand has it.
pub fn half_width(width_number: u32) -> F32 {
  if width_number == 0 { 1.0 } else if width_number == 1 { 2.6 } else { 4.4 }
}

data Channel { road: Road, half_width: F32 }

pub fn draw(edit pass: RenderPass, sheet: Sheet, plan: Plan, wells: gpu.Buffer<Vec2>, lens: Lens) {
  channels = plan.grooves.map(groove => Channel {
    road: sheet.road(groove.a, groove.b),
    half_width: half_width(u32(Int(groove.width))),
  })

  pass.draw_quads(
    gpu.Buffer.of(channels),
    :multiply,
    channel => channel.road.quad(channel.half_width + lens.pixel),
    (pixel, channel) => {
      at = pixel.position_2d()
      from_wells = min((at - channel.road.from).length(), (at - channel.road.to).length())
      hollow(
        channel.road.gap_to(at),
        channel.half_width,
        lens.cover(well_radius - from_wells) * 0.62,
        lens,
      )
    },
  )
  pass.draw_quads(
    wells,
    :multiply,
    well => Quad.square(well, well_radius + lens.pixel),
    (pixel, well) => hollow(pixel.position_2d() - well, well_radius, 1, lens),
  )
}

// The shade at a point that's `gap` from the middle of a hollow. The wall nearer the light is
// darker.
fn hollow(gap: Vec2, radius: F32, depth: F32, lens: Lens) -> Rgba {
  facing_away = smoothstep(0.6, -0.8, gap.dot(vec2(0.6, 0.8)) / radius)
  white.mix(shadow, depth * (0.22 + 0.78 * facing_away) * lens.cover(gap.length() - radius))
    .opaque()
}
