// The grooves and wells, which are pressed into the paper and lit from the top left.
import gpu
import graphics { RenderPass }
import shading { Quad, Rgb, Vec2, rgb, fract, mix, smoothstep, sqrt, vec2, white }
import ../paper/road { Road }
import ../paper/sheet { Sheet }
import ../rules/plan { Plan }
import ../rules/routes { Route }
import ./lens { Lens }

const well_radius: F32 = 6.5
const arrow_spacing: F32 = 13
const widest_arrow: F32 = 4.6
const pencil: Rgb = rgb(0.1, 0.2, 0.42)
const shadow: Rgb = rgb(0.68, 0.63, 0.55)

// Takes `Int(width)`, which is how an errand has it.
pub fn half_width(width_number: u32) -> F32 {
  if width_number == 0 { 1.0 } else if width_number == 1 { 2.6 } else { 4.4 }
}

// The road runs the way that the plan sends grains, and `load` goes from 0.0 toward 1.0 with their
// number.
data Channel { road: Road, half_width: F32, load: F32 }

fn channel_for(route: Route, sheet: Sheet) -> Channel {
  grains = F32(route.grains.abs())
  Channel {
    road: sheet.road(route.from(), route.to()),
    half_width: half_width(u32(Int(route.groove.width))),
    load: sqrt(grains / (grains + 3000)),
  }
}

pub fn draw(
  edit pass: RenderPass,
  sheet: Sheet,
  plan: Plan,
  wells: gpu.Buffer<Vec2>,
  seconds: F32,
  lens: Lens,
) {
  pass.draw_quads(
    gpu.Buffer.of(plan.routes.map(route => channel_for(route, sheet))),
    :multiply,
    channel => channel.road.quad(max(channel.half_width, widest_arrow) + lens.pixel),
    (pixel, channel) => channel.tint_at(pixel.position_2d(), seconds, lens).opaque(),
  )
  pass.draw_quads(
    wells,
    :multiply,
    well => Quad.square(well, well_radius + lens.pixel),
    (pixel, well) => hollow(pixel.position_2d() - well, well_radius, 1, lens).opaque(),
  )
}

fn Channel.tint_at(self, at: Vec2, seconds: F32, lens: Lens) -> Rgb {
  gap = @road.gap_to(at)
  clear_of_wells =
    lens.cover(well_radius - min((at - @road.from).length(), (at - @road.to).length()))
  carved = hollow(gap, @half_width, 0.62 * clear_of_wells, lens)
  if @load == 0 { return carved }

  // The plan is penciled in as arrowheads, which creep the way that the grains will go.
  along = @road.progress_of(at) * (@road.to - @road.from).length()
  from_arrow =
    (fract((along + 1.3 * gap.length()) / arrow_spacing - seconds) - 0.5).abs() * arrow_spacing
  arrow = lens.cover(from_arrow - 0.9 - 0.7 * @load)
    * lens.cover(gap.length() - mix(1.6, widest_arrow, @load))
  carved * white.mix(pencil, arrow * clear_of_wells * (0.45 + 0.5 * @load))
}

// The shade at a point that's `gap` from the middle of a hollow. The wall nearer the light is
// darker.
fn hollow(gap: Vec2, radius: F32, depth: F32, lens: Lens) -> Rgb {
  facing_away = smoothstep(0.6, -0.8, gap.dot(vec2(0.6, 0.8)) / radius)
  white.mix(shadow, depth * (0.22 + 0.78 * facing_away) * lens.cover(gap.length() - radius))
}
