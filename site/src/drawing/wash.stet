// The gray wash that the traffic leaves. The stains are first drawn as smooth hills of dampness,
// which are then shaded as thin ink is when it dries on rough paper.
import gpu
import graphics { Frame, Texture }
import shading {
  Quad, Rgb, Rgba, Vec2, exp, gray, mix, noise, rgb, smoothstep, sqrt, transparent, vec2,
}
import ../paper/road { Road }
import ../paper/sheet { Sheet }
import ../stains { Stains }
import ./lens { Lens }

// How much of each color of light a thick wash takes away.
const absorbed: Rgb = rgb(0.62, 0.56, 0.44)

data Streak { road: Road, height: F32, reach: F32 }
data Puddle { at: Vec2, height: F32, reach: F32 }

// The dampness over all that the lens shows.
pub fn render(edit frame: Frame, stains: Stains, sheet: Sheet, lens: Lens) -> Texture {
  streaks = stains.trails.values().map(trail => Streak {
    road: sheet.road(trail.a, trail.b),
    height: height_for(trail.grains),
    reach: 8 + 0.22 * sqrt(min(trail.grains, 30_000)),
  })

  puddles = List.filled_by(sheet.wells.size, id => Puddle {
    at: sheet.wells[id],
    height: height_for(2 * stains.blots[id]),
    reach: 6 + 0.8 * sqrt(stains.blots[id]),
  })

  size = (lens.camera.size / 4).map(length => length.ceil())
  frame.render_to_texture(
    size.x.to_int_clamped(1, 1024),
    size.y.to_int_clamped(1, 1024),
    transparent,
    (edit pass) => {
      pass.camera = lens.camera
      pass.draw_quads(
        gpu.Buffer.of(streaks),
        :max,
        streak => streak.road.quad(2.2 * streak.reach),
        (pixel, streak) => hill(
          streak.road.gap_to(pixel.position_2d()) / streak.reach,
          streak.height,
        ),
      )
      pass.draw_quads(
        gpu.Buffer.of(puddles),
        :max,
        puddle => Quad.square(puddle.at, 2.2 * puddle.reach),
        (pixel, puddle) => hill((pixel.position_2d() - puddle.at) / puddle.reach, puddle.height),
      )
    },
  )
}

fn height_for(grains: F32) -> F32 { sqrt(grains / (grains + 5000)) }

fn hill(from_top: Vec2, height: F32) -> Rgba {
  gray(height * max(exp(-from_top.length_squared()) - 0.008, 0)).opaque()
}

// What to multiply the paper's color by, at a place where its roughness is `tooth`.
pub fn tint_at(dampness: Texture, at: Vec2, tooth: F32, lens: Lens) -> Rgb {
  // Water creeps unevenly, so the hills are read a little to one side or another.
  creep = vec2(noise(at * 0.035), noise(at * 0.035 + 40)) - 0.5
  uv = (at + creep * 18 - lens.camera.top_left) / lens.camera.size
  damp = dampness.sample(uv).r * (0.75 + 0.3 * noise(at * 0.09) + 0.2 * tooth)

  // Each layer has dried with a dark rim in some places, and has bled away in others.
  blur = mix(0.01, 0.1, smoothstep(0.3, 0.7, noise(at * 0.011)))
  thickness = 0.42 * damp + 0.17 * layer(damp - 0.13, blur) + 0.12 * layer(damp - 0.42, blur * 1.5)
  (absorbed * (-thickness * (1.2 - 0.4 * tooth))).map(exp)
}

fn layer(depth: F32, blur: F32) -> F32 {
  smoothstep(-blur, blur, depth) * (1 + 0.011 / blur * exp(-max(depth, 0) * 22))
}
