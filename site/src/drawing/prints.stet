// A picture as the brush painted it, on white. It shows faintly on the sheet where the ink is
// heading.
import gpu
import graphics { Sampler, Texture }
import shading { Camera2d, Quad, Rgb, Vec2, vec2, white }
import ../pictures/picture { Picture, darkest }
import ./lens { Lens }

pub fn render(painted: Picture, sheet_size: Vec2) -> Texture {
  lens = Lens { camera: Camera2d { top_left: Vec2.zero(), size: sheet_size }, pixel: 1.25 }
  size = sheet_size / lens.pixel
  graphics.create_texture_by_drawing(
    size.x.to_int_clamped(1, 2048),
    size.y.to_int_clamped(1, 2048),
    white.opaque(),
    sampler: Sampler { repeats: false },
    (edit pass) => {
      pass.camera = lens.camera
      pass.draw_quads(
        gpu.Buffer.of(painted.dabs),
        :alpha,
        // A dot has no direction to lay its quad along, so it's lent one.
        dab => Quad.stroke(dab.from, dab.to + vec2(0.01, 0), dab.radius + lens.pixel),
        (pixel, dab) => {
          strength = (F32(dab.tone) / darkest).pow(0.4)
          white.mix(picture.colors[Int(dab.ink)], strength)
            .with_alpha(lens.cover(dab.distance_to(pixel.position_2d())))
        },
      )
    },
  )
}

// What to multiply the paper's color by, to show a print at this strength.
pub fn tint_at(print: Texture, uv: Vec2, strength: F32) -> Rgb {
  if (uv - 0.5).max_abs_component() > 0.5 { return white }
  white.mix(print.sample(uv).rgb(), strength)
}
