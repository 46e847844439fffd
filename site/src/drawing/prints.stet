// A picture as the brush painted it, on white. It's what the thumbnails and wet paint look like,
// and it shows faintly on the sheet where the ink is heading.
import gpu
import graphics { RenderPass, Sampler, Texture }
import shading { Camera2d, Quad, Vec2, vec2, white }
import ../pictures/album { Leaf }
import ../pictures/picture { Picture, darkest }
import ./lens { Lens }

// The size of one of the texture's pixels, on the sheet.
const fineness: F32 = 1.25

// The texture has this `edition` of a leaf's picture, which shows on the sheet with this
// `strength`.
pub data Print { texture: Texture, leaf_id: Int, edition: Int, strength: F32 = 0 }

pub fn Print.new(leaf: Leaf, sheet_size: Vec2) -> Print {
  size = sheet_size / fineness
  texture = graphics.create_texture_by_drawing(
    size.x.to_int_clamped(1, 2048),
    size.y.to_int_clamped(1, 2048),
    white.opaque(),
    format: :rgba8,
    sampler: Sampler { repeats: false },
    (edit pass) => draw_dabs(edit pass, leaf.picture, sheet_size),
  )

  Print { texture, leaf_id: leaf.id, edition: leaf.edition }
}

pub fn Print.keep_up_with(edit self, leaf: Leaf, sheet_size: Vec2) {
  if @edition == leaf.edition { return }
  @edition = leaf.edition
  @texture.redraw(white.opaque(), (edit pass) => draw_dabs(edit pass, leaf.picture, sheet_size))
}

fn draw_dabs(edit pass: RenderPass, painted: Picture, sheet_size: Vec2) {
  lens = Lens { camera: Camera2d { top_left: Vec2.zero(), size: sheet_size }, pixel: fineness }
  pass.camera = lens.camera
  pass.draw_quads(
    gpu.Buffer.of(painted.dabs),
    :alpha,
    // A dot has no direction to lay its quad along, so it's lent one.
    dab => Quad.stroke(dab.from, dab.to + vec2(0.01, 0), dab.radius + fineness),
    (pixel, dab) => {
      color = white.mix(picture.colors[Int(dab.ink)], (F32(dab.tone) / darkest).pow(0.3))
      color.with_alpha(lens.cover(dab.distance_to(pixel.position_2d())))
    },
  )
}

// Tints the paper with the picture, unless that's too faint to see.
pub fn Print.draw(self, edit pass: RenderPass, sheet_size: Vec2) {
  (texture, strength) = (@texture, @strength)
  if strength < 0.002 { return }
  pass.draw_quads(
    gpu.Buffer.of([Quad.rectangle(sheet_size / 2, sheet_size, 0)]),
    :multiply,
    sheet => sheet,
    (pixel, _) => white.mix(texture.sample(pixel.uv).rgb(), strength).opaque(),
  )
}
