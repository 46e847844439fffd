// How the sheet is fitted into a canvas.
import shading { Camera2d, Vec2, smoothstep }

// `pixel` is the size of one of the canvas's pixels, on the sheet.
pub data Lens { camera: Camera2d, pixel: F32 }

// Shows the whole sheet in the middle of the canvas, with at least `margin` all round.
pub fn Lens.new(sheet_size: Vec2, canvas_size: Vec2, margin: F32 = 22) -> Lens {
  pixel = ((sheet_size + 2 * margin) / canvas_size).max_abs_component()
  size = canvas_size * pixel
  Lens { camera: Camera2d { top_left: (sheet_size - size) / 2, size }, pixel }
}

// The place on the sheet for a point that runs from (0, 0) to (1, 1) across the canvas.
pub fn Lens.on_sheet(self, uv: Vec2) -> Vec2 { @camera.top_left + uv * @camera.size }

// How much of a pixel is covered by a shape, if its center is this far outside the shape.
pub fn Lens.cover(self, outside: F32) -> F32 { smoothstep(0.7 * @pixel, -0.7 * @pixel, outside) }
