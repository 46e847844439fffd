// The pointer, and the tool that it holds.
import shading { Vec2 }
import ./pictures/picture { Dab, Ink, Tone }

// The eraser is a brush whose tone is 0.
pub data Brush { ink: Ink, radius: F32, tone: Tone }

pub type Tool = knife | graver | brush(Brush)

// The places are on the sheet. `pressed_at` is where the drag began, if there is one.
pub data Hand { tool: Tool, at: Vec2, pressed_at: Vec2? = none }

pub fn Brush.dab(self, from: Vec2, to: Vec2) -> Dab {
  Dab { from, to, radius: @radius, ink: @ink, tone: @tone }
}
