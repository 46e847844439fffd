// The pointer, and the tool that it holds.
import shading { Vec2 }
import ./drawing/lens { Lens }
import ./pictures/picture { Dab, Ink, Tone }

// The eraser is a brush whose tone is 0.
pub data Brush { ink: Ink, radius: F32, tone: Tone }

pub type Tool = knife | graver | brush(Brush)

// `lens` is how the sheet lay in the canvas when the pointer was pressed.
pub data Drag { pointer_id: Int, start: Vec2, lens: Lens }

// The places are on the sheet.
pub data Hand { tool: Tool, at: Vec2, drag: Drag? = none }

pub fn Brush.dab(self, from: Vec2, to: Vec2) -> Dab {
  Dab { from, to, radius: @radius, ink: @ink, tone: @tone }
}
