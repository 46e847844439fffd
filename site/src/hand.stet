// The pointer, and the tool that it holds.
import shading { Vec2 }

pub type Tool = knife | graver

// The places are on the sheet. `pressed_at` is where the drag began, if there is one.
pub data Hand { tool: Tool, at: Vec2, pressed_at: Vec2? = none }
