// The paper, which fills the canvas. The sheet is the part inside a faint mark such as a printing
// plate leaves.
import shading { Rgb, Vec2, noise, smoothstep, srgb, vec2 }

pub const cream: Rgb = srgb(0xf4eee0)

// The paper's roughness, from 0.0 in its dips to 1.0 on its bumps.
pub fn tooth(at: Vec2) -> F32 {
  0.6 * noise(at * 0.42) + 0.4 * noise(at.rotate(vec2(0.13, 0.11)))
}

pub fn color_at(at: Vec2, sheet_size: Vec2, roughness: F32) -> Rgb {
  beyond = ((at - sheet_size / 2).abs() - sheet_size / 2).max(Vec2.zero()).length()
  plate_mark = smoothstep(3, 9, beyond) * smoothstep(10.5, 9, beyond)
  inside = smoothstep(10.5, 9, beyond)
  cream * (1 + inside * (0.02 + 0.07 * (roughness - 0.5)) - 0.13 * plate_mark)
}
