// Draws a world. All that a Scene keeps can be made again from the world, if the GPU is lost.
import browser
import gpu
import graphics { Frame, RenderPass, Texture }
import shading { Vec2, exp, mix, vec2 }
import ../hand { Hand }
import ../world { World }
import ./grooves
import ./lens { Lens }
import ./marks { Marks }
import ./paper
import ./prints
import ./specks { Speck }
import ./wash

// How strongly the picture that the ink is heading for shows on the paper.
const ghost_strength: F32 = 0.15

// `prints` has each side's picture, and `ghosts` says how strongly each shows just now.
pub type Scene {
  wells: gpu.Buffer<Vec2>,
  specks: gpu.Buffer<Speck>,
  prints: List<Texture>,
  ghosts: [F32; 2] = [0, 0],
  marks: Marks = Marks(),
}

pub fn Scene.new(world: World) -> Scene {
  wells = gpu.Buffer.of(world.sheet.wells)
  Scene {
    specks: specks.new(world.errands, wells),
    wells,
    prints: world.pictures.map(picture => prints.render(picture, world.sheet.size)),
  }
}

// Catches up after `seconds`, in which `passed` went by in the world. That may be paused or
// hurried.
pub fn Scene.follow(edit self, world: World, hand: Hand?, seconds: F32, passed: F32) {
  @marks.follow(hand, seconds)
  specks.follow(edit @specks, world.errands, @wells, F32(world.phase), passed)
  for side, edit ghost in @ghosts {
    ghost =
      mix(if side == Int(world.goal) { ghost_strength } else { 0 }, ghost, exp(-1.5 * seconds))
  }
}

pub fn Scene.draw(self, world: World, canvas: HTMLCanvasElement) {
  var frame = Frame.new(canvas)
  lens = Lens(world.sheet.size, vec2(F32(frame.width), F32(frame.height)))
  dampness = wash.render(edit frame, world.stains, world.sheet, lens)
  frame.render_to_screen(paper.cream, (edit pass) => {
    pass.camera = lens.camera
    @draw_paper(edit pass, world.sheet.size, dampness, lens)
    grooves.draw(edit pass, world.sheet, world.traffic.plan, @wells, world.seconds(), lens)
    specks.draw(edit pass, @specks, lens)
    @marks.draw(edit pass, world.sheet, world.traffic.plan.grooves, lens)
  })
}

fn Scene.draw_paper(self, edit pass: RenderPass, size: Vec2, dampness: Texture, lens: Lens) {
  (first, second, ghosts) = (@prints[0], @prints[1], @ghosts)
  pass.fill(pixel => {
    at = pixel.position_2d()
    tooth = paper.tooth(at)
    paper.color_at(at, size, tooth) * wash.tint_at(dampness, at, tooth, lens)
      * prints.tint_at(first, at / size, ghosts[0]) * prints.tint_at(second, at / size, ghosts[1])
  })
}
