// Draws a world. All that a Scene keeps can be made again from the world, if the GPU is lost.
import browser
import gpu
import graphics { Frame }
import shading { Vec2, vec2 }
import ../world { World }
import ./grooves
import ./lens { Lens }
import ./paper
import ./specks { Speck }

pub type Scene { wells: gpu.Buffer<Vec2>, specks: gpu.Buffer<Speck> }

pub fn Scene.new(world: World) -> Scene {
  wells = gpu.Buffer.of(world.sheet.wells)
  Scene { specks: specks.new(world.errands, wells), wells }
}

// Catches up with a world in which `seconds` have passed.
pub fn Scene.follow(edit self, world: World, seconds: F32) {
  specks.follow(edit @specks, world.errands, @wells, F32(world.phase), seconds)
}

pub fn Scene.draw(self, world: World, canvas: HTMLCanvasElement) {
  frame = Frame.new(canvas)
  size = world.sheet.size
  lens = Lens(size, vec2(F32(frame.width), F32(frame.height)))
  frame.render_to_screen(paper.cream, (edit pass) => {
    pass.camera = lens.camera
    pass.fill(pixel => paper.color_at(pixel.position_2d(), size))
    grooves.draw(edit pass, world.sheet, world.traffic.plan, @wells, lens)
    specks.draw(edit pass, @specks, lens)
  })
}
