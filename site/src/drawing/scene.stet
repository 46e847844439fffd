// Draws a world. All that a Scene keeps can be made again from the world, if the GPU is lost.
import browser
import gpu
import graphics { Frame, RenderPass, Texture }
import shading { Vec2, exp, mix, vec2 }
import ../hand { Hand }
import ../pictures/strip { Place }
import ../world { World }
import ./contours { Contours }
import ./grooves
import ./lens { Lens }
import ./marks { Marks }
import ./paper
import ./prints { Print }
import ./specks { Speck }
import ./wash

// `speed` is how many of the journey's seconds go by in each real one.
pub data Viewer { hand: Hand?, speed: F64, wants_prices: Bool }

// `layings` is the world's, as of when the specks were made. `prints` has each place's picture.
pub type Scene {
  wells: gpu.Buffer<Vec2>,
  specks: gpu.Buffer<Speck>,
  layings: Int,
  speck_opacity: F32 = 1,
  prints: List<Print>,
  contours: Contours = Contours(),
  marks: Marks,
}

pub fn Scene.new(world: World) -> Scene {
  wells = gpu.Buffer.of(world.sheet.wells)
  Scene {
    specks: specks.new(world, wells),
    wells,
    layings: world.layings,
    prints: world.album.leaves.map(leaf => Print(leaf, world.sheet.size)),
    marks: Marks(world.sheet),
  }
}

// ## Keeping up

pub fn Scene.follow(edit self, world: World, viewer: Viewer, seconds: F32) {
  @marks.follow(viewer.hand, seconds)
  @contours.follow(world.traffic.plan.prices, viewer.wants_prices, seconds)
  @follow_grains(world, seconds, seconds * F32(viewer.speed))
  @arrange_prints(world)
  for place, leaf in world.album.leaves {
    edit print = @prints[place]
    print.keep_up_with(leaf, world.sheet.size)
    rate: F32 = if world.stage is :wet_easel(_) { 20 } else { 3 }
    print.strength = eased(print.strength, strength_for(place, world), rate * seconds)
  }
}

// A print goes with its leaf, so that wet paint doesn't fade away on another picture.
fn Scene.arrange_prints(edit self, world: World) {
  var unplaced = replace(edit @prints, [])
  for leaf in world.album.leaves {
    @prints.push(match unplaced.find_where(print => print.leaf_id == leaf.id) {
      some(at) => unplaced.swap_remove(at)
      none => Print(leaf, world.sheet.size)
    })
  }
}

// `passed` is the journey's share of those `seconds`, since it may be paused or hurried.
fn Scene.follow_grains(edit self, world: World, seconds: F32, passed: F32) {
  // Ink that's laid on a picture doesn't travel there, so it fades in.
  if @layings != world.layings {
    (@specks, @layings, @speck_opacity) = (specks.new(world, @wells), world.layings, 0)
  }

  specks.follow(edit @specks, world.errands, @wells, F32(world.phase), passed)
  is_hidden = world.stage is :wet_easel(_) or (world.stage is :easel and world.stipple.is_blank)
  @speck_opacity = if is_hidden {
    eased(@speck_opacity, 0, 12 * seconds)
  } else {
    eased(@speck_opacity, 1, 6 * seconds)
  }
}

// Wet paint is shown in full, the picture that the ink is heading for as a ghost, and the one
// before it only as a guide to whoever is painting.
fn strength_for(place: Place, world: World) -> F32 {
  match (world.stage, place == world.goal) {
    (:wet_easel(_), true) => 0.96
    (_, true) => 0.17
    (:journey, false) => 0
    (_, false) => if place == world.behind() { 0.07 } else { 0 }
  }
}

fn eased(from: F32, toward: F32, amount: F32) -> F32 { mix(toward, from, exp(-amount)) }

// ## Drawing

pub fn Scene.draw(self, world: World, canvas: HTMLCanvasElement) {
  graphics.resize_to_display(canvas)
  var frame = Frame.new(canvas)
  lens = Lens(world.sheet.size, vec2(F32(frame.width), F32(frame.height)))
  dampness = wash.render(edit frame, world.stains, world.sheet, lens)
  frame.render_to_screen(paper.cream, (edit pass) => {
    pass.camera = lens.camera
    @draw_paper(edit pass, world.sheet.size, dampness, lens)
    @contours.draw(edit pass, world.sheet)
    grooves.draw(edit pass, world.sheet, world.traffic.plan, @wells, world.seconds(), lens)
    specks.draw(edit pass, @specks, @speck_opacity, lens)
    @marks.draw(edit pass, world.sheet, world.traffic.plan.grooves, lens)
  })
}

fn Scene.draw_paper(self, edit pass: RenderPass, size: Vec2, dampness: Texture, lens: Lens) {
  pass.fill(pixel => {
    at = pixel.position_2d()
    tooth = paper.tooth(at)
    paper.color_at(at, size, tooth) * wash.tint_at(dampness, at, tooth, lens)
  })

  for print in @prints { print.draw(edit pass, size) }
}

pub fn Scene.draw_thumbnail(self, place: Place, canvas: HTMLCanvasElement) {
  graphics.resize_to_display(canvas)
  texture = @prints[place].texture
  Frame.new(canvas).render_to_screen(paper.cream, (edit pass) => {
    pass.fill(pixel => paper.cream * 1.04 * pixel.sample(texture, pixel.uv).rgb())
  })
}
