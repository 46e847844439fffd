// Finds the GPU, draws the world with it, and starts again if it's lost.
import browser
import gpu
import ../drawing/scene { Scene, Viewer }
import ../world { World }
import ./easel
import ./pointer
import ./settings

// It's none while the browser is being asked for one.
pub var has_gpu: Bool? = none

// A scene goes with the GPU that it was made on. A hidden tab may get no frame until the next GPU
// has started, so this stays true until a frame has seen it.
var is_scene_lost = false

// A browser may take its GPU away, as after a long sleep, and then have none for a while.
task find_gpu {
  loop {
    @has_gpu = await gpu.start()
    if @has_gpu == true {
      await gpu.lost()
      (@has_gpu, @is_scene_lost) = (none, true)
    }

    await sleep(2s)
  }
}

// There's no `scene` until a frame has been drawn on this GPU.
pub type Display { canvas: HTMLCanvasElement, scene: Scene? = none }

pub fn Display.new(take canvas: HTMLCanvasElement) -> Display { Display { canvas } }

// Returns whether there's a GPU to draw this frame with.
pub fn Display.begin_frame(edit self) -> Bool {
  if replace(edit display.is_scene_lost, false) { @scene = none }
  display.has_gpu == true
}

// Draws the sheet and the thumbnails, this many seconds after the last frame.
pub fn Display.draw(edit self, world: World, seconds: F64) {
  viewer = Viewer { hand: pointer.hand, speed: settings.speed, wants_prices: settings.shows_prices }
  var scene = @scene.take() else Scene(world)
  scene.follow(world, viewer, F32(seconds))
  scene.draw(world, @canvas)
  for place in 0..world.album.length() {
    if easel.thumbnails[place] is some(small) and small.is_connected {
      scene.draw_thumbnail(place, small)
    }
  }

  @scene = scene
}
