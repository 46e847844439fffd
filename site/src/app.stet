// The page: it moves the world on at each frame, and draws it.
import browser
import gpu
import graphics
import ./drawing/scene { Scene }
import ./hand { Tool }
import ./page/controls
import ./page/panel { Panel }
import ./world { World }

// A hidden tab gets no frames, so the time between two is limited.
const longest_frame = 0.1

var screen: HTMLCanvasElement? = none
var has_gpu: Bool? = none

// A browser may take its GPU away, as after a long sleep, and then have none for a while.
task find_gpu {
  loop {
    @has_gpu = await gpu.start()
    if @has_gpu == true {
      await gpu.lost()
      @has_gpu = none
    }

    await sleep(2s)
  }
}

// The world outlasts the GPU, and stands still while there is none.
task play {
  run while @screen is some(canvas)

  var last_frame = await Window.next_frame()
  controls.choose_format(F64(canvas.client_width), F64(canvas.client_height))
  var world = World(controls.format, 1)
  var drawn: Scene? = none
  loop {
    now = await Window.next_frame()
    seconds = min((now - last_frame) / 1000.0, longest_frame)
    last_frame = now
    if @has_gpu != true {
      drawn = none
      continue
    }

    for command in controls.take_commands() { world.obey(command) }
    world.pass_time(seconds)
    var scene = drawn.take() else Scene(world)
    scene.follow(world, controls.hand, F32(seconds))
    graphics.resize_to_display(canvas)
    scene.draw(world, canvas)
    drawn = scene
  }
}

view Page() {
  <main class="light">
    <Panel/>
    <figure>
      <canvas
        id="sheet"
        role="img"
        aria-label="Grains of ink travel a web of grooves, to turn one picture into another."
        on.mount={@screen = element}
        on.pointerdown={controls.press(event)}
        on.pointermove={controls.move(event)}
        on.pointerup={controls.release(event)}
        on.pointercancel={controls.cancel(event)}
        on.pointerleave={controls.leave()}
      ></canvas>
      <figcaption>
        if @has_gpu == false {
          <span role="alert">"This page needs WebGPU."</span>
        } else {
          {hint_for(controls.tool)}
        }
      </figcaption>
    </figure>
  </main>
}

table hint_for(tool: Tool) -> Str {
  :knife  => "Drag across the grooves to cut them, and the ink will find another way."
  :graver => "Drag from any well to another for a short cut, or along a groove to widen it."
}
