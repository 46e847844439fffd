// The page: it moves the world on at each frame, and draws it.
import browser
import gpu
import widgets/shortcuts
import widgets/tooltips
import ./drawing/scene { Scene, Viewer }
import ./page/actions
import ./page/caption { caption_for }
import ./page/easel
import ./page/inbox
import ./page/keeping { Kept }
import ./page/panel { Panel }
import ./page/pointer
import ./page/settings
import ./page/shown
import ./report { Report }
import ./world { World }

with keeping.Shelf = keeping.BrowserShelf {}

// A tab never replaces what's kept unless it has read that, or found that there's nothing.
claim before Storage.set_file(_, _) {
  keeping.BrowserShelf.fetch returned :found(_) or keeping.BrowserShelf.fetch returned :missing
}

// A hidden tab gets no frames, so the time between two is limited.
const longest_frame = 0.1

// This places the wells, so kept grooves only make sense with the same one.
const seed = 1

var screen: HTMLCanvasElement? = none
var has_gpu: Bool? = none

// A scene goes with the GPU that it was made on. A hidden tab may get no frame until the next GPU
// has started, so this stays true until a frame has seen it.
var is_scene_lost = false

// A browser may take its GPU away, as after a long sleep, and then have none for a while.
task find_gpu {
  loop {
    @has_gpu = await gpu.start()
    if @has_gpu == true {
      await gpu.lost()
      (@has_gpu, @is_scene_lost) = (none, true)
    }

    await sleep(2s)
  }
}

// Kept work reopens on its own sheet. A new sheet is turned to suit the canvas.
fn open_world(take kept: Kept, canvas: HTMLCanvasElement) -> World {
  if kept is :work(work) and not work.is_as_new(seed) { return World.reopen(work, seed) }
  World(if canvas.client_height > canvas.client_width { :portrait } else { :landscape }, seed)
}

// The time of the next frame, or none if the person finishes something first. That has to be saved
// even if no frame comes, as in a tab that has just been hidden.
fn next_turn() -> F64? {
  await race(
    () => some(await Window.next_frame()),
    () => {
      await until inbox.has_finished
      none
    },
  )
}

// The world outlasts the GPU, and stands still while there is none.
task play {
  run while @screen is some(canvas)

  var last_frame = await Window.next_frame()
  kept = await keeping.load()
  may_save = kept is not :unknown
  var world = open_world(kept, canvas)
  shown.set_format(world.sheet.format)
  var drawn: Scene? = none, changes_saved = world.changes
  loop {
    frame = await next_turn()
    for command in inbox.take_commands() { world.obey(command) }

    // Skip and the strip's buttons have to keep up even while there's no GPU.
    world.replan()
    shown.keep_up_with(world)
    if inbox.take_finished() and world.changes != changes_saved and may_save {
      changes_saved = world.changes
      keeping.save(world.work().encode())
    }

    now = frame else continue
    seconds = min((now - last_frame) / 1000.0, longest_frame)
    last_frame = now
    if replace(edit @is_scene_lost, false) { drawn = none }
    if @has_gpu != true { continue }

    world.pass_time(seconds, speed: settings.speed)
    shown.keep_up_with(world)
    shown.set_report(Report(world, pointer.hand?.at))
    var scene = drawn.take() else Scene(world)
    scene.follow(
      world,
      Viewer { hand: pointer.hand, speed: settings.speed, wants_prices: settings.shows_prices },
      F32(seconds),
    )
    scene.draw(world, canvas)
    for place in 0..world.album.length() {
      if easel.thumbnails[place] is some(small) and small.is_connected {
        scene.draw_thumbnail(place, small)
      }
    }

    drawn = scene
  }
}

view Page() {
  var keys = shortcuts.Listener()

  // A key that's held acts once, or it would soon take a painting beyond the reach of Undo. That
  // goes for Enter too, whose repeats the browser would turn into clicks.
  fn press_key(event: KeyEvent) {
    if event.repeat and event.key == "Enter" { event.prevent_default() }
    chosen = @keys.press(event, actions.commands) else return
    if not event.repeat { actions.perform(chosen) }
  }

  <main class="light" on.keydown={press_key(event)} on.contextmenu={pointer.end_drag()}>
    <Panel/>
    <figure>
      <canvas
        id="sheet"
        role="img"
        aria-label="Grains of ink travel a web of grooves, to turn one picture into another."
        on.mount={@screen = element}
        on.pointerdown={pointer.press(event)}
        on.pointermove={pointer.move(event)}
        on.pointerup={pointer.release(event)}
        on.pointercancel={pointer.cancel(event)}
        on.pointerleave={pointer.leave()}
      ></canvas>
      <keeping.Notice/>
      <figcaption>
        if @has_gpu == false {
          <span role="alert">"This page needs WebGPU."</span>
        } else if shown.report is some(figures) {
          {caption_for(figures, settings.tool, settings.shows_prices)}
        }
      </figcaption>
    </figure>
    <tooltips.Tooltips/>
  </main>
}
