// The page: it moves the world on at each frame, and draws it.
import browser
import widgets/shortcuts
import widgets/tooltips
import ./page/actions
import ./page/caption { caption_for }
import ./page/display { Display }
import ./page/inbox
import ./page/keeping { Kept, Saver }
import ./page/panel { Panel }
import ./page/pointer
import ./page/settings
import ./page/shown
import ./report { Report }
import ./world { World }

with keeping.Shelf = keeping.BrowserShelf {}

// A tab never replaces what's kept unless it has read that, or found that there's nothing.
claim before Storage.set_file(_, _) {
  keeping.BrowserShelf.fetch returned :found(_) or keeping.BrowserShelf.fetch returned :missing
}

// A hidden tab gets no frames, so the time between two is limited.
const longest_frame = 0.1

// This places the wells, so kept grooves only make sense with the same one.
const seed = 1

var sheet_canvas: HTMLCanvasElement? = none

// Kept work reopens on its own sheet. A new sheet is turned to suit the canvas.
fn open_world(take kept: Kept, canvas: HTMLCanvasElement) -> World {
  if kept is :work(work) and not work.is_as_new(seed) { return World.reopen(work, seed) }
  World(if canvas.client_height > canvas.client_width { :portrait } else { :landscape }, seed)
}

// The time of the next frame, or none if the person finishes something first. That has to be saved
// even if no frame comes, as in a tab that has just been hidden.
fn next_turn() -> F64? {
  await race(
    () => some(await Window.next_frame()),
    () => {
      await until inbox.has_finished
      none
    },
  )
}

// This task has the world, and takes a turn at each frame or finished command.
task play {
  run while @sheet_canvas is some(canvas)

  var last_frame = await Window.next_frame()
  kept = await keeping.load()
  var saver = Saver(kept), world = open_world(kept, canvas), screen = Display(canvas)
  shown.set_format(world.sheet.format)
  loop {
    frame = await next_turn()
    inbox.deliver_to(edit world)
    saver.save_if_due(world)
    if frame is some(now) {
      play_frame(edit world, edit screen, min((now - last_frame) / 1000.0, longest_frame))
      last_frame = now
    }

    shown.keep_up_with(world)
  }
}

// The world outlasts the GPU, and stands still while there is none.
fn play_frame(edit world: World, edit screen: Display, seconds: F64) {
  if not screen.begin_frame() { return }
  world.pass_time(seconds, speed: settings.speed)
  shown.set_report(Report(world, pointer.hand?.at))
  screen.draw(world, seconds)
}

view Page() {
  var keys = shortcuts.Listener()

  // A key that's held acts once, or it would soon take a painting beyond the reach of Undo. That
  // goes for Enter too, whose repeats the browser would turn into clicks.
  fn press_key(event: KeyEvent) {
    if event.repeat and event.key == "Enter" { event.prevent_default() }
    chosen = @keys.press(event, actions.commands) else return
    if not event.repeat { actions.perform(chosen) }
  }

  <main class="light" on.keydown={press_key(event)} on.contextmenu={pointer.end_drag()}>
    <Panel/>
    <figure>
      <canvas
        id="sheet"
        role="img"
        aria-label="Grains of ink travel a web of grooves, to turn one picture into another."
        on.mount={@sheet_canvas = element}
        on.pointerdown={pointer.press(event)}
        on.pointermove={pointer.move(event)}
        on.pointerup={pointer.release(event)}
        on.pointercancel={pointer.cancel(event)}
        on.pointerleave={pointer.leave()}
      ></canvas>
      <keeping.Notice/>
      <figcaption>
        if display.has_gpu == false {
          <span role="alert">"This page needs WebGPU."</span>
        } else if shown.report is some(figures) {
          {caption_for(figures, settings.tool, settings.shows_prices)}
        }
      </figcaption>
    </figure>
    <tooltips.Tooltips/>
  </main>
}
