// Turns presses and drags on the sheet into commands.
import shading { Vec2, vec2 }
import ../drawing/lens { Lens }
import ../hand { Drag, Hand }
import ./inbox
import ./settings
import ./shown

pub var hand: Hand? = none

live drag = @hand?.drag

// Any other finger is ignored until the one that's dragging lifts.
fn is_dragging(event: PointerEvent) -> Bool { @drag?.pointer_id == event.id }

pub fn press(event: PointerEvent) {
  if event.button != 0 or @drag is not none { return }
  at = on_sheet(event)
  @hand = Hand {
    tool: settings.tool,
    at,
    drag: Drag { pointer_id: event.id, start: at, lens: lens_for(event) },
  }

  match settings.tool {
    :knife => inbox.ask_in_drag(:cut(at, at))
    :brush(held) => inbox.ask_in_drag(:paint(:touch(held.dab(at, at))))
    :graver => {}
  }
}

pub fn move(event: PointerEvent) {
  end_drag_if_sheet_moved(event)
  at = on_sheet(event)
  if @drag is none {
    @hand = Hand { tool: settings.tool, at }
  } else if is_dragging(event) and @hand is some(before) and before.at != at {
    sweep(before.at, at)
    @hand = Hand { ..before, at }
  }
}

fn sweep(from: Vec2, to: Vec2) {
  match settings.tool {
    :knife => inbox.ask_in_drag(:cut(from, to))
    :brush(held) => inbox.ask_in_drag(:paint(:drag(held.dab(from, to))))
    :graver => {}
  }
}

pub fn release(event: PointerEvent) {
  end_drag_if_sheet_moved(event)
  if not is_dragging(event) { return }
  at = on_sheet(event)
  if settings.tool is :graver and @drag is some(drag) { inbox.ask(:draw_groove(drag.start, at)) }
  end_drag()
  if not event.touch { @hand = Hand { tool: settings.tool, at } }
}

pub fn cancel(event: PointerEvent) {
  if is_dragging(event) { end_drag() }
}

pub fn leave() {
  if @drag is none { @hand = none }
}

// ## Ending a drag

// What was cut or painted stays, and a groove that was still being drawn doesn't.
pub fn end_drag() {
  @hand = none
  inbox.finish()
}

// A hidden tab may never hear the release. Nor may one with a context menu, which Page listens for.
// A resize moves the sheet under the pointer.
task end_interrupted_drags {
  loop {
    await Window.wait_for(["visibilitychange", "resize"])
    end_drag()
  }
}

// Otherwise the tool would go along a line that the pointer never took. The canvas can change size
// with no resize of the window, or before the page has heard of one.
fn end_drag_if_sheet_moved(event: PointerEvent) {
  if @drag is some(drag) and drag.lens != lens_for(event) { end_drag() }
}

// ## From the canvas to the sheet

fn canvas_size(event: PointerEvent) -> Vec2 {
  vec2(F32(max(event.width, 1.0)), F32(max(event.height, 1.0)))
}

fn lens_for(event: PointerEvent) -> Lens { Lens(shown.format.size(), canvas_size(event)) }

fn on_sheet(event: PointerEvent) -> Vec2 {
  lens_for(event).on_sheet(vec2(F32(event.x), F32(event.y)) / canvas_size(event))
}
