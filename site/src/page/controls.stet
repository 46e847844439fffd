// What the person has chosen and is doing. The world belongs to the task that draws it, so handlers
// leave commands for that task here.
import shading { Vec2, vec2 }
import ../drawing/lens { Lens }
import ../drawing/scene { Viewer }
import ../hand { Brush, Hand, Tool }
import ../paper/sheet { Format }
import ../pictures/picture { Ink, Tone, darkest }
import ../pictures/strip { Place, Rearrangement }
import ../report { Strip }
import ../world { Command }

pub var format = Format.landscape
pub var hand: Hand? = none
pub var is_paused = false
pub var is_hurried = false
pub var shows_prices = false
pub live speed = if @is_paused { 0.0 } else if @is_hurried { 3.0 } else { 1.0 }

pub var strip = Strip {}
pub live is_painting = @strip.open is not none

// With no `ink`, the brush erases.
pub var ink: Ink? = Ink.indigo
pub var brush_size = 16
pub var tone = 10

var groove_tool = Tool.knife

live brush = Brush {
  ink: @ink else :soot,
  radius: F32(@brush_size),
  tone: if @ink is none { 0 } else { Tone(@tone.clamp(1, darkest)) },
}

pub live tool = if @is_painting { Tool.brush(@brush) } else { @groove_tool }

pub live viewer = Viewer { hand: @hand, speed: @speed, wants_prices: @shows_prices }

var commands: List<Command> = []

// Whether a drag has ended or a button has been pressed, since that task last looked.
pub var has_finished = false

// The pointer that's dragging, and how the sheet lay when it was pressed. Any other finger is
// ignored until it lifts.
data Dragger { id: Int, lens: Lens }

var dragger: Dragger? = none

pub fn ask(take command: Command) {
  @commands.push(command)
  @has_finished = true
}

pub fn take_finished() -> Bool { replace(edit @has_finished, false) }

pub fn take_commands() -> List<Command> {
  if @commands.is_empty() { [] } else { replace(edit @commands, []) }
}

pub fn set_format(chosen: Format) { @format = chosen }

pub fn set_strip(latest: Strip) { @strip = latest }

pub fn pick(picked: Tool) {
  end_drag()
  @groove_tool = picked
}

pub fn toggle_pause() { @is_paused = not @is_paused }

pub fn toggle_hurry() { @is_hurried = not @is_hurried }

pub fn toggle_prices() { @shows_prices = not @shows_prices }

// ## The easel

pub fn open_easel(place: Place) {
  end_drag()
  @strip.open = place
  ask(:open_easel(place))
}

pub fn rearrange(change: Rearrangement) {
  if not @strip.allows(change) { return }
  end_drag()
  ask(:rearrange(change))
}

pub fn send() {
  end_drag()
  (@strip.open, @is_paused) = (none, false)
  ask(:send)
}

pub fn dip(chosen: Ink?) { @ink = chosen }

pub fn set_brush_size(size: Int) { @brush_size = size }

pub fn set_tone(chosen: Int) { @tone = chosen }

// ## The pointer

fn canvas_size(event: PointerEvent) -> Vec2 {
  vec2(F32(max(event.width, 1.0)), F32(max(event.height, 1.0)))
}

fn lens_for(event: PointerEvent) -> Lens { Lens(@format.size(), canvas_size(event)) }

fn on_sheet(event: PointerEvent) -> Vec2 {
  lens_for(event).on_sheet(vec2(F32(event.x), F32(event.y)) / canvas_size(event))
}

// Otherwise the tool would go along a line that the pointer never took. The canvas can change size
// with no resize of the window, or before the page has heard of one.
fn end_drag_if_sheet_moved(event: PointerEvent) {
  if @dragger is some(dragger) and dragger.lens != lens_for(event) { end_drag() }
}

pub fn press(event: PointerEvent) {
  if event.button != 0 or @dragger is not none { return }
  at = on_sheet(event)
  (@hand, @dragger) =
    (Hand { tool: @tool, at, pressed_at: at }, Dragger { id: event.id, lens: lens_for(event) })
  match @tool {
    :knife => @commands.push(:cut(at, at))
    :brush(held) => @commands.push(:paint(:touch(held.dab(at, at))))
    :graver => {}
  }
}

pub fn move(event: PointerEvent) {
  end_drag_if_sheet_moved(event)
  at = on_sheet(event)
  if @dragger is none {
    @hand = Hand { tool: @tool, at }
  } else if @dragger?.id == event.id and @hand is some(before) and before.at != at {
    sweep(before.at, at)
    @hand = Hand { ..before, at }
  }
}

fn sweep(from: Vec2, to: Vec2) {
  match @tool {
    :knife => @commands.push(:cut(from, to))
    :brush(held) => @commands.push(:paint(:drag(held.dab(from, to))))
    :graver => {}
  }
}

pub fn release(event: PointerEvent) {
  end_drag_if_sheet_moved(event)
  if @dragger?.id != event.id { return }
  at = on_sheet(event)
  if @tool is :graver and @hand?.pressed_at is some(start) { ask(:draw_groove(start, at)) }
  end_drag()
  if not event.touch { @hand = Hand { tool: @tool, at } }
}

pub fn cancel(event: PointerEvent) {
  if @dragger?.id == event.id { end_drag() }
}

// What was cut or painted stays, and a groove that was still being drawn doesn't.
pub fn end_drag() { (@hand, @dragger, @has_finished) = (none, none, true) }

pub fn leave() {
  if @dragger is none { @hand = none }
}
