// What the person has chosen and is doing. The world belongs to the task that draws it, so handlers
// leave commands for that task here.
import shading { Vec2, vec2 }
import ../drawing/lens { Lens }
import ../hand { Hand, Tool }
import ../paper/sheet { Format }
import ../world { Command }

pub var format = Format.landscape
pub var tool = Tool.knife
pub var hand: Hand? = none
pub var is_paused = false
pub var is_hurried = false
pub live speed = if @is_paused { 0.0 } else if @is_hurried { 3.0 } else { 1.0 }

var commands: List<Command> = []

// The pointer that's dragging. Any other finger is ignored until it lifts.
var dragger: Int? = none

pub fn ask(take command: Command) { @commands.push(command) }

pub fn take_commands() -> List<Command> {
  if @commands.is_empty() { [] } else { replace(edit @commands, []) }
}

// The sheet is turned to suit the window when the page opens.
pub fn choose_format(width: F64, height: F64) {
  @format = if height > width { :portrait } else { :landscape }
}

pub fn pick(picked: Tool) { (@tool, @hand, @dragger) = (picked, none, none) }

pub fn toggle_pause() { @is_paused = not @is_paused }

pub fn toggle_hurry() { @is_hurried = not @is_hurried }

// ## The pointer

fn on_sheet(event: PointerEvent) -> Vec2 {
  size = vec2(F32(max(event.width, 1.0)), F32(max(event.height, 1.0)))
  Lens(@format.size(), size).on_sheet(vec2(F32(event.x), F32(event.y)) / size)
}

pub fn press(event: PointerEvent) {
  if event.button != 0 or @dragger is not none { return }
  at = on_sheet(event)
  (@hand, @dragger) = (Hand { tool: @tool, at, pressed_at: at }, event.id)
  sweep(at, at)
}

pub fn move(event: PointerEvent) {
  at = on_sheet(event)
  if @dragger is none {
    @hand = Hand { tool: @tool, at }
  } else if @dragger == event.id and @hand is some(before) {
    sweep(before.at, at)
    @hand = Hand { ..before, at }
  }
}

fn sweep(from: Vec2, to: Vec2) {
  if @tool is :knife { ask(:cut(from, to)) }
}

pub fn release(event: PointerEvent) {
  if @dragger != event.id { return }
  at = on_sheet(event)
  if @tool is :graver and @hand?.pressed_at is some(start) { ask(:draw_groove(start, at)) }
  (@hand, @dragger) = (if event.touch { none } else { Hand { tool: @tool, at } }, none)
}

pub fn cancel(event: PointerEvent) {
  if @dragger == event.id { (@hand, @dragger) = (none, none) }
}

pub fn leave() {
  if @dragger is none { @hand = none }
}
