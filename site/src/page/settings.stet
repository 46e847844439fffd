// What the person has chosen: the three switches, the tool for the grooves and the brush.
import ../hand { Brush, Tool }
import ../pictures/picture { Ink, Tone, darkest }
import ./shown

// ## The switches

pub var is_paused = false
pub var is_hurried = false
pub var shows_prices = false
pub live speed = if @is_paused { 0.0 } else if @is_hurried { 3.0 } else { 1.0 }

pub fn toggle_pause() { @is_paused = not @is_paused }

pub fn end_pause() { @is_paused = false }

pub fn toggle_hurry() { @is_hurried = not @is_hurried }

pub fn toggle_prices() { @shows_prices = not @shows_prices }

// ## The tools

var groove_tool = Tool.knife

// With no `ink`, the brush erases.
pub var ink: Ink? = Ink.indigo
pub var brush_size = 16
pub var tone = 10

live brush = Brush {
  ink: @ink else :soot,
  radius: F32(@brush_size),
  tone: if @ink is none { 0 } else { Tone(@tone.clamp(1, darkest)) },
}

pub live tool = if shown.is_painting { Tool.brush(@brush) } else { @groove_tool }

pub fn set_groove_tool(chosen: Tool) { @groove_tool = chosen }

pub fn dip(chosen: Ink?) { @ink = chosen }

pub fn set_brush_size(size: Int) { @brush_size = size }

pub fn set_tone(chosen: Int) { @tone = chosen }
