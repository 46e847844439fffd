// What the page's views and handlers know of the world.
import ../paper/sheet { Format }
import ../pictures/strip { Place }
import ../report { Report, Strip }
import ../world { World }

pub var format = Format.landscape

// These keep up with the world even while there's no GPU.
pub var strip = Strip {}
pub var can_skip = false
pub live is_painting = @strip.open is not none

// This is about the last frame that was drawn, and is none until there has been one.
pub var report: Report? = none
pub live can_undo = @report?.can_undo == true

pub fn set_format(chosen: Format) { @format = chosen }

pub fn keep_up_with(world: World) { (@strip, @can_skip) = (Strip(world), world.can_skip()) }

pub fn set_report(latest: Report) { @report = latest }

// The tool and the keys change as soon as the easel is opened or left, before the world has heard.
pub fn set_open(place: Place?) { @strip.open = place }
