// What the page's views and handlers know of the world.
import ../paper/sheet { Format }
import ../pictures/strip { Place }
import ../report { Strip }

pub var format = Format.landscape
pub var strip = Strip {}
pub live is_painting = @strip.open is not none

pub fn set_format(chosen: Format) { @format = chosen }

pub fn set_strip(latest: Strip) { @strip = latest }

// The tool and the keys change as soon as the easel is opened or left, before the world has heard.
pub fn set_open(place: Place?) { @strip.open = place }
