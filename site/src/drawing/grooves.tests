import shading { Camera2d }
import ../rules/web { Groove }

const sharp: Lens = Lens { camera: Camera2d { top_left: vec2(0, 0), size: vec2(1, 1) }, pixel: 0.5 }

// Where the pencil is darkest, within one arrow's stretch of a line beside the road's middle.
fn arrow_along(channel: Channel, aside: F32, seconds: F32) -> F32 {
  stretch = List.filled_by(120, k => 41 + F32(k) / 10)
  darkest =
    stretch.min_by(x => (channel.tint_at(vec2(x, aside), seconds, sharp).r * 1000).to_int_clamped())
  darkest else panic("the stretch isn't empty")
}

test "the plan's arrowheads point and creep toward the end of their road" {
  channel = Channel {
    road: Road { from: vec2(0, 0), to: vec2(100, 0), bow: 0, wiggle: 0 },
    half_width: 1,
    load: 0.9,
  }

  expect arrow_along(channel, 0, 0) > arrow_along(channel, 2, 0) + 1
  expect arrow_along(channel, 0, 0.2) > arrow_along(channel, 0, 0) + 2
}

test "a channel runs the way that its grains go, and a wider groove is drawn wider" {
  sheet = Sheet(:landscape, 1)
  narrow = Groove { a: 3, b: 4, length: 60, width: :narrow }
  there = channel_for(Route { groove: narrow, grains: 9 }, sheet)
  back = channel_for(Route { groove: Groove { ..narrow, width: :wide }, grains: -900 }, sheet)
  expect (there.road.from, back.road.from) == (sheet.wells[3], sheet.wells[4])
  expect there.half_width < back.half_width and 0 < there.load < back.load
}
