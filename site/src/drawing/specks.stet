// The grains as they're seen. The traffic says where each one is, and the GPU eases it there.
import gpu
import graphics { RenderPass }
import math { tau }
import shading { Rgb, Rgba, Vec2, Vec3, vec3, direction, exp, fract, noise, random, saturate, sqrt }
import ../errands { Errand }
import ../paper/road
import ../pictures/picture
import ../pictures/stipple { grain_count }
import ../rules/well { pace }
import ../world { World }
import ./grooves
import ./lens { Lens }

// `lag` is how far the speck is from where its errand puts it. `luck` is three random numbers from
// 0.0 to 1.0 that set it apart from its neighbors. A wet speck is larger and darker than a dry one.
pub data Speck { at: Vec2, lag: Vec2, color: Rgb, wetness: F32 = 0, luck: Vec3, errand: Errand }

// Specks that are already where their errands put them.
pub fn new(world: World, wells: gpu.Buffer<Vec2>) -> gpu.Buffer<Speck> {
  var specks = gpu.Buffer.filled_by(grain_count, k => Speck {
    at: Vec2.zero(),
    lag: Vec2.zero(),
    color: picture.colors[0],
    luck: vec3(random(3 * k), random(3 * k + 1), random(3 * k + 2)),
    errand: Errand { word: 0 },
  })

  // They dry where their grains set out from, so that those on the road have their colors.
  follow(edit specks, world.origins, wells, 0, 60)
  follow(edit specks, world.errands, wells, 0, 60)
  specks
}

// Moves the specks on by `seconds`, to where they are at `phase` of the way to the next tick.
pub fn follow(
  edit specks: gpu.Buffer<Speck>,
  words: [u32],
  wells: gpu.Buffer<Vec2>,
  phase: F32,
  seconds: F32,
) {
  sent = gpu.Buffer.of(words)
  specks.each((k, edit speck) => {
    errand = Errand { word: sent.items()[k] }
    place = place_for(errand, speck.luck, wells.items(), phase)
    if not errand.continues(speck.errand) { speck.lag = speck.at - place }

    speck.lag *= exp(-seconds * (if errand.is_resting() { 2.2 } else { 3.5 }) * (1 + speck.luck.z))
    speck.at = place + speck.lag
    speck.errand = errand

    // A grain keeps the color of the picture that it left, until it dries on the next.
    if errand.is_resting() {
      dried = picture.colors[stipple.ink_number_of(errand.spot())]
      speck.color = dried.mix(speck.color, exp(-seconds * 1.2))
      speck.wetness *= exp(-seconds * 0.7)
    } else {
      speck.wetness = min(speck.wetness + seconds * 2, 1)
    }
  })
}

fn place_for(errand: Errand, luck: Vec3, wells: [Vec2], phase: F32) -> Vec2 {
  if errand.is_resting() { return stipple.place_of(errand.spot()) }

  // A queue is a blot round its well, through which each grain sinks toward the middle.
  well = wells[errand.well()]
  if errand.is_queuing() {
    outward = direction(luck.x * tau)
    lobes = 0.75 + 0.5 * noise(outward * 1.4 + well)
    return well + outward * (
      sqrt(F32(errand.place_in_queue()) + 4 * luck.y) * (0.56 + 0.14 * luck.z.powi(3)) * lobes
    )
  }

  from = wells[errand.from()]
  to_go = (F32(errand.ticks_left()) - phase + luck.y - 0.5) * pace
  aside = (luck.x * 2 - 1) * grooves.half_width(errand.width_number())
  road.between(errand.from(), from, errand.well(), well)
    .point(saturate(1 - to_go / road_length(from, well)), aside)
}

// Near enough the length of the road, without the cost of measuring it for each grain.
fn road_length(from: Vec2, to: Vec2) -> F32 { (to - from).length() + 2 }

// What a speck's pixels need to know. `offset` is measured from its center.
data Corner { offset: Vec2, radius: F32, color: Rgba }

// Each speck is one triangle, which is much quicker than an instance of a quad.
pub fn draw(edit pass: RenderPass, specks: gpu.Buffer<Speck>, opacity: F32, lens: Lens) {
  pass.draw(
    :triangles,
    3 * grain_count,
    1,
    :alpha,
    (number, _) => {
      speck = specks.items()[number / 3]

      // One that would be smaller than a pixel is drawn larger and fainter, so it doesn't flicker.
      size = 0.8 + 0.45 * speck.luck.z + 0.3 * speck.wetness
      radius = max(size, 0.7 * lens.pixel)
      shade = (0.7 + 0.5 * fract(speck.luck.x * 97)) * (1 - 0.15 * speck.wetness)
      color = (speck.color * shade).with_alpha(0.9 * opacity * (size / radius).powi(2))
      offset = direction(F32(number % 3) * tau / 3) * (2 * radius + 1.4 * lens.pixel)
      (lens.camera.project(speck.at + offset), Corner { offset, radius, color })
    },
    (_, corner, _) => {
      corner.color.rgb()
        .with_alpha(corner.color.a * lens.cover(corner.offset.length() - corner.radius))
    },
  )
}
