import ../world { Command }

const frame = 1.0 / 60.0

// One grain in each 500 is filmed.
fn sample_of(world: World) -> List<u32> { List.filled_by(200, k => world.errands[500 * k]) }

// Those grains' specks in each frame of the first journey, and of the rest that follows it.
fn film(edit world: World) -> List<List<Speck>> {
  wells = gpu.Buffer.of(world.sheet.wells)
  all = new(world, wells)
  var filmed = gpu.Buffer.of(List.filled_by(200, k => all.items()[500 * k]))
  var frames: List<List<Speck>> = [filmed.items()], rested = 0.0
  world.obey(:turn_back)
  while rested < 4.5 {
    world.pass_time(frame)
    follow(edit filmed, sample_of(world), wells, F32(world.phase), F32(frame))
    frames.push(filmed.items())
    if world.traffic.has_arrived() { rested += frame }
  }

  frames
}

fn has_color_of(speck: Speck, spot: u32) -> Bool {
  (color, ink) = (speck.color, picture.colors[stipple.ink_number_of(spot)])
  vec3(color.r - ink.r, color.g - ink.g, color.b - ink.b).length() < 0.01
}

fn is_on_its_spot(speck: Speck) -> Bool {
  spot = speck.errand.spot()
  speck.errand.is_resting()
    and (speck.at - stipple.place_of(spot)).length() < 0.1
    and has_color_of(speck, spot)
}

test "a speck goes from spot to spot without a jump, and keeps its color until it dries" {
  var world = World(:landscape, 1)
  frames = film(edit world)
  (first, last) = (frames[0], frames[frames.size - 1])
  expect first.all(is_on_its_spot) and last.all(is_on_its_spot)
  expect List
      .filled_by(200, k => first[k].color.r - last[k].color.r)
      .count(change => change.abs() > 0.3)
    > 50

  var longest: F32 = 0
  for at in 1..frames.size {
    for k, speck in frames[at] {
      before = frames[at - 1][k]
      longest = max(longest, (speck.at - before.at).length())
      if not speck.errand.is_resting() { expect speck.color == before.color }
    }
  }

  // A grain on the road goes 2 in a frame, and a spot is commonly 30 from its well.
  expect longest < 8
}

test "a speck heads for its place in a queue's blot, or goes along its groove at an even pace" {
  var world = World(:landscape, 1), steps_in_grooves = 0
  frames = film(edit world)
  for at in 1..frames.size {
    for k, speck in frames[at] {
      (errand, before) = (speck.errand, frames[at - 1][k])
      if errand.is_resting() { continue }
      place = speck.at - speck.lag
      if errand.is_queuing() {
        reach = sqrt(F32(errand.place_in_queue()) + 4)
        expect (place - world.sheet.wells[errand.well()]).length() < reach
        continue
      }

      line = world.sheet.road(errand.from(), errand.well())
      expect line.gap_to(place).length() < grooves.half_width(errand.width_number()) + 0.1

      // A frame is half of a tick, in which a grain goes 4.
      (from, to) = (line.progress_of(before.at - before.lag), line.progress_of(place))
      if not before.errand.is_resting()
          and not before.errand.is_queuing()
          and before.errand.well() == errand.well()
          and 0.1 < from < 0.9 {
        steps_in_grooves += 1
        expect 1.7 < (to - from) * line.length() < 2.3
      }
    }
  }

  expect steps_in_grooves > 10_000
}

test "specks that are made at any moment have the color of where their grains last lay" {
  set_time_limit(2m)
  var world = World(:landscape, 1), last_rests = sample_of(world)
  wells = gpu.Buffer.of(world.sheet.wells)

  // Some grains are still on the road at each turn, and others have settled.
  commands: List<Command> = [
    :turn_back, :turn_back, :turn_back, :skip, :turn_back, :open_easel(1), :send,
  ]
  for command in commands {
    world.obey(command)
    for _ in 0..300 {
      world.pass_time(frame)
      for k, word in sample_of(world) {
        if (Errand { word }).is_resting() { last_rests[k] = word }
      }
    }

    fresh = new(world, wells)
    for k, word in last_rests {
      expect has_color_of(fresh.items()[500 * k], Errand { word }.spot())
    }
  }
}
