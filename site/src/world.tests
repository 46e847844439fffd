import ./errands { Errand }

fn run_until_arrived(edit world: World) {
  start = world.traffic.now
  while not world.traffic.has_arrived() {
    expect world.traffic.now - start < 60 * ticks_per_second
    world.pass_time(0.1)
  }
}

test "the ink rests, goes to the second picture, rests again and comes back" {
  var world = World(:landscape, 1)
  for side in [Side.second, Side.first] {
    world.pass_time(1.5)
    expect world.traffic.has_arrived() and world.goal != side
    world.pass_time(4.0)
    expect world.goal == side and not world.traffic.has_arrived()

    run_until_arrived(edit world)
    wanted = Stipple(world.pictures[Int(side)], world.sheet).spots
    expect world.traffic.wells.map(well => well.settled.size) == wanted.map(spots => spots.size)

    // The GPU is told to put one grain on each of the picture's spots.
    told = world.errands.map(word => Errand { word })
    expect told.all(errand => errand.is_resting())
    expect told.map(errand => errand.spot()).sorted()
      == wanted.flat_map(spots => spots).map(spot => u32(spot)).sorted()
  }
}

test "in mid-journey, each grain's errand says where the traffic has it" {
  var world = World(:landscape, 1)
  world.pass_time(8.0)
  census = world.traffic.census()
  expect census.queuing > 1000 and census.traveling > 1000 and census.waiting > 1000

  for id, well in world.traffic.wells {
    for grain in well.waiting {
      errand = Errand { word: world.errands[grain] }
      expect errand.is_resting() and world.sheet.well_at(stipple.place_of(errand.spot())) == id
    }

    for place, grain in well.queue {
      errand = Errand { word: world.errands[grain] }
      expect errand.is_queuing() and errand.well() == id and errand.place_in_queue() == place
    }

    for convoy in well.coming {
      errand = Errand { word: world.errands[convoy.grains[0]] }
      expect not errand.is_resting() and not errand.is_queuing()
      expect (errand.from(), errand.well()) == (convoy.from, id)
      expect errand.width_number() == Int(convoy.width)
      expect errand.ticks_left() == convoy.due - world.traffic.now
    }
  }
}
