import shading { vec2 }
import ./rules/web { Groove }
import ./work { Work }

test "the distance to go counts the grains that are already in a groove" {
  var traffic = Traffic([Groove { a: 0, b: 1, length: 400 }], List.filled(2, 0))
  traffic.head_for(List.filled(2, 1))
  expect distance_to_go(traffic) == 800
  for _ in 0..26 { traffic.tick() }
  expect distance_to_go(traffic) == 600
}

test "the distance to go doesn't jump when grains enter a groove that's no whole number of paces" {
  var traffic = Traffic([Groove { a: 0, b: 1, length: 9 }], [0]), distances = List<Int>()
  traffic.head_for([1])
  for _ in 0..4 {
    traffic.tick()
    distances.push(distance_to_go(traffic))
  }

  expect distances == [9, 5, 1, 0]
}

test "the ink is bound for the second picture before it sets out, and for the first once turned" {
  var world = World(:landscape, 1)
  expect bound_for(world) == 1
  world.pass_time(4.0)
  expect bound_for(world) == 1
  world.obey(:turn_back)
  expect bound_for(world) == 0
}

test "the drop is on the picture that the ink is heading for, and on the next once it rests" {
  var world = World.reopen(Work { ..World(:landscape, 1).work(), paintings: [none, none, none] }, 1)
  expect Strip(world) == Strip { length: 3, open: none, direction: :forward, bound_for: 1 }
  expect not world.can_skip()
  world.obey(:turn_back)
  while not world.traffic.has_arrived() {
    expect Strip(world) == Strip { length: 3, open: none, direction: :backward, bound_for: 2 }
    expect world.can_skip()
    world.pass_time(0.1)
  }

  expect Strip(world) == Strip { length: 3, open: none, direction: :backward, bound_for: 1 }
  expect not world.can_skip()

  // From the easel, the ink can only be sent forward from the first.
  world.obey(:open_easel(1))
  expect Strip(world) == Strip { length: 3, open: 1, direction: :forward, bound_for: 1 }
  expect not world.can_skip()
}

test "on the easel, the ink is bound for the second picture, and Undo is for the open one" {
  var world = World(:landscape, 1)
  world.obey(:open_easel(1))
  world.obey(:paint(:clear))
  world.pass_time(1.0)
  second = Report(world, none)
  expect Strip(world).bound_for == 1 and second.can_undo and second.is_blank

  world.obey(:open_easel(0))
  first = Report(world, none)
  expect Strip(world).bound_for == 1 and not first.can_undo and not first.is_blank
}

test "the stranded grains are those that never settle" {
  var world = World(:landscape, 1)
  world.obey(:turn_back)
  expect Report(world, none).stranded == 0

  world.obey(:cut(vec2(1250, -10), vec2(1250, 1010)))
  world.pass_time(0.0)
  stranded = Report(world, none).stranded
  while not world.traffic.has_arrived() { world.pass_time(0.1) }
  ending = Report(world, none)
  expect stranded > 1000 and ending.census.settled == 100_000 - stranded
  expect ending.stranded == stranded and ending.meters_to_go == 0

  // The drop is still on the picture that's unfinished.
  expect Strip(world).bound_for == 1 and not world.can_skip()
}

test "a groove's figures count its grains whichever way they go, on a sheet that's 30 cm long" {
  var world = World(:landscape, 1)
  world.obey(:turn_back)
  sign = each(1, -1)
  route = world.traffic.plan.routes.first_where(one => one.grains * sign > 100)
    else panic("grains go both ways")
  middle = world.sheet.road(route.groove.a, route.groove.b).point(0.5)
  expect Report(world, middle).pointed_at == GrooveReport {
    width: route.groove.width,
    millimeters: (route.groove.length * 300).ceil_div(1500),
    grains_to_cross: route.grains * sign,
  }

  expect Report(world, vec2(-50, -50)).pointed_at is none
}
