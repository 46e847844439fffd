import ./rules/web { Groove }

test "the distance to go counts the grains that are already in a groove" {
  var traffic = Traffic([Groove { a: 0, b: 1, length: 400 }], List.filled(2, 0))
  traffic.head_for(List.filled(2, 1))
  expect distance_to_go(traffic) == 800
  for _ in 0..26 { traffic.tick() }
  expect distance_to_go(traffic) == 600
}

test "the distance to go doesn't jump when grains enter a groove that's no whole number of paces" {
  var traffic = Traffic([Groove { a: 0, b: 1, length: 9 }], [0]), distances = List<Int>()
  traffic.head_for([1])
  for _ in 0..4 {
    traffic.tick()
    distances.push(distance_to_go(traffic))
  }

  expect distances == [9, 5, 1, 0]
}

test "the ink is bound for the second picture before it sets out, and for the first once turned" {
  var world = World(:landscape, 1)
  expect bound_for(world) is :second
  world.pass_time(4.0)
  expect bound_for(world) is :second
  world.obey(:turn_back)
  expect bound_for(world) is :first
}
