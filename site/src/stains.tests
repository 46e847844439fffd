import ./rules/web { Groove }

test "a trail counts the grains that went by, and then fades away" {
  grooves = [Groove { a: 3, b: 7, length: 40, width: :narrow }, Groove { a: 7, b: 9, length: 40 }]
  var traffic = Traffic(grooves, List.filled(400, 7)), stains = Stains()
  traffic.head_for(List.filled(400, 3))
  while not traffic.has_arrived() {
    traffic.tick()
    stains.soak(traffic)
  }

  expect stains.trails.values().map(trail => (trail.a, trail.b)) == [(3, 7)]
  expect stains.trails.all((_, trail) => 300 < trail.grains < 400)
  expect stains.blots[3] > 0 and stains.blots[9] == 0

  for _ in 0..6000 {
    traffic.tick()
    stains.soak(traffic)
  }

  expect stains.trails.is_empty() and stains.blots[3] < 1
}

test "grains stain a groove once, in their last tick in it" {
  length = each(1, 4, 5, 8, 9, 40)
  var traffic = Traffic([Groove { a: 0, b: 1, length }], [0, 0]), stains = Stains()
  traffic.head_for([1, 1])
  for _ in 0..length.ceil_div(4) {
    expect stains.trails.is_empty()
    traffic.tick()
    stains.soak(traffic)
  }

  expect traffic.census().traveling == 2
  expect stains.trails.values().map(trail => trail.grains) == [2 * fastness]

  traffic.tick()
  stains.soak(traffic)
  expect traffic.census().traveling == 0 and stains.trails.all((_, trail) => trail.grains < 2)
}
