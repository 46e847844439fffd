import ./rules/web { Groove }

test "a trail counts the grains that went by, and then fades away" {
  grooves = [Groove { a: 3, b: 7, length: 40, width: :narrow }, Groove { a: 7, b: 9, length: 40 }]
  var traffic = Traffic(grooves, List.filled(400, 7)), stains = Stains()
  traffic.head_for(List.filled(400, 3))
  while not traffic.has_arrived() {
    traffic.tick()
    stains.soak(traffic)
  }

  expect stains.trails.values().map(trail => (trail.a, trail.b)) == [(3, 7)]
  expect stains.trails.all((_, trail) => 300 < trail.grains < 400)
  expect stains.blots[3] > 0 and stains.blots[9] == 0

  for _ in 0..6000 {
    traffic.tick()
    stains.soak(traffic)
  }

  expect stains.trails.is_empty() and stains.blots[3] < 1
}
