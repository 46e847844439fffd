import ./helpers { padded }

fn fork() -> Plan {
  grooves = [
    Groove { a: 0, b: 1, length: 4 },
    Groove { a: 1, b: 2, length: 5 },
    Groove { a: 1, b: 3, length: 6 },
  ]
  Plan(grooves, padded([0, 0, 9, 0]), padded([5, 1, 0, 3]))
}

test "a plan says how many grains cross each groove, and which way" {
  expect fork().routes.map(route => (route.from(), route.to(), route.grains.abs()))
    == [(1, 0, 5), (2, 1, 9), (1, 3, 3)]
}

test "grains that are sent count as the next well's" {
  var plan = fork()
  plan.send(1, 7)
  plan.send(0, 5)
  expect plan.held == padded([5, 2, 2, 0])
  expect plan.routes.map(route => route.grains) == [0, -2, 3]
}
