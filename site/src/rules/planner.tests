import ./helpers { Link, Near, few, grooves_of, padded }

fn grains_by_groove(grooves: [Groove], surplus: [Int]) -> List<Int> {
  solve(grooves, padded(surplus)).routes.map(route => route.grains)
}

test "two short grooves beat one long one" {
  grooves = [
    Groove { a: 0, b: 1, length: 3 },
    Groove { a: 1, b: 2, length: 3 },
    Groove { a: 0, b: 2, length: 7 },
  ]
  expect grains_by_groove(grooves, [10, 0, -10]) == [10, 10, 0]
  expect grains_by_groove(grooves, [-10, 0, 10]) == [-10, -10, 0]
}

test "a first choice is taken back when a later well needs it more" {
  // The shortest groove runs from 1 to 2, but to use it would leave well 0 with the longest.
  grooves = [
    Groove { a: 1, b: 2, length: 1 },
    Groove { a: 0, b: 2, length: 2 },
    Groove { a: 1, b: 3, length: 2 },
    Groove { a: 0, b: 3, length: 9 },
  ]
  expect grains_by_groove(grooves, [5, 5, -5, -5]) == [0, 5, 5, 0]
}

test "an island with too little ink fills its nearest wells first" {
  grooves = [Groove { a: 0, b: 1, length: 8 }, Groove { a: 0, b: 2, length: 3 }]
  solved = solve(grooves, padded([6, -5, -5, 4]))
  expect solved.routes.map(route => route.grains) == [1, 5]
  expect solved.left_over == padded([0, -4, 0, 4])
}

test "with no grooves, nothing moves" {
  expect solve([], padded([3, -3])).left_over == padded([3, -3])
}

// ## A slow model

const no_road = 1_000_000

// The length of the shortest road between each two wells, by Floyd and Warshall's method.
fn distances(grooves: [Groove]) -> List<List<Int>> {
  var between = List.filled_by(few, a => List.filled_by(few, b => if a == b { 0 } else { no_road }))
  for groove in grooves {
    between[groove.a][groove.b] = min(between[groove.a][groove.b], groove.length)
    between[groove.b][groove.a] = between[groove.a][groove.b]
  }

  for via in 0..few {
    for a in 0..few {
      for b in 0..few {
        between[a][b] = min(between[a][b], between[a][via] + between[via][b])
      }
    }
  }

  between
}

// Tries every way of pairing the grains with the places, and gives the least total distance.
fn best_pairing(grains: [Near], places: [Near], between: [List<Int>]) -> Int {
  grain = grains.first() else return 0
  var least = Int.max_value()
  for at, place in places {
    rest = best_pairing(grains[1..], places[..at] + places[at + 1..], between)
    least = min(least, between[grain][place] + rest)
  }

  least
}

test "the plan costs what the best pairing of single grains does" (
  links: List<Link>,
  moves: [(Near, Near); 5],
) {
  grooves = grooves_of(links)
  var surplus = padded([])
  for (from, to) in moves {
    surplus[from] += 1
    surplus[to] -= 1
  }

  solved = solve(grooves, surplus)
  traveled = solved.routes.sum(route => route.grains.abs() * route.groove.length)
  stranded = solved.left_over.sum(grains => max(grains, 0))
  best = best_pairing(moves.map(move => move.0), moves.map(move => move.1), distances(grooves))
  expect traveled + stranded * no_road == best
}
