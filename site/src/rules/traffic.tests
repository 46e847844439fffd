import ./helpers { Link, Near, few, grooves_of }

fn crowd(count: Size, at: WellId) -> List<WellId> { List.filled(count, at) }

// Returns how many ticks that took.
fn finish(edit traffic: Traffic) -> Int {
  start = traffic.now
  while not traffic.has_arrived() {
    expect traffic.now - start < 5000
    traffic.tick()
  }

  traffic.now - start
}

fn settled_counts(traffic: Traffic) -> List<Int> {
  traffic.wells[..few].map(here => here.settled.size)
}

// Grains on their way from well 0 to well 2, by way of well 1.
fn line(count: Size, last_width: Width) -> Traffic {
  grooves = [
    Groove { a: 0, b: 1, length: 40, width: :wide },
    Groove { a: 1, b: 2, length: 40, width: last_width },
  ]
  var traffic = Traffic(grooves, crowd(count, 0))
  traffic.head_for(crowd(count, 2))
  traffic
}

fn run_for(edit traffic: Traffic, ticks: Int) {
  for _ in 0..ticks { traffic.tick() }
}

test "grains take a groove's length over their pace to cross it" {
  var traffic = line(1, :wide)
  run_for(edit traffic, 20)
  expect traffic.census() == Census { waiting: 0, queuing: 0, traveling: 1, settled: 0 }
  traffic.tick()
  expect traffic.has_arrived() and settled_counts(traffic) == [0, 0, 1, 0, 0, 0]
}

test "grains queue at a narrow groove, and not at a wide one" {
  var narrow = line(6000, :narrow), wide = line(6000, :wide)
  run_for(edit narrow, 100)
  run_for(edit wide, 100)
  expect narrow.wells[1].queue.size > 1000 and wide.wells[1].queue.is_empty()
  expect finish(edit narrow) > finish(edit wide) + 100
  expect settled_counts(narrow) == [0, 0, 6000, 0, 0, 0]
}

// How many grains enter a groove of this width in the tick after so many have queued for it.
fn grains_let_in(width: Width, queued: Size) -> Int {
  groove = Groove { a: 0, b: 1, length: 400, width }
  var traffic = Traffic([groove], crowd(queued, 0))
  traffic.head_for(crowd(queued, 1))
  traffic.wells[0].lift(queued)
  traffic.tick()
  traffic.census().traveling
}

test "a wider groove lets more grains in, and so does a longer queue" {
  expect 0 < grains_let_in(:narrow, 500) < grains_let_in(:ordinary, 500) < grains_let_in(:wide, 500)
  width = each(Width.narrow, Width.ordinary, Width.wide)
  expect grains_let_in(width, 5000) > 2 * grains_let_in(width, 500)
}

test "nobody jumps a queue, so grains that share a road arrive in the order that they left" {
  var traffic = line(6000, :narrow)
  _ = finish(edit traffic)
  expect traffic.wells[2].settled == List.filled_by(6000, grain => Grain(grain))
}

test "a cut strands the ink behind it, until another groove is drawn" {
  var traffic = line(3000, :ordinary)
  run_for(edit traffic, 20)
  behind = traffic.plan.held[0]
  expect 0 < behind < 3000

  last = traffic.plan.grooves[1]
  traffic.reroute([last])
  _ = finish(edit traffic)
  expect settled_counts(traffic) == [0, 0, 3000 - behind, 0, 0, 0]
  expect traffic.wells[0].waiting.size + traffic.wells[0].queue.size == behind

  traffic.reroute([last, Groove { a: 0, b: 2, length: 90 }])
  _ = finish(edit traffic)
  expect settled_counts(traffic) == [0, 0, 3000, 0, 0, 0]
}

test "grains that are called back wait until their groove is clear" {
  var traffic = line(3000, :narrow)
  run_for(edit traffic, 60)
  traffic.head_for(crowd(3000, 0))
  while not traffic.has_arrived() {
    traffic.tick()
    expect traffic.wells[0].coming.is_empty()
      or not traffic.wells[1].coming.any(convoy => convoy.from == 0)
  }

  expect settled_counts(traffic) == [3000, 0, 0, 0, 0, 0]
}

test "a skip settles every grain at once, and keeps the grooves and the prices" {
  var traffic = line(3000, :narrow)
  run_for(edit traffic, 20)
  before = copy traffic.plan
  expect before.prices[2] > before.prices[0]

  traffic.skip(crowd(3000, 2))
  expect traffic.has_settled() and settled_counts(traffic) == [0, 0, 3000, 0, 0, 0]
  expect traffic.plan.grooves == before.grooves and traffic.plan.prices == before.prices
}

// ## Any meddling

const handful = 24

type Meddling = wait(Near) | head_for([Near; 24]) | reroute(List<Link>) | skip

fn all_grains(traffic: Traffic) -> List<Grain> {
  traffic.wells.flat_map(
    here => here.coming.flat_map(convoy => convoy.grains) + here.waiting + here.queue + here.settled
  )
}

test "after any meddling, every journey ends, and on target once the wells are joined" (
  start: [Near; 24],
  steps: List<Meddling>,
) {
  var traffic = Traffic([], start.map(id => WellId(id))), wanted = start
  for step in steps {
    match step {
      :wait(ticks) => run_for(edit traffic, ticks)
      :reroute(links) => traffic.reroute(grooves_of(links))
      :skip => {
        // Ink is stranded just when waiting wouldn't settle it all.
        var waited = copy traffic
        _ = finish(edit waited)
        expect traffic.plan.strands_ink() == not waited.has_settled()
        if waited.has_settled() { traffic.skip(wanted.map(id => WellId(id))) }
      }
      :head_for(homes) => {
        traffic.head_for(homes.map(id => WellId(id)))
        wanted = homes
      }
    }
  }

  var left_alone = copy traffic
  _ = finish(edit left_alone)

  traffic.reroute(List.filled_by(few - 1, id => Groove { a: id, b: id + 1, length: 5 }))
  _ = finish(edit traffic)
  expect settled_counts(traffic) == List.filled_by(few, id => wanted.count(home => home == id))
  expect all_grains(traffic).sorted() == List.filled_by(handful, grain => Grain(grain))
}
