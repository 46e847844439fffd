// Why a tick in which nothing can move only comes at the end of a journey.
part of traffic

// Nothing is coming to the well, and it has nothing to lift or to settle.
spec fn is_idle(traffic: Traffic, id: WellId) -> Bool {
  here = traffic.wells[id]
  here.coming.is_empty()
    and here.waiting.size <= max(traffic.plan.left_over[id], 0)
    and (here.queue.is_empty() or here.settled.size == share_of(traffic.plan, id))
}

// The route is finished, or has no grains to send, or is waiting for some to come out of a groove.
spec fn is_held_up(traffic: Traffic, at: Int) -> Bool {
  require 0 <= at < traffic.plan.routes.size

  route = traffic.plan.routes[at]
  source = traffic.wells[route.from()]
  route.grains == 0 or source.queue.is_empty() or not source.coming.is_empty()
}

// Every well is idle, and the first `count` routes are held up.
spec fn is_stuck(traffic: Traffic, count: Int) -> Bool {
  count <= traffic.plan.routes.size
    and (every id in 0..well_count { is_idle(traffic, id) })
    and every at in 0..count { is_held_up(traffic, at) }
}

proof fn only_stops_at_the_end(traffic: Traffic) {
  require is_stuck(traffic, traffic.plan.routes.size)
  claim is_over(traffic)

  // A well that holds all that a route needs would have some of it to lift or to send.
  prove every at, route in traffic.plan.routes {
    is_held_up(traffic, at) and not is_supplied(traffic.plan, route)
  }

  if any route in traffic.plan.routes { route.grains != 0 } { plan.never_jams(traffic.plan) }
}
