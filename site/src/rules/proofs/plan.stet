// The steps behind what plan.stet says of every plan.
part of plan

proof fn left_over_cancels(plan: Plan) {
  claim plan.left_over.sum() == 0

  routes.gains_cancel(plan.routes)
  left_over_adds_up(plan, well_count)
}

proof fn left_over_adds_up(plan: Plan, count: Int) {
  require 0 <= count <= well_count
  decreases count
  claim plan.left_over[..count].sum() + plan.targets[..count].sum()
    == plan.held[..count].sum() + range_list(0, count).sum(well => gain(plan.routes, well))

  if count > 0 { left_over_adds_up(plan, count - 1) }
}

// If the only island is everything or nothing, what's left over has one sign, and so can't cancel.
proof fn one_island_strands_nothing(island: List<Bool>, grooves: [Groove], left_over: [Int]) {
  require connects_all(grooves), strands(island, grooves, left_over), left_over.sum() == 0
  claim every grains in left_over { grains == 0 }

  prove every well in 0..well_count { island[well] == island[0] }

  if island[0] {
    prove every grains in left_over { grains >= 0 }
  } else {
    prove every grains in left_over { grains <= 0 }
  }
}

// Prices fall all the way upstream and are never negative, so there's a well that nothing flows
// into.
proof fn look_upstream(plan: Plan, route: Route) {
  require plan.routes.has(route), route.grains != 0
  decreases plan.prices[route.from()]
  claim any ready in plan.routes { is_supplied(plan, ready) }

  if plan.routes.first_where(other => brings(other, route.from()) > 0) is some(feeder) {
    prove is_fair(feeder, plan.prices)
    look_upstream(plan, feeder)
  } else {
    only_loses(plan.routes, route)
    prove is_supplied(plan, route)
  }
}

proof fn only_loses(all: [Route], route: Route) {
  require every other in all { brings(other, route.from()) <= 0 }
  decreases all.size
  claim gain(all, route.from()) <= if all.has(route) { brings(route, route.from()) } else { 0 }

  if all.size > 0 { only_loses(all[..all.size - 1], route) }
}
