// The steps behind what plan.stet says of every plan.
part of plan

proof fn left_over_cancels(plan: Plan) {
  claim plan.left_over.sum() == 0

  routes.gains_cancel(plan.routes)
  left_over_adds_up(plan, well_count)
}

proof fn left_over_adds_up(plan: Plan, count: Int) {
  require 0 <= count <= well_count
  decreases count
  claim plan.left_over[..count].sum() + plan.targets[..count].sum()
    == plan.held[..count].sum() + range_list(0, count).sum(well => gain(plan.routes, well))

  if count > 0 { left_over_adds_up(plan, count - 1) }
}

// Prices fall all the way upstream and are never negative, so there's a well that nothing flows
// into.
proof fn look_upstream(plan: Plan, route: Route) {
  require plan.routes.has(route), route.grains != 0
  decreases plan.prices[route.from()]
  claim any ready in plan.routes { is_supplied(plan, ready) }

  if plan.routes.first_where(other => brings(other, route.from()) > 0) is some(feeder) {
    look_upstream(plan, feeder)
  }
}
