// The steps behind what plan.stet says of every plan.
part of plan

proof fn left_over_cancels(plan: Plan) {
  claim plan.left_over.sum() == 0

  routes.gains_cancel(plan.routes)
  left_over_adds_up(plan, well_count)
}

proof fn left_over_adds_up(plan: Plan, count: Int) {
  require 0 <= count <= well_count
  decreases count
  claim plan.left_over[..count].sum() + plan.targets[..count].sum()
    == plan.held[..count].sum() + range_list(0, count).sum(well => gain(plan.routes, well))

  if count > 0 { left_over_adds_up(plan, count - 1) }
}

proof fn left_over_is_cut_off(plan: Plan) {
  claim is_cut_off(plan.grooves, plan.held, plan.targets)
    == any grains in plan.left_over { grains > 0 }

  left_over_cancels(plan)
  prove every wells: List<Bool> {
    if is_island(plan.grooves, wells) {
      grains_on(wells, plan.held)
        == grains_on(wells, plan.targets) + grains_on(wells, plan.left_over)
    }
  } by {
    routes.gains_cancel_on(wells, plan.routes)
    left_over_adds_up_on(wells, plan, well_count)
  }

  // If no well has too much then none is short, since it all adds up to nothing.
  if every grains in plan.left_over { grains <= 0 } {
    prove every well in 0..well_count { plan.left_over[well] == 0 }
    prove every wells: List<Bool> {
      if is_island(plan.grooves, wells) { grains_on(wells, plan.left_over) == 0 }
    }
  }
}

proof fn left_over_adds_up_on(wells: [Bool], plan: Plan, count: Int) {
  require wells.size == well_count, 0 <= count <= well_count
  decreases count

  spec first = range_list(0, count)
  claim first.sum(well => if wells[well] { plan.left_over[well] } else { 0 })
      + first.sum(well => if wells[well] { plan.targets[well] } else { 0 })
    == first.sum(well => if wells[well] { plan.held[well] } else { 0 })
      + first.sum(well => if wells[well] { gain(plan.routes, well) } else { 0 })

  if count > 0 { left_over_adds_up_on(wells, plan, count - 1) }
}

// Prices fall all the way upstream and are never negative, so there's a well that nothing flows
// into.
proof fn look_upstream(plan: Plan, route: Route) {
  require plan.routes.has(route), route.grains != 0
  decreases plan.prices[route.from()]
  claim any ready in plan.routes { is_supplied(plan, ready) }

  if plan.routes.first_where(other => brings(other, route.from()) > 0) is some(feeder) {
    look_upstream(plan, feeder)
  }
}
