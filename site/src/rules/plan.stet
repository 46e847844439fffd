// The plan while it's being carried out: what each well holds, what it should end with, and how
// many grains have still to cross each groove. What remains of a cheapest plan is itself a cheapest
// plan.
import ./planner
import ./routes { Route, are_priced, brings, gain, is_cheapest }
import ./solution { Solution, delivers_all_it_can }
import ./web { Groove, connects_all, grains_on, is_cut_off, is_island, well_count }

part proofs/plan

// A grain that's in a groove is `held` by the well that it's heading for. `left_over` is what a
// well will end with beyond its target, and is negative if it will end short.
pub type Plan {
  pub readonly grooves: List<Groove>,
  pub readonly routes: List<Route>,
  pub readonly held: List<Int>,
  pub readonly targets: List<Int>,
  pub readonly left_over: List<Int>,
  pub readonly prices: List<Int>,
  pub readonly top_price: Int,
} where held.size == well_count and targets.size == well_count and left_over.size == well_count
  claim @routes.map(route => route.groove) == @grooves
  claim @held.sum() == @targets.sum()
  claim every well in 0..well_count {
    @held[well] >= 0
      and @targets[well] >= 0
      and @held[well] + gain(@routes, well) == @targets[well] + @left_over[well]
      and @targets[well] + @left_over[well] >= 0
  }
  claim are_priced(surplus_of(@held, @targets), @routes, @prices, @top_price)
  claim delivers_all_it_can(@grooves, @left_over)

pub spec fn surplus_of(held: [Int], targets: [Int]) -> [Int] {
  require held.size == well_count, targets.size == well_count
  claim result.size == well_count
  claim every well in 0..well_count { result[well] == held[well] - targets[well] }

  range_list(0, well_count).map(well => held[well] - targets[well])
}

pub fn Plan.new(take grooves: List<Groove>, take held: List<Int>, take targets: List<Int>) -> Plan {
  proved require held.size == well_count and targets.size == well_count
  proved require held.sum() == targets.sum()
  proved require every well in 0..well_count { held[well] >= 0 and targets[well] >= 0 }
  claim terminates
  claim result.grooves == grooves and result.held == held and result.targets == targets

  // No well ends further from its target than it began, even if it's cut off.
  claim every well in 0..well_count {
    min(held[well] - targets[well], 0)
      <= result.left_over[well]
      <= max(held[well] - targets[well], 0)
  }

  surplus = List.filled_by(well_count, well => held[well] - targets[well])
  Solution { routes, left_over, prices, top_price } = take planner.solve(grooves, surplus)
  Plan { grooves, routes, held, targets, left_over, prices, top_price }
}

// Records that `count` grains have set out along the route with this index.
pub fn Plan.send(edit self, at: Size, count: Int) {
  proved require at < @routes.size
  proved require 0 < count <= max(@routes[at].grains, -@routes[at].grains)
    and count <= @held[@routes[at].from()]
  spec route = (old @routes)[at]
  claim identical(self, Plan { ..old self, routes: @routes, held: @held })
  claim @routes == (old @routes).with_item_at(at, route.carrying(-count, route.to()))
  claim every well in 0..well_count {
    @held[well]
      == (old @held)[well]
        + (if well == route.to() { count } else if well == route.from() { -count } else { 0 })
  }

  (from, to) = (@routes[at].from(), @routes[at].to())
  @routes[at] = @routes[at].carrying(-count, to)
  @held[from] -= count
  @held[to] += count
}

// Whether this plan leaves any grain stranded. That's how the code finds out what claims call
// `is_cut_off`.
pub fn Plan.strands_ink(self) -> Bool {
  claim result == is_cut_off(@grooves, @held, @targets)

  proof left_over_is_cut_off(self)
  @left_over.any(grains => grains > 0)
}

// Records that the whole plan has been carried out, so that every well has its target. With none
// left to send, the prices are as fair as they were.
pub fn Plan.finish(edit self) {
  proved require not is_cut_off(@grooves, @held, @targets)
  claim @grooves == old @grooves and @targets == old @targets and @prices == old @prices
  claim @held == @targets and every well in 0..well_count { @left_over[well] == 0 }
  claim every route in @routes { route.grains == 0 }

  @routes = @routes.map(route => Route { groove: route.groove })
  @held = @targets
  @left_over = List.filled(well_count, 0)
}

// ## What's true of every plan, at every moment

pub proof fn no_plan_is_cheaper(plan: Plan) {
  claim is_cheapest(plan.grooves, surplus_of(plan.held, plan.targets), plan.routes)

  surplus = surplus_of(plan.held, plan.targets)
  routes.priced_routes_are_cheapest(plan.grooves, surplus, plan.routes, plan.prices, plan.top_price)
}

// This holds even if two grooves join the same wells.
pub proof fn never_sends_both_ways(plan: Plan) {
  claim every there in plan.routes {
    every back in plan.routes {
      there.grains == 0
        or back.grains == 0
        or there.from() != back.to()
        or there.to() != back.from()
    }
  }
}

pub proof fn meets_every_target(plan: Plan) {
  require connects_all(plan.grooves)
  claim every well in 0..well_count {
    plan.left_over[well] == 0 and plan.held[well] + gain(plan.routes, well) == plan.targets[well]
  }

  // The only island is everything or nothing, so what's left over is all of one sign. It also adds
  // up to nothing.
  left_over_cancels(plan)
}

// Wells never wait on each other in a ring. While any grains have still to cross, some well already
// holds all that one of its routes needs, on top of what it will keep.
pub proof fn never_jams(plan: Plan) {
  require any route in plan.routes { route.grains != 0 }
  claim any route in plan.routes { is_supplied(plan, route) }

  prove every route in plan.routes {
    if route.grains != 0 {
      any ready in plan.routes { is_supplied(plan, ready) }
    }
  } by {
    look_upstream(plan, route)
  }
}

pub spec fn is_supplied(plan: Plan, route: Route) -> Bool {
  kept = plan.targets[route.from()] + plan.left_over[route.from()]
  route.grains != 0 and plan.held[route.from()] >= kept + max(route.grains, -route.grains)
}
