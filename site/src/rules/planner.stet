// Works out how many grains must cross each groove, by the primal-dual method.
//
// Each round grows a tree from the wells that have ink to spare. When the tree can't grow at no
// loss, the prices outside it rise until it can. When it reaches a well that's short, ink is sent
// there. The prices stay fair all along, so the routes are always the cheapest for what they
// deliver.
import ./routes { Route, gain, is_fair, is_market_price }
import ./solution { Solution, is_sound, delivers_all_it_can, holds_all_left_over }
import ./tree { Branch, hangs_from_parent, is_tree, leaves_tree, loss_on }
import ./web { Groove, WellId, well_count }

// `surplus` is what each well has now beyond what it wants.
pub fn solve(grooves: [Groove], surplus: [Int]) -> Solution {
  proved require surplus.size == well_count
  claim terminates
  claim is_sound(grooves, surplus, result)
  claim delivers_all_it_can(grooves, result.left_over)

  junctions = tree.junctions_of(grooves)
  var draft = Solution {
    routes: grooves.map(groove => Route { groove }),
    left_over: surplus,
    prices: List.filled(well_count, 0),
    top_price: 0,
  }

  loop {
    invariant is_sound(grooves, surplus, draft)
    decreases spare_ink(draft.left_over)

    var branches = tree.plant(draft)
    short = reach_short_well(edit draft, edit branches, junctions) else {
      prove holds_all_left_over(
        branches.map(branch => branch is not none),
        grooves,
        draft.left_over,
      )
      return draft
    }

    deliver(edit draft, branches, short)
  }
}

spec fn spare_ink(left_over: [Int]) -> Int { left_over.sum(grains => max(grains, 0)) }

spec fn has_market_prices(draft: Solution) -> Bool {
  draft.prices.size == well_count
    and draft.left_over.size == well_count
    and every well in 0..well_count {
      is_market_price(draft.prices[well], draft.top_price, draft.left_over[well])
    }
}

spec fn has_no_short_well(branches: [Branch?], left_over: [Int]) -> Bool {
  require branches.size == well_count, left_over.size == well_count

  every well in 0..well_count { branches[well] is none or left_over[well] >= 0 }
}

// Grows the tree until it has a well that's short, and returns that one. It's none if the tree runs
// out of grooves first.
fn reach_short_well(
  edit draft: Solution,
  edit branches: List<Branch?>,
  junctions: [List<Size>],
) -> WellId? {
  proved require is_tree(draft, branches) and has_market_prices(draft)
  proved require has_no_short_well(branches, draft.left_over)
  claim is_tree(draft, branches) and has_market_prices(draft)
  claim draft.routes == old draft.routes and draft.left_over == old draft.left_over
  claim if result is some(short) { branches[short] is not none and draft.left_over[short] < 0 }
  claim if result is none {
    has_no_short_well(branches, draft.left_over)
      and every route in draft.routes { not leaves_tree(route, branches) }
  }

  var leads = List<WellId>()
  for well in 0..well_count {
    if branches[well] is not none { leads.push(well) }
  }

  loop {
    decreases branches.count(branch => branch is none)

    exit = tree.free_exit(draft, branches, junctions, edit leads)
      else try tree.cheapest_exit(draft, branches)
    if exit.loss > 0 { raise_prices(edit draft, branches, exit.loss) }
    tree.branch_out(edit branches, draft, exit)
    if draft.left_over[exit.outside] < 0 { return exit.outside }
    leads.push(exit.outside)
  }
}

// Raises the price at each well that's outside the tree, by no more than any exit's loss.
fn raise_prices(edit draft: Solution, branches: [Branch?], rise: Int) {
  proved require is_tree(draft, branches) and has_market_prices(draft)
  proved require has_no_short_well(branches, draft.left_over) and rise > 0
  proved require every route in draft.routes {
    if leaves_tree(route, branches) { rise <= loss_on(route, draft.prices, branches) }
  }

  claim is_tree(draft, branches) and has_market_prices(draft)
  claim draft.routes == old draft.routes and draft.left_over == old draft.left_over
  claim every well in 0..well_count {
    draft.prices[well] == (old draft.prices)[well] + (if branches[well] is none { rise } else { 0 })
  }

  for well, edit price in draft.prices {
    if branches[well] is none { price += rise }
  }

  draft.top_price += rise
}

// Sends a well as much of what it lacks as its road can take, by walking back to the root.
fn deliver(edit draft: Solution, branches: [Branch?], short: WellId) {
  proved require is_tree(draft, branches)
  proved require branches[short] is not none and draft.left_over[short] < 0
  claim draft.prices == old draft.prices and draft.top_price == old draft.top_price
  claim draft.routes.map(route => route.groove) == (old draft.routes).map(route => route.groove)
  claim every route in draft.routes { is_fair(route, draft.prices) }
  claim draft.left_over.size == well_count
  claim every well in 0..well_count {
    (before, after) = ((old draft.left_over)[well], draft.left_over[well])
    after - before == gain(draft.routes, well) - gain(old draft.routes, well)
      and min(before, 0) <= after <= max(before, 0)
  }

  claim spare_ink(draft.left_over) < spare_ink(old draft.left_over)

  road = branches[short] else panic("the short well is in the tree")
  count = min(-draft.left_over[short], road.limit)
  root = carry(edit draft.routes, draft.prices, branches, short, count)
  draft.left_over[short] += count
  draft.left_over[root] -= count
}

// Adds `count` grains to each route on the road to a well, and returns the root where it starts.
fn carry(
  edit routes: List<Route>,
  prices: [Int],
  branches: [Branch?],
  to: WellId,
  count: Int,
) -> WellId {
  proved require prices.size == well_count and branches.size == well_count
  proved require every route in routes { is_fair(route, prices) }
  proved require every well in 0..well_count {
    if branches[well] is some(branch) and branch.depth > 0 {
      hangs_from_parent(routes, prices, branches, well, branch)
    }
  }

  proved require branches[to] is some(branch) and 0 < count <= branch.limit
  claim branches[result] is some(root) and root.depth <= 0 and count <= root.limit
  claim routes.map(route => route.groove) == (old routes).map(route => route.groove)
  claim every route in routes { is_fair(route, prices) }
  claim every well in 0..well_count {
    gain(routes, well)
      == gain(old routes, well)
        + (if well == to { count } else { 0 })
        - (if well == result { count } else { 0 })
  }

  var here = to
  while branches[here] is some(branch) and branch.depth > 0 {
    // So far, the grains have a road from here to the well that's short.
    invariant every well in 0..well_count {
      gain(routes, well)
        == gain(old routes, well)
          + (if well == to { count } else { 0 })
          - (if well == here { count } else { 0 })
    }

    // The routes that are nearer to a root haven't been touched.
    invariant every well in 0..well_count {
      if branches[well] is some(other) and 0 < other.depth <= (branches[here]?.depth else 0) {
        hangs_from_parent(routes, prices, branches, well, other)
      }
    }

    decreases max(branches[here]?.depth else 0, 0)

    route = routes[branch.route]
    routes[branch.route] = route.carrying(count, here)
    here = route.groove.other_end(here)
  }

  here
}
