// The roads by which spare ink can reach other wells at no loss. They make a tree, or rather a
// wood, with a root at each well that has ink to spare.
import ./routes { Route, is_fair }
import ./solution { Solution }
import ./web { Groove, WellId, well_count }

// How ink gets to a well. It comes from a root that's `depth` grooves away, lastly by the route
// with index `route`, and that road can take `limit` grains.
pub data Branch { depth: Int, route: Size, limit: Int }

// A way out of the tree, by the route with index `route`. `loss` is how much more a grain would pay
// to go that way than it would gain in price.
pub data Exit { route: Size, inside: WellId, outside: WellId, loss: Int }

pub spec fn has_fair_prices(solution: Solution) -> Bool {
  solution.prices.size == well_count
    and solution.left_over.size == well_count
    and every route in solution.routes { is_fair(route, solution.prices) }
}

// The branch hangs from one that's nearer to a root, and its route stays fair if it takes `limit`
// more grains.
pub spec fn hangs_from_parent(
  routes: [Route],
  prices: [Int],
  tree: [Branch?],
  well: WellId,
  branch: Branch,
) -> Bool {
  require tree.size == well_count, prices.size == well_count

  if branch.route >= routes.size { return false }
  route = routes[branch.route]
  parent = tree[route.groove.other_end(well)] else return false
  (rise, length) = (prices[well] - prices[route.groove.other_end(well)], route.groove.length)
  toward = if well == route.groove.b { route.grains } else { -route.grains }
  route.groove.touches(well)
    and parent.depth < branch.depth
    and branch.limit <= parent.limit
    and (rise == length or toward + branch.limit <= 0)
}

pub spec fn is_tree(solution: Solution, tree: [Branch?]) -> Bool {
  has_fair_prices(solution) and tree.size == well_count and every well in 0..well_count {
    if tree[well] is some(branch) {
      branch.limit >= 1
        and branch.depth >= 0
        and if branch.depth == 0 {
          branch.limit <= solution.left_over[well]
        } else {
          hangs_from_parent(solution.routes, solution.prices, tree, well, branch)
        }
    } else {
      solution.left_over[well] <= 0
    }
  }
}

pub spec fn leaves_tree(route: Route, tree: [Branch?]) -> Bool {
  require tree.size == well_count

  (tree[route.groove.a] is none) != (tree[route.groove.b] is none)
}

// What a grain would lose by leaving the tree along this route. A route that's in use has no loss
// either way, since a grain that goes against the others cancels one of them.
pub spec fn loss_on(route: Route, prices: [Int], tree: [Branch?]) -> Int {
  require tree.size == well_count, prices.size == well_count

  rise = prices[route.groove.b] - prices[route.groove.a]
  if route.grains != 0 { return 0 }
  route.groove.length - (if tree[route.groove.a] is none { -rise } else { rise })
}

pub spec fn is_exit(solution: Solution, tree: [Branch?], exit: Exit) -> Bool {
  require tree.size == well_count, solution.prices.size == well_count

  if exit.route >= solution.routes.size { return false }
  route = solution.routes[exit.route]
  route.groove.touches(exit.inside)
    and exit.outside == route.groove.other_end(exit.inside)
    and tree[exit.inside] is not none
    and tree[exit.outside] is none
    and exit.loss == loss_on(route, solution.prices, tree)
}

// A tree that has only its roots.
pub fn plant(solution: Solution) -> List<Branch?> {
  proved require has_fair_prices(solution)
  claim is_tree(solution, result)
  claim every well in 0..well_count { result[well] is none or solution.left_over[well] > 0 }

  var tree: List<Branch?> = List.filled(well_count, none)
  for well, grains in solution.left_over {
    if grains > 0 { tree[well] = Branch { depth: 0, route: 0, limit: grains } }
  }

  tree
}

// Adds the well that's beyond an exit.
pub fn branch_out(edit tree: List<Branch?>, solution: Solution, exit: Exit) {
  proved require is_tree(solution, tree) and is_exit(solution, tree, Exit { ..exit, loss: 0 })
  claim is_tree(solution, tree)
  claim tree[exit.outside] is not none
    and tree == (old tree).with_item_at(exit.outside, tree[exit.outside])

  route = solution.routes[exit.route]
  parent = tree[exit.inside] else panic("an exit starts in the tree")
  is_backward = route.grains != 0 and route.from() == exit.outside
  limit = if is_backward { min(parent.limit, route.grains.abs()) } else { parent.limit }
  tree[exit.outside] = Branch { depth: parent.depth + 1, route: exit.route, limit }
}

// ## Finding exits

// The exit with the least loss, or none if no groove leaves the tree.
pub fn cheapest_exit(solution: Solution, tree: [Branch?]) -> Exit? {
  proved require tree.size == well_count and solution.prices.size == well_count
  claim if result is some(exit) { is_exit(solution, tree, exit) }
  claim every route in solution.routes {
    if leaves_tree(route, tree) {
      result is some(exit) and exit.loss <= loss_on(route, solution.prices, tree)
    }
  }

  var best: Exit? = none
  for at in 0..solution.routes.size {
    exit = exit_by(at, solution, tree) else continue
    if best is some(other) and other.loss <= exit.loss { continue }
    best = exit
  }

  best
}

// An exit that has no loss, from one of the wells in `leads`, which lose those that have none. This
// only saves time: most exits are found here, and the few that it misses `cheapest_exit` finds.
pub fn free_exit(
  solution: Solution,
  tree: [Branch?],
  junctions: [List<Size>],
  edit leads: List<WellId>,
) -> Exit? {
  proved require tree.size == well_count and solution.prices.size == well_count
  claim if result is some(exit) { is_exit(solution, tree, exit) and exit.loss == 0 }

  while leads.last() is some(well) {
    for at in junctions[well] {
      if exit_by(at, solution, tree) is some(exit) and exit.loss == 0 { return exit }
    }

    leads.pop()
  }

  none
}

// For each well, the indexes of the grooves that meet there.
pub fn junctions_of(grooves: [Groove]) -> List<List<Size>> {
  var junctions = List.filled(well_count, List<Size>())
  for at, groove in grooves {
    junctions[groove.a].push(at)
    junctions[groove.b].push(at)
  }

  junctions
}

inline fn exit_by(at: Size, solution: Solution, tree: [Branch?]) -> Exit? {
  route = solution.routes[at]
  has_a = tree[route.groove.a] is not none
  if has_a == (tree[route.groove.b] is not none) { return none }

  inside = if has_a { route.groove.a } else { route.groove.b }
  outside = route.groove.other_end(inside)
  rise = solution.prices[outside] - solution.prices[inside]
  Exit {
    route: at,
    inside,
    outside,
    loss: if route.grains == 0 { route.groove.length - rise } else { 0 },
  }
}
