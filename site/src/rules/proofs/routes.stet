// The steps from "these routes have fair prices" to "no routes are cheaper".
part of routes

// What the grains on these routes gain in price, added up groove by groove.
spec fn profit(routes: [Route], prices: [Int]) -> Int {
  require prices.size == well_count

  routes.sum(route => route.grains * (prices[route.groove.b] - prices[route.groove.a]))
}

// The same, added up over the first `count` wells.
spec fn worth(routes: [Route], prices: [Int], count: Int) -> Int {
  require 0 <= count <= prices.size
  decreases count

  if count == 0 { return 0 }
  worth(routes, prices, count - 1) + prices[count - 1] * gain(routes, count - 1)
}

proof fn worth_of_one_more(routes: [Route], last: Route, prices: [Int], count: Int) {
  require prices.size == well_count, 0 <= count <= well_count
  decreases count
  claim worth(routes + [last], prices, count)
    == worth(routes, prices, count)
      + (if last.groove.b < count { last.grains * prices[last.groove.b] } else { 0 })
      - (if last.groove.a < count { last.grains * prices[last.groove.a] } else { 0 })

  if count > 0 { worth_of_one_more(routes, last, prices, count - 1) }
}

proof fn profit_is_worth(routes: [Route], prices: [Int]) {
  require prices.size == well_count
  decreases routes.size
  claim profit(routes, prices) == worth(routes, prices, well_count)

  if routes.last() is some(last) {
    rest = routes[..routes.size - 1]
    profit_is_worth(rest, prices)
    worth_of_one_more(rest, last, prices, well_count)
  }
}

proof fn fair_routes_break_even(routes: [Route], prices: [Int]) {
  require prices.size == well_count, every route in routes { is_fair(route, prices) }
  decreases routes.size
  claim cost(routes) == profit(routes, prices)

  if routes.size > 0 { fair_routes_break_even(routes[..routes.size - 1], prices) }
}

proof fn no_routes_do_better(rival: [Route], prices: [Int]) {
  require prices.size == well_count
  require every route in rival { is_fair(Route { groove: route.groove }, prices) }
  decreases rival.size
  claim cost(rival) >= profit(rival, prices)

  if rival.size > 0 { no_routes_do_better(rival[..rival.size - 1], prices) }
}

spec fn shortfall_up_to(surplus: [Int], routes: [Route], count: Int) -> Int {
  require 0 <= count <= surplus.size

  range_list(0, count).sum(well => max(-(surplus[well] + gain(routes, well)), 0))
}

// Once each missing grain is charged at the top price, a rival is no better off at any well.
proof fn rival_is_worth_more(
  surplus: [Int],
  routes: [Route],
  rival: [Route],
  prices: [Int],
  top_price: Int,
  count: Int,
) {
  require are_priced(surplus, routes, prices, top_price), 0 <= count <= well_count
  decreases count
  claim worth(routes, prices, count) + top_price * shortfall_up_to(surplus, routes, count)
    <= worth(rival, prices, count) + top_price * shortfall_up_to(surplus, rival, count)

  if count > 0 {
    well = count - 1
    rival_is_worth_more(surplus, routes, rival, prices, top_price, well)
    (ours, theirs) = (surplus[well] + gain(routes, well), surplus[well] + gain(rival, well))
    prove prices[well] * ours + top_price * max(-ours, 0) == 0
    prove prices[well] * theirs + top_price * max(-theirs, 0) >= 0
  }
}

proof fn beats_rival(
  surplus: [Int],
  routes: [Route],
  rival: [Route],
  prices: [Int],
  top_price: Int,
) {
  require are_priced(surplus, routes, prices, top_price)
  require uses_only(rival, routes.map(route => route.groove))
  require shortfall(surplus, rival) <= shortfall(surplus, routes)
  claim cost(routes) <= cost(rival)

  fair_routes_break_even(routes, prices)
  no_routes_do_better(rival, prices)
  profit_is_worth(routes, prices)
  profit_is_worth(rival, prices)
  rival_is_worth_more(surplus, routes, rival, prices, top_price, well_count)
}
