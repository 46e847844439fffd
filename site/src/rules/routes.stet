// What it means to send grains along grooves, what that costs, and how to tell that there's no
// cheaper way.
//
// The way to tell is to give each well a price for its ink. Suppose that no groove joins prices
// that differ by more than its length, and that grains only go where the price rises by the whole
// length. Then each grain gains in price just what its trip costs, and by any other road it would
// gain no more than that.
import ./web { Groove, WellId, well_count }

part proofs/routes

// How many grains are to cross a groove. They go from its well `a` to its well `b` if the number
// is positive, and the other way if it's negative.
pub data Route { groove: Groove, grains: Int = 0 }

pub fn Route.from(self) -> WellId {
  claim @groove.touches(result) and brings(self, result) == -max(@grains, -@grains)

  if @grains < 0 { @groove.b } else { @groove.a }
}

pub fn Route.to(self) -> WellId {
  claim @groove.touches(result) and brings(self, result) == max(@grains, -@grains)

  if @grains < 0 { @groove.a } else { @groove.b }
}

// This route with `count` more grains sent toward one of its ends. They first cancel any that were
// to go the other way.
pub fn Route.carrying(self, count: Int, toward: WellId) -> Route {
  Route {
    groove: @groove,
    grains: if toward == @groove.b { @grains + count } else { @grains - count },
  }
}

// The grains that a route brings to a well, less those that it takes away.
pub spec fn brings(route: Route, well: Int) -> Int {
  if well == route.groove.b {
    route.grains
  } else if well == route.groove.a {
    -route.grains
  } else {
    0
  }
}

pub spec fn gain(routes: [Route], well: Int) -> Int { routes.sum(route => brings(route, well)) }

// The total distance that the grains travel.
pub spec fn cost(routes: [Route]) -> Int {
  routes.sum(route => max(route.grains, -route.grains) * route.groove.length)
}

pub spec fn uses_only(routes: [Route], grooves: [Groove]) -> Bool {
  every route in routes { grooves.has(route.groove) }
}

// How many grains the wells still lack once the routes have been followed. Each well starts with
// its `surplus` more than it wants.
pub spec fn shortfall(surplus: [Int], routes: [Route]) -> Int {
  require surplus.size == well_count

  range_list(0, well_count).sum(well => max(-(surplus[well] + gain(routes, well)), 0))
}

// No other way of using these grooves fills the wells as far for less. A rival can list a groove
// any number of times, and in either direction.
pub spec fn is_cheapest(grooves: [Groove], surplus: [Int], routes: [Route]) -> Bool {
  require surplus.size == well_count

  every rival: List<Route> {
    if uses_only(rival, grooves) and shortfall(surplus, rival) <= shortfall(surplus, routes) {
      cost(routes) <= cost(rival)
    }
  }
}

// ## Prices

pub spec fn is_fair(route: Route, prices: [Int]) -> Bool {
  require prices.size == well_count

  (rise, length) = (prices[route.groove.b] - prices[route.groove.a], route.groove.length)
  -length <= rise <= length
    and (route.grains <= 0 or rise == length)
    and (route.grains >= 0 or rise == -length)
}

// Ink that's left over is free, and a well that's left short offers the top price.
pub spec fn is_market_price(price: Int, top_price: Int, left_over: Int) -> Bool {
  0 <= price <= top_price
    and (left_over <= 0 or price == 0)
    and (left_over >= 0 or price == top_price)
}

pub spec fn are_priced(surplus: [Int], routes: [Route], prices: [Int], top_price: Int) -> Bool {
  surplus.size == well_count
    and prices.size == well_count
    and (every route in routes { is_fair(route, prices) })
    and (every well in 0..well_count {
      is_market_price(prices[well], top_price, surplus[well] + gain(routes, well))
    })
}

pub proof fn priced_routes_are_cheapest(
  grooves: [Groove],
  surplus: [Int],
  routes: [Route],
  prices: [Int],
  top_price: Int,
) {
  require grooves == routes.map(route => route.groove)
  require are_priced(surplus, routes, prices, top_price)
  claim is_cheapest(grooves, surplus, routes)

  prove every rival: List<Route> {
    if uses_only(rival, grooves) and shortfall(surplus, rival) <= shortfall(surplus, routes) {
      cost(routes) <= cost(rival)
    }
  } by {
    beats_rival(surplus, routes, rival, prices, top_price)
  }
}

// Grains are only ever moved between wells, so the gains and the losses cancel.
pub proof fn gains_cancel(routes: [Route]) {
  claim range_list(0, well_count).sum(well => gain(routes, well)) == 0

  // If every well has the same price, no route makes a profit.
  profit_is_worth(routes, List.filled(well_count, 1))
}

// So do those of any wells that no route leads out of.
pub proof fn gains_cancel_on(wells: [Bool], routes: [Route]) {
  require wells.size == well_count
  require every route in routes { wells[route.groove.a] == wells[route.groove.b] }
  claim range_list(0, well_count).sum(well => if wells[well] { gain(routes, well) } else { 0 }) == 0

  profit_is_worth(routes, wells.map(is_in => if is_in { 1 } else { 0 }))
}
