// A plan in the making, and what the planner has to keep true of it.
import ./routes { Route, are_priced, gain }
import ./web { Groove, is_island, well_count }

// `left_over` is what each well will have beyond what it wants, and is negative where it's short.
pub data Solution { routes: List<Route>, left_over: List<Int>, prices: List<Int>, top_price: Int }

// The routes use these grooves, leave `left_over` behind, and have fair prices. No well is made to
// give more than it can spare, or to take more than it lacks.
pub spec fn is_sound(grooves: [Groove], surplus: [Int], solution: Solution) -> Bool {
  are_priced(surplus, solution.routes, solution.prices, solution.top_price)
    and solution.routes.map(route => route.groove) == grooves
    and solution.left_over.size == well_count
    and every well in 0..well_count {
      solution.left_over[well] == surplus[well] + gain(solution.routes, well)
        and min(surplus[well], 0) <= solution.left_over[well] <= max(surplus[well], 0)
    }
}

// All the ink that's left over is on this island, and no well there is short.
pub spec fn holds_all_left_over(island: [Bool], grooves: [Groove], left_over: [Int]) -> Bool {
  is_island(grooves, island) and left_over.size == well_count and every well in 0..well_count {
    if island[well] { left_over[well] >= 0 } else { left_over[well] <= 0 }
  }
}

// No ink that's left over has a road to a well that's short. That's true of every finished plan,
// including one that leaves nothing over, so to ask whether any is stranded, see `strands_ink`.
pub spec fn delivers_all_it_can(grooves: [Groove], left_over: [Int]) -> Bool {
  any island: List<Bool> { holds_all_left_over(island, grooves, left_over) }
}
