// Picks one candidate set of yarns for each row, by dynamic programming, so that color error and
// swaps together cost as little as they can.

import ./machine { YarnSet, YarnVector, swaps_between }

// What one swap costs, in points of color error. At the upper limit, swapping every carrier in
// every row of the longest program still fits in an Int.
pub type SwapCost = Int where 1 <= it <= 1_000_000_000_000

// Yarns that could be loaded for a row, and that row's color error if they are.
pub data Candidate { yarns: YarnSet, error: Size }

pub type Candidates = List<Candidate> where it.size > 0

// The position of the chosen candidate in each row, and what the whole sequence costs.
pub data Schedule { picks: List<Size>, cost: Int }

// The cheapest way to knit up to and including a candidate, and its pick in the row before.
data Route { cost: Int, previous: Size }

// Whether `picks` chooses a candidate in every row.
pub spec fn is_sequence(rows: [Candidates], picks: [Size]) -> Bool {
  picks.size == rows.size and every row in 0..rows.size { picks[row] < rows[row].size }
}

// The color error of the first `count` rows, plus the price of the swaps between them.
pub spec fn cost_of(rows: [Candidates], picks: [Size], swap_cost: Int, count: Int) -> Int {
  require is_sequence(rows, picks), count <= rows.size

  if count <= 0 { return 0 }
  last = rows[count - 1][picks[count - 1]]
  if count == 1 { return last.error }
  before = rows[count - 2][picks[count - 2]]
  cost_of(rows, picks, swap_cost, count - 1)
    + swap_cost * swaps_between(before.yarns, last.yarns)
    + last.error
}

pub fn cheapest(rows: [Candidates], swap_cost: SwapCost) -> Schedule {
  require rows.size > 0

  claim is_sequence(rows, result.picks)
  claim result.cost == cost_of(rows, result.picks, swap_cost, rows.size)

  // No other sequence of these candidates is cheaper.
  claim every other: List<Size> {
    if is_sequence(rows, other) { result.cost <= cost_of(rows, other, swap_cost, rows.size) }
  }

  routes = find_routes(rows, swap_cost)
  endings = routes[rows.size - 1]
  last_pick = cheapest_route(endings)
  picks = trace_back(rows, routes, swap_cost, last_pick)

  proof following_routes_costs(rows, routes, swap_cost, picks, rows.size - 1)
  prove every other: List<Size> {
    if is_sequence(rows, other) {
      endings[last_pick].cost <= cost_of(rows, other, swap_cost, rows.size)
    }
  } by {
    routes_are_cheapest(rows, routes, swap_cost, other, rows.size - 1)
  }

  Schedule { picks, cost: endings[last_pick].cost }
}

// Returns a route to each candidate of each row.
fn find_routes(rows: [Candidates], swap_cost: SwapCost) -> List<List<Route>> {
  require rows.size > 0
  claim result.size == rows.size and are_routes(rows, result, swap_cost)

  var routes = List<List<Route>>()
  routes.push(rows[0].map(candidate => Route { cost: candidate.error, previous: 0 }))
  for row in 1..rows.size {
    invariant routes.size == row and are_routes(rows, routes, swap_cost)

    next = extend_routes(routes[row - 1], rows[row - 1], rows[row], swap_cost)
    routes.push(next)
  }

  routes
}

fn extend_routes(
  routes: [Route],
  from: [Candidate],
  to: [Candidate],
  swap_cost: SwapCost,
) -> List<Route> {
  require routes.size == from.size, from.size > 0
  claim result.size == to.size
  claim every i in 0..to.size { is_best_route(result[i], routes, from, to[i], swap_cost) }

  leader = cheapest_route(routes)
  to.map(target => best_route(routes, from, target, swap_cost, leader))
}

// Trying the cheapest route so far (the leader) first lets most others be ruled out by their cost
// alone, without comparing their yarns.
simd fn best_route(
  routes: [Route],
  from: [Candidate],
  target: Candidate,
  swap_cost: SwapCost,
  leader: Size,
) -> Route {
  require routes.size == from.size, leader < from.size
  claim is_best_route(result, routes, from, target, swap_cost)

  wanted = YarnVector.of(target.yarns)
  var previous = leader
  var cost = routes[leader].cost + swap_cost * wanted.swaps_from(from[leader].yarns)
  for i, route in routes {
    invariant cost == arrival(routes[previous], from[previous], target, swap_cost)
    invariant every j in 0..i { cost <= arrival(routes[j], from[j], target, swap_cost) }

    if route.cost >= cost { continue }
    through = route.cost + swap_cost * wanted.swaps_from(from[i].yarns)
    if through < cost { (cost, previous) = (through, i) }
  }

  Route { cost: cost + target.error, previous }
}

fn cheapest_route(routes: [Route]) -> Size {
  require routes.size > 0
  claim result < routes.size and every route in routes { routes[result].cost <= route.cost }

  routes.find_min_by(route => route.cost) else never
}

fn trace_back(
  rows: [Candidates],
  routes: [List<Route>],
  swap_cost: SwapCost,
  last_pick: Size,
) -> List<Size> {
  require routes.size > 0
  proved require routes.size == rows.size and are_routes(rows, routes, swap_cost)
  proved require last_pick < rows[rows.size - 1].size
  claim is_sequence(rows, result) and follows_routes(routes, result)
  claim result[rows.size - 1] == last_pick

  var picks = List.filled(routes.size, last_pick)
  for row in reverse 1..routes.size { picks[row - 1] = routes[row][picks[row]].previous }

  picks
}

// ## Why the result is the cheapest

// The cost of taking a route to one candidate, and then swapping to another's yarns.
spec fn arrival(route: Route, from: Candidate, target: Candidate, swap_cost: Int) -> Int {
  route.cost + swap_cost * swaps_between(from.yarns, target.yarns)
}

spec fn is_best_route(
  best: Route,
  routes: [Route],
  from: [Candidate],
  target: Candidate,
  swap_cost: Int,
) -> Bool {
  best.previous < from.size
    and best.cost
      == arrival(routes[best.previous], from[best.previous], target, swap_cost) + target.error
    and every i in 0..from.size {
      best.cost <= arrival(routes[i], from[i], target, swap_cost) + target.error
    }
}

// Whether each route is the best way to go on from the routes of the row before.
spec fn are_routes(rows: [Candidates], routes: [List<Route>], swap_cost: Int) -> Bool {
  0 < routes.size <= rows.size
    and every row in 0..routes.size { routes[row].size == rows[row].size }
    and every i in 0..rows[0].size { routes[0][i].cost == rows[0][i].error }
    and every row in 1..routes.size {
      every i in 0..rows[row].size {
        is_best_route(routes[row][i], routes[row - 1], rows[row - 1], rows[row][i], swap_cost)
      }
    }
}

spec fn follows_routes(routes: [List<Route>], picks: [Size]) -> Bool {
  every row in 1..routes.size { picks[row - 1] == routes[row][picks[row]].previous }
}

proof fn routes_are_cheapest(
  rows: [Candidates],
  routes: [List<Route>],
  swap_cost: Int,
  picks: [Size],
  row: Int,
) {
  require routes.size == rows.size, are_routes(rows, routes, swap_cost), 0 <= row < rows.size
  claim if is_sequence(rows, picks) {
    routes[row][picks[row]].cost <= cost_of(rows, picks, swap_cost, row + 1)
  }

  if row > 0 { routes_are_cheapest(rows, routes, swap_cost, picks, row - 1) }
}

proof fn following_routes_costs(
  rows: [Candidates],
  routes: [List<Route>],
  swap_cost: Int,
  picks: [Size],
  row: Int,
) {
  require routes.size == rows.size, are_routes(rows, routes, swap_cost), 0 <= row < rows.size
  require is_sequence(rows, picks), follows_routes(routes, picks)
  claim routes[row][picks[row]].cost == cost_of(rows, picks, swap_cost, row + 1)

  if row > 0 {
    following_routes_costs(rows, routes, swap_cost, picks, row - 1)
  }
}
