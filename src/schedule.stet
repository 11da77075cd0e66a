// Picks one candidate set of yarns for each row, by dynamic programming, so that color error and
// swaps together cost as little as they can.
//
// A route to a candidate is dropped if it's no dearer to take the cheapest route instead, and then
// swap to that candidate's yarns. That leaves about three in a row. Their costs are kept as extras
// over the cheapest, so a change to one row is usually forgotten a few rows later. That lets each
// core work on its own rows, and a later round skip the rows that it hasn't touched.

import ./machine { YarnSet, count_swaps, swaps_between }

// What one swap costs, in points of color error. At the upper limit, swapping every carrier in
// every row of the longest program still fits in an Int.
pub type SwapCost = Int where 1 <= it <= 1_000_000_000_000

// Yarns that could be loaded for a row, and that row's color error if they are.
pub data Candidate { yarns: YarnSet, error: u32 }

pub type Candidates = List<Candidate> where it.size > 0

// The position of the chosen candidate in each row, and what the whole sequence costs.
pub data Schedule { picks: List<Size>, cost: Int }

// The cheapest way to knit up to and including a candidate. `previous` is among the last row's.
data Route { yarns: YarnSet, pick: Size, extra: Int, previous: Size }

// One row's candidates, and the routes through them that follow on from some `earlier` ones. The
// cheapest route comes first, and `rise` is how much more it costs than the cheapest earlier one.
pub type Stage {
  pub readonly candidates: Candidates,
  pub readonly swap_cost: SwapCost,
  earlier: List<Route>,
  routes: List<Route>,
  rise: Int,
}
  claim are_best_routes(@routes, @rise, @earlier, @candidates, @swap_cost)

// Whether `picks` chooses a candidate in every row.
pub spec fn is_sequence(rows: [Stage], picks: [Size]) -> Bool {
  picks.size == rows.size and every row in 0..rows.size { picks[row] < rows[row].candidates.size }
}

// The color error of the first `count` rows, plus the price of the swaps between them.
pub spec fn cost_of(rows: [Stage], picks: [Size], count: Int) -> Int {
  require is_sequence(rows, picks), count <= rows.size

  if count <= 0 { return 0 }
  last = rows[count - 1].candidates[picks[count - 1]]
  if count == 1 { return last.error }
  before = rows[count - 2].candidates[picks[count - 2]]
  cost_of(rows, picks, count - 1)
    + rows[count - 1].swap_cost * swaps_between(before.yarns, last.yarns)
    + last.error
}

// `below` is only a guess at the row before, which saves work if it's right.
pub fn Stage.new(take candidates: Candidates, swap_cost: SwapCost, below: read Stage?) -> Stage {
  earlier: List<Route> = if below is some(stage) { stage.routes } else { [] }
  Stage.after(earlier, candidates, swap_cost)
}

pub fn Stage.offer(edit self, more: [Candidate], below: read Stage?) {
  earlier = if below is some(stage) { stage.routes[..] } else { @earlier[..] }
  if more.is_empty() and earlier == @earlier { return }
  self = Stage.after(earlier, @candidates + more, @swap_cost)
}

fn Stage.follow(edit self, take earlier: List<Route>) {
  (routes, rise) = find_routes(earlier, @candidates, @swap_cost)
  (@earlier, @routes, @rise) = (earlier, routes, rise)
}

fn Stage.after(
  take earlier: List<Route>,
  take candidates: Candidates,
  swap_cost: SwapCost,
) -> Stage {
  (routes, rise) = find_routes(earlier, candidates, swap_cost)
  Stage { candidates, swap_cost, earlier, routes, rise }
}

pub fn cheapest(edit rows: [Stage]) -> Schedule {
  require rows.size > 0

  tested claim is_sequence(rows, result.picks)
  tested claim result.cost == cost_of(rows, result.picks, rows.size)

  // No other sequence of these candidates is cheaper.
  tested claim every other: List<Size> {
    if is_sequence(rows, other) { result.cost <= cost_of(rows, other, rows.size) }
  }

  var cost = 0
  for row in 0..rows.size {
    earlier = if row == 0 { rows[0].routes[..0] } else { rows[row - 1].routes[..] }
    if rows[row].earlier != earlier { rows[row].follow(earlier) }

    cost += rows[row].rise
  }

  var picks = List.filled(rows.size, Size(0)), at: Size = 0
  for row in reverse 0..rows.size {
    route = rows[row].routes[at]
    (picks[row], at) = (route.pick, route.previous)
  }

  Schedule { picks, cost }
}

// Returns the routes that are worth keeping, and the cost of the first. With no earlier routes,
// this is the first row, whose yarns are loaded for free.
simd fn find_routes(
  earlier: [Route],
  candidates: [Candidate],
  swap_cost: SwapCost,
) -> (List<Route>, Int) {
  require candidates.size > 0
  tested claim are_best_routes(result.0, result.1, earlier, candidates, swap_cost)

  var costs = List<(Int, Size)>(), leader: Size = 0
  costs.reserve(candidates.size)
  for at, candidate in candidates {
    (least, previous) = best_arrival(earlier, candidate.yarns, swap_cost)
    costs.push((least + candidate.error, previous))
    if costs[at].0 < costs[leader].0 { leader = at }
  }

  (rise, from) = costs[leader]
  leading = candidates[leader].yarns
  var routes: List<Route> = [Route { yarns: leading, pick: leader, extra: 0, previous: from }]
  for pick, (cost, previous) in costs {
    yarns = candidates[pick].yarns
    if cost - rise < swap_cost * count_swaps(leading, yarns) {
      routes.push(Route { yarns, pick, extra: cost - rise, previous })
    }
  }

  (routes, rise)
}

// Returns the least cost of getting to some yarns, and the first route that gives it.
inline fn best_arrival(earlier: [Route], yarns: YarnSet, swap_cost: SwapCost) -> (Int, Size) {
  var least = 0, previous: Size = 0
  for at, route in earlier {
    cost = route.extra + swap_cost * count_swaps(route.yarns, yarns)
    if at == 0 or cost < least { (least, previous) = (cost, at) }
  }

  (least, previous)
}

// ## Why the result is the cheapest

// The cost of taking one of the earlier routes, and then swapping to some yarns.
spec fn arrival(earlier: [Route], previous: Size, yarns: YarnSet, swap_cost: Int) -> Int {
  if previous >= earlier.size { return 0 }
  earlier[previous].extra + swap_cost * swaps_between(earlier[previous].yarns, yarns)
}

// Whether a route really costs what it says.
spec fn is_route(
  route: Route,
  rise: Int,
  earlier: [Route],
  candidates: [Candidate],
  swap_cost: Int,
) -> Bool {
  route.pick < candidates.size
    and route.yarns == candidates[route.pick].yarns
    and route.previous < max(earlier.size, 1)
    and route.extra >= 0
    and rise + route.extra
      == arrival(earlier, route.previous, route.yarns, swap_cost) + candidates[route.pick].error
}

// Whether one of the routes, with the swaps from it to some yarns, costs no more than `limit`.
spec fn can_reach(routes: [Route], yarns: YarnSet, limit: Int, swap_cost: Int) -> Bool {
  routes.any(route => route.extra + swap_cost * swaps_between(route.yarns, yarns) <= limit)
}

// Whether the routes are real, and are as good as any way to go on from the earlier ones.
spec fn are_best_routes(
  routes: [Route],
  rise: Int,
  earlier: [Route],
  candidates: [Candidate],
  swap_cost: Int,
) -> Bool {
  routes.size > 0
    and routes[0].extra == 0
    and every route in routes { is_route(route, rise, earlier, candidates, swap_cost) }
    and every candidate in candidates {
      every previous in 0..max(earlier.size, 1) {
        cost = arrival(earlier, previous, candidate.yarns, swap_cost) + candidate.error
        can_reach(routes, candidate.yarns, cost - rise, swap_cost)
      }
    }
}
