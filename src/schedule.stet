// Picks one candidate set of yarns for each row, by dynamic programming, so that color error and
// swaps together cost as little as they can.
//
// A route to a candidate is dropped if it's no dearer to take the cheapest route instead, and then
// swap to that candidate's yarns. That leaves about three in a row. Their costs are stored as
// extras over the cheapest, so a change to one row is usually forgotten a few rows later. That lets
// each core work on its own rows, and a later round skip the rows that it hasn't touched.

import ./machine { YarnSet, count_set_swaps, detours_save_nothing, set_swaps }

// At this price, swapping every carrier in every row of the longest program still fits in an Int.
pub const max_swap_cost = 1_000_000_000_000

// What one swap costs, in points of color error.
pub type SwapCost = Int where 1 <= it <= max_swap_cost

// Yarns that could be loaded for a row, and that row's color error if they are.
pub data Candidate { yarns: YarnSet, error: u32 }

pub type Candidates = List<Candidate> where it.size > 0

// The position of the chosen candidate in each row, and what the whole sequence costs.
pub data Schedule { picks: List<Size>, cost: Int }

// The cheapest way to knit up to and including a candidate. `previous` is among the last row's.
data Route { yarns: YarnSet, pick: Size, extra: Int, previous: Size }

// One row's candidates, and the routes through them that follow on from some `earlier` ones. The
// cheapest route comes first, and `rise` is how much more it costs than the cheapest earlier one.
pub type Stage {
  pub readonly candidates: Candidates,
  pub readonly swap_cost: SwapCost,
  earlier: List<Route>,
  routes: List<Route>,
  rise: Int,
}
  claim are_best_routes(@routes, @rise, @earlier, @candidates, @swap_cost)

// Whether `picks` chooses a candidate in every row.
pub spec fn is_sequence(rows: [Stage], picks: [Size]) -> Bool {
  picks.size == rows.size and every row in 0..rows.size { picks[row] < rows[row].candidates.size }
}

// The color error of the first `count` rows, plus the price of the swaps between them.
pub spec fn cost_of(rows: [Stage], picks: [Size], count: Int) -> Int {
  require is_sequence(rows, picks), count <= rows.size

  if count <= 0 { return 0 }
  last = rows[count - 1].candidates[picks[count - 1]]
  if count == 1 { return last.error }
  before = rows[count - 2].candidates[picks[count - 2]]
  cost_of(rows, picks, count - 1)
    + rows[count - 1].swap_cost * set_swaps(before.yarns, last.yarns)
    + last.error
}

// The swaps between the picked candidates of the first `count` rows.
pub spec fn total_pick_swaps(rows: [Stage], picks: [Size], count: Int) -> Int {
  require is_sequence(rows, picks), count <= rows.size
  claim result >= 0

  if count <= 1 { return 0 }
  before = rows[count - 2].candidates[picks[count - 2]]
  total_pick_swaps(rows, picks, count - 1)
    + set_swaps(before.yarns, rows[count - 1].candidates[picks[count - 1]].yarns)
}

// Whether a schedule costs what it says, and no other sequence of these candidates is cheaper.
pub spec fn is_cheapest(schedule: Schedule, rows: [Stage]) -> Bool {
  is_sequence(rows, schedule.picks)
    and schedule.cost == cost_of(rows, schedule.picks, rows.size)
    and every other: List<Size> {
      if is_sequence(rows, other) { schedule.cost <= cost_of(rows, other, rows.size) }
    }
}

// `below` is only a guess at the row before, which saves work if it's right.
pub fn Stage.new(take candidates: Candidates, swap_cost: SwapCost, below: read Stage?) -> Stage {
  claim result.candidates == old candidates and result.swap_cost == swap_cost

  earlier: List<Route> = if below is some(stage) { stage.routes } else { [] }
  Stage.after(earlier, candidates, swap_cost)
}

pub fn Stage.offer(edit self, more: [Candidate], below: read Stage?) {
  claim @candidates == old @candidates + more and @swap_cost == old @swap_cost

  earlier = if below is some(stage) { stage.routes[..] } else { @earlier[..] }
  if more.is_empty() and earlier == @earlier { return }
  self = Stage.after(earlier, @candidates + more, @swap_cost)
}

fn Stage.after(
  take earlier: List<Route>,
  take candidates: Candidates,
  swap_cost: SwapCost,
) -> Stage {
  claim result.earlier == old earlier
  claim result.candidates == old candidates and result.swap_cost == swap_cost

  (routes, rise) = find_routes(earlier, candidates, swap_cost)
  Stage { candidates, swap_cost, earlier, routes, rise }
}

pub fn cheapest(edit rows: [Stage]) -> Schedule {
  require rows.size > 0, have_one_swap_cost(rows)

  claim have_same_candidates(rows, old rows)
  claim is_cheapest(result, rows)

  link(edit rows)
  schedule = trace_back(rows)
  prove every other: List<Size> {
    if is_sequence(rows, other) { schedule.cost <= cost_of(rows, other, rows.size) }
  } by {
    routes_are_cheapest(rows, other, rows.size - 1)
  }

  schedule
}

// Returns the least cost of knitting up to and including each candidate of each row.
pub simd fn floors(edit rows: [Stage]) -> List<List<Int>> {
  require have_one_swap_cost(rows)
  claim have_same_candidates(rows, old rows) and result.size == rows.size
  claim every row, stage in rows { result[row].size == stage.candidates.size }
  claim every picks: List<Size> {
    if is_sequence(rows, picks) {
      every row, pick in picks { result[row][pick] <= cost_of(rows, picks, row + 1) }
    }
  }

  link(edit rows)
  var costs = List<List<Int>>(), below = 0
  for row, stage in rows {
    invariant costs.size == row and below == least_cost(rows, row)
    invariant every i in 0..row { are_least_costs(costs[i], rows[i], least_cost(rows, i)) }

    costs.push(stage.candidates.map(it => below + best_way(stage.earlier, it, stage.swap_cost).0))
    below += stage.rise
  }

  prove every picks: List<Size> {
    if is_sequence(rows, picks) {
      every row, pick in picks { costs[row][pick] <= cost_of(rows, picks, row + 1) }
    }
  } by {
    prove every row, pick in picks { costs[row][pick] <= cost_of(rows, picks, row + 1) } by {
      no_way_is_under_its_least_cost(rows, picks, row, costs[row])
    }
  }

  costs
}

pub fn have_one_swap_cost(rows: [Stage]) -> Bool {
  every row in 1..rows.size { rows[row].swap_cost == rows[row - 1].swap_cost }
}

// Redoes each row whose guess at the row before was wrong.
fn link(edit rows: [Stage]) {
  claim are_linked(rows, rows.size) and have_same_candidates(rows, old rows)

  for row in 0..rows.size {
    earlier = if row == 0 { rows[0].routes[..0] } else { rows[row - 1].routes[..] }
    if rows[row].earlier != earlier {
      rows[row] = Stage.after(earlier, copy rows[row].candidates, rows[row].swap_cost)
    }
  }
}

fn trace_back(rows: [Stage]) -> Schedule {
  require rows.size > 0
  proved require are_linked(rows, rows.size)
  claim is_sequence(rows, result.picks)
  claim result.cost == least_cost(rows, rows.size)
  claim result.cost == cost_of(rows, result.picks, rows.size)

  var picks = List.filled(rows.size, Size(0)), at: Size = 0, cost = 0
  spec var path = picks
  for row in reverse 0..rows.size {
    invariant cost == least_cost(rows, rows.size) - least_cost(rows, row)
    invariant follows_routes(rows, picks, path, row)
    invariant if row == rows.size {
      at == 0
    } else {
      at == rows[row].routes[path[row]].previous and path[rows.size - 1] == 0
    }

    route = rows[row].routes[at]
    spec path[row] = at
    (picks[row], at) = (route.pick, route.previous)
    cost += rows[row].rise
  }

  proof following_routes_costs(rows, picks, path, rows.size - 1)
  Schedule { picks, cost }
}

// Returns the routes that are worth keeping, and the cost of the first. With no earlier routes,
// this is the first row, whose yarns are loaded for free.
simd fn find_routes(
  earlier: [Route],
  candidates: [Candidate],
  swap_cost: SwapCost,
) -> (List<Route>, Int) {
  require candidates.size > 0
  claim are_best_routes(result.0, result.1, earlier, candidates, swap_cost)

  var costs = List<(Int, Size)>(), leader: Size = 0
  costs.reserve(candidates.size)
  for at, candidate in candidates {
    invariant costs.size == at and leader < max(at, 1)
    invariant every i in 0..at { is_best_way(costs[i], earlier, candidates[i], swap_cost) }
    invariant every i in 0..at { costs[leader].0 <= costs[i].0 }

    costs.push(best_way(earlier, candidate, swap_cost))
    if costs[at].0 < costs[leader].0 { leader = at }
  }

  (rise, from) = costs[leader]
  leading = candidates[leader].yarns
  var routes: List<Route> = [Route { yarns: leading, pick: leader, extra: 0, previous: from }]
  for pick, (cost, previous) in costs {
    invariant routes.size > 0 and routes[0].extra == 0 and routes[0].yarns == leading
    invariant every route in routes { is_route(route, rise, earlier, candidates, swap_cost) }
    invariant every i in 0..pick {
      can_reach(routes, candidates[i].yarns, costs[i].0 - rise, swap_cost)
    }

    yarns = candidates[pick].yarns
    if cost - rise < swap_cost * count_set_swaps(leading, yarns) {
      routes.push(Route { yarns, pick, extra: cost - rise, previous })
    }
  }

  (routes, rise)
}

// Returns the least cost of knitting up to and including a candidate, and the first earlier route
// that gives it.
inline fn best_way(earlier: [Route], candidate: Candidate, swap_cost: SwapCost) -> (Int, Size) {
  claim is_best_way(result, earlier, candidate, swap_cost)

  var least = 0, previous: Size = 0
  for at, route in earlier {
    cost = route.extra + swap_cost * count_set_swaps(route.yarns, candidate.yarns)
    if at == 0 or cost < least { (least, previous) = (cost, at) }
  }

  (least + candidate.error, previous)
}

// ## Why the result is the cheapest

// The cost of taking one of the earlier routes, and then swapping to some yarns.
spec fn arrival(earlier: [Route], previous: Size, yarns: YarnSet, swap_cost: Int) -> Int {
  if previous >= earlier.size { return 0 }
  earlier[previous].extra + swap_cost * set_swaps(earlier[previous].yarns, yarns)
}

spec fn is_best_way(
  way: (Int, Size),
  earlier: [Route],
  candidate: Candidate,
  swap_cost: Int,
) -> Bool {
  way.1 < max(earlier.size, 1)
    and way.0 == arrival(earlier, way.1, candidate.yarns, swap_cost) + candidate.error
    and every previous in 0..max(earlier.size, 1) {
      way.0 <= arrival(earlier, previous, candidate.yarns, swap_cost) + candidate.error
    }
}

// Whether a route really costs what it says.
spec fn is_route(
  route: Route,
  rise: Int,
  earlier: [Route],
  candidates: [Candidate],
  swap_cost: Int,
) -> Bool {
  route.pick < candidates.size
    and route.yarns == candidates[route.pick].yarns
    and route.previous < max(earlier.size, 1)
    and route.extra >= 0
    and rise + route.extra
      == arrival(earlier, route.previous, route.yarns, swap_cost) + candidates[route.pick].error
}

// Whether one of the routes, with the swaps from it to some yarns, costs no more than `limit`.
spec fn can_reach(routes: [Route], yarns: YarnSet, limit: Int, swap_cost: Int) -> Bool {
  routes.any(route => route.extra + swap_cost * set_swaps(route.yarns, yarns) <= limit)
}

// Whether the routes are real, and are as good as any way to go on from the earlier ones.
spec fn are_best_routes(
  routes: [Route],
  rise: Int,
  earlier: [Route],
  candidates: [Candidate],
  swap_cost: Int,
) -> Bool {
  routes.size > 0
    and routes[0].extra == 0
    and every route in routes { is_route(route, rise, earlier, candidates, swap_cost) }
    and every candidate in candidates {
      every previous in 0..max(earlier.size, 1) {
        cost = arrival(earlier, previous, candidate.yarns, swap_cost) + candidate.error
        can_reach(routes, candidate.yarns, cost - rise, swap_cost)
      }
    }
}

pub spec fn have_same_candidates(these: [Stage], those: [Stage]) -> Bool {
  these.size == those.size and every row in 0..these.size {
    these[row].candidates == those[row].candidates and these[row].swap_cost == those[row].swap_cost
  }
}

// Whether the first `count` rows each follow on from the routes of the row before.
spec fn are_linked(rows: [Stage], count: Int) -> Bool {
  count <= rows.size
    and (count <= 0 or rows[0].earlier.size == 0)
    and every row in 1..count { rows[row].earlier == rows[row - 1].routes }
}

// What the cheapest route through the first `count` rows costs.
spec fn least_cost(rows: [Stage], count: Int) -> Int {
  require count <= rows.size

  if count <= 0 { 0 } else { least_cost(rows, count - 1) + rows[count - 1].rise }
}

// Whether the picks from row `start` on are those of a chain of routes, which `path` names.
spec fn follows_routes(rows: [Stage], picks: [Size], path: [Size], start: Size) -> Bool {
  picks.size == rows.size
    and path.size == rows.size
    and every row in start..rows.size {
      path[row] < rows[row].routes.size and picks[row] == rows[row].routes[path[row]].pick
    }
    and every row in start + 1..rows.size { path[row - 1] == rows[row].routes[path[row]].previous }
}

proof fn following_routes_costs(rows: [Stage], picks: [Size], path: [Size], row: Int) {
  require are_linked(rows, rows.size), 0 <= row < rows.size
  require is_sequence(rows, picks), follows_routes(rows, picks, path, 0)
  claim cost_of(rows, picks, row + 1)
    == least_cost(rows, row + 1) + rows[row].routes[path[row]].extra

  if row > 0 { following_routes_costs(rows, picks, path, row - 1) }
}

// However a sequence gets to a row's candidate, one of its routes and some swaps do as well.
proof fn routes_are_cheapest(rows: [Stage], picks: [Size], row: Int) {
  require are_linked(rows, rows.size), have_one_swap_cost(rows), 0 <= row < rows.size
  claim if is_sequence(rows, picks) {
    can_reach(
      rows[row].routes,
      rows[row].candidates[picks[row]].yarns,
      cost_of(rows, picks, row + 1) - least_cost(rows, row + 1),
      rows[row].swap_cost,
    )
  }

  if not is_sequence(rows, picks) { return }
  stage = rows[row]
  last = stage.candidates[picks[row]]
  if row == 0 { return }

  routes_are_cheapest(rows, picks, row - 1)
  before = rows[row - 1].candidates[picks[row - 1]]
  spare = cost_of(rows, picks, row) - least_cost(rows, row)
  previous = stage.earlier.find_where(route => {
    route.extra + stage.swap_cost * set_swaps(route.yarns, before.yarns) <= spare
  }) else never

  detours_save_nothing(stage.earlier[previous].yarns, before.yarns, last.yarns)
  prove arrival(stage.earlier, previous, last.yarns, stage.swap_cost)
    <= spare + stage.swap_cost * set_swaps(before.yarns, last.yarns)
}

// Whether no earlier route gets to any of a row's candidates for less than these costs.
spec fn are_least_costs(costs: [Int], stage: Stage, below: Int) -> Bool {
  costs.size == stage.candidates.size and every pick, candidate in stage.candidates {
    every previous in 0..max(stage.earlier.size, 1) {
      costs[pick]
        <= below
          + arrival(stage.earlier, previous, candidate.yarns, stage.swap_cost)
          + candidate.error
    }
  }
}

proof fn no_way_is_under_its_least_cost(rows: [Stage], picks: [Size], row: Int, costs: [Int]) {
  require are_linked(rows, rows.size), have_one_swap_cost(rows), 0 <= row < rows.size
  require is_sequence(rows, picks), are_least_costs(costs, rows[row], least_cost(rows, row))
  claim costs[picks[row]] <= cost_of(rows, picks, row + 1)

  stage = rows[row]
  last = stage.candidates[picks[row]]
  if row == 0 { return }

  routes_are_cheapest(rows, picks, row - 1)
  before = rows[row - 1].candidates[picks[row - 1]]
  spare = cost_of(rows, picks, row) - least_cost(rows, row)
  previous = stage.earlier.find_where(route => {
    route.extra + stage.swap_cost * set_swaps(route.yarns, before.yarns) <= spare
  }) else never

  detours_save_nothing(stage.earlier[previous].yarns, before.yarns, last.yarns)
}
