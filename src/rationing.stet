// Picks the cheapest sequence of candidates that makes no more than so many swaps.
//
// Raising the price of a swap gives fewer of them, but skips some counts and can miss the cheapest
// sequence. So this works down from the last row, with a route to each candidate for each count of
// swaps. That's far too many routes to keep, and here a higher price does help. With a toll added
// to each swap, the schedule gives a floor under what the rows below a route can cost. A route is
// dropped if it would then pass a ceiling, even with the toll refunded for every swap that's
// allowed. The ceiling starts low, and is raised until some sequence is under it.

import ./limits { SwapLimit }
import ./machine { YarnSet, count_swaps }
import ./schedule { Candidate, Schedule, Stage, SwapCost, max_swap_cost }

// Some set has to be a candidate in every row, so that any limit can be met. `price` is a guess at
// the price with its toll, and is left as a guess for next time.
pub fn cheapest(edit rows: [Stage], max_swaps: SwapLimit?, edit price: SwapCost) -> Schedule {
  free = schedule.cheapest(edit rows)
  limit = max_swaps else return free
  if swaps_of(rows, free.picks) <= limit { return free }

  price = fair_price(rows, free, limit, price)
  var priced = at_price(rows, price)
  floors = schedule.floors(edit priced)
  toll = price - rows[0].swap_cost
  least = (floors[rows.size - 1].min() else never) - toll * limit
  var slack = toll / 64
  loop {
    terms = Terms { swap_cost: rows[0].swap_cost, toll, limit, ceiling: least + slack }
    if cheapest_under(rows, floors, terms) is some(found) { return found }
    slack = 4 * slack + 1
  }
}

fn swaps_of(rows: [Stage], picks: [Size]) -> Int {
  var swaps = 0
  for row in 1..rows.size {
    before = rows[row - 1].candidates[picks[row - 1]]
    swaps += count_swaps(before.yarns, rows[row].candidates[picks[row]].yarns)
  }

  swaps
}

// ## The toll

// The swaps and the color error of the sequence that's cheapest at some price.
data Trial { price: SwapCost, swaps: Int, error: Int }

fn Trial.of(rows: [Stage], best: Schedule) -> Trial {
  (price, swaps) = (rows[0].swap_cost, swaps_of(rows, best.picks))
  Trial { price, swaps, error: best.cost - price * swaps }
}

// Returns about the price at which the swaps fall to the limit. Any price that's at least the rows'
// own gives the same cost in the end, but this one leaves the fewest routes.
fn fair_price(rows: [Stage], free: Schedule, limit: SwapLimit, guess: SwapCost) -> SwapCost {
  var over = Trial.of(rows, free), under: Trial? = none
  var price = max(guess, min(over.price + 1, max_swap_cost))

  // How far the next price may be from the last, in 32nds. It starts small, for a good guess.
  var stride = 1
  loop {
    var priced = at_price(rows, price)
    best = schedule.cheapest(edit priced)
    trial = Trial.of(priced, best)
    if trial.swaps > limit { over = trial } else { under = trial }

    var aim = max_swap_cost
    if under is some(it) {
      // No price between the two could raise the floor by more than this.
      nearer = if over.swaps - limit < limit - it.swaps { over } else { it }
      if (it.price - over.price) * (nearer.swaps - limit).abs() <= price / 8 { return nearer.price }

      // This is the price at which the two cost the same.
      aim = (it.error - over.error) / (over.swaps - it.swaps)
      if aim >= it.price { return it.price }
    }

    if aim <= over.price { return over.price }
    price = aim.clamp(price * 32 / (32 + stride), price + (price * stride).ceil_div(32))
    stride = min(4 * stride, 256)
  }
}

fn at_price(rows: [Stage], price: SwapCost) -> List<Stage> {
  var priced = List<Stage>()
  for row in rows { priced.push(Stage.new(row.candidates, price, priced.last())) }
  priced
}

// ## The routes

data Terms { swap_cost: SwapCost, toll: Int, limit: SwapLimit, ceiling: Int }

// New yarns from some row on, and the changes after that. Routes share these, and one that's
// dropped frees its own, so they take little memory however many rows there are.
data Change { row: Size, yarns: YarnSet, next: Frozen<Change>? }

// A way to knit from one row to the last. Its cost has no tolls.
data Route { swaps: Int, cost: Int, changes: Frozen<Change>? }

// The routes from one candidate, and the least that any of them costs with its tolls.
data Front { yarns: YarnSet, routes: List<Route>, least: Int }

// Returns none if every sequence within the limit costs more than the ceiling.
fn cheapest_under(rows: [Stage], floors: [List<Int>], terms: Terms) -> Schedule? {
  last = rows.size - 1
  var fronts = rows[last].candidates.map(it => {
    routes: List<Route> = [Route { swaps: 0, cost: it.error, changes: none }]
    Front { yarns: it.yarns, routes, least: it.error }
  })

  for row in reverse 0..last {
    var next = List<Front>()
    for pick, candidate in rows[row].candidates {
      if front_from(candidate, row, floors[row][pick], fronts, terms) is some(it) { next.push(it) }
    }

    fronts = next
  }

  var best: Change? = none, cost = terms.ceiling + 1
  for front in fronts {
    for route in front.routes {
      if route.cost < cost {
        (best, cost) = (Change { row: 0, yarns: front.yarns, next: route.changes }, route.cost)
      }
    }
  }

  Schedule { picks: picks_for(try best, rows), cost }
}

// `floor` is the least that the rows up to and including this candidate can cost, with tolls.
simd fn front_from(
  candidate: Candidate,
  row: Size,
  floor: Int,
  above: [Front],
  terms: Terms,
) -> Front? {
  room = terms.ceiling + terms.toll * terms.limit - floor
  var routes = List<Route>()
  for front in above {
    swaps = Int(count_swaps(candidate.yarns, front.yarns))
    spare = room - (terms.swap_cost + terms.toll) * swaps
    if front.least > spare { continue }
    for route in front.routes {
      if route.swaps + swaps > terms.limit or route.cost + terms.toll * route.swaps > spare {
        continue
      }

      routes.push(Route {
        swaps: route.swaps + swaps,
        cost: route.cost + terms.swap_cost * swaps + candidate.error,
        changes: if front.yarns == candidate.yarns {
          route.changes
        } else {
          Frozen.of(Change { row: row + 1, yarns: front.yarns, next: route.changes })
        },
      })
    }
  }

  best = unbeaten(routes)
  least = try best.map(route => route.cost + terms.toll * route.swaps).min()
  Front { yarns: candidate.yarns, routes: best, least }
}

// Leaves out each route for which another is no dearer and makes no more swaps.
fn unbeaten(take routes: List<Route>) -> List<Route> {
  routes.sort_by(route => (route.swaps, route.cost))
  var best = List<Route>()
  for route in take routes {
    if best.is_empty() or route.cost < best[best.size - 1].cost { best.push(route) }
  }

  best
}

fn picks_for(first: Change, rows: [Stage]) -> List<Size> {
  var picks = List<Size>(), change = copy first
  for row, stage in rows {
    if change.next is some(next) and next.row == row { change = copy next.value }
    pick = stage.candidates.find_min_by(it => (it.yarns != change.yarns, it.error)) else never
    picks.push(pick)
  }

  picks
}
