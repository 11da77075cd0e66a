// Picks the cheapest sequence of candidates that makes no more than so many swaps.
//
// Raising the price of a swap gives fewer of them, but skips some counts and can miss the cheapest
// sequence. So this works down from the last row, with a route to each candidate for each count of
// swaps. That's far too many routes to keep, and here a higher price does help. With a toll added
// to each swap, the schedule gives a floor under what the rows below a route can cost. A route is
// dropped if it would then pass a ceiling, even with the toll refunded for every swap that's
// allowed. The ceiling starts low, and is raised until some sequence is under it.

part proofs/rationing

import parallel
import ./limits { SwapLimit, allows }
import ./machine { YarnSet, count_set_swaps, set_swaps }
import ./schedule {
  Candidate, Schedule, Stage, SwapCost, cost_of, have_one_swap_cost, have_same_candidates,
  is_sequence, max_swap_cost, total_pick_swaps,
}

// Whether a schedule costs what it says, and no sequence within the limit is cheaper.
pub spec fn is_cheapest_within(best: Schedule, rows: [Stage], max_swaps: Int?) -> Bool {
  is_sequence(rows, best.picks)
    and best.cost == cost_of(rows, best.picks, rows.size)
    and every other: List<Size> {
      if is_sequence(rows, other) and allows(max_swaps, total_pick_swaps(rows, other, rows.size)) {
        best.cost <= cost_of(rows, other, rows.size)
      }
    }
}

// Some sequence of the candidates has to be within the limit. `price` is a guess at what a swap
// should cost with its toll, and is left as a guess for next time.
pub fn cheapest(edit rows: [Stage], max_swaps: SwapLimit?, edit price: SwapCost) -> Schedule {
  require rows.size > 0, have_one_swap_cost(rows)
  claim have_same_candidates(rows, old rows) and is_cheapest_within(result, rows, max_swaps)

  free = schedule.cheapest(edit rows)
  limit = max_swaps else return free
  if count_total_pick_swaps(rows, free.picks) <= limit { return free }

  price = fair_price(rows, free, limit, price)
  cheapest_with_toll(rows, limit, price)
}

// The first ceiling is over the floor by the toll divided by this. A low ceiling is quick to try,
// since few routes fit under it, and each one that fails is raised fourfold. So this only has to be
// small beside the price of a swap. Any number gives the same cost.
const first_slack_divisor = 64

fn cheapest_with_toll(rows: [Stage], limit: SwapLimit, price: SwapCost) -> Schedule {
  require rows.size > 0, have_one_swap_cost(rows), price >= rows[0].swap_cost
  claim is_cheapest_within(result, rows, limit)

  (swap_cost, toll) = (rows[0].swap_cost, price - rows[0].swap_cost)
  var priced = at_price(rows, price)
  floors = schedule.floors(edit priced)
  prove every picks: List<Size> {
    if is_sequence(rows, picks) { is_above_floors(picks, floors, rows, toll) }
  } by {
    prove every row in 0..rows.size {
      floors[row][picks[row]]
        <= cost_of(rows, picks, row + 1) + toll * total_pick_swaps(rows, picks, row + 1)
    } by {
      tolls_add_up(rows, priced, picks, swap_cost, toll, row + 1)
    }
  }

  least = (floors[rows.size - 1].min() else panic("a row has candidates")) - toll * limit
  var slack = toll / first_slack_divisor
  loop {
    terms = Terms { swap_cost, toll, limit, ceiling: least + slack }
    if cheapest_under(rows, floors, terms) is some(found) { return found }
    slack = 4 * slack + 1
  }
}

fn count_total_pick_swaps(rows: [Stage], picks: [Size]) -> Int {
  var swaps = 0
  for row in 1..rows.size {
    before = rows[row - 1].candidates[picks[row - 1]]
    swaps += count_set_swaps(before.yarns, rows[row].candidates[picks[row]].yarns)
  }

  swaps
}

fn cost_along(rows: [Stage], picks: [Size]) -> Int {
  require picks.size == rows.size, every row, pick in picks { pick < rows[row].candidates.size }
  claim result == cost_of(rows, picks, rows.size)

  var cost = 0
  for row, stage in rows {
    own = stage.candidates[picks[row]]
    if row > 0 {
      cost += stage.swap_cost
        * count_set_swaps(rows[row - 1].candidates[picks[row - 1]].yarns, own.yarns)
    }

    cost += own.error
  }

  cost
}

// ## The toll

// The swaps and the color error of the sequence that's cheapest at some price.
data Trial { price: SwapCost, swaps: Int, error: Int }

fn Trial.of(rows: [Stage], best: Schedule) -> Trial {
  (price, swaps) = (rows[0].swap_cost, count_total_pick_swaps(rows, best.picks))
  Trial { price, swaps, error: best.cost - price * swaps }
}

// Returns about the price at which the swaps fall to the limit. Any price that's at least the rows'
// own gives the same cost in the end, but this one leaves the fewest routes.
fn fair_price(rows: [Stage], free: Schedule, limit: SwapLimit, guess: SwapCost) -> SwapCost {
  var over = Trial.of(rows, free), under: Trial? = none
  var price = max(guess, min(over.price + 1, max_swap_cost))

  // How far the next price may be from the last, in 32nds. It starts small, for a good guess.
  var stride = 1
  loop {
    var priced = at_price(rows, price)

    // allow(slow-guard): it's one comparison for each row
    best = schedule.cheapest(edit priced)
    trial = Trial.of(priced, best)
    if trial.swaps > limit { over = trial } else { under = trial }

    var aim = max_swap_cost
    if under is some(it) {
      nearer = if over.swaps - limit < limit - it.swaps { over } else { it }

      // It's near enough if no price between the two could raise the floor by much.
      if (it.price - over.price) * (nearer.swaps - limit).abs() <= price / 8 { return nearer.price }

      // This is the price at which the two cost the same.
      aim = (it.error - over.error) / (over.swaps - it.swaps)
      if aim >= it.price { return it.price }
    }

    if aim <= over.price { return over.price }
    price = aim.clamp(price * 32 / (32 + stride), price + (price * stride).ceil_div(32))
    stride = min(4 * stride, 256)
  }
}

// At a high price a wrong guess at the row before takes many rows to forget, so the cores get only
// a few, long parts.
fn at_price(rows: [Stage], price: SwapCost) -> List<Stage> {
  claim are_repriced(result, rows, price)

  part_size = rows.size.ceil_div(4)
  parts = parallel.filled_by(4, number => {
    repriced(
      rows[min(number * part_size, rows.size)..min((number + 1) * part_size, rows.size)],
      price,
    )
  })

  var priced = List<Stage>()
  for number, part in take parts {
    invariant are_repriced(priced, rows[..min(number * part_size, rows.size)], price)

    priced.append(part)
  }

  priced
}

fn repriced(rows: [Stage], price: SwapCost) -> List<Stage> {
  claim are_repriced(result, rows, price)

  var priced = List<Stage>()
  for row in rows { priced.push(Stage.new(row.candidates, price, priced.last())) }
  priced
}

// ## The routes

data Terms { swap_cost: SwapCost, toll: Int, limit: SwapLimit, ceiling: Int }

// More than any sequence within a limit can cost.
const no_route = 1 << 60

// The least that it costs to knit from one candidate to the last row, with no tolls, in just
// `fewest` swaps, then in one more, and so on. With their tolls, none of these is under `least`.
data Front { pick: Size, yarns: YarnSet, fewest: Size, costs: List<Int>, least: Int }

// Every row's fronts could take gigabytes, so they're only saved for one row in this many. The rest
// are worked out again when they're needed.
const span = 256

// Returns none if every sequence within the limit costs more than the ceiling.
fn cheapest_under(rows: [Stage], floors: [List<Int>], terms: Terms) -> Schedule? {
  proved require rows.size > 0 and terms.toll >= 0 and all_have_price(rows, terms.swap_cost)
  proved require every picks: List<Size> {
    if is_sequence(rows, picks) { is_above_floors(picks, floors, rows, terms.toll) }
  }

  claim if result is some(best) { is_cheapest_within(best, rows, terms.limit) }

  var fronts = List<Front>(), saved = List<List<Front>>()
  for row in reverse 0..rows.size {
    invariant every picks: List<Size> {
      if is_contender(picks, rows, terms) { is_covered(picks, row, fronts, rows, terms.toll) }
    }

    if row + 1 == rows.size or (row + 1) % span == 0 { saved.push(fronts) }
    fronts = fronts_at(row, fronts, rows, floors, terms)
    if fronts.is_empty() { return none }
  }

  cost = try fronts.flat_map(front => front.costs).min()
  if cost > terms.ceiling { return none }
  prove every other: List<Size> {
    if is_contender(other, rows, terms) { cost <= cost_of(rows, other, rows.size) }
  }

  // Only the bound above is proved, so the way back to it is checked.
  picks = trace_up(saved, rows, floors, terms)
  if cost_along(rows, picks) != cost { panic("a route costs what it says") }
  Schedule { picks, cost }
}

// Returns the fronts of those of a row's candidates that have any routes.
simd fn fronts_at(
  row: Size,
  above: [Front],
  rows: [Stage],
  floors: [List<Int>],
  terms: Terms,
) -> List<Front> {
  claim every picks: List<Size> {
    if is_due(picks, row, above, rows, floors, terms) {
      is_covered(picks, row, result, rows, terms.toll)
    }
  }

  var fronts = List<Front>()
  for pick in 0..rows[row].candidates.size {
    invariant every picks: List<Size> {
      if is_due(picks, row, above, rows, floors, terms) and picks[row] < pick {
        is_covered(picks, row, fronts, rows, terms.toll)
      }
    }

    if front_of(pick, row, above, rows, floors, terms) is some(front) { fronts.push(front) }
  }

  fronts
}

inline fn front_of(
  pick: Size,
  row: Size,
  above: [Front],
  rows: [Stage],
  floors: [List<Int>],
  terms: Terms,
) -> Front? {
  claim every picks: List<Size> {
    if is_due(picks, row, above, rows, floors, terms) and picks[row] == pick {
      result is some(front) and front.covers(picks, row, rows, terms.toll)
    }
  }

  // This is the most that the rows above can cost, with their tolls. A sequence within the limit
  // pays no more in tolls than is refunded here, and its rows up to this one cost at least the
  // floor.
  room = terms.ceiling + terms.toll * terms.limit - floors[row][pick]
  candidate = rows[row].candidates[pick]
  (fewest, costs): (Size, List<Int>) = if row + 1 == rows.size {
    (0, [0])
  } else {
    costs_above(candidate.yarns, above, room, terms)
  }

  trimmed(pick, candidate, fewest, costs, room, terms.toll)
}

// Returns what it costs to go on from some yarns, in a least number of swaps and in each one after.
inline fn costs_above(
  yarns: YarnSet,
  above: [Front],
  room: Int,
  terms: Terms,
) -> (Size, List<Int>) {
  claim every front in above {
    every at in 0..front.costs.size { takes_in(result.0, result.1, front, at, yarns, room, terms) }
  }

  var costs = List<Int>(), start: Size = terms.limit
  for front in above { start = min(start, front.fewest) }
  for number, front in above {
    invariant every done in above[..number] {
      every at in 0..done.costs.size { takes_in(start, costs, done, at, yarns, room, terms) }
    }

    swaps = Int(count_set_swaps(yarns, front.yarns))
    fewest = front.fewest + swaps
    if fewest > terms.limit or front.least + (terms.swap_cost + terms.toll) * swaps > room {
      continue
    }

    count = min(front.costs.size, terms.limit + 1 - fewest)
    costs.grow_to(fewest - start + count, no_route)
    lower(
      edit costs[fewest - start..fewest - start + count],
      front.costs[..count],
      terms.swap_cost * swaps,
    )
  }

  (start, costs)
}

inline fn lower(edit costs: [Int], others: [Int], extra: Int) {
  require others.size == costs.size
  claim every at, cost in costs { cost == min((old costs)[at], others[at] + extra) }

  for at in 0..costs.size { costs[at] = min(costs[at], others[at] + extra) }
}

// Drops the routes at each end that there's no room for, and adds the candidate's own error.
inline fn trimmed(
  pick: Size,
  candidate: Candidate,
  fewest: Size,
  costs: [Int],
  room: Int,
  toll: Int,
) -> Front? {
  claim if result is some(front) { front.yarns == candidate.yarns and front.has_least(toll) }
  claim every at, cost in costs {
    if cost + toll * (fewest + at) <= room {
      result is some(front)
        and has_cost(front.fewest, front.costs, fewest + at, cost + candidate.error)
    }
  }

  var start = costs.size, end: Size = 0, least = no_route
  for at, cost in costs {
    invariant end <= at and (start >= end or least <= room)
    invariant every i in 0..at {
      if costs[i] + toll * (fewest + i) <= room {
        start <= i < end and least <= costs[i] + toll * (fewest + i)
      }
    }

    with_tolls = cost + toll * (fewest + at)
    if with_tolls <= room {
      (start, end, least) = (min(start, at), at + 1, min(least, with_tolls))
    }
  }

  if start >= end { return none }
  Front {
    pick,
    yarns: candidate.yarns,
    fewest: fewest + start,
    costs: costs[start..end].map(cost => cost + candidate.error),
    least: least + candidate.error,
  }
}

// Goes up from the first row, and always takes the cheapest way on with the swaps that are left.
fn trace_up(
  take saved: List<List<Front>>,
  rows: [Stage],
  floors: [List<Int>],
  terms: Terms,
) -> List<Size> {
  var picks = List<Size>(), loaded: YarnSet? = none, left: Int = terms.limit
  for start in 0..rows.size by span {
    var tables: List<List<Front>> = [saved.pop() else panic("each span's fronts were saved")]
    for row in reverse start..min(start + span, rows.size) {
      tables.push(fronts_at(row, tables[tables.size - 1], rows, floors, terms))
    }

    for fronts in reverse tables[1..] {
      ways = fronts.filter_map(front => {
        swaps = loaded.map(it => Int(count_set_swaps(it, front.yarns))) else 0
        cost = try front.costs.first_items(max(left - swaps - front.fewest + 1, 0)).min()
        (cost + terms.swap_cost * swaps, swaps, front.pick)
      })

      (_, swaps, pick) = ways.min() else panic("the cheapest route goes on")
      (loaded, left) = (rows[picks.size].candidates[pick].yarns, left - swaps)
      picks.push(pick)
    }
  }

  picks
}
