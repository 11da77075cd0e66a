// Why no route is dropped that the cheapest sequence within the limit needs.

part of rationing

spec fn all_have_price(rows: [Stage], price: Int) -> Bool {
  every stage in rows { stage.swap_cost == price }
}

spec fn are_repriced(priced: [Stage], rows: [Stage], price: Int) -> Bool {
  priced.size == rows.size and every row, stage in priced {
    stage.candidates == rows[row].candidates and stage.swap_cost == price
  }
}

// Whether a sequence is within the limit and under the ceiling.
spec fn is_contender(picks: [Size], rows: [Stage], terms: Terms) -> Bool {
  is_sequence(rows, picks)
    and total_pick_swaps(rows, picks, rows.size) <= terms.limit
    and cost_of(rows, picks, rows.size) <= terms.ceiling
}

// Whether a sequence never gets to a candidate for less than its floor, with tolls.
spec fn is_above_floors(picks: [Size], floors: [List<Int>], rows: [Stage], toll: Int) -> Bool {
  is_sequence(rows, picks) and floors.size == rows.size and every row in 0..rows.size {
    picks[row] < floors[row].size
      and floors[row][picks[row]]
        <= cost_of(rows, picks, row + 1) + toll * total_pick_swaps(rows, picks, row + 1)
  }
}

// Whether some costs have one for just this many swaps, which is no more than `most`.
spec fn has_cost(fewest: Int, costs: [Int], swaps: Int, most: Int) -> Bool {
  fewest <= swaps < fewest + costs.size and costs[swaps - fewest] <= most
}

spec fn Front.has_least(self, toll: Int) -> Bool {
  every at, cost in @costs { @least <= cost + toll * (@fewest + at) }
}

// Whether some costs take in one of a front's routes, after the swaps to it, if there's room for
// that.
spec fn takes_in(
  fewest: Int,
  costs: [Int],
  front: Front,
  at: Int,
  yarns: YarnSet,
  room: Int,
  terms: Terms,
) -> Bool {
  swaps = set_swaps(yarns, front.yarns)
  route = front.costs.get(at) else return true
  (total, cost) = (front.fewest + at + swaps, route + terms.swap_cost * swaps)
  not front.has_least(terms.toll)
    or total > terms.limit
    or cost + terms.toll * total > room
    or has_cost(fewest, costs, total, cost)
}

// Whether a front has a route that's as good as what a sequence does from some row on.
spec fn Front.covers(self, picks: [Size], row: Int, rows: [Stage], toll: Int) -> Bool {
  if not is_sequence(rows, picks) or not (0 <= row < rows.size) { return false }
  candidate = rows[row].candidates[picks[row]]
  swaps = total_pick_swaps(rows, picks, rows.size) - total_pick_swaps(rows, picks, row + 1)
  cost = cost_of(rows, picks, rows.size) - cost_of(rows, picks, row + 1) + candidate.error
  @yarns == candidate.yarns and @has_least(toll) and has_cost(@fewest, @costs, swaps, cost)
}

spec fn is_covered(picks: [Size], row: Int, fronts: [Front], rows: [Stage], toll: Int) -> Bool {
  row == rows.size or fronts.any(front => front.covers(picks, row, rows, toll))
}

// Whether a sequence's route has come down as far as the row above this one, and has to go on.
spec fn is_due(
  picks: [Size],
  row: Int,
  above: [Front],
  rows: [Stage],
  floors: [List<Int>],
  terms: Terms,
) -> Bool {
  0 <= row < rows.size
    and terms.toll >= 0
    and all_have_price(rows, terms.swap_cost)
    and is_contender(picks, rows, terms)
    and is_above_floors(picks, floors, rows, terms.toll)
    and is_covered(picks, row + 1, above, rows, terms.toll)
}

proof fn tolls_add_up(
  rows: [Stage],
  priced: [Stage],
  picks: [Size],
  price: Int,
  toll: Int,
  count: Int,
) {
  require priced.size == rows.size,
    every row in 0..rows.size { priced[row].candidates == rows[row].candidates }
  require all_have_price(rows, price), all_have_price(priced, price + toll)
  require is_sequence(rows, picks), count <= rows.size
  claim cost_of(priced, picks, count)
    == cost_of(rows, picks, count) + toll * total_pick_swaps(rows, picks, count)

  if count > 1 { tolls_add_up(rows, priced, picks, price, toll, count - 1) }
}
