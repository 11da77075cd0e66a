import random
import ./machine { set_of }
import ./samples { cheapest_of, single_yarns }

// One swap saves 100 and two save 500, so no price makes one swap the cheapest.
test "a count of swaps that no price gives is still found, if it pays" {
  rows = [single_yarns([0, 900]), single_yarns([500, 0]), single_yarns([0, 400])]
  expect cheapest_of(rows, 10, 2) == Schedule { picks: [0, 1, 0], cost: 20 }
  expect cheapest_of(rows, 10, 1) == Schedule { picks: [0, 1, 1], cost: 410 }
  expect cheapest_of(rows, 101, 1) == Schedule { picks: [0, 0, 0], cost: 500 }
  expect cheapest_of(rows, 10, 0) == Schedule { picks: [0, 0, 0], cost: 500 }
}

test "the limit holds even if the highest price wouldn't stop a swap" {
  (dark, light) = (single_yarns([0, u32.max_value()]), single_yarns([u32.max_value(), 0]))
  rows = List.filled(300, dark) + List.filled(301, light)
  expect cheapest_of(rows, each(1, max_swap_cost), 0)
    == Schedule { picks: List.filled(601, 1), cost: 300 * Int(u32.max_value()) }
}

fn new_yarns(before: Candidate, after: Candidate) -> Int {
  after.yarns.count(yarn => not before.yarns.has(yarn))
}

// Keeps the least cost for every candidate and every count of swaps, and drops nothing.
fn plain_cost(rows: [List<Candidate>], swap_cost: Int, limit: Int) -> Int {
  var costs = Map<(Int, Int), Int>()
  for pick, candidate in rows[0] { costs[(pick, 0)] = candidate.error }
  for row in 1..rows.size {
    var next = Map<(Int, Int), Int>()
    for (from, used), cost in costs {
      for pick, candidate in rows[row] {
        swaps = new_yarns(rows[row - 1][from], candidate)
        if used + swaps > limit { continue }
        edit least = next.get_or_insert((pick, used + swaps), Int.max_value())
        least = min(least, cost + swap_cost * swaps + candidate.error)
      }
    }

    costs = next
  }

  costs.values().min() else panic("one set is in every row")
}

test "matches keeping every route, whatever the guess at the price" (seed: u64, guess: SwapCost) {
  var rng = random.new(seed)

  // A small spread makes for ties.
  spread = [2, 10, 100_000][rng.below(3)]
  rows = List.filled_by(1 + rng.below([30, 30, 30, 600][rng.below(4)]), _ => {
    sets = List.filled_by(rng.below(6), _ => set_of([u16(rng.below(3)), u16(3 + rng.below(3))]))
    (sets + [set_of([0, 3])]).map(yarns => Candidate { yarns, error: u32(rng.below(spread)) })
  })

  (swap_cost, limit) = (1 + rng.below(1 + spread / 4), rng.below(12))
  best = cheapest_of(rows, swap_cost, limit, guess)
  expect best.cost == plain_cost(rows, swap_cost, limit)

  picked = List.filled_by(rows.size, row => rows[row][best.picks[row]])
  swaps = List.filled_by(rows.size - 1, row => new_yarns(picked[row], picked[row + 1])).sum()
  expect swaps <= limit
  expect best.cost == swap_cost * swaps + picked.sum(it => Int(it.error))
}
