import ./machine { set_of }
import ./samples { cheapest_of, single_yarns }

test "a stripe gets its own yarn only if that's worth the swap in and the swap out" {
  rows = [single_yarns([0, 500]), single_yarns([100, 0]), single_yarns([0, 500])]
  expect cheapest_of(rows, 49) == Schedule { picks: [0, 1, 0], cost: 98 }
  expect cheapest_of(rows, 51) == Schedule { picks: [0, 0, 0], cost: 100 }
  expect cheapest_of(rows, 50).cost == 100
}

test "loading the first row is free" {
  expect cheapest_of([single_yarns([7, 3, 5])], 1000) == Schedule { picks: [1], cost: 3 }
}

// Small numbers make for shared yarns and for ties.
type SmallYarn = u16 where it < 3
data Pair { light: SmallYarn, dark: SmallYarn, error: u8 }
type SmallRow = List<Pair> where 1 <= it.size <= 4
type SmallPicture = List<SmallRow> where 1 <= it.size <= 5

fn cheapest_by_trying_all(rows: [SmallRow], before: Pair?, swap_cost: Int) -> Int {
  row = rows.first() else return 0
  costs = row.map(pair => {
    swaps = before.map(it => Int(it.light != pair.light) + Int(it.dark != pair.dark)) else 0
    swaps * swap_cost + pair.error + cheapest_by_trying_all(rows[1..], pair, swap_cost)
  })

  costs.min() else never
}

test "matches trying every sequence" (picture: SmallPicture, price: u8) {
  swap_cost = Int(price) + 1
  var rows = List<Candidates>()
  for row in picture {
    rows.push(row.map(pair => Candidate {
      yarns: set_of([pair.light, pair.dark + 3]),
      error: pair.error,
    }))
  }

  expect cheapest_of(rows, swap_cost).cost == cheapest_by_trying_all(picture, none, swap_cost)
}
