test reload {
  [7, 2, 5], [2, 5, 7] => [7, 2, 5]
  [7, 2, 5], [1, 5, 7] => [7, 1, 5]
  [7, 2, 5], [2, 8, 9] => [8, 2, 9]
  [7], [3]             => [3]
}

test top_up {
  [7, 2, 5], [7, 9, 8] => [7, 9, 8]
  [7, 2, 5], [5, 7, 2] => [7, 2, 5]
  [7, 2, 5], [7, 7, 5] => [7, 2, 5]
  [7, 2, 5], [7, 7, 9] => [7, 2, 9]
  [7, 2, 5], [9, 7, 5] => [7, 9, 5]
  [7, 2, 5], [7, 9, 9] => [7, 9, 5]
}

test keeps_carriers {
  [1, 2], [1, 3] => true
  [1, 2], [3, 4] => true
  [1, 2], [2, 1] => false
  [1, 2], [3, 1] => false
}

fn three_of_five(number: Int) -> List<YarnId> {
  [u16(number % 5), u16(number / 5 % 5), u16(number / 25)]
}

test "there's a free carrier for every change among five yarns" {
  sets = List.filled_by(125, three_of_five).filter(yarns => has_no_repeats(yarns))
  for loaded in sets {
    for wanted in sets { expect reload(loaded, wanted).sorted() == wanted.sorted() }
  }
}

test "topping up loads every wanted yarn, with one swap for each that's missing" {
  lists = List.filled_by(125, three_of_five)
  for loaded in lists.filter(yarns => has_no_repeats(yarns)) {
    for wanted in lists {
      next = top_up(loaded, wanted)
      expect wanted.all(yarn => next.has(yarn))
      expect has_no_repeats(next) and keeps_carriers(loaded, next)
      expect count_carrier_swaps(loaded, next) == Set.of(wanted).difference(Set.of(loaded)).size
      if has_no_repeats(wanted) and keeps_carriers(loaded, wanted) { expect next == wanted }
    }
  }
}
