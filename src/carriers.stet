// Decides which carrier holds each yarn. A list of loaded yarns has one for each carrier, in order.

import ./machine { YarnId, missing_yarns }

// Whether each yarn that's loaded in both rows is in the same carrier in both.
pub fn keeps_carriers(before: [YarnId], after: [YarnId]) -> Bool {
  every from in 0..before.size {
    every to in 0..after.size { before[from] != after[to] or from == to }
  }
}

pub fn has_no_repeats(yarns: [YarnId]) -> Bool {
  every i in 0..yarns.size {
    every j in 0..i { yarns[i] != yarns[j] }
  }
}

// How many carriers have a different yarn in the second row.
pub spec fn carrier_swaps(before: [YarnId], after: [YarnId]) -> Int {
  range_list(0, after.size).count(carrier => before.get(carrier) != after[carrier])
}

pub fn count_carrier_swaps(before: [YarnId], after: [YarnId]) -> Size {
  require before.size == after.size
  claim result == carrier_swaps(before, after)

  var changed: Size = 0
  for carrier, yarn in after {
    if before[carrier] != yarn { changed += 1 }
  }

  changed
}

// Loads a planned set, whose order says nothing about carriers. It has a yarn for each of them.
pub fn reload(loaded: [YarnId], wanted: [YarnId]) -> List<YarnId> {
  require loaded.size == wanted.size, has_no_repeats(loaded), has_no_repeats(wanted)

  // Exactly the wanted yarns are loaded, and those that stay haven't moved.
  claim result.size == loaded.size and has_no_repeats(result)
  claim every yarn in wanted { result.has(yarn) }
  claim every yarn in result { wanted.has(yarn) }
  claim keeps_carriers(loaded, result)

  // The machine makes just the swaps that the schedule paid for.
  claim carrier_swaps(loaded, result) == missing_yarns(loaded, wanted)

  next = swap_in(loaded, wanted, :first_free)

  // The wanted yarns fill every carrier, which leaves no room for another.
  prove every held in next { wanted.has(held) } by {
    if not wanted.has(held) { pigeonhole(wanted + [held], yarn => yarn, next) }
  }

  next
}

// Loads a row of a finished program, which lists a yarn for each carrier. It may repeat one, and a
// carrier that isn't needed is left alone.
pub fn top_up(loaded: [YarnId], wanted: [YarnId]) -> List<YarnId> {
  proved require has_no_repeats(loaded)
  proved require wanted.size == loaded.size or every yarn in wanted { loaded.has(yarn) }
  claim never panics
  claim result.size == loaded.size and has_no_repeats(result) and keeps_carriers(loaded, result)
  claim every yarn in wanted { result.has(yarn) }
  claim every carrier, held in loaded {
    result[carrier] == held or (not wanted.has(held) and wanted.has(result[carrier]))
  }

  claim carrier_swaps(loaded, result) <= missing_yarns(loaded, wanted)

  // If the machine can go straight to the wanted list, it does.
  claim if is_reachable(wanted, loaded) { result == wanted }

  swap_in(loaded, wanted, :as_listed)
}

spec fn is_reachable(wanted: [YarnId], loaded: [YarnId]) -> Bool {
  wanted.size == loaded.size and has_no_repeats(wanted) and keeps_carriers(loaded, wanted)
}

// Which carrier a missing yarn takes. A free one is one whose yarn is no longer wanted.
type Placing =
  | first_free
  | as_listed  // The one that it's listed for if that's free, and otherwise the first that is.

// Swaps in each wanted yarn that's missing, and leaves the other carriers alone.
inline fn swap_in(loaded: [YarnId], wanted: [YarnId], placing: Placing) -> List<YarnId> {
  proved require has_no_repeats(loaded)
  proved require wanted.size == loaded.size or every yarn in wanted { loaded.has(yarn) }
  claim never panics
  claim result.size == loaded.size and has_no_repeats(result) and keeps_carriers(loaded, result)
  claim every yarn in wanted { result.has(yarn) }
  claim every carrier, held in loaded {
    result[carrier] == held or (not wanted.has(held) and wanted.has(result[carrier]))
  }

  claim carrier_swaps(loaded, result) <= missing_yarns(loaded, wanted)
  claim if has_no_repeats(wanted) {
    carrier_swaps(loaded, result) == missing_yarns(loaded, wanted)
  }

  claim if placing is :as_listed and is_reachable(wanted, loaded) { result == wanted }

  var next = copy loaded
  for carrier, yarn in wanted {
    invariant next.size == loaded.size and has_no_repeats(next)
    invariant every done in 0..carrier { next.has(wanted[done]) }
    invariant every at, held in loaded {
      next[at] == held
        or (not wanted.has(held) and not loaded.has(next[at]) and wanted[..carrier].has(next[at]))
    }

    invariant range_list(0, loaded.size).count(at => loaded[at] != next[at])
      <= missing_yarns(loaded, wanted[..carrier])
    invariant if has_no_repeats(wanted) {
      range_list(0, loaded.size).count(at => loaded[at] != next[at])
        == missing_yarns(loaded, wanted[..carrier])
    }

    invariant if placing is :as_listed and is_reachable(wanted, loaded) {
      every at, held in next {
        held == if at < carrier { wanted[at] } else { loaded[at] }
      }
    }

    if next.has(yarn) { continue }
    prove any held in next { not wanted.has(held) } by {
      if every held in next { wanted.has(held) } { pigeonhole(next + [yarn], it => it, wanted) }
    }

    free = if placing is :as_listed and not wanted.has(next[carrier]) {
      carrier
    } else {
      next.find_where(held => not wanted.has(held)) else panic("each new yarn displaces an old one")
    }

    spec earlier = next
    next[free] = yarn
    proof count_differs_at(
      range_list(0, loaded.size),
      free,
      at => loaded[at] != earlier[at],
      at => loaded[at] != next[at],
    )
  }

  next
}
