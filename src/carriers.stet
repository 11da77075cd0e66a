// Decides which carrier holds each yarn. A list of loaded yarns has one for each carrier, in order.

import ./machine { YarnId, missing_yarns }

// Whether each yarn that's loaded in both rows is in the same carrier in both.
pub fn keeps_carriers(before: [YarnId], after: [YarnId]) -> Bool {
  every from in 0..before.size {
    every to in 0..after.size { before[from] != after[to] or from == to }
  }
}

pub fn has_no_repeats(yarns: [YarnId]) -> Bool {
  every i in 0..yarns.size {
    every j in 0..i { yarns[i] != yarns[j] }
  }
}

// How many carriers have a different yarn in the second row.
pub spec fn carrier_swaps(before: [YarnId], after: [YarnId]) -> Int {
  range_list(0, after.size).count(carrier => before.get(carrier) != after[carrier])
}

pub fn count_carrier_swaps(before: [YarnId], after: [YarnId]) -> Size {
  require before.size == after.size
  claim result == carrier_swaps(before, after)

  var changed: Size = 0
  for carrier, yarn in after {
    if before[carrier] != yarn { changed += 1 }
  }

  changed
}

// Loads the wanted yarns. Each new one takes the first carrier whose yarn is no longer wanted.
pub fn reload(loaded: [YarnId], wanted: [YarnId]) -> List<YarnId> {
  require loaded.size == wanted.size, has_no_repeats(loaded), has_no_repeats(wanted)

  // Exactly the wanted yarns are loaded, and those that stay haven't moved.
  claim result.size == loaded.size and has_no_repeats(result)
  claim every yarn in wanted { result.has(yarn) }
  claim every yarn in result { wanted.has(yarn) }
  claim keeps_carriers(loaded, result)

  // The machine makes just the swaps that the schedule paid for.
  claim carrier_swaps(loaded, result) == missing_yarns(loaded, wanted)

  var next = copy loaded
  for at, yarn in wanted {
    invariant next.size == loaded.size and has_no_repeats(next)
    invariant every done in 0..at { next.has(wanted[done]) }
    invariant every carrier in 0..next.size {
      next[carrier] == loaded[carrier]
        or (not wanted.has(loaded[carrier])
          and not loaded.has(next[carrier])
          and wanted[..at].has(next[carrier]))
    }

    invariant range_list(0, loaded.size).count(carrier => loaded[carrier] != next[carrier])
      == missing_yarns(loaded, wanted[..at])

    if loaded.has(yarn) { continue }
    free =
      next.find_where(held => not wanted.has(held)) else panic("each new yarn displaces an old one")
    spec earlier = next
    next[free] = yarn
    proof count_differs_at(
      range_list(0, loaded.size),
      free,
      carrier => loaded[carrier] != earlier[carrier],
      carrier => loaded[carrier] != next[carrier],
    )
  }

  // The wanted yarns fill every carrier, which leaves no room for another.
  prove every held in next { wanted.has(held) } by {
    if not wanted.has(held) { pigeonhole(wanted + [held], yarn => yarn, next) }
  }

  next
}

// Loads the wanted yarns that are missing, and leaves the other carriers alone. `wanted` has a yarn
// for each carrier, and may repeat one. A missing yarn takes that carrier if its yarn is no longer
// wanted, and otherwise the first such carrier.
pub fn top_up(loaded: [YarnId], wanted: [YarnId]) -> List<YarnId> {
  proved require has_no_repeats(loaded)
  proved require wanted.size == loaded.size or every yarn in wanted { loaded.has(yarn) }
  claim never panics
  claim result.size == loaded.size and has_no_repeats(result) and keeps_carriers(loaded, result)
  claim every yarn in wanted { result.has(yarn) }
  claim every carrier, held in loaded {
    result[carrier] == held or (not wanted.has(held) and wanted.has(result[carrier]))
  }

  claim carrier_swaps(loaded, result) <= missing_yarns(loaded, wanted)

  // If the machine can go straight to the wanted list, it does.
  spec is_reachable =
    wanted.size == loaded.size and has_no_repeats(wanted) and keeps_carriers(loaded, wanted)
  claim if is_reachable { result == wanted }

  var next = copy loaded
  for carrier, yarn in wanted {
    invariant next.size == loaded.size and has_no_repeats(next)
    invariant every done in 0..carrier { next.has(wanted[done]) }
    invariant every at, held in loaded {
      next[at] == held
        or (not wanted.has(held) and not loaded.has(next[at]) and wanted[..carrier].has(next[at]))
    }

    invariant range_list(0, loaded.size).count(at => loaded[at] != next[at])
      <= missing_yarns(loaded, wanted[..carrier])
    invariant if is_reachable {
      every at, held in next {
        held == if at < carrier { wanted[at] } else { loaded[at] }
      }
    }

    if next.has(yarn) { continue }
    prove any held in next { not wanted.has(held) } by {
      if every held in next { wanted.has(held) } { pigeonhole(next + [yarn], it => it, wanted) }
    }

    free = if wanted.has(next[carrier]) {
      next.find_where(held => not wanted.has(held)) else panic("each new yarn displaces an old one")
    } else {
      carrier
    }

    spec earlier = next
    next[free] = yarn
    proof count_differs_at(
      range_list(0, loaded.size),
      free,
      at => loaded[at] != earlier[at],
      at => loaded[at] != next[at],
    )
  }

  next
}
