// Changes a sequence of sets so that it needs fewer yarns, or better ones. Neither change adds a
// swap.

import parallel
import ./machine { YarnId, YarnSet, no_yarn, set_of, yarns_in }
import ./scoring { errors_of_sets }
import ./stand_ins { Draft, Place, Pool, Stint }

// Returns the yarns that are in any of the sets, in the stock's order.
pub fn yarns_along(sets: [YarnSet]) -> List<YarnId> {
  var yarns = Set<YarnId>()
  for set in sets { yarns.extend(yarns_in(set)) }
  yarns.keys().sorted()
}

// Does without some of the yarns that are missed least. What one is missed for depends on the
// others, so this goes only part of the way down to `max_yarns`.
pub fn fewer_yarns(draft: Draft, max_yarns: Size) -> List<YarnSet> {
  (yarns, stints) = (yarns_along(draft.sets), draft.stints().flatten())
  count = (yarns.size - max_yarns).ceil_div(4)
  dropped = least_missed(draft, stints, Pool.of(yarns, draft.job.palette), count)
  rest = Pool.of(yarns.filter(yarn => not dropped.has(yarn)), draft.job.palette)
  leaving = stints.filter(stint => dropped.has(stint[0].yarn))
  found =
    parallel.map(leaving, stint => draft.best_stand_in(stint, rest) else panic("a yarn is left"))

  var sets = copy draft.sets
  for at, stint in leaving {
    for place in stint { sets[place.row] = place.filled(sets[place.row], found[at]) }
  }

  // A stand-in that was already loaded has freed a carrier, which holds on to a yarn that it had.
  carriers = yarns_in(draft.sets[0]).size
  for row in 0..sets.size {
    var loaded = copy yarns_in(sets[row])
    for yarn in if row == 0 { rest.yarns[..] } else { yarns_in(sets[row - 1]) } {
      if loaded.size < carriers { loaded.push_unique(yarn) }
    }

    sets[row] = set_of(loaded)
  }

  sets
}

// What it adds to the error to do without a yarn, and the stand-in for its longest stint.
data Loss { error: Int = 0, rows: Size = 0, heir: YarnId = no_yarn }

// Returns at least one yarn, and at most `count`.
fn least_missed(draft: Draft, stints: [Stint], pool: Pool, count: Size) -> Set<YarnId> {
  trials = parallel.map(stints, stint => {
    other = draft.best_stand_in(stint, pool) else panic("there's more than one yarn")
    (other, added_error(draft, stint, other))
  })

  var losses = Map<YarnId, Loss>()
  for at, stint in stints {
    edit loss = losses.get_or_insert(stint[0].yarn, Loss {})
    loss.error += trials[at].1
    if stint.size > loss.rows { (loss.rows, loss.heir) = (stint.size, trials[at].0) }
  }

  // Of two yarns that are alike, either is easily spared, but not both.
  var dropped = Set<YarnId>(), heirs = Set<YarnId>()
  for entry in losses.entry_list().sorted_by(it => it.value.error).first_items(count) {
    if heirs.has(entry.key) { continue }
    dropped.add(entry.key)
    heirs.add(entry.value.heir)
  }

  dropped
}

// Replaces each yarn, wherever it's loaded, if one that isn't in use would do better there.
pub fn better_yarns(draft: Draft) -> List<YarnSet> {
  var places = Map<YarnId, List<Place>>()
  for stint in draft.stints().flatten() { places.get_or_insert(stint[0].yarn, []).extend(stint) }

  var taken = Set.of(yarns_along(draft.sets)), sets = copy draft.sets
  unused =
    List.filled_by(draft.job.palette.size, yarn => YarnId(yarn)).filter(it => not taken.has(it))
  if unused.is_empty() { return sets }
  (pool, groups) = (Pool.of(unused, draft.job.palette), places.values())
  trades = parallel.filled_by(groups.size, at => {
    yarn = draft.best_stand_in(groups[at], pool) else panic("the pool's yarns are all others")
    (added_error(draft, groups[at], yarn), at, yarn)
  })

  // The best trades come first, and each can change what the next is worth.
  for (_, at, yarn) in trades.filter(trade => trade.0 < 0).sorted() {
    group = groups[at]
    if taken.has(yarn) or added_error(Draft { ..draft, sets }, group, yarn) >= 0 { continue }
    taken.add(yarn)
    for place in group { sets[place.row] = place.filled(sets[place.row], yarn) }
  }

  sets
}

// Counts every stitch, since a sample could miss the detail that a yarn is there for.
fn added_error(draft: Draft, places: [Place], yarn: YarnId) -> Int {
  places.sum(place => {
    set = draft.sets[place.row]
    errors =
      errors_of_sets(draft.chart.rows[place.row], draft.job.palette, [set, place.filled(set, yarn)])
    Int(errors[1]) - errors[0]
  })
}
