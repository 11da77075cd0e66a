// Proposes more yarn sets, as variations on a sequence that has already been chosen.
//
// Each band's set is found on its own, so none of them holds a yarn just because it's needed again
// later, and a swap can only move by as far as the bands happen to allow. Letting each row borrow a
// yarn from the rows around it supplies the sets that are missing.

import ./chart { Shades }
import ./fit { row_error, same_yarns_fit_alike }
import ./machine { YarnId, YarnSet, holds_set, no_yarn, replaced, yarns_in }
import ./schedule { Candidate }
import ./scoring { errors_of_variations }
import ./strip { Strip }

// How many yarns a row may borrow from below it, and how many from above.
const reach = 3

// Yarns that have left, the latest first, and then `no_yarn`.
type Departures = [YarnId; reach]

// A row's chosen set, the yarns that left most recently, and those that arrive soonest.
pub data Surroundings { set: YarnSet, departed: Departures, arriving: Departures }

pub fn surroundings(sets: [YarnSet]) -> List<Surroundings> {
  nothing = [no_yarn; reach]
  var rows = sets.map(set => Surroundings { set, departed: nothing, arriving: nothing })
  for row in 1..sets.size {
    rows[row].departed = departures(rows[row - 1].departed, sets[row - 1], sets[row])
  }

  for row in reverse 1..sets.size {
    rows[row - 1].arriving = departures(rows[row].arriving, sets[row], sets[row - 1])
  }

  rows
}

inline fn departures(earlier: Departures, before: YarnSet, after: YarnSet) -> Departures {
  if before == after { return earlier }
  var latest = [no_yarn; reach], count = 0
  for yarn in before[..] + earlier[..] {
    if count < reach and yarn != no_yarn and not after.has(yarn) {
      latest[count] = yarn
      count += 1
    }
  }

  latest
}

fn Surroundings.nearby_yarns(self) -> List<YarnId> {
  claim not result.has(no_yarn)

  var yarns = List<YarnId>()
  yarns.reserve(2 * reach)
  for side in [@departed, @arriving] {
    for yarn in side {
      if yarn != no_yarn { yarns.push_unique(yarn) }
    }
  }

  yarns
}

// A set in which one of the borrowed yarns has replaced the held yarn in one lane.
data Variation { yarns: YarnSet, borrowed: Size, lane: Size }

spec fn Variation.is_of(self, held: [YarnId], borrowed: [YarnId]) -> Bool {
  @lane < held.size
    and @borrowed < borrowed.size
    and holds_set(held.without(@lane) + [borrowed[@borrowed]], @yarns)
}

// Scores every set in which a nearby yarn replaces one that isn't kept, unless it's already
// offered.
pub simd fn Surroundings.variations(
  self,
  offered: [Candidate],
  kept: [YarnId],
  row: Shades,
  palette: Strip,
) -> List<Candidate> {
  claim every candidate in result { candidate.error == row_error(row, palette, candidate.yarns) }

  held = yarns_in(@set)
  var fresh = List<Variation>(), borrowed = List<YarnId>()
  fresh.reserve(2 * reach * held.size)
  for yarn in @nearby_yarns() {
    invariant every variation in fresh { variation.is_of(held, borrowed) }

    rivals = offered.filter(candidate => has_yarn(candidate.yarns, yarn))
    count = fresh.size
    for lane in 0..held.size {
      invariant count <= fresh.size and every i in 0..count { fresh[i].borrowed < borrowed.size }

      if kept.has(held[lane]) { continue }
      yarns = replaced(@set, lane, yarn)
      if rivals.any(candidate => candidate.yarns == yarns) { continue }
      prove holds_set(held.without(lane) + [yarn], yarns)
      fresh.push(Variation { yarns, borrowed: borrowed.size, lane })
    }

    if fresh.size > count { borrowed.push(yarn) }
  }

  if fresh.is_empty() { return [] }
  errors = errors_of_variations(row, palette, held, borrowed)
  prove every it in fresh {
    errors[it.borrowed][it.lane] == row_error(row, palette, it.yarns)
  } by {
    same_yarns_fit_alike(row, palette, held.without(it.lane) + [borrowed[it.borrowed]], it.yarns)
  }

  fresh.map(it => Candidate { yarns: it.yarns, error: errors[it.borrowed][it.lane] })
}

inline fn has_yarn(set: YarnSet, yarn: YarnId) -> Bool {
  var found: u16 = 0
  for lane in 0..set.size { found |= u16(Int(set[lane] == yarn)) }
  found != 0
}
