// Proposes more yarn sets, as variations on a sequence that has already been chosen.
//
// Each band's set is found on its own, so none of them holds a yarn just because it's needed again
// later, and a swap can only move by as far as the bands happen to allow. Letting each row borrow a
// yarn from the rows around it supplies the sets that are missing.

import ./machine { YarnId, YarnSet }

// How many yarns a row may borrow from below it, and how many from above.
const reach = 3

// Returns the yarns that each row may borrow: those that left most recently, and those that arrive
// soonest.
pub fn nearby_yarns(sets: [YarnSet]) -> List<List<YarnId>> {
  departed = recent_departures(sets)
  arriving = recent_departures(sets.reversed()).reversed()
  List.filled_by(
    sets.size,
    row => departed[row] + arriving[row].filter(yarn => not departed[row].has(yarn)),
  )
}

fn recent_departures(sets: [YarnSet]) -> List<List<YarnId>> {
  var departures = List.filled(sets.size, List<YarnId>())
  for row in 1..sets.size {
    latest_first = sets[row - 1] + departures[row - 1]
    departures[row] = latest_first.filter(yarn => not sets[row].has(yarn))
    departures[row].truncate(reach)
  }

  departures
}

// Returns every set in which one of the borrowed yarns replaces one of this set's.
pub fn variations(set: YarnSet, borrowed: [YarnId]) -> List<YarnSet> {
  var sets = List<YarnSet>()
  for yarn in borrowed {
    for replaced in set {
      sets.push(set.map(held => if held == replaced { yarn } else { held }).sorted())
    }
  }

  sets
}
