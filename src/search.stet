// Finds a good set of yarns for one strip of stitches. A search is given some yarns to hold, which
// are always in its set. Those are the user's kept yarns, and sometimes one more to start from.

import ./box_search { BoxSearch }
import ./chart { Shades }
import ./machine { CarrierCount, YarnId, YarnSet, set_of }
import ./runs
import ./strip { Strip }
import ./tally { Tally }
import ./tally_search { TallySearch }

// A TallySearch keeps an error for each shade in each yarn, so it doesn't suit a huge stock.
pub fn suits_tallies(palette: Strip) -> Bool { palette.size <= 2048 }

pub fn good_set(shades: Shades, palette: Strip, carriers: CarrierCount, held: [YarnId]) -> YarnSet {
  require held.size <= carriers <= palette.size

  if shades is :runs(runs) and suits_tallies(palette) {
    return good_set_for_tally(runs.tally, palette, carriers, held)
  }

  shades.with_stitches(strip => {
    var by_boxes = BoxSearch.new(strip, palette)
    search(carriers, held, (yarns, favorite) => by_boxes.best_addition(yarns, favorite))
  })
}

pub fn good_set_for_tally(
  tally: Tally,
  palette: Strip,
  carriers: CarrierCount,
  held: [YarnId],
) -> YarnSet {
  require held.size <= carriers <= palette.size

  var by_tally = TallySearch.new(tally, palette)
  search(carriers, held, (yarns, favorite) => by_tally.best_addition(yarns, favorite))
}

// Adds whichever yarn helps most until the carriers are full. Then replaces one yarn at a time,
// until no replacement lowers the error.
//
// `best_addition` returns the yarn that helps some others most. A tie goes to the favorite that
// it's given, and otherwise to the first in the stock.
inline fn search(
  carriers: CarrierCount,
  held: [YarnId],
  best_addition: fn([YarnId], YarnId) -> YarnId,
) -> YarnSet {
  var yarns = copy held, first_unused: YarnId = 0
  for _ in held.size..carriers {
    while yarns.has(first_unused) { first_unused += 1 }
    yarns.push(best_addition(yarns, first_unused))
  }

  // The others are in the order that they were last checked, and the newest needs no check.
  var settled = 1
  while settled < carriers - held.size {
    oldest = yarns.remove(held.size)
    best = best_addition(yarns, oldest)
    yarns.push(best)
    settled = if best == oldest { settled + 1 } else { 1 }
  }

  set_of(yarns)
}
