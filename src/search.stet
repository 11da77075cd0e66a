// Finds a good set of yarns for one strip of stitches. It always has the kept yarns.

import parallel
import ./box_search { BoxSearch }
import ./chart { Shades }
import ./machine { CarrierCount, YarnId, YarnSet, set_of, yarns_in }
import ./runs { Runs }
import ./scoring { errors_of_sets }
import ./strip { Strip }
import ./tally { Tally }
import ./tally_search { TallySearch }

// A TallySearch keeps an error for each shade in each yarn, so it doesn't suit a huge stock.
pub fn suits_tallies(palette: Strip) -> Bool { palette.size <= 2048 }

pub fn good_set(shades: Shades, palette: Strip, carriers: CarrierCount, kept: [YarnId]) -> YarnSet {
  require kept.size <= carriers <= palette.size

  if shades is :runs(runs) and suits_tallies(palette) {
    return good_set_for_tally(runs.tally, palette, carriers, kept)
  }

  shades.with_stitches(strip => {
    var by_boxes = BoxSearch.new(strip, palette)
    search(carriers, kept, (yarns, favorite) => by_boxes.best_addition(yarns, favorite))
  })
}

pub fn good_set_for_tally(
  tally: Tally,
  palette: Strip,
  carriers: CarrierCount,
  kept: [YarnId],
) -> YarnSet {
  require kept.size <= carriers <= palette.size

  var by_tally = TallySearch.new(tally, palette)
  search(carriers, kept, (yarns, favorite) => by_tally.best_addition(yarns, favorite))
}

// A search can settle for a yarn between two shades, if it would take two replacements at once to
// do better. So this also searches with each shade's nearest yarn held, and returns the best set of
// all. It's for a row of only a few runs.
pub fn better_set(runs: Runs, palette: Strip, carriers: CarrierCount, kept: [YarnId]) -> YarnSet {
  if kept.size == carriers { return set_of(kept) }
  var starts: List<List<YarnId>> = [kept]
  for at in 0..runs.tally.shades.size {
    stitch = Strip.of([runs.tally.shades.at(at)])
    starts.push(yarns_in(good_set(:stitches(stitch), palette, kept.size + 1, kept)))
  }

  sets = parallel.map(starts, held => good_set_for_tally(runs.tally, palette, carriers, held))
  errors = errors_of_sets(:runs(runs), palette, sets)
  sets[errors.find_min_by(error => error) else never]
}

// Adds whichever yarn helps most until the carriers are full. Then replaces one yarn at a time,
// until no replacement lowers the error.
//
// `best_addition` returns the yarn that helps some others most. A tie goes to the favorite that
// it's given, and otherwise to the first in the stock.
inline fn search(
  carriers: CarrierCount,
  kept: [YarnId],
  best_addition: fn([YarnId], YarnId) -> YarnId,
) -> YarnSet {
  var yarns = copy kept, first_unused: YarnId = 0
  for _ in kept.size..carriers {
    while yarns.has(first_unused) { first_unused += 1 }
    yarns.push(best_addition(yarns, first_unused))
  }

  // The others are in the order that they were last checked, and the newest needs no check.
  var settled = 1
  while settled < carriers - kept.size {
    oldest = yarns.remove(kept.size)
    best = best_addition(yarns, oldest)
    yarns.push(best)
    settled = if best == oldest { settled + 1 } else { 1 }
  }

  set_of(yarns)
}
