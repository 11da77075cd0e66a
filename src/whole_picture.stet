// Finds the set of yarns for the whole picture. It's the only one that's sure to be loaded without
// a swap, so unlike a band's, it isn't left to a sample alone.

import parallel
import ./bands
import ./census
import ./chart { Shades }
import ./color { error_between }
import ./job { Job }
import ./machine { YarnId, YarnSet, set_of, yarns_in }
import ./sampling { sample }
import ./search { good_set, good_set_for_tally }
import ./spares
import ./strip { Strip, lanes }
import ./tally { Tally }

// The rows go from the top down, and `own_sets` has the set that was found for each by itself.
pub fn set_for(rows: [Shades], own_sets: [YarnSet], job: Job) -> YarnSet {
  // A single row isn't sampled, so its own set has missed nothing.
  if rows.size == 1 { return own_sets[0] }
  if census.of(rows) is some(tally) { return best_of_many_starts(tally, job) }
  spares.put_to_use(bands.set_for(rows, job), :stitches(sample(rows)), rows, own_sets, job)
}

// A search can settle for a yarn between two shades, if it would take two replacements at once to
// do better. So besides the usual search, this makes one for each shade, which holds that shade's
// nearest yarn. A tie goes to the earliest.
//
// It needn't ask `suits_tallies`. A census has so few shades that their errors take at most 4 MB,
// even in the largest stock.
fn best_of_many_starts(tally: Tally, job: Job) -> YarnSet {
  (palette, carriers, kept) = (job.palette, job.setup.carriers, job.limits.kept)
  if kept.size == carriers { return set_of(kept) }
  var starts: List<List<YarnId>> = [kept]
  for at in 0..tally.shades.size {
    stitch = Strip.of([tally.shades.at(at)])
    starts.push(yarns_in(good_set(:stitches(stitch), palette, kept.size + 1, kept)))
  }

  sets = parallel.map(starts, held => good_set_for_tally(tally, palette, carriers, held))
  sets.min_by(set => error_of(tally, palette, set)) else never
}

fn error_of(tally: Tally, palette: Strip, set: YarnSet) -> Int {
  var total = 0
  for at in 0..tally.shades.size {
    errors = yarns_in(set).map(yarn => Int(error_between(tally.shades.at(at), palette.at(yarn))))
    total += tally.counts[at / lanes][at % lanes] * (errors.min() else panic("a set has a yarn"))
  }

  total
}
