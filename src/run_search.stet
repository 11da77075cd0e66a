// Finds the best yarn to add for flat colors. With few runs it's quickest to keep every yarn's
// total, each in its own lane, and to correct them for the runs whose fit has changed.
//
// The totals are a strip's errors, which fit in 32 bits, so only the corrections wrap.

import masks
import ./machine { YarnId }
import ./runs { Runs, max_runs }
import ./scoring { block_errors }
import ./strip { Lanes, Strip, lanes }

// A total for each yarn in a block of the palette.
type Totals = [u32; lanes]

// A run whose error with the nearest chosen yarn has changed.
data Change { run: u32 = 0, before: u32 = 0, after: u32 = 0 }

pub type RunSearch {
  runs: read Runs,
  palette: read Strip,
  errors: List<Totals>,  // The first block of yarns on each run, then the second block, and so on.
  totals: List<Totals>,  // The error if each yarn is added to the fit.
  fit: [Lanes; max_runs / lanes] = [[u16.max_value(); lanes]; max_runs / lanes],
  changes: [Change; max_runs] = [Change {}; max_runs],
}

pub simd fn RunSearch.new(runs: Runs, palette: Strip) -> RunSearch {
  count = runs.shades.size
  var errors = List<Totals>(), totals = List<Totals>()
  errors.reserve(count * palette.blocks.size)
  for yarns in palette.blocks {
    var sums = [u32(0); lanes]
    for run in 0..count {
      length = u32(runs.lengths[run / lanes][run % lanes])
      each = block_errors(yarns, runs.shades.at(run))
      var whole = [u32(0); lanes]
      for k in 0..lanes { whole[k] = u32(each[k]) * length }
      for k in 0..lanes { sums[k] +%= whole[k] }
      errors.push(whole)
    }

    totals.push(sums)
  }

  RunSearch { runs, palette, errors, totals }
}

pub simd fn RunSearch.best_addition(edit self, yarns: [YarnId], favorite: YarnId) -> YarnId {
  changed = @refit(yarns)
  var lowest = [u32.max_value(); lanes]
  for block, edit kept in @totals {
    errors = @errors.chunk(block, @runs.shades.size)
    var totals = kept
    for change in @changes[..changed] {
      own = errors[change.run]
      for k in 0..lanes {
        totals[k] +%= min(change.after, own[k]) -% min(change.before, own[k])
      }
    }

    for k in 0..lanes { lowest[k] = min(lowest[k], totals[k]) }
    kept = totals
  }

  var least = u32.max_value()
  for k in 0..lanes { least = min(least, lowest[k]) }
  if @totals[favorite / lanes][favorite % lanes] == least { return favorite }
  for block, totals in @totals {
    found = masks.bitmask_x32(k => totals[k] == least)
    if found != 0 { return YarnId(block * lanes + found.trailing_zeros()) }
  }

  panic("some yarn has the least total")
}

// Fits the runs with these yarns, and returns the number of changes.
inline fn RunSearch.refit(edit self, yarns: [YarnId]) -> Size {
  var count: Size = 0
  for number, block in @runs.shades.blocks {
    var fit = [u16.max_value(); lanes]
    for yarn in yarns {
      errors = block_errors(block, @palette.at(yarn))
      for k in 0..lanes { fit[k] = min(fit[k], errors[k]) }
    }

    (lengths, before) = (@runs.lengths[number], @fit[number])
    var changed = masks.bitmask_x32(k => (fit[k] != before[k]) & (lengths[k] != 0))
    while changed != 0 {
      lane = changed.trailing_zeros()
      @changes[count] = Change {
        run: u32(number * lanes + lane),
        before: u32(before[lane]) * lengths[lane],
        after: u32(fit[lane]) * lengths[lane],
      }

      count += 1
      changed &= changed - 1
    }

    @fit[number] = fit
  }

  count
}
