// Finds the best yarn to add for flat colors. With few shades it's quickest to keep every yarn's
// total, each in its own lane, and to correct them for the shades whose fit has changed.
//
// The totals are a strip's errors, which fit in 32 bits, so only the corrections wrap.

import masks
import ./machine { YarnId }
import ./scoring { block_errors }
import ./strip { Lanes, Strip, lanes }
import ./tally { Tally, max_shades }

// A total for each yarn in a block of the palette.
type Totals = [u32; lanes]

pub type TallySearch {
  tally: read Tally,
  palette: read Strip,
  // Every yarn on the first shade's stitches, then on the second's, and so on.
  errors: List<Totals>,
  totals: List<Totals>,  // The error if each yarn is added to the fit.
  fit: [Lanes; max_shades / lanes] = [[u16.max_value(); lanes]; max_shades / lanes],
}

pub simd fn TallySearch.new(tally: Tally, palette: Strip) -> TallySearch {
  var errors = List<Totals>(), totals = List.filled(palette.blocks.size, [u32(0); lanes])
  errors.reserve(tally.shades.size * palette.blocks.size)
  for at in 0..tally.shades.size {
    (shade, stitches) = (tally.shades.at(at), u32(tally.counts[at / lanes][at % lanes]))
    for block, edit sums in totals {
      each = block_errors(palette.blocks[block], shade)
      var whole = [u32(0); lanes]
      for k in 0..lanes { whole[k] = u32(each[k]) * stitches }
      for k in 0..lanes { sums[k] +%= whole[k] }
      errors.push(whole)
    }
  }

  TallySearch { tally, palette, errors, totals }
}

pub simd fn TallySearch.best_addition(edit self, yarns: [YarnId], favorite: YarnId) -> YarnId {
  @refit(yarns)
  var lowest = [u32.max_value(); lanes]
  for totals in @totals {
    for k in 0..lanes { lowest[k] = min(lowest[k], totals[k]) }
  }

  var least = u32.max_value()
  for k in 0..lanes { least = min(least, lowest[k]) }
  if @totals[favorite / lanes][favorite % lanes] == least { return favorite }
  for block, totals in @totals {
    found = masks.bitmask_x32(k => totals[k] == least)
    if found != 0 { return YarnId(block * lanes + found.trailing_zeros()) }
  }

  panic("some yarn has the least total")
}

inline fn TallySearch.refit(edit self, yarns: [YarnId]) {
  for number, block in @tally.shades.blocks {
    var fit = [u16.max_value(); lanes]
    for yarn in yarns {
      errors = block_errors(block, @palette.at(yarn))
      for k in 0..lanes { fit[k] = min(fit[k], errors[k]) }
    }

    (stitches, earlier) = (@tally.counts[number], @fit[number])
    var changed = masks.bitmask_x32(k => (fit[k] != earlier[k]) & (stitches[k] != 0))
    while changed != 0 {
      lane = changed.trailing_zeros()
      changed &= changed - 1
      (before, after) = (u32(earlier[lane]) * stitches[lane], u32(fit[lane]) * stitches[lane])
      correct(edit @totals, @errors.chunk(number * lanes + lane, @totals.size), before, after)
    }

    @fit[number] = fit
  }
}

inline fn correct(edit totals: [Totals], errors: [Totals], before: u32, after: u32) {
  require errors.size == totals.size

  for block, edit sums in totals {
    own = errors[block]
    for k in 0..lanes { sums[k] +%= min(after, own[k]) -% min(before, own[k]) }
  }
}
