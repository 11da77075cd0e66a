// How well some yarns fit the artwork, worked out one stitch at a time. These are the terms that
// the claims use. None of it runs, and it shares no loop with the vector code that it describes.

import ./chart { Shades }
import ./color { Shade, error_between }
import ./machine { YarnId, YarnSet, holds_set, no_yarn }
import ./strip { Strip }

// More than the error between any two shades.
pub const no_fit = 65_535

pub spec fn yarn_error(shade: Shade, palette: Strip, yarn: YarnId) -> Int {
  claim 0 <= result <= no_fit and (result < no_fit) == (yarn < palette.size)

  if yarn < palette.size { error_between(shade, palette.at(yarn)) } else { no_fit }
}

// A tie goes to a kept yarn, and otherwise to the one that's earlier in the stock.
pub spec fn wins_tie(yarn: YarnId, other: YarnId, kept: [YarnId]) -> Bool {
  if kept.has(yarn) == kept.has(other) { yarn <= other } else { kept.has(yarn) }
}

// Whether this carrier's yarn is the nearest that's loaded, and wins any tie.
pub spec fn is_nearest(
  carrier: Int,
  shade: Shade,
  palette: Strip,
  loaded: [YarnId],
  kept: [YarnId],
) -> Bool {
  0 <= carrier < loaded.size and every other in loaded {
    error = yarn_error(shade, palette, loaded[carrier])
    other_error = yarn_error(shade, palette, other)
    error < other_error or (error == other_error and wins_tie(loaded[carrier], other, kept))
  }
}

// A stitch's error with the nearest of some yarns.
pub spec fn least_error(shade: Shade, palette: Strip, yarns: [YarnId]) -> Int {
  claim 0 <= result <= no_fit
  claim every yarn in yarns { result <= yarn_error(shade, palette, yarn) }
  claim result == no_fit or any yarn in yarns { result == yarn_error(shade, palette, yarn) }

  last = yarns.last() else return no_fit
  min(least_error(shade, palette, yarns[..yarns.size - 1]), yarn_error(shade, palette, last))
}

// A row's error if each stitch gets the nearest of some yarns.
pub spec fn row_error(row: Shades, palette: Strip, yarns: [YarnId]) -> Int {
  error_before(row.size(), row, palette, yarns)
}

pub spec fn error_before(column: Int, row: Shades, palette: Strip, yarns: [YarnId]) -> Int {
  claim 0 <= result <= no_fit * max(column, 0)

  if column <= 0 { return 0 }
  error_before(column - 1, row, palette, yarns) + least_error(row.shade(column - 1), palette, yarns)
}

pub proof fn same_yarns_fit_alike(row: Shades, palette: Strip, yarns: [YarnId], set: YarnSet) {
  require holds_set(yarns, set)
  claim row_error(row, palette, yarns) == row_error(row, palette, set)

  prove every shade: Shade {
    least_error(shade, palette, yarns) == least_error(shade, palette, set)
  }
}

// The error of the stitches before a column, each in the yarn that it's knitted with.
pub spec fn knitted_error(
  column: Int,
  strip: Strip,
  palette: Strip,
  loaded: [YarnId],
  stitches: [u8],
) -> Int {
  claim 0 <= result <= no_fit * max(column, 0)

  if column <= 0 or column > min(strip.size, stitches.size) { return 0 }
  yarn = loaded.get(stitches[column - 1]) else no_yarn
  knitted_error(column - 1, strip, palette, loaded, stitches)
    + yarn_error(strip.at(column - 1), palette, yarn)
}

pub spec fn are_nearest(
  stitches: [u8],
  row: Shades,
  palette: Strip,
  loaded: [YarnId],
  kept: [YarnId],
) -> Bool {
  stitches.size == row.size() and every column, carrier in stitches {
    is_nearest(carrier, row.shade(column), palette, loaded, kept)
  }
}

pub proof fn nearest_yarns_give_the_row_error(
  stitches: [u8],
  row: Shades,
  strip: Strip,
  palette: Strip,
  loaded: [YarnId],
  kept: [YarnId],
) {
  require are_nearest(stitches, row, palette, loaded, kept), strip.size == row.size()
  require every column in 0..strip.size { strip.at(column) == row.shade(column) }
  claim knitted_error(strip.size, strip, palette, loaded, stitches)
    == row_error(row, palette, loaded)

  prove every column in 0..strip.size + 1 {
    knitted_error(column, strip, palette, loaded, stitches)
      == error_before(column, row, palette, loaded)
  }
}
