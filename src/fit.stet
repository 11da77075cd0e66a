// How well some yarns fit the artwork, worked out one stitch at a time. These are the terms that
// the claims use. None of it runs, and it shares no loop with the vector code that it describes.

import ./color { Shade, error_between }
import ./machine { YarnId }
import ./strip { Strip }

// More than the error between any two shades.
pub const no_fit = 65_535

pub spec fn yarn_error(shade: Shade, palette: Strip, yarn: YarnId) -> Int {
  claim 0 <= result <= no_fit and (result < no_fit) == (yarn < palette.size)

  if yarn < palette.size { error_between(shade, palette.at(yarn)) } else { no_fit }
}

// Whether no loaded yarn is nearer than this carrier's, or is as near and earlier in the stock.
pub spec fn is_nearest(carrier: Int, shade: Shade, palette: Strip, loaded: [YarnId]) -> Bool {
  0 <= carrier < loaded.size and every other in loaded {
    error = yarn_error(shade, palette, loaded[carrier])
    other_error = yarn_error(shade, palette, other)
    error < other_error or (error == other_error and loaded[carrier] <= other)
  }
}
