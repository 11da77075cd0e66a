// The vector loops that match stitches to yarns. Nearly all of the search's time is spent here.
//
// A palette has the shade of each yarn in the stock.

import ./chart { Strip }
import ./color { Shade, error_between }
import ./machine { YarnId, max_carriers }

const lanes = 16

// How well some yarns knit a strip: each stitch's error with the nearest of them.
pub type Fit { strip: read Strip, errors: List<u16> } where errors.size == strip.size()

pub simd fn Fit.of(strip: Strip, palette: [Shade], yarns: [YarnId]) -> Fit {
  var errors = List.filled(strip.size(), u16.max_value())
  for yarn in yarns {
    shade = palette[yarn]
    for i in 0..errors.size {
      errors[i] = min(errors[i], error_between(strip.at(i), shade))
    }
  }

  Fit { strip, errors }
}

// A strip has fewer than 2^16 stitches, so its errors add up in 32 bits.
pub simd fn Fit.error(self) -> u32 {
  var total: u32 = 0
  for error in @errors { total += error }
  total
}

// Returns what the error would be with one more yarn. As above, its sums can't wrap.
pub simd fn Fit.error_with(self, shade: Shade) -> u32 {
  // The lanes are spelled out because the plain loop compiles to shuffles, and is much slower.
  var totals = [u32(0); lanes], at: Size = 0
  while at + lanes <= @errors.size {
    var lower = [u16(0); lanes]
    for k in 0..lanes {
      lower[k] = min(@errors[at + k], error_between(@strip.at(at + k), shade))
    }

    for k in 0..lanes { totals[k] +%= lower[k] }
    at += lanes
  }

  var total: u32 = 0
  for k in 0..lanes { total +%= totals[k] }
  for i in at..@errors.size {
    total +%= min(@errors[i], error_between(@strip.at(i), shade))
  }

  total
}

// Returns the carrier with the nearest yarn for each stitch. A tie goes to the yarn that's first in
// the stock, so that a plain area doesn't depend on which carriers its yarns are in.
pub simd fn nearest_carriers(strip: Strip, palette: [Shade], loaded: [YarnId]) -> List<u8> {
  require 1 <= loaded.size <= max_carriers

  var errors = List.filled(strip.size(), u16.max_value())
  var nearest = List.filled(strip.size(), u8(0))
  for carrier in List.filled_by(loaded.size, at => u8(at)).sorted_by(at => loaded[at]) {
    shade = palette[loaded[carrier]]
    for i in 0..errors.size {
      error = error_between(strip.at(i), shade)
      nearest[i] = if error < errors[i] { carrier } else { nearest[i] }
      errors[i] = min(errors[i], error)
    }
  }

  nearest
}
