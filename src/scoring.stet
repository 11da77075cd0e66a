// The vector loops that match stitches to yarns.
//
// A palette has the shade of each yarn in the stock. A strip has fewer than 2^16 stitches, so its
// errors add up in 32 bits, and none of the sums here can wrap.

import ./color { Shade, error_between }
import ./machine { YarnId, YarnSet, max_carriers }
import ./strip { Block, Lanes, Strip, lanes }

// The most blocks of errors that a Scorer keeps, apart from one yarn's. They take a megabyte.
const max_kept_blocks = 16_384

// Works out each stitch's error with a yarn when it's first needed, and keeps it for the next time.
pub type Scorer {
  strip: read Strip,
  palette: read Strip,
  starts: List<u16>,  // For each yarn, 0 or else one more than where its errors start.
  errors: List<Lanes>,
}

pub fn Scorer.new(strip: Strip, palette: Strip, expected_yarns: Size) -> Scorer {
  var errors = List<Lanes>()
  errors.reserve(min(expected_yarns * strip.blocks.size, max_kept_blocks))
  Scorer { strip, palette, starts: List.filled(palette.size, u16(0)), errors }
}

// Returns each stitch's error if it's knitted in this yarn, and 0 for the strip's padding.
pub inline fn Scorer.errors_with(edit self, yarn: YarnId) -> edit [Lanes] {
  if @starts[yarn] == 0 { @add(yarn) }
  start = Int(@starts[yarn]) - 1
  @errors[start..start + @strip.blocks.size]
}

simd fn Scorer.add(edit self, yarn: YarnId) {
  if @errors.size >= max_kept_blocks {
    @errors.clear()
    @starts.fill(0)
  }

  @starts[yarn] = u16(@errors.size + 1)
  shade = @palette.at(yarn)
  for block in @strip.blocks { @errors.push(block_errors(block, shade)) }

  last_lane = u16((@strip.size - 1) % lanes)
  edit last = @errors[@errors.size - 1]
  for k in 0..lanes {
    last[k] = if u16(k) <= last_lane { last[k] } else { 0 }
  }
}

// Sets `fit` to each stitch's error with the nearest of some yarns.
pub simd fn Scorer.fit(edit self, yarns: [YarnId], edit fit: [Lanes]) {
  require fit.size == @strip.blocks.size

  if yarns.is_empty() {
    fit.fill([u16.max_value(); lanes])
    return
  }

  first = @errors_with(yarns[0])
  for i in 0..fit.size { fit[i] = first[i] }
  for yarn in yarns[1..] { lower(edit fit, @errors_with(yarn)) }
}

pub inline fn block_errors(block: Block, shade: Shade) -> Lanes {
  var errors = [u16(0); lanes]
  for k in 0..lanes { errors[k] = error_between(block.at(k), shade) }
  errors
}

pub inline fn lower(edit fit: [Lanes], errors: [Lanes]) {
  require errors.size == fit.size

  for i in 0..fit.size {
    for k in 0..lanes { fit[i][k] = min(fit[i][k], errors[i][k]) }
  }
}

// Returns the total error if each stitch gets the lower of its two errors.
pub inline fn total_of_lower(first: [Lanes], second: [Lanes]) -> u32 {
  require first.size == second.size

  var totals = [u32(0); lanes / 2]
  for i in 0..first.size {
    var least = [u16(0); lanes]
    for k in 0..lanes { least[k] = min(first[i][k], second[i][k]) }
    add_pairs(edit totals, least)
  }

  sum_of(totals)
}

// The same, for runs of stitches.
pub inline fn weighted_total_of_lower(first: [Lanes], second: [Lanes], lengths: [Lanes]) -> u32 {
  require first.size == lengths.size, second.size == lengths.size

  var totals = [u32(0); lanes]
  for i in 0..lengths.size {
    for k in 0..lanes {
      totals[k] +%= u32(min(first[i][k], second[i][k])) * u32(lengths[i][k])
    }
  }

  sum_of(totals)
}

// Returns how much a fit's total would fall if it had a yarn with these errors as well.
pub inline fn gain(fit: [Lanes], errors: [Lanes]) -> u32 {
  require errors.size == fit.size

  // A lane's gains usually add up in 16 bits. If any lane fills up, they're added again in 32.
  var gains = [u16(0); lanes]
  for i in 0..fit.size {
    for k in 0..lanes {
      gains[k] = gains[k].saturating_add(fit[i][k].saturating_sub(errors[i][k]))
    }
  }

  var totals = [u32(0); lanes / 2]
  add_pairs(edit totals, gains)
  total = sum_of(totals)
  if total < 65_535 or highest(gains) < 65_535 { return total }
  total_of_lower(fit, fit) - total_of_lower(fit, errors)
}

pub inline fn add_pairs(edit totals: [u32; lanes / 2], numbers: Lanes) {
  var pairs = [u32(0); lanes / 2]
  for k in 0..lanes / 2 {
    pairs[k] = u32(numbers[2 * k]) | (u32(numbers[2 * k + 1]) << 16)
  }

  for k in 0..lanes / 2 { totals[k] +%= (pairs[k] & 0xffff) + (pairs[k] >> 16) }
}

pub inline fn sum_of<n>(totals: [u32; n]) -> u32 {
  var total: u32 = 0
  for k in 0..n { total +%= totals[k] }
  total
}

pub inline fn highest(numbers: Lanes) -> u16 {
  var most: u16 = 0
  for k in 0..lanes { most = max(most, numbers[k]) }
  most
}

// Returns a row's error with each of some sets of yarns.
pub simd fn errors_of_sets(row: Strip, palette: Strip, sets: [YarnSet]) -> List<u32> {
  var scorer = Scorer.new(row, palette, 16), fit = List.filled(row.blocks.size, [u16(0); lanes])
  var errors = List<u32>()
  for set in sets {
    scorer.fit(set, edit fit)
    errors.push(total_of_lower(fit, fit))
  }

  errors
}

// Returns the carrier with the nearest yarn for each stitch. A tie goes to the yarn that's first in
// the stock, so that a plain area doesn't depend on which carriers its yarns are in.
pub simd fn nearest_carriers(strip: Strip, palette: Strip, loaded: [YarnId]) -> List<u8> {
  require 1 <= loaded.size <= max_carriers

  carriers = List.filled_by(loaded.size, at => u8(at)).sorted_by(at => loaded[at])
  shades = carriers.map(carrier => palette.at(loaded[carrier]))
  var stitches = List<u8>()
  stitches.reserve(strip.blocks.size * lanes)
  for block in strip.blocks {
    var least = [u16.max_value(); lanes], nearest = [u16(0); lanes]
    for at, shade in shades {
      errors = block_errors(block, shade)
      carrier = u16(carriers[at])
      for k in 0..lanes {
        nearest[k] = if errors[k] < least[k] { carrier } else { nearest[k] }
        least[k] = min(least[k], errors[k])
      }
    }

    var narrow = [u8(0); lanes]
    for k in 0..lanes { narrow[k] = u8.wrap(nearest[k]) }
    stitches.extend(narrow)
  }

  stitches.truncate(strip.size)
  stitches
}
