// Finds a good set of yarns for one strip of stitches.

import masks
import ./chart { Shades }
import ./color { Shade, error_between }
import ./machine { CarrierCount, YarnId, YarnSet, set_of }
import ./runs { Runs }
import ./scoring { Scorer, add_pairs, block_errors, gain, highest, lower, sum_of }
import ./strip { Block, Lanes, Strip, lanes }

// A table of runs has an error for each run in each yarn. This many take two megabytes.
const max_table_size = 1 << 19

pub fn good_set(shades: Shades, palette: Strip, carriers: CarrierCount) -> YarnSet {
  require carriers <= palette.size

  if shades is :runs(runs) and runs.shades.size * palette.size <= max_table_size {
    var table = RunTable.of(runs, palette)
    return search(carriers, (yarns, favorite) => table.best_addition(yarns, favorite))
  }

  shades.with_stitches(strip => {
    var bounded = BoundedSearch.new(strip, palette)
    search(carriers, (yarns, favorite) => bounded.best_addition(yarns, favorite))
  })
}

// Adds whichever yarn helps most until the carriers are full. Then replaces one yarn at a time,
// until no replacement lowers the error.
//
// `best_addition` returns the yarn that helps some others most. A tie goes to the favorite that
// it's given, and otherwise to the first in the stock.
inline fn search(carriers: CarrierCount, best_addition: fn([YarnId], YarnId) -> YarnId) -> YarnSet {
  var yarns = List<YarnId>(), first_unused: YarnId = 0
  for _ in 0..carriers {
    while yarns.has(first_unused) { first_unused += 1 }
    yarns.push(best_addition(yarns, first_unused))
  }

  // The yarns are in the order that they were last checked, and the newest needs no check.
  var settled = 1
  while settled < carriers {
    oldest = yarns.remove(0)
    best = best_addition(yarns, oldest)
    yarns.push(best)
    settled = if best == oldest { settled + 1 } else { 1 }
  }

  set_of(yarns)
}

// ## Flat colors
// With few runs it's quickest to try every yarn, each in its own lane.

// A total for each yarn in a block of the palette.
type Totals = [u32; lanes]

// `errors` has the first block of yarns on each run, then the second block, and so on.
type RunTable { errors: List<Totals>, fit: List<u32>, totals: List<Totals> }

simd fn RunTable.of(runs: Runs, palette: Strip) -> RunTable {
  count = runs.shades.size
  var errors = List<Totals>()
  errors.reserve(count * palette.blocks.size)
  for yarns in palette.blocks {
    for run in 0..count {
      length = u32(runs.lengths[run / lanes][run % lanes])
      each = block_errors(yarns, runs.shades.at(run))
      var totals = [u32(0); lanes]
      for k in 0..lanes { totals[k] = u32(each[k]) * length }
      errors.push(totals)
    }
  }

  RunTable {
    errors,
    fit: List.filled(count, u32(0)),
    totals: List.filled(palette.blocks.size, [u32(0); lanes]),
  }
}

simd fn RunTable.best_addition(edit self, yarns: [YarnId], favorite: YarnId) -> YarnId {
  count = @fit.size
  @fit.fill(u32.max_value())
  for yarn in yarns {
    errors = @errors.chunk(yarn / lanes, count)
    for run in 0..count { @fit[run] = min(@fit[run], errors[run][yarn % lanes]) }
  }

  var lowest = [u32.max_value(); lanes]
  for block in 0..@totals.size {
    errors = @errors.chunk(block, count)
    var totals = [u32(0); lanes]
    for run, error in @fit {
      for k in 0..lanes { totals[k] +%= min(error, errors[run][k]) }
    }

    for k in 0..lanes { lowest[k] = min(lowest[k], totals[k]) }
    @totals[block] = totals
  }

  var least = u32.max_value()
  for k in 0..lanes { least = min(least, lowest[k]) }
  if @totals[favorite / lanes][favorite % lanes] == least { return favorite }
  first_with(@totals, least)
}

inline fn first_with(totals: [Totals], wanted: u32) -> YarnId {
  for block, yarns in totals {
    found = masks.bitmask_x32(k => yarns[k] == wanted)
    if found != 0 { return YarnId(block * lanes + found.trailing_zeros()) }
  }

  panic("some yarn has the wanted total")
}

// ## Gradients and grain
// Neighboring stitches have similar shades, so the strip is cut into stretches, each with a box
// around its shades. A yarn can only gain much if it's near a box whose stitches have high errors.
// That gives each yarn a ceiling on its gain, and few have one that's high enough to try them.

const max_stretches = 16

type BoundedSearch {
  strip: read Strip,
  palette: read Strip,
  scorer: Scorer,
  stretch_size: Size,      // In blocks.
  distances: List<Lanes>,  // For each stretch, each yarn's error at the nearest point of the box.
  ceilings: List<Totals>,
  fit: List<Lanes>,
  fitted: Size = 0,  // How many yarns the fit has.
}

simd fn BoundedSearch.new(strip: Strip, palette: Strip) -> BoundedSearch {
  stretch_size = max(strip.blocks.size.ceil_div(max_stretches), 2)
  var distances = List<Lanes>()
  distances.reserve(max_stretches * palette.blocks.size)
  for stretch in strip.blocks.chunks(stretch_size) {
    (low, high) = box_around(stretch)
    for yarns in palette.blocks {
      var errors = [u16(0); lanes]
      for k in 0..lanes {
        nearest = Shade {
          lightness: min(max(yarns.lightness[k], low.lightness), high.lightness),
          redness: min(max(yarns.redness[k], low.redness), high.redness),
          yellowness: min(max(yarns.yellowness[k], low.yellowness), high.yellowness),
        }

        errors[k] = error_between(yarns.at(k), nearest)
      }

      distances.push(errors)
    }
  }

  BoundedSearch {
    strip,
    palette,
    scorer: Scorer.new(strip, palette, 64),
    stretch_size,
    distances,
    ceilings: List.filled(palette.blocks.size, [u32.max_value(); lanes]),
    fit: List.filled(strip.blocks.size, [u16.max_value(); lanes]),
  }
}

inline fn box_around(blocks: [Block]) -> (Shade, Shade) {
  var lows = blocks[0], highs = blocks[0]
  for block in blocks[1..] {
    for k in 0..lanes {
      lows.set(k, lower_corner(lows.at(k), block.at(k)))
      highs.set(k, upper_corner(highs.at(k), block.at(k)))
    }
  }

  var low = lows.at(0), high = highs.at(0)
  for k in 0..lanes {
    low = lower_corner(low, lows.at(k))
    high = upper_corner(high, highs.at(k))
  }

  (low, high)
}

inline fn lower_corner(first: Shade, second: Shade) -> Shade {
  Shade {
    lightness: min(first.lightness, second.lightness),
    redness: min(first.redness, second.redness),
    yellowness: min(first.yellowness, second.yellowness),
  }
}

inline fn upper_corner(first: Shade, second: Shade) -> Shade {
  Shade {
    lightness: max(first.lightness, second.lightness),
    redness: max(first.redness, second.redness),
    yellowness: max(first.yellowness, second.yellowness),
  }
}

simd fn BoundedSearch.best_addition(edit self, yarns: [YarnId], favorite: YarnId) -> YarnId {
  if yarns.is_empty() { return best_single_yarn(@strip, @palette) }
  if yarns.size > @fitted {
    // A yarn's gain can only fall as others are added, so the ceilings still hold.
    lower(edit @fit, @scorer.errors_with(yarns[yarns.size - 1]))
  } else {
    @scorer.fit(yarns, edit @fit)
    @ceilings.fill([u32.max_value(); lanes])
  }

  @fitted = yarns.size
  @lower_ceilings()

  // Starting with the highest ceiling soon rules out most of the others.
  var most: u32 = 0
  for block in @ceilings {
    for k in 0..lanes { most = max(most, block[k]) }
  }

  first = first_with(@ceilings, most)
  var best = favorite, best_gain = @try_yarn(favorite)
  if most <= best_gain { return favorite }
  likeliest = YarnId(min(Int(first), @palette.size - 1))
  likely_gain = @try_yarn(likeliest)
  if likely_gain > best_gain { (best, best_gain) = (likeliest, likely_gain) }

  for block in 0..@ceilings.size {
    needed = max(best_gain, 1)
    var hopeful = masks.bitmask_x32(k => @ceilings[block][k] >= needed)
    while hopeful != 0 {
      lane = hopeful.trailing_zeros()
      hopeful &= hopeful - 1
      yarn = YarnId(block * lanes + lane)
      if yarn >= @palette.size or yarn == best or @ceilings[block][lane] < best_gain { continue }
      gained = @try_yarn(yarn)
      if gained > best_gain or (gained == best_gain and best != favorite and yarn < best) {
        (best, best_gain) = (yarn, gained)
      }
    }
  }

  best
}

// Returns the yarn's gain, which becomes its ceiling.
inline fn BoundedSearch.try_yarn(edit self, yarn: YarnId) -> u32 {
  gained = gain(@fit, @scorer.errors_with(yarn))
  @ceilings[yarn / lanes][yarn % lanes] = gained
  gained
}

// If a stretch's worst error is 100 and a yarn's distance is 70, then no stitch there can lose more
// than 30% of its error to that yarn. So the gain is at most 30 times the total error over 100.
inline fn BoundedSearch.lower_ceilings(edit self) {
  var worst = [u16(0); max_stretches], weights = [u32(0); max_stretches]
  count = @fit.size.ceil_div(@stretch_size)
  for stretch in 0..count {
    var highs = [u16(0); lanes], totals = [u32(0); lanes / 2]
    for errors in @fit.chunk_up_to(stretch, @stretch_size) {
      for k in 0..lanes { highs[k] = max(highs[k], errors[k]) }
      add_pairs(edit totals, errors)
    }

    worst[stretch] = highest(highs)
    weights[stretch] = sum_of(totals).ceil_div(max(u32(worst[stretch]), 1))
  }

  blocks = @ceilings.size
  for block, edit ceilings in @ceilings {
    var bounds = [u32(0); lanes]
    for stretch in 0..count {
      distances = @distances[stretch * blocks + block]
      for k in 0..lanes {
        bounds[k] +%= u32(worst[stretch].saturating_sub(distances[k])) *% weights[stretch]
      }
    }

    for k in 0..lanes { ceilings[k] = min(ceilings[k], bounds[k]) }
  }
}

// The best yarn by itself is the one that's nearest to the average shade.
inline fn best_single_yarn(strip: Strip, palette: Strip) -> YarnId {
  var sums = [[u32(0); lanes]; 3]
  for block in strip.blocks {
    for k in 0..lanes {
      sums[0][k] +%= block.lightness[k]
      sums[1][k] +%= block.redness[k]
      sums[2][k] +%= block.yellowness[k]
    }
  }

  padding = strip.blocks.size * lanes - strip.size
  last = strip.at(strip.size - 1)
  lightness = Int(sum_of(sums[0])) - padding * last.lightness
  redness = Int(sum_of(sums[1])) - padding * last.redness
  yellowness = Int(sum_of(sums[2])) - padding * last.yellowness

  // This is the total error, less a part that's the same for every yarn.
  var best = 0, least = Int.max_value()
  for yarn in 0..palette.size {
    shade = palette.at(yarn)
    error = (strip.size * shade.lightness - 2 * lightness) * shade.lightness
      + (strip.size * shade.redness - 2 * redness) * shade.redness
      + (strip.size * shade.yellowness - 2 * yellowness) * shade.yellowness
    if error < least { (best, least) = (yarn, error) }
  }

  YarnId(best)
}
