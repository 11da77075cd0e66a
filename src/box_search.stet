// Finds the best yarn to add for gradients and grain.
//
// Neighboring stitches have similar shades, so the strip is cut into stretches, each with a box
// around its shades. A yarn can only gain in a stretch if it's nearer to the box than the worst
// error there. That gives each yarn a ceiling on its gain. Few have one that's high enough to be
// worth trying.

import masks
import ./color { Shade, error_between }
import ./machine { YarnId, max_carriers }
import ./scoring { add_pairs, block_errors, sum_of }
import ./strip { Block, Lanes, Strip, lanes }

// A gain for each yarn in a block of the palette.
type Gains = [u32; lanes]

pub type BoxSearch {
  strip: read Strip,
  palette: read Strip,
  stretch_size: Size,  // In blocks.
  stretches: Size where it <= lanes,
  distances: List<Lanes>,  // For each block of yarns, their errors at each box's nearest point.
  ceilings: List<Gains>,
  cache: Cache,
  fit: List<Lanes>,  // Each stitch's error with the nearest chosen yarn, and 0 for the padding.
  fitted: List<YarnId> = [],  // The yarns that the fit has.

  // The yarns that were added first, and the ceilings with none of them, then one, and so on.
  first_yarns: List<YarnId> = [],
  first_ceilings: List<Gains>,
}

pub simd fn BoxSearch.new(strip: Strip, palette: Strip) -> BoxSearch {
  stretch_size = strip.blocks.size.ceil_div(lanes)
  stretches = strip.blocks.size.ceil_div(stretch_size)
  (lows, highs) = boxes_around(strip.blocks, stretch_size)
  var distances = List<Lanes>()
  distances.reserve(stretches * palette.blocks.size)
  for yarns in palette.blocks {
    for stretch in 0..stretches {
      (low, high) = (lows.at(stretch), highs.at(stretch))
      var errors = [u16(0); lanes]
      for k in 0..lanes { errors[k] = distance(yarns.at(k), low, high) }
      distances.push(errors)
    }
  }

  var cache = Cache { strip, palette, starts: List.filled(palette.size, u16(0)) }
  cache.errors.reserve(min(min(palette.size, usual_tries) * strip.blocks.size, max_cached_blocks))
  fit = List.filled(strip.blocks.size, [u16.max_value(); lanes])
  ceilings = List.filled(palette.blocks.size, [u32.max_value(); lanes])
  BoxSearch {
    strip,
    palette,
    stretch_size,
    stretches,
    distances,
    ceilings,
    cache,
    fit,
    first_ceilings: ceilings,
  }
}

inline fn distance(shade: Shade, low: Shade, high: Shade) -> u16 {
  error_between(shade, lower_corner(upper_corner(shade, low), high))
}

pub simd fn BoxSearch.best_addition(edit self, yarns: [YarnId], favorite: YarnId) -> YarnId {
  if yarns.is_empty() { return best_single_yarn(@strip, @palette) }
  @refit(yarns)

  // A yarn's gain can only fall as others are added, so ceilings that were found with some of these
  // yarns still hold.
  blocks = @ceilings.size
  known = @first_yarns.find_where(yarn => not yarns.has(yarn)) else @first_yarns.size
  @ceilings.copy_from(@first_ceilings.chunk(known, blocks))
  @lower_ceilings()

  best = @try_yarns(favorite)
  if known == @first_yarns.size and known + 1 == yarns.size {
    @first_yarns = yarns
    @first_ceilings.extend(@ceilings)
  }

  best
}

// Trying the highest ceilings first rules out the most others, so the bar is lowered by steps.
inline fn BoxSearch.try_yarns(edit self, favorite: YarnId) -> YarnId {
  var best = favorite, best_gain = @try_yarn(favorite)
  var highest = [u32(0); lanes], bar: u32 = 0
  for ceilings in @ceilings {
    for k in 0..lanes { highest[k] = max(highest[k], ceilings[k]) }
  }

  for k in 0..lanes { bar = max(bar, highest[k]) }
  loop {
    bar = max(bar / 4 * 3, best_gain)
    for block in 0..@ceilings.size {
      var hopeful = masks.bitmask_x32(k => @ceilings[block][k] >= max(bar, 1))
      while hopeful != 0 {
        lane = hopeful.trailing_zeros()
        hopeful &= hopeful - 1
        yarn = YarnId(block * lanes + lane)
        to_win = best_gain + u32(Int(best == favorite or yarn >= best))
        if yarn >= @palette.size or @ceilings[block][lane] < to_win { continue }
        gain = @try_yarn(yarn)
        if gain >= to_win { (best, best_gain) = (yarn, gain) }
      }
    }

    if bar <= best_gain { return best }
  }
}

inline fn BoxSearch.refit(edit self, yarns: [YarnId]) {
  is_growing = yarns[..yarns.size - 1] == @fitted
  @fitted.clear()
  @fitted.extend(yarns)
  @cache.make_room(yarns.size)
  var starts = [Size(0); max_carriers]
  added = if is_growing { yarns.last_items(1) } else { yarns }
  for at, yarn in added { starts[at] = @cache.start_of(yarn) }
  (first, cached) = (@cache.errors[starts[0]..starts[0] + @fit.size], @cache.errors[..])
  for at, edit fit in @fit {
    var least = first[at]
    if is_growing { lower(edit least, fit) }
    for start in starts[1..added.size] { lower(edit least, cached[start + at]) }
    fit = least
  }
}

inline fn lower(edit least: Lanes, errors: Lanes) {
  for k in 0..lanes { least[k] = min(least[k], errors[k]) }
}

// If a stretch's worst error is 100 and a yarn's distance is 70, then no stitch there can lose more
// than 30% of its error to that yarn. So its average gain is at most 30 times mean over worst.
inline fn BoxSearch.lower_ceilings(edit self) {
  // Everything here is rounded up, and the shares are in 65,536ths.
  var highs = [[u16(0); lanes]; lanes], middles = [[u16(0); lanes]; lanes]
  part = u16(min(65_536.ceil_div(@stretch_size), 65_535))
  for stretch in 0..@stretches {
    var high = [u16(0); lanes], middle = [u16(0); lanes]
    for errors in @fit.chunk_up_to(stretch, @stretch_size) {
      for k in 0..lanes {
        high[k] = max(high[k], errors[k])
        middle[k] = middle[k].saturating_add(share_of(errors[k], part))
      }
    }

    (highs[stretch], middles[stretch]) = (high, middle)
  }

  worst = reduce_each(highs, (first, second) => max(first, second))
  means = reduce_each(middles, (first, second) => u16((u32(first) + u32(second) + 1) / 2))
  var shares = [u16(0); lanes]
  for k in 0..lanes {
    share = 65_536.0 * F32(i32(means[k])) / F32(i32(max(worst[k], 1))) + 2.0
    shares[k] = u16(share.to_int_clamped(0, 65_535))
  }

  stitches = u32(@stretch_size * lanes)
  for block, edit ceilings in @ceilings {
    var sums = [u16(0); lanes]
    for stretch, distances in @distances.chunk(block, @stretches) {
      for k in 0..lanes {
        nearness = worst[stretch].saturating_sub(distances[k])
        sums[k] = sums[k].saturating_add(share_of(nearness, shares[stretch]))
      }
    }

    for k in 0..lanes {
      ceilings[k] = if sums[k] == 65_535 {
        ceilings[k]
      } else {
        min(ceilings[k], u32(sums[k]) * stitches)
      }
    }
  }
}

// Rounds up, so that the largest share gives the whole number.
inline fn share_of(number: u16, share: u16) -> u16 {
  low = u16((u32(number) * u32(share)) >> 16)
  if number == 0 { low } else { low +% 1 }
}

// Returns how much the error would fall with this yarn, which becomes its ceiling.
inline fn BoxSearch.try_yarn(edit self, yarn: YarnId) -> u32 {
  @cache.make_room(1)
  start = @cache.start_of(yarn)
  gain = gain_with(@fit, @cache.errors[start..start + @fit.size])
  @ceilings[yarn / lanes][yarn % lanes] = gain
  gain
}

inline fn gain_with(fit: [Lanes], errors: [Lanes]) -> u32 {
  require errors.size == fit.size

  // A lane's gains usually add up in 16 bits. If any lane fills up, they're added again in 32.
  var gains = [u16(0); lanes], totals = [u32(0); lanes / 2]
  for i in 0..fit.size {
    for k in 0..lanes {
      gains[k] = gains[k].saturating_add(fit[i][k].saturating_sub(errors[i][k]))
    }
  }

  if masks.bitmask_x32(k => gains[k] == 65_535) == 0 {
    add_pairs(edit totals, gains)
    return sum_of(totals)
  }

  for i in 0..fit.size {
    for k in 0..lanes { gains[k] = fit[i][k].saturating_sub(errors[i][k]) }
    add_pairs(edit totals, gains)
  }

  sum_of(totals)
}

// The cache starts with room for this many yarns, so that it hardly ever has to grow. In a
// photograph with a stock of 120, 99 searches in 100 try no more than 60.
const usual_tries = 96

// The most blocks of errors that are cached, which take a megabyte. That's enough for the widest
// strip in a yarn for each carrier.
const max_cached_blocks = 16_384

// Each stitch's error with the yarns that have been tried, and 0 for the strip's padding.
type Cache {
  strip: read Strip,
  palette: read Strip,
  starts: List<u16>,  // For each yarn, 0 or else one more than where its errors start.
  errors: List<Lanes> = [],
}

inline fn Cache.make_room(edit self, yarns: Size) {
  if @errors.size + yarns * @strip.blocks.size > max_cached_blocks {
    @errors.clear()
    @starts.fill(0)
  }
}

inline fn Cache.start_of(edit self, yarn: YarnId) -> Size {
  if @starts[yarn] == 0 { @add(yarn) }
  @starts[yarn] - 1
}

simd fn Cache.add(edit self, yarn: YarnId) {
  @starts[yarn] = u16(@errors.size + 1)
  shade = @palette.at(yarn)
  var errors = replace(edit @errors, [])
  for block in @strip.blocks { errors.push(block_errors(block, shade)) }

  counts = @strip.last_counts()
  edit last = errors[errors.size - 1]
  for k in 0..lanes {
    last[k] = if counts[k] == 0 { 0 } else { last[k] }
  }

  @errors = errors
}

// Returns the lowest and highest corners of each stretch's box.
inline fn boxes_around(blocks: [Block], stretch_size: Size) -> (Block, Block) {
  var lows = [[[u8(0); lanes]; lanes]; 3], highs = [[[u8(0); lanes]; lanes]; 3]
  for stretch in 0..blocks.size.ceil_div(stretch_size) {
    part = blocks.chunk_up_to(stretch, stretch_size)
    var low = copy part[0], high = copy part[0]
    for block in part[1..] {
      for k in 0..lanes {
        low.set(k, lower_corner(low.at(k), block.at(k)))
        high.set(k, upper_corner(high.at(k), block.at(k)))
      }
    }

    for k in 0..lanes {
      (lows[0][stretch][k], highs[0][stretch][k]) = (low.lightness[k], high.lightness[k])
      (lows[1][stretch][k], highs[1][stretch][k]) = (low.redness[k], high.redness[k])
      (lows[2][stretch][k], highs[2][stretch][k]) = (low.yellowness[k], high.yellowness[k])
    }
  }

  (
    corners(lows, (first, second) => min(first, second)),
    corners(highs, (first, second) => max(first, second)),
  )
}

inline fn corners(axes: [[[u8; lanes]; lanes]; 3], pick: fn(u8, u8) -> u8) -> Block {
  var picked = [[u8(0); lanes]; 3], block = Block {}
  for axis in 0..3 { picked[axis] = reduce_each(axes[axis], pick) }
  for k in 0..lanes {
    block.set(k, Shade { lightness: picked[0][k], redness: picked[1][k], yellowness: picked[2][k] })
  }

  block
}

inline fn lower_corner(first: Shade, second: Shade) -> Shade {
  Shade {
    lightness: min(first.lightness, second.lightness),
    redness: min(first.redness, second.redness),
    yellowness: min(first.yellowness, second.yellowness),
  }
}

inline fn upper_corner(first: Shade, second: Shade) -> Shade {
  Shade {
    lightness: max(first.lightness, second.lightness),
    redness: max(first.redness, second.redness),
    yellowness: max(first.yellowness, second.yellowness),
  }
}

// Reduces each of 32 vectors to one lane of the result. Each round halves both the lanes that a
// vector has left and the number of vectors, so no lane is ever idle.
inline fn reduce_each<T: Plain>(vectors: [[T; lanes]; lanes], join: fn(T, T) -> T) -> [T; lanes] {
  var quarters = [vectors[0]; 8]
  for i in 0..8 {
    first = fold_pair(vectors[i], vectors[i + 16], 16, join)
    quarters[i] = fold_pair(first, fold_pair(vectors[i + 8], vectors[i + 24], 16, join), 8, join)
  }

  for i in 0..4 {
    quarters[i] = fold_pair(quarters[i], quarters[i + 4], 4, join)
  }

  for i in 0..2 {
    quarters[i] = fold_pair(quarters[i], quarters[i + 2], 2, join)
  }

  fold_pair(quarters[0], quarters[1], 1, join)
}

// Joins lanes that are `gap` apart. The first vector's go in the lower lane of each such pair.
inline fn fold_pair<T: Plain>(
  first: [T; lanes],
  second: [T; lanes],
  gap: Size,
  join: fn(T, T) -> T,
) -> [T; lanes] {
  var own = first, other = first, joined = first
  for k in 0..lanes {
    own[k] = if (k & gap) == 0 { first[k] } else { second[k] }
  }

  for k in 0..lanes {
    other[k] = if (k & gap) == 0 { second[k] } else { first[k] }
  }

  for k in 0..lanes { joined[k] = join(own[k], other[(k ^ gap) % lanes]) }
  joined
}

// The best yarn by itself is the one that's nearest to the average shade.
inline fn best_single_yarn(strip: Strip, palette: Strip) -> YarnId {
  var sums = [[u32(0); lanes]; 3]
  for block in strip.blocks {
    for k in 0..lanes {
      sums[0][k] +%= block.lightness[k]
      sums[1][k] +%= block.redness[k]
      sums[2][k] +%= block.yellowness[k]
    }
  }

  padding = strip.blocks.size * lanes - strip.size
  last = strip.at(strip.size - 1)
  lightness = Int(sum_of(sums[0])) - padding * last.lightness
  redness = Int(sum_of(sums[1])) - padding * last.redness
  yellowness = Int(sum_of(sums[2])) - padding * last.yellowness

  // This is the total error, less a part that's the same for every yarn.
  var best = 0, least = Int.max_value()
  for yarn in 0..palette.size {
    shade = palette.at(yarn)
    error = (strip.size * shade.lightness - 2 * lightness) * shade.lightness
      + (strip.size * shade.redness - 2 * redness) * shade.redness
      + (strip.size * shade.yellowness - 2 * yellowness) * shade.yellowness
    if error < least { (best, least) = (yarn, error) }
  }

  YarnId(best)
}
