// The vector loops that match stitches to yarns.
//
// A palette has the shade of each yarn in the stock. A strip has fewer than 2^16 stitches, so its
// errors add up in 32 bits, and none of the sums here can wrap.

part proofs/scoring

import masks
import ./color { Chroma, Lightness, Shade, error_between }
import ./fit {
  error_before, is_nearest, knitted_error, least_error, no_fit, row_error, wins_tie, yarn_error,
}
import ./machine { YarnId, YarnSet, max_carriers, no_yarn }
import ./program { are_below }
import ./runs { Runs }
import ./strip { Block, Lanes, Strip, lanes }
import ./chart { Shades }

pub inline fn block_errors(block: Block, shade: Shade) -> Lanes {
  claim every k in 0..lanes { result[k] == error_between(block.at(k), shade) }

  var errors = [u16(0); lanes]
  for k in 0..lanes { errors[k] = error_between(block.at(k), shade) }
  errors
}

pub inline fn add_pairs(edit totals: [u32; lanes / 2], numbers: Lanes) {
  claim total_of(totals) == (total_of(old totals) + weighted_sum(numbers, none, lanes)) % modulus

  pairs = pairs_of(numbers)
  for k in 0..lanes / 2 {
    invariant totals.sum() % modulus
      == ((old totals).sum() + weighted_sum(numbers, none, 2 * k)) % modulus

    totals[k] +%= (pairs[k] & 0xffff) + (pairs[k] >> 16)
  }
}

inline fn pairs_of(numbers: Lanes) -> [u32; lanes / 2] {
  claim every k, pair in result {
    (pair & 0xffff) == numbers[2 * k] and (pair >> 16) == numbers[2 * k + 1]
  }

  var pairs = [u32(0); lanes / 2]
  for k in 0..lanes / 2 {
    pairs[k] = u32(numbers[2 * k]) | (u32(numbers[2 * k + 1]) << 16)
  }

  pairs
}

pub inline fn sum_of<n>(totals: [u32; n]) -> u32 {
  claim result == totals.sum() % (1 << 32)

  var total: u32 = 0
  for k in 0..n {
    invariant total == totals[..k].sum() % modulus

    total +%= totals[k]
  }

  total
}

// ## Scoring a row's candidates

// Numbers that are being added up, each lane of them for two lanes of a block.
type Sums = [u32; lanes / 2]

// Visits each block, with its number, and how many stitches each lane stands for, or none if that's
// one each.
inline fn for_each_block(row: Shades, visit: fn(Int, Block, Lanes?)) {
  match row {
    :runs(runs) => for at, block in runs.tally.shades.blocks {
      visit(at, block, runs.tally.counts[at])
    }
    :stitches(strip) => {
      last = strip.blocks.size - 1
      for at, block in strip.blocks[..last] { visit(at, block, none) }
      visit(last, strip.blocks[last], strip.last_counts())
    }
  }
}

inline fn add_counted(edit sums: Sums, numbers: Lanes, counts: Lanes?) {
  claim total_of(sums) == (total_of(old sums) + weighted_sum(numbers, counts, lanes)) % modulus

  each = counts else return add_pairs(edit sums, numbers)
  (pairs, times) = (pairs_of(numbers), pairs_of(each))
  for k in 0..lanes / 2 {
    invariant sums.sum() % modulus
      == ((old sums).sum() + weighted_sum(numbers, counts, 2 * k)) % modulus

    sums[k] +%= (pairs[k] & 0xffff) * (times[k] & 0xffff) +% (pairs[k] >> 16) * (times[k] >> 16)
  }
}

// Where each of a set's yarns is in a list of them. A lane with no yarn repeats the first.
type Indexes = [u16; max_carriers]

// Returns a row's error with each of some sets of yarns.
pub simd fn errors_of_sets(row: Shades, palette: Strip, sets: [YarnSet]) -> List<u32> {
  claim result.size == sets.size
  claim every at, set in sets { result[at] == row_error(row, palette, set) }

  // The sets share most of their yarns, so each yarn's errors are only worked out once.
  (yarns, indexes) = list_yarns(sets)
  shades = yarns.map(yarn => palette.at(yarn))
  var errors = List.filled(yarns.size, [u16(0); lanes])
  var sums = List.filled(sets.size, [u32(0); lanes / 2])
  for_each_block(row, (number, block, counts) => {
    for at, shade in shades { errors[at] = block_errors(block, shade) }
    for at, members in indexes {
      invariant every i, set in sets { is_total(sums[i], number + Int(i < at), row, palette, set) }

      least = least_at(members, errors)
      proof the_least_is_the_nearest(least, members, errors, block, palette, yarns, sets[at])
      proof a_block_adds_its_errors(row, number, block, counts, least, palette, sets[at])
      add_counted(edit sums[at], least, counts)
    }
  })

  prove every at, set in sets { total_of(sums[at]) == row_error(row, palette, set) } by {
    lanes_add_up_to_the_row(row, palette, set)
  }

  sums.map(totals => sum_of(totals))
}

inline fn list_yarns(sets: [YarnSet]) -> (List<YarnId>, List<Indexes>) {
  claim result.1.size == sets.size
    and every at, set in sets { are_indexes(result.1[at], result.0, set) }

  var yarns = List<YarnId>(), indexes = List<Indexes>()
  yarns.reserve(sets.size * max_carriers)
  indexes.reserve(sets.size)
  for set in sets { indexes.push(find_or_add(set, edit yarns)) }

  (yarns, indexes)
}

inline fn find_or_add(set: YarnSet, edit yarns: List<YarnId>) -> Indexes {
  require set[0] != no_yarn
  claim are_indexes(result, yarns, set) and (old yarns).is_prefix_of(yarns)

  var found = [u16(0); max_carriers]
  for lane, yarn in set {
    if yarn == no_yarn {
      found[lane] = found[0]
      continue
    }

    found[lane] = u16(yarns.find_unit_or_end(yarn))
    if found[lane] == yarns.size { yarns.push(yarn) }
  }

  found
}

inline fn least_at(indexes: Indexes, errors: [Lanes]) -> Lanes {
  claim is_least_at(result, indexes, errors)

  var least = copy errors[indexes[0]]
  for lane in 1..max_carriers {
    other = errors[indexes[lane]]
    for k in 0..lanes { least[k] = min(least[k], other[k]) }
  }

  least
}

// Returns a row's error when each borrowed yarn replaces each held one.
pub simd fn errors_of_variations(
  row: Shades,
  palette: Strip,
  held: [YarnId],
  borrowed: [YarnId],
) -> List<[u32; max_carriers]> {
  require 1 <= held.size <= max_carriers
  claim result.size == borrowed.size
  claim every at, yarn in borrowed {
    every lane in 0..held.size {
      result[at][lane] == row_error(row, palette, held.without(lane) + [yarn])
    }
  }

  // `totals` is the error without each held yarn, and `gains` is how far a borrowed one lowers
  // that.
  held_shades = held.map(yarn => palette.at(yarn))
  borrowed_shades = borrowed.map(yarn => palette.at(yarn))
  var without = [[u16(0); lanes]; max_carriers], totals = [[u32(0); lanes / 2]; max_carriers]
  var gains = List.filled(borrowed.size, totals)
  for_each_block(row, (number, block, counts) => {
    invariant every lane in 0..held.size {
      is_total(totals[lane], number, row, palette, held.without(lane))
    }

    invariant every i, yarn in borrowed { are_gains(gains[i], number, row, palette, held, yarn) }

    second = errors_without_each(block, held_shades, edit without, palette, held)
    for lane in 0..held.size {
      invariant every i in 0..held.size {
        is_total(totals[i], number + Int(i < lane), row, palette, held.without(i))
      }

      proof a_block_adds_its_errors(
        row,
        number,
        block,
        counts,
        without[lane],
        palette,
        held.without(lane),
      )
      add_counted(edit totals[lane], without[lane], counts)
    }

    for at, shade in borrowed_shades {
      invariant every i, yarn in borrowed {
        are_gains(gains[i], number + Int(i < at), row, palette, held, yarn)
      }

      spec earlier = gains[at]
      errors = block_errors(block, shade)
      add_gains(edit gains[at], without[..held.size], second, errors, counts)
      prove every lane in 0..held.size {
        is_gain(gains[at][lane], number + 1, row, palette, held.without(lane), borrowed[at])
      } by {
        prove is_gain(earlier[lane], number, row, palette, held.without(lane), borrowed[at])
        a_block_adds_its_gains(
          row,
          number,
          block,
          counts,
          without[lane],
          errors,
          palette,
          held.without(lane),
          borrowed[at],
        )
      }
    }
  })

  prove every at, yarn in borrowed {
    every lane in 0..held.size {
      (total_of(totals[lane]) - total_of(gains[at][lane])).floor_mod(modulus)
        == row_error(row, palette, held.without(lane) + [yarn])
    }
  } by {
    lanes_add_up_to_the_row(row, palette, held.without(lane) + [yarn])
  }

  gains.map(gained => errors_after_gains(totals[..held.size], gained))
}

// Finds a block's errors without each of the held yarns, and returns its second least errors.
// The last two parameters are only for the claims.
inline fn errors_without_each(
  block: Block,
  shades: [Shade],
  edit without: [Lanes; max_carriers],
  _palette: Strip,
  _held: [YarnId],
) -> Lanes {
  require shades.size <= max_carriers
  proved require shades.size == _held.size
  proved require every lane, yarn in _held {
    yarn < _palette.size and shades[lane] == _palette.at(yarn)
  }

  claim every lane in 0.._held.size {
    are_least_errors(without[lane], block, _palette, _held.without(lane))
  }

  claim every lane in 0.._held.size { are_at_most(without[lane], result) }

  var first = [u16.max_value(); lanes], second = [u16.max_value(); lanes]
  for lane in 0..shades.size {
    invariant are_yarn_errors(without, block, _palette, _held[..lane])
    invariant every k in 0..lanes {
      are_two_least(first[k], second[k], block.at(k), _palette, _held[..lane])
    }

    errors = block_errors(block, shades[lane])
    for k in 0..lanes {
      second[k] = min(second[k], max(first[k], errors[k]))
      first[k] = min(first[k], errors[k])
    }

    without[lane] = errors
  }

  // Without its nearest yarn, a stitch gets the second nearest.
  for lane in 0..shades.size {
    invariant every i in 0..lane {
      are_least_errors(without[i], block, _palette, _held.without(i))
        and are_at_most(without[i], second)
    }

    var errors = without[lane]
    for k in 0..lanes {
      errors[k] = if errors[k] == first[k] { second[k] } else { first[k] }
    }

    prove every k in 0..lanes {
      errors[k] == least_error(block.at(k), _palette, _held.without(lane))
    } by {
      the_second_least_stands_in(block.at(k), _palette, _held, lane)
    }

    without[lane] = errors
  }

  second
}

// Adds how far a borrowed yarn's errors are below those without each held yarn.
inline fn add_gains(
  edit gains: [Sums; max_carriers],
  without: [Lanes],
  second: Lanes,
  errors: Lanes,
  counts: Lanes?,
) {
  require without.size <= max_carriers
  proved require every others in without { are_at_most(others, second) }
  claim every lane, others in without {
    has_gained(gains[lane], (old gains)[lane], others, errors, counts)
  }

  // A yarn gains nothing unless it beats some stitch's second nearest.
  if masks.bitmask_x32(k => errors[k] < second[k]) == 0 { return }

  for lane, others in without {
    var gained = copy others
    for k in 0..lanes { gained[k] = gained[k].saturating_sub(errors[k]) }
    prove every k in 0..lanes + 1 {
      weighted_sum(gained, counts, k) == weighted_gain(others, errors, counts, k)
    }

    add_counted(edit gains[lane], gained, counts)
  }
}

inline fn errors_after_gains(totals: [Sums], gains: [Sums; max_carriers]) -> [u32; max_carriers] {
  require totals.size <= max_carriers
  claim every lane, sums in totals {
    result[lane] == (total_of(sums) - total_of(gains[lane])).floor_mod(modulus)
  }

  var errors = [u32(0); max_carriers]
  for lane, sums in totals { errors[lane] = difference(sums, gains[lane]) }
  errors
}

inline fn difference(these: Sums, those: Sums) -> u32 {
  claim result == (total_of(these) - total_of(those)).floor_mod(modulus)

  var rest = copy these
  for k in 0..lanes / 2 {
    invariant (rest.sum() + those[..k].sum()) % modulus == these.sum() % modulus

    rest[k] -%= those[k]
  }

  sum_of(rest)
}

// ## Knitting a row

// Measures a row stitch by stitch, without using the scores that it was chosen by.
pub simd fn error_of_stitches(
  strip: Strip,
  palette: Strip,
  loaded: [YarnId],
  stitches: [u8],
) -> u32 {
  require stitches.size == strip.size, are_below(stitches, loaded.size)
  claim result == knitted_error(strip.size, strip, palette, loaded, stitches)

  // Vector code can look up 16 entries at once. The mask below changes no carrier.
  var lightness = [Lightness(0); 16], redness = [Chroma(0); 16], yellowness = [Chroma(0); 16]
  for carrier, yarn in loaded {
    invariant every i in 0..carrier {
      loaded[i] < palette.size
        and palette.at(loaded[i])
          == Shade { lightness: lightness[i], redness: redness[i], yellowness: yellowness[i] }
    }

    shade = palette.at(yarn)
    (lightness[carrier], redness[carrier], yellowness[carrier]) =
      (shade.lightness, shade.redness, shade.yellowness)
  }

  var sums = [u32(0); lanes / 2]
  whole = strip.size / lanes
  for at, block in strip.blocks[..whole] {
    invariant total_of(sums) == knitted_error(at * lanes, strip, palette, loaded, stitches)

    carriers = stitches[at * lanes..(at + 1) * lanes]
    var knitted = Block {}, errors = [u16(0); lanes]
    for k in 0..lanes {
      carrier = carriers[k] & 15
      knitted.set(k, Shade {
        lightness: lightness[carrier],
        redness: redness[carrier],
        yellowness: yellowness[carrier],
      })
    }

    for k in 0..lanes { errors[k] = error_between(block.at(k), knitted.at(k)) }
    prove every k in 0..lanes {
      errors[k] == yarn_error(strip.at(at * lanes + k), palette, loaded[stitches[at * lanes + k]])
    }

    prove every k in 0..lanes + 1 {
      knitted_error(at * lanes + k, strip, palette, loaded, stitches)
        == total_of(sums) + weighted_sum(errors, none, k)
    }

    add_pairs(edit sums, errors)
  }

  var total = sum_of(sums)
  for i in whole * lanes..strip.size {
    invariant total == knitted_error(i, strip, palette, loaded, stitches)

    total += error_between(strip.at(i), palette.at(loaded[stitches[i]]))
  }

  total
}

// Returns the carrier with the nearest yarn for each stitch. A tie goes to a kept yarn, and then to
// the first in the stock, so that a plain area doesn't depend on which carriers its yarns are in.
pub simd fn nearest_carriers(
  strip: Strip,
  palette: Strip,
  loaded: [YarnId],
  kept: [YarnId],
) -> List<u8> {
  require 1 <= loaded.size <= max_carriers
  claim result.size == strip.size
  claim every column, carrier in result {
    is_nearest(carrier, strip.at(column), palette, loaded, kept)
  }

  carriers = carriers_in_tie_order(loaded, kept)
  shades = carriers.map(carrier => palette.at(loaded[carrier]))
  var stitches = List<u8>()
  stitches.reserve(strip.blocks.size * lanes)
  for number, block in strip.blocks {
    invariant stitches.size == number * lanes
    invariant every i, carrier in stitches {
      is_nearest(carrier, strip.blocks[i / lanes].at(i % lanes), palette, loaded, kept)
    }

    nearest = nearest_in_block(block, shades, carriers)
    stitches.extend(nearest)
  }

  stitches.truncate(strip.size)
  stitches
}

inline fn carriers_in_tie_order(loaded: [YarnId], kept: [YarnId]) -> List<u8> {
  require loaded.size <= max_carriers
  claim result.size == loaded.size and every carrier in result { carrier < loaded.size }
  claim every yarn in loaded { result.any(carrier => loaded[carrier] == yarn) }
  claim every j in 0..result.size {
    every i in 0..j { wins_tie(loaded[result[i]], loaded[result[j]], kept) }
  }

  carriers = List.filled_by(loaded.size, carrier => u8(carrier))
  carriers.sorted_by(carrier => (not kept.has(loaded[carrier]), loaded[carrier]))
}

// Gives each stitch the carrier of the first shade that's nearest to it.
inline fn nearest_in_block(block: Block, shades: [Shade], carriers: [u8]) -> [u8; lanes] {
  require 1 <= shades.size == carriers.size
  claim every k in 0..lanes { is_first_nearest(result[k], block.at(k), shades, carriers) }

  var least = [u16.max_value(); lanes], nearest = [u16(0); lanes]
  spec var ranks = [0; lanes]
  for at, shade in shades {
    invariant every k in 0..lanes {
      if at == 0 {
        least[k] == no_fit
      } else {
        is_first_least(ranks[k], block.at(k), shades[..at])
          and nearest[k] == carriers[ranks[k]]
          and least[k] == error_between(block.at(k), shades[ranks[k]])
      }
    }

    errors = block_errors(block, shade)
    carrier = u16(carriers[at])
    for k in 0..lanes {
      spec ranks[k] = if errors[k] < least[k] { at } else { ranks[k] }
      nearest[k] = if errors[k] < least[k] { carrier } else { nearest[k] }
      least[k] = min(least[k], errors[k])
    }
  }

  var narrow = [u8(0); lanes]
  for k in 0..lanes { narrow[k] = u8.wrap(nearest[k]) }
  narrow
}

spec fn is_first_least(rank: Int, shade: Shade, shades: [Shade]) -> Bool {
  0 <= rank < shades.size and every at, other in shades {
    error_between(shade, shades[rank]) + Int(at < rank) <= error_between(shade, other)
  }
}

spec fn is_first_nearest(carrier: u8, shade: Shade, shades: [Shade], carriers: [u8]) -> Bool {
  any rank in 0..carriers.size {
    carriers[rank] == carrier and is_first_least(rank, shade, shades)
  }
}
