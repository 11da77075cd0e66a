// Why adding up lanes gives a row's error. A lane holds a stitch, a whole run or padding, and its
// weight is the number of stitches that it stands for.

part of scoring

const modulus = 1 << 32

spec fn total_of(sums: Sums) -> Int {
  opaque

  claim 0 <= result < modulus

  sums.sum() % modulus
}

spec fn blocks_of(row: Shades) -> [Block] {
  match row {
    :stitches(strip) => strip.blocks
    :runs(runs) => runs.tally.shades.blocks
  }
}

spec fn weight_of(row: Shades, lane: Int) -> Int {
  match row {
    :stitches(strip) => Int(lane < strip.size)
    :runs(runs) => runs.tally.count(lane)
  }
}

spec fn count_in(counts: Lanes?, k: Int) -> Int {
  if counts is some(each) and 0 <= k < lanes { each[k] } else { 1 }
}

// Whether these are the shades and the weights of one of a row's blocks.
spec fn is_block_of(row: Shades, number: Int, block: Block, counts: Lanes?) -> Bool {
  0 <= number < blocks_of(row).size
    and block == blocks_of(row)[number]
    and every k in 0..lanes { count_in(counts, k) == weight_of(row, number * lanes + k) }
}

spec fn weighted_sum(numbers: Lanes, counts: Lanes?, size: Int) -> Int {
  if size <= 0 or size > lanes { return 0 }
  weighted_sum(numbers, counts, size - 1) + numbers[size - 1] * count_in(counts, size - 1)
}

spec fn error_of_lanes(count: Int, row: Shades, palette: Strip, yarns: [YarnId]) -> Int {
  claim result >= 0

  if count <= 0 or count > blocks_of(row).size * lanes { return 0 }
  last = count - 1
  error = least_error(blocks_of(row)[last / lanes].at(last % lanes), palette, yarns)
  error_of_lanes(last, row, palette, yarns) + error * weight_of(row, last)
}

// Whether some sums hold the error of a row's first blocks.
spec fn is_total(sums: Sums, blocks: Int, row: Shades, palette: Strip, yarns: [YarnId]) -> Bool {
  total_of(sums) == error_of_lanes(blocks * lanes, row, palette, yarns) % modulus
}

spec fn are_least_errors(errors: Lanes, block: Block, palette: Strip, yarns: [YarnId]) -> Bool {
  every k in 0..lanes { errors[k] == least_error(block.at(k), palette, yarns) }
}

proof fn a_block_adds_its_errors(
  row: Shades,
  number: Int,
  block: Block,
  counts: Lanes?,
  errors: Lanes,
  palette: Strip,
  yarns: [YarnId],
) {
  require is_block_of(row, number, block, counts), are_least_errors(errors, block, palette, yarns)
  claim error_of_lanes((number + 1) * lanes, row, palette, yarns)
    == error_of_lanes(number * lanes, row, palette, yarns) + weighted_sum(errors, counts, lanes)

  prove every k in 0..lanes + 1 {
    error_of_lanes(number * lanes + k, row, palette, yarns)
      == error_of_lanes(number * lanes, row, palette, yarns) + weighted_sum(errors, counts, k)
  }
}

proof fn lanes_add_up_to_the_row(row: Shades, palette: Strip, yarns: [YarnId]) {
  claim error_of_lanes(blocks_of(row).size * lanes, row, palette, yarns)
    == row_error(row, palette, yarns)
  claim 0 <= row_error(row, palette, yarns) < modulus

  match row {
    :stitches(strip) => {
      prove every count in 0..strip.blocks.size * lanes + 1 {
        error_of_lanes(count, row, palette, yarns)
          == error_before(min(count, strip.size), row, palette, yarns)
      }
    }
    :runs(runs) => runs_add_up(runs.tally.counts.size * lanes, row, runs, palette, yarns)
  }
}

proof fn runs_add_up(count: Int, row: Shades, runs: Runs, palette: Strip, yarns: [YarnId]) {
  require row is :runs(own) and identical(own, runs), 0 <= count <= runs.tally.counts.size * lanes
  claim error_of_lanes(count, row, palette, yarns) == error_before(
    runs.tally.stitches_before(min(count, runs.tally.shades.size)),
    row,
    palette,
    yarns,
  )

  if count == 0 { return }
  run = count - 1
  runs_add_up(run, row, runs, palette, yarns)
  if run >= runs.tally.shades.size { return }

  start = runs.tally.stitches_before(run)
  error = least_error(runs.tally.shades.at(run), palette, yarns)
  prove every length in 0..runs.tally.count(run) + 1 {
    error_before(start + length, row, palette, yarns)
      == error_before(start, row, palette, yarns) + error * length
  }
}

// ## Sets that share their yarns

spec fn is_index(index: u16, yarns: [YarnId], set: YarnSet, lane: Int) -> Bool {
  0 <= lane < max_carriers
    and index < yarns.size
    and yarns[index] == if set[lane] == no_yarn { set[0] } else { set[lane] }
}

spec fn are_indexes(indexes: Indexes, yarns: [YarnId], set: YarnSet) -> Bool {
  every lane in 0..max_carriers { is_index(indexes[lane], yarns, set, lane) }
}

spec fn are_yarn_errors(errors: [Lanes], block: Block, palette: Strip, yarns: [YarnId]) -> Bool {
  yarns.size <= errors.size and every at, yarn in yarns {
    every k in 0..lanes { errors[at][k] == yarn_error(block.at(k), palette, yarn) }
  }
}

spec fn is_least_at(least: Lanes, indexes: [u16], errors: [Lanes]) -> Bool {
  indexes.all(index => index < errors.size) and every k in 0..lanes {
    indexes.all(index => least[k] <= errors[index][k])
      and indexes.any(index => least[k] == errors[index][k])
  }
}

proof fn the_least_is_the_nearest(
  least: Lanes,
  indexes: Indexes,
  errors: [Lanes],
  block: Block,
  palette: Strip,
  yarns: [YarnId],
  set: YarnSet,
) {
  require is_least_at(least, indexes, errors), are_indexes(indexes, yarns, set)
  require are_yarn_errors(errors, block, palette, yarns)
  claim are_least_errors(least, block, palette, set)
}

// ## Replacing one yarn

spec fn second_least_error(shade: Shade, palette: Strip, yarns: [YarnId]) -> Int {
  claim result >= least_error(shade, palette, yarns)

  last = yarns.last() else return no_fit
  others = yarns[..yarns.size - 1]
  worse = max(least_error(shade, palette, others), yarn_error(shade, palette, last))
  min(second_least_error(shade, palette, others), worse)
}

spec fn are_two_least(
  first: Int,
  second: Int,
  shade: Shade,
  palette: Strip,
  yarns: [YarnId],
) -> Bool {
  first == least_error(shade, palette, yarns)
    and second == second_least_error(shade, palette, yarns)
}

proof fn the_second_least_stands_in(shade: Shade, palette: Strip, yarns: [YarnId], lane: Int) {
  require 0 <= lane < yarns.size

  spec least = least_error(shade, palette, yarns)
  claim least_error(shade, palette, yarns.without(lane))
    == if yarn_error(shade, palette, yarns[lane]) == least {
      second_least_error(shade, palette, yarns)
    } else {
      least
    }

  others = yarns[..yarns.size - 1]
  if lane < others.size { the_second_least_stands_in(shade, palette, others, lane) }
}

spec fn are_at_most(these: Lanes, those: Lanes) -> Bool {
  every k in 0..lanes { these[k] <= those[k] }
}

spec fn weighted_gain(before: Lanes, errors: Lanes, counts: Lanes?, size: Int) -> Int {
  claim result >= 0 and (result == 0 or not are_at_most(before, errors))

  if size <= 0 or size > lanes { return 0 }
  gain = max(before[size - 1] - errors[size - 1], 0)
  weighted_gain(before, errors, counts, size - 1) + gain * count_in(counts, size - 1)
}

spec fn has_gained(
  sums: Sums,
  earlier: Sums,
  before: Lanes,
  errors: Lanes,
  counts: Lanes?,
) -> Bool {
  total_of(sums) == (total_of(earlier) + weighted_gain(before, errors, counts, lanes)) % modulus
}

// Whether some sums hold how far adding a yarn lowers the error of a row's first blocks.
spec fn is_gain(
  sums: Sums,
  blocks: Int,
  row: Shades,
  palette: Strip,
  yarns: [YarnId],
  added: YarnId,
) -> Bool {
  (total_of(sums) + error_of_lanes(blocks * lanes, row, palette, yarns + [added])) % modulus
    == error_of_lanes(blocks * lanes, row, palette, yarns) % modulus
}

spec fn are_gains(
  gains: [Sums],
  blocks: Int,
  row: Shades,
  palette: Strip,
  held: [YarnId],
  added: YarnId,
) -> Bool {
  held.size <= gains.size and every lane in 0..held.size {
    is_gain(gains[lane], blocks, row, palette, held.without(lane), added)
  }
}

proof fn a_block_adds_its_gains(
  row: Shades,
  number: Int,
  block: Block,
  counts: Lanes?,
  before: Lanes,
  errors: Lanes,
  palette: Strip,
  yarns: [YarnId],
  added: YarnId,
) {
  require is_block_of(row, number, block, counts), are_least_errors(before, block, palette, yarns)
  require every k in 0..lanes { errors[k] == yarn_error(block.at(k), palette, added) }
  claim gain_of_lanes((number + 1) * lanes, row, palette, yarns, added)
    == gain_of_lanes(number * lanes, row, palette, yarns, added)
      + weighted_gain(before, errors, counts, lanes)

  prove every k in 0..lanes + 1 {
    gain_of_lanes(number * lanes + k, row, palette, yarns, added)
      == gain_of_lanes(number * lanes, row, palette, yarns, added)
        + weighted_gain(before, errors, counts, k)
  }
}

spec fn gain_of_lanes(
  count: Int,
  row: Shades,
  palette: Strip,
  yarns: [YarnId],
  added: YarnId,
) -> Int {
  error_of_lanes(count, row, palette, yarns) - error_of_lanes(count, row, palette, yarns + [added])
}
