// Picks a scattered sample of some rows' stitches, to judge those rows by.
//
// A sample cuts its rows into equal slices from the bottom up, and again from left to right, and
// has one spot in every slice of each kind. The rest is left to chance, with a fixed seed, since
// any regular steps would fall in with some repeating pattern, at some size.

import masks
import random
import ./chart { Shades }
import ./color { Shade }
import ./machine { Extent, max_count }
import ./strip { Block, Strip, lanes }
import ./tally { Counter, Tally }

// The most stitches in a sample.
const sample_size = 512

// These two tables are only public for the plain model in the tests.

// How far up its slice of the rows each spot is, in 65,536ths.
pub const rise: [u16; sample_size] = random_rises()

// How far across its row each spot is, in 65,536ths.
pub const across: [u16; sample_size] = random_crossings()

fn random_rises() -> [u16; sample_size] {
  var rng = random.new(1)
  by_spot(_ => rng.below(65_536))
}

fn random_crossings() -> [u16; sample_size] {
  slice = 65_536 / sample_size
  var rng = random.new(2)
  var numbers = by_spot(at => at * slice + rng.below(slice))
  rng.shuffle(edit numbers)
  numbers
}

// Which of so many rows a spot is in, from the bottom up.
inline fn row_of_spot(spot: Size, rows: Size) -> Size {
  require spot < sample_size

  (((spot << 16) + rise[spot]) * rows / sample_size) >> 16
}

inline fn column_of_spot(spot: Size, width: Extent) -> u16 {
  require spot < sample_size

  u16((u32(across[spot]) * u32(width)) >> 16)
}

// Visits the row and the column of each spot in so many rows, or of every stitch if there are fewer
// of those than spots. The rows are numbered from the bottom up.
pub inline fn for_each_spot(rows: Size, width: Extent, visit: fn(Size, Size)) {
  count = min(rows * width, sample_size)
  for spot in 0..count {
    (row, column): (Size, Size) = if count < sample_size {
      (spot / width, spot % width)
    } else {
      (row_of_spot(spot, rows), column_of_spot(spot, width))
    }

    visit(row, column)
  }
}

// Where each spot goes in the sample. That's from left to right, since the search is quickest if
// neighbors have similar shades.
const sample_order: [u16; sample_size] = by_spot(spot => across.count(it => it < across[spot]))

fn by_spot(number: fn(Int) -> Int) -> [u16; sample_size] {
  var numbers = [u16(0); sample_size]
  for spot in 0..sample_size { numbers[spot] = u16(number(spot)) }
  numbers
}

// Returns each spot's column. There's room to read a whole vector from any of them.
inline fn columns_in(width: Extent) -> [u16; sample_size + lanes] {
  var columns = [u16(0); sample_size + lanes]
  for spot in 0..sample_size { columns[spot] = column_of_spot(spot, width) }
  columns
}

// Returns the shades at the spots, or every stitch if they all fit. Here and below, the rows go
// from the top down.
pub simd fn sample(rows: [Shades]) -> Strip {
  require 1 <= rows.size <= max_count

  width = rows[0].size()
  if rows.size * width <= sample_size {
    return Strip.filled_by(rows.size * width, i => rows[i % rows.size].at(i / rows.size))
  }

  columns = columns_in(width)
  var blocks = [Block {}; sample_size / lanes]
  _ = all_sampled_rows(rows, (row, start, end) => {
    match row {
      :stitches(strip) => copy_spots(start, end, spot => strip.at(columns[spot]), edit blocks)
      :runs(runs) => copy_spots(start, end, spot => runs.at(columns[spot]), edit blocks)
    }

    true
  })

  Strip.padded(sample_size, blocks.list())
}

inline fn copy_spots(
  start: Size,
  end: Size,
  shade_at: fn(Size) -> Shade,
  edit blocks: [Block; sample_size / lanes],
) {
  require end <= sample_size

  for spot in start..end {
    blocks[sample_order[spot] / lanes].set(sample_order[spot] % lanes, shade_at(spot))
  }
}

// Counts the sample's shades, or returns none unless they're a few flat colors.
pub simd fn tally_of_sample(rows: [Shades]) -> Tally? {
  require 1 <= rows.size <= max_count

  width = rows[0].size()
  if rows.size * width <= sample_size or rows[0] is not :runs(_) { return none }
  columns = columns_in(width)
  var counter = Counter.new()
  fits = all_sampled_rows(rows, (row, start, end) => {
    if row is :runs(runs) and end - start > runs.tally.shades.size {
      var run_end: u16 = 0, counted: u16 = 0
      for run in 0..runs.tally.shades.size {
        run_end += runs.tally.counts[run / lanes][run % lanes]
        before = count_below(run_end, columns[start..], end - start)
        if before == counted { continue }
        if not counter.add(runs.tally.shades.at(run), before - counted) { return false }
        counted = before
      }
    } else {
      for column in columns[start..end] {
        if not counter.add(row.at(column), 1) { return false }
      }
    }

    true
  })

  if fits { counter.tally() } else { none }
}

// Counts those of the first `size` columns that are left of a limit.
inline fn count_below(limit: u16, columns: [u16], size: Size) -> u16 {
  require size + lanes <= columns.size

  var count = 0
  for at in 0..size by lanes {
    below = masks.bitmask_x32(k => columns[at + k] < limit)
    count += (below <<% max(at + lanes - size, 0)).count_ones()
  }

  u16(count)
}

// Visits each row that has spots, with the start and end of those, until a visit returns false.
inline fn all_sampled_rows(rows: [Shades], visit: fn(Shades, Size, Size) -> Bool) -> Bool {
  var start: Size = 0
  while start < sample_size {
    number = row_of_spot(start, rows.size)

    // The slice where the next row begins may have its spot in either.
    var end = (number + 1) * sample_size / rows.size
    if end < sample_size and row_of_spot(end, rows.size) == number { end += 1 }
    if not visit(rows[rows.size - 1 - number], start, end) { return false }
    start = end
  }

  true
}
