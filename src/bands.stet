// Proposes yarn sets for each row. There are far too many sets to try them all, so this finds a
// good one for each band of 1, 2, 4… rows, up to the whole picture. Thin bands offer the best
// colors, and thick ones offer long stretches with no swaps.

import masks
import parallel
import random
import ./census
import ./chart { Shades }
import ./color { Shade }
import ./machine { CarrierCount, Extent, YarnId, YarnSet, max_count }
import ./search { better_set, good_set, good_set_for_tally, suits_tallies }
import ./spares
import ./strip { Block, Strip, lanes }
import ./tally { Counter, Tally }

// A band of several rows is judged by this many of its stitches, at most.
pub const sample_size = 512

data Band { start: Int, end: Int }

// The sets that have been found so far. A picture is read from the top, and a band's set can be
// found as soon as its lowest row is known.
pub type Proposals {
  rows: Extent,
  pub readonly carriers: CarrierCount,
  pub readonly kept: List<YarnId>,  // These are in every set.
  levels: List<Level>,
  known_rows: Size = 0,
}

// The bands of one height, and the sets of the top ones, from the top down. They overlap by half,
// so a motif that one of them cuts lies within another.
data Level { height: Size, count: Size, sets: List<YarnSet> = [] }

fn Level.step(self) -> Size { @height.ceil_div(2) }

fn Level.band(self, number: Size, rows: Extent) -> Band {
  Band { start: number * @step(), end: min(number * @step() + @height, rows) }
}

pub fn Proposals.new(rows: Extent, carriers: CarrierCount, kept: [YarnId]) -> Proposals {
  claim result.carriers == carriers

  var levels = List<Level>(), height = 1
  while height < rows {
    levels.push(Level { height, count: (rows - height / 2).ceil_div(height.ceil_div(2)) })
    height *= 2
  }

  levels.push(Level { height, count: 1 })
  Proposals { rows, carriers, kept, levels }
}

pub fn Proposals.is_complete(self) -> Bool { @known_rows == @rows }

// Finds the sets of the bands that lie within these rows, which go from the picture's top down.
pub fn Proposals.advance(edit self, top_rows: [Shades], palette: Strip) {
  require @carriers <= palette.size, top_rows.size <= @rows
  claim @carriers == old @carriers

  var ready = List<(Size, Band)>()
  for at, level in reverse @levels {
    first = (@rows - top_rows.size).ceil_div(level.step())
    for number in reverse first..level.count - level.sets.size {
      ready.push((at, level.band(number, @rows)))
    }
  }

  sets = parallel.map(ready, ((_, band)) => {
    set_for(top_rows[@rows - band.end..@rows - band.start], palette, @carriers, @kept)
  })

  for i, (at, _) in ready { @levels[at].sets.push(sets[i]) }
  @known_rows = top_rows.size
  if @is_complete() and @rows > 1 { @revise_whole_picture(top_rows, palette) }
}

// Only the whole picture's set is sure to be loaded without a swap, so it isn't left to a sample
// alone. A single row isn't sampled.
fn Proposals.revise_whole_picture(edit self, rows: [Shades], palette: Strip) {
  whole = @levels.size - 1
  (set, own_sets) = (@levels[whole].sets[0], @levels[0].sets[..])
  @levels[whole].sets[0] = if census.of(rows) is some(runs) {
    better_set(runs, palette, @carriers, @kept)
  } else {
    spares.put_to_use(set, @kept, :stitches(sample(rows)), rows, own_sets, palette)
  }
}

// Here and below, a band's rows go from the top down.
fn set_for(rows: [Shades], palette: Strip, carriers: CarrierCount, kept: [YarnId]) -> YarnSet {
  if rows.size == 1 { return good_set(rows[0], palette, carriers, kept) }
  if suits_tallies(palette) and tally_of_sample(rows) is some(tally) {
    return good_set_for_tally(tally, palette, carriers, kept)
  }

  good_set(Shades.of(sample(rows)), palette, carriers, kept)
}

// Returns a row's sets, which all fill every carrier. Those of thinner and lower bands come first.
pub fn Proposals.for_row(self, row: Size) -> List<YarnSet> {
  var sets = List<YarnSet>()
  for level in @levels {
    last = row / level.step()
    for number in max(last - Int(level.height > 1), 0)..min(last + 1, level.count) {
      sets.push_unique(level.sets[level.count - 1 - number])
    }
  }

  sets
}

pub fn Proposals.for_whole_picture(self) -> YarnSet { @levels[@levels.size - 1].sets[0] }

// A sample cuts its rows into equal slices from the bottom up, and again from left to right, and
// has one spot in every slice of each kind. The rest is left to chance, with a fixed seed, since
// any regular steps would fall in with some repeating pattern, at some size.

// How far up its slice of the rows each spot is, in 65,536ths.
pub const rise: [u16; sample_size] = random_rises()

// How far across its row each spot is, in 65,536ths.
pub const across: [u16; sample_size] = random_crossings()

fn random_rises() -> [u16; sample_size] {
  var rng = random.new(1)
  by_spot(_ => rng.below(65_536))
}

fn random_crossings() -> [u16; sample_size] {
  slice = 65_536 / sample_size
  var rng = random.new(2)
  var numbers = by_spot(at => at * slice + rng.below(slice))
  rng.shuffle(edit numbers)
  numbers
}

// Which of so many rows a spot is in, from the bottom up.
pub inline fn row_of_spot(spot: Size, rows: Size) -> Size {
  require spot < sample_size

  (((spot << 16) + rise[spot]) * rows / sample_size) >> 16
}

// Where each goes in the sample. That's from left to right, since the search is quickest if
// neighbors have similar shades.
const places: [u16; sample_size] = by_spot(spot => across.count(it => it < across[spot]))

fn by_spot(number: fn(Int) -> Int) -> [u16; sample_size] {
  var numbers = [u16(0); sample_size]
  for spot in 0..sample_size { numbers[spot] = u16(number(spot)) }
  numbers
}

// Returns each spot's column. There's room to read a whole vector from any of them.
inline fn columns_in(width: Extent) -> [u16; sample_size + lanes] {
  var columns = [u16(0); sample_size + lanes]
  for spot in 0..sample_size { columns[spot] = u16((u32(across[spot]) * u32(width)) >> 16) }
  columns
}

simd fn sample(rows: [Shades]) -> Strip {
  require 1 <= rows.size <= max_count

  width = rows[0].size()
  if rows.size * width <= sample_size {
    return Strip.filled_by(rows.size * width, i => rows[i % rows.size].at(i / rows.size))
  }

  columns = columns_in(width)
  var blocks = [Block {}; sample_size / lanes]
  _ = all_sampled_rows(rows, (row, start, end) => {
    match row {
      :stitches(strip) => copy_spots(start, end, spot => strip.at(columns[spot]), edit blocks)
      :runs(runs) => copy_spots(start, end, spot => runs.at(columns[spot]), edit blocks)
    }

    true
  })

  Strip.padded(sample_size, blocks.list())
}

inline fn copy_spots(
  start: Size,
  end: Size,
  shade_at: fn(Size) -> Shade,
  edit blocks: [Block; sample_size / lanes],
) {
  require end <= sample_size

  for spot in start..end {
    blocks[places[spot] / lanes].set(places[spot] % lanes, shade_at(spot))
  }
}

// Counts the sample's shades, or returns none unless they're a few flat colors.
simd fn tally_of_sample(rows: [Shades]) -> Tally? {
  require 1 <= rows.size <= max_count

  width = rows[0].size()
  if rows.size * width <= sample_size or rows[0] is not :runs(_) { return none }
  columns = columns_in(width)
  var counter = Counter.new()
  fits = all_sampled_rows(rows, (row, start, end) => {
    if row is :runs(runs) and end - start > runs.tally.shades.size {
      var run_end: u16 = 0, counted: u16 = 0
      for run in 0..runs.tally.shades.size {
        run_end += runs.tally.counts[run / lanes][run % lanes]
        before = count_below(run_end, columns[start..], end - start)
        if before == counted { continue }
        if not counter.add(runs.tally.shades.at(run), before - counted) { return false }
        counted = before
      }
    } else {
      for column in columns[start..end] {
        if not counter.add(row.at(column), 1) { return false }
      }
    }

    true
  })

  if fits { counter.tally() } else { none }
}

// Counts those of the first `size` columns that are left of a limit.
inline fn count_below(limit: u16, columns: [u16], size: Size) -> u16 {
  require size + lanes <= columns.size

  var count = 0
  for at in 0..size by lanes {
    below = masks.bitmask_x32(k => columns[at + k] < limit)
    count += (below <<% max(at + lanes - size, 0)).count_ones()
  }

  u16(count)
}

// Visits each row that has spots, with the start and end of those, until a visit returns false.
inline fn all_sampled_rows(rows: [Shades], visit: fn(Shades, Size, Size) -> Bool) -> Bool {
  var start: Size = 0
  while start < sample_size {
    number = row_of_spot(start, rows.size)

    // The slice where the next row begins may have its spot in either.
    var end = (number + 1) * sample_size / rows.size
    if end < sample_size and row_of_spot(end, rows.size) == number { end += 1 }
    if not visit(rows[rows.size - 1 - number], start, end) { return false }
    start = end
  }

  true
}
