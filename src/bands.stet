// Proposes yarn sets for each row. There are far too many sets to try them all, so this finds a
// good one for each band of 1, 2, 4… rows, up to the whole picture. Thin bands offer the best
// colors, and thick ones offer long stretches with no swaps.

import parallel
import ./census
import ./chart { Shades }
import ./machine { CarrierCount, Extent, YarnId, YarnSet }
import ./sampling { sample, tally_of_sample }
import ./search { better_set, good_set, good_set_for_tally, suits_tallies }
import ./spares
import ./strip { Strip }

data Band { start: Int, end: Int }

// The sets that have been found so far. A picture is read from the top, and a band's set can be
// found as soon as its lowest row is known.
pub type Proposals {
  rows: Extent,
  pub readonly carriers: CarrierCount,
  pub readonly kept: List<YarnId>,  // These are in every set.
  levels: List<Level>,
  known_rows: Size = 0,
}

// The bands of one height, and the sets of the top ones, from the top down. They overlap by half,
// so a motif that one of them cuts lies within another.
data Level { height: Size, count: Size, sets: List<YarnSet> = [] }

fn Level.step(self) -> Size { @height.ceil_div(2) }

fn Level.band(self, number: Size, rows: Extent) -> Band {
  Band { start: number * @step(), end: min(number * @step() + @height, rows) }
}

pub fn Proposals.new(rows: Extent, carriers: CarrierCount, kept: [YarnId]) -> Proposals {
  claim result.carriers == carriers

  var levels = List<Level>(), height = 1
  while height < rows {
    levels.push(Level { height, count: (rows - height / 2).ceil_div(height.ceil_div(2)) })
    height *= 2
  }

  levels.push(Level { height, count: 1 })
  Proposals { rows, carriers, kept, levels }
}

pub fn Proposals.is_complete(self) -> Bool { @known_rows == @rows }

// Finds the sets of the bands that lie within these rows, which go from the picture's top down.
pub fn Proposals.advance(edit self, top_rows: [Shades], palette: Strip) {
  require @carriers <= palette.size, top_rows.size <= @rows
  claim @carriers == old @carriers

  var ready = List<(Size, Band)>()
  for at, level in reverse @levels {
    first = (@rows - top_rows.size).ceil_div(level.step())
    for number in reverse first..level.count - level.sets.size {
      ready.push((at, level.band(number, @rows)))
    }
  }

  sets = parallel.map(ready, ((_, band)) => {
    set_for(top_rows[@rows - band.end..@rows - band.start], palette, @carriers, @kept)
  })

  for i, (at, _) in ready { @levels[at].sets.push(sets[i]) }
  @known_rows = top_rows.size
  if @is_complete() and @rows > 1 { @revise_whole_picture(top_rows, palette) }
}

// Only the whole picture's set is sure to be loaded without a swap, so it isn't left to a sample
// alone. A single row isn't sampled.
fn Proposals.revise_whole_picture(edit self, rows: [Shades], palette: Strip) {
  whole = @levels.size - 1
  (set, own_sets) = (@levels[whole].sets[0], @levels[0].sets[..])
  @levels[whole].sets[0] = if census.of(rows) is some(runs) {
    better_set(runs, palette, @carriers, @kept)
  } else {
    spares.put_to_use(set, @kept, :stitches(sample(rows)), rows, own_sets, palette)
  }
}

// A band's rows go from the top down.
fn set_for(rows: [Shades], palette: Strip, carriers: CarrierCount, kept: [YarnId]) -> YarnSet {
  if rows.size == 1 { return good_set(rows[0], palette, carriers, kept) }
  if suits_tallies(palette) and tally_of_sample(rows) is some(tally) {
    return good_set_for_tally(tally, palette, carriers, kept)
  }

  good_set(Shades.of(sample(rows)), palette, carriers, kept)
}

// Returns a row's sets, which all fill every carrier. Those of thinner and lower bands come first.
pub fn Proposals.for_row(self, row: Size) -> List<YarnSet> {
  var sets = List<YarnSet>()
  for level in @levels {
    last = row / level.step()
    for number in max(last - Int(level.height > 1), 0)..min(last + 1, level.count) {
      sets.push_unique(level.sets[level.count - 1 - number])
    }
  }

  sets
}

pub fn Proposals.for_whole_picture(self) -> YarnSet { @levels[@levels.size - 1].sets[0] }
