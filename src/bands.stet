// Proposes yarn sets for each row. There are far too many sets to try them all, so this finds a
// good one for each band of 1, 2, 4… rows. Thin bands offer the best colors, and thick ones offer
// long stretches with no swaps. The whole picture isn't a band, and has whole_picture.stet.

import parallel
import ./chart { Shades }
import ./job { Job }
import ./machine { Extent, YarnSet }
import ./sampling { sample, tally_of_sample }
import ./search { good_set, good_set_for_tally, suits_tallies }

data Band { start: Int, end: Int }

// The sets that have been found so far. A picture is read from the top, and a band's set can be
// found as soon as its lowest row is known.
pub type Bands { rows: Extent, levels: List<Level>, known_rows: Size = 0 }

// The bands of one height, and the sets of the top ones, from the top down. They overlap by half,
// so a motif that one of them cuts lies within another.
data Level { height: Size, count: Size, sets: List<YarnSet> = [] }

fn Level.step(self) -> Size { @height.ceil_div(2) }

fn Level.band(self, number: Size, rows: Extent) -> Band {
  Band { start: number * @step(), end: min(number * @step() + @height, rows) }
}

pub fn Bands.new(rows: Extent) -> Bands {
  var levels: List<Level> = [Level { height: 1, count: rows }], height = 2
  while height < rows {
    levels.push(Level { height, count: (rows - height / 2).ceil_div(height / 2) })
    height *= 2
  }

  Bands { rows, levels }
}

pub fn Bands.is_complete(self) -> Bool { @known_rows == @rows }

// Finds the sets of the bands that lie within these rows, which go from the picture's top down.
pub fn Bands.advance(edit self, top_rows: [Shades], job: Job) {
  require top_rows.size <= @rows

  var ready = List<(Size, Band)>()
  for at, level in reverse @levels {
    first = (@rows - top_rows.size).ceil_div(level.step())
    for number in reverse first..level.count - level.sets.size {
      ready.push((at, level.band(number, @rows)))
    }
  }

  sets = parallel.map(ready, ((_, band)) => {
    set_for(top_rows[@rows - band.end..@rows - band.start], job)
  })

  for i, (at, _) in ready { @levels[at].sets.push(sets[i]) }
  @known_rows = top_rows.size
}

// A band's rows go from the top down.
pub fn set_for(rows: [Shades], job: Job) -> YarnSet {
  (palette, carriers, kept) = (job.palette, job.setup.carriers, job.limits.kept)
  if rows.size == 1 { return good_set(rows[0], palette, carriers, kept) }
  if suits_tallies(palette) and tally_of_sample(rows) is some(tally) {
    return good_set_for_tally(tally, palette, carriers, kept)
  }

  good_set(Shades.of(sample(rows)), palette, carriers, kept)
}

// Returns a row's sets, which all fill every carrier. Those of thinner and lower bands come first.
pub fn Bands.for_row(self, row: Size) -> List<YarnSet> {
  var sets = List<YarnSet>()
  for level in @levels {
    last = row / level.step()
    for number in max(last - Int(level.height > 1), 0)..min(last + 1, level.count) {
      sets.push_unique(level.sets[level.count - 1 - number])
    }
  }

  sets
}

// Returns the set that was found for each row by itself, from the top down.
pub fn Bands.own_sets(self) -> [YarnSet] { @levels[0].sets }
