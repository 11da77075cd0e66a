// Proposes yarn sets for each row. There are far too many sets to try them all, so this finds a
// good one for each band of 1, 2, 4… rows, up to the whole picture. Thin bands offer the best
// colors, and thick ones offer long stretches with no swaps.

import parallel
import ./chart { Shades }
import ./color { Shade }
import ./machine { CarrierCount, Extent, YarnSet, max_count }
import ./search { good_set }
import ./strip { Block, Strip, lanes }

// A band of several rows is judged by this many of its stitches, at most.
const sample_size = 512

data Band { start: Int, end: Int }

// The sets that have been found so far. A picture is read from the top, and a band's set can be
// found as soon as its lowest row is known.
pub type Proposals {
  rows: Extent,
  pub readonly carriers: CarrierCount,
  levels: List<Level>,
  known_rows: Size = 0,
}

// The bands of one height, and the sets of the top ones, from the top down. They overlap by half,
// so a motif that one of them cuts lies within another.
data Level { height: Size, count: Size, sets: List<YarnSet> = [] }

fn Level.step(self) -> Size { @height.ceil_div(2) }

fn Level.band(self, number: Size, rows: Extent) -> Band {
  Band { start: number * @step(), end: min(number * @step() + @height, rows) }
}

pub fn Proposals.new(rows: Extent, carriers: CarrierCount) -> Proposals {
  claim result.carriers == carriers

  var levels = List<Level>(), height = 1
  while height < rows {
    levels.push(Level { height, count: (rows - height / 2).ceil_div(height.ceil_div(2)) })
    height *= 2
  }

  levels.push(Level { height, count: 1 })
  Proposals { rows, carriers, levels }
}

pub fn Proposals.is_complete(self) -> Bool { @known_rows == @rows }

// Finds the sets of the bands that lie within these rows, which go from the picture's top down.
pub fn Proposals.advance(edit self, top_rows: [Shades], palette: Strip) {
  require @carriers <= palette.size, top_rows.size <= @rows

  var ready = List<(Size, Band)>()
  for at, level in reverse @levels {
    first = (@rows - top_rows.size).ceil_div(level.step())
    for number in reverse first..level.count - level.sets.size {
      ready.push((at, level.band(number, @rows)))
    }
  }

  sets = parallel.map(ready, ((_, band)) => {
    rows = top_rows[@rows - band.end..@rows - band.start]
    if rows.size == 1 { return good_set(rows[0], palette, @carriers) }
    good_set(Shades.of(sample(rows)), palette, @carriers)
  })

  for i, (at, _) in ready { @levels[at].sets.push(sets[i]) }
  @known_rows = top_rows.size
}

// Returns a row's sets, which all fill every carrier. Those of thinner and lower bands come first.
pub fn Proposals.for_row(self, row: Size) -> List<YarnSet> {
  var sets = List<YarnSet>()
  for level in @levels {
    last = row / level.step()
    for number in max(last - Int(level.height > 1), 0)..min(last + 1, level.count) {
      sets.push_unique(level.sets[level.count - 1 - number])
    }
  }

  sets
}

// The fractional part of the golden ratio, in 16 bits. Its multiples are spread evenly but with no
// short period, so a sample can't fall into step with a repeating pattern.
const golden_step = 40_503

// A sampled stitch: how far across its row it is, in 65,536ths, and its place in the sample. The
// places go from left to right, since the search is quickest if neighbors have similar shades.
data Spot { across: u16, place: u16 where it < sample_size }

// These are spread evenly over a band's rows, from the bottom up.
const spots: List<Spot> = List.filled_by(sample_size, i => {
  across = i * golden_step % 65_536
  place =
    List.filled_by(sample_size, other => other * golden_step % 65_536).count(it => it < across)
  Spot { across: u16(across), place: u16(place) }
})

// The rows go from the top down.
simd fn sample(rows: [Shades]) -> Strip {
  require 1 <= rows.size <= max_count

  width = rows[0].size()
  if rows.size * width <= sample_size {
    return Strip.filled_by(rows.size * width, i => rows[i % rows.size].at(i / rows.size))
  }

  var blocks = [Block {}; sample_size / lanes], start: Size = 0
  while start < sample_size {
    number = start * rows.size / sample_size
    end = ((number + 1) * sample_size).ceil_div(rows.size)
    match rows[rows.size - 1 - number] {
      :stitches(strip) =>
        copy_spots(spots[start..end], strip.size, column => strip.at(column), edit blocks)
      :runs(runs) =>
        copy_spots(spots[start..end], runs.size, column => runs.at(column), edit blocks)
    }

    start = end
  }

  Strip.padded(sample_size, blocks.list())
}

inline fn copy_spots(
  chosen: [Spot],
  width: Extent,
  shade_at: fn(Size) -> Shade,
  edit blocks: [Block; sample_size / lanes],
) {
  for spot in chosen {
    blocks[spot.place / lanes].set(spot.place % lanes, shade_at(spot.across * width / 65_536))
  }
}
