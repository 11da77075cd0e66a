// Proposes yarn sets for each row. There are far too many sets to try them all, so this finds a
// good one for each band of 1, 2, 4… rows, up to the whole picture. Thin bands offer the best
// colors, and thick ones offer long stretches with no swaps.

import parallel
import ./chart { Chart, Shades }
import ./machine { CarrierCount, YarnSet, max_count }
import ./search { good_set }
import ./strip { Strip }

// A band of several rows is judged by this many of its stitches, at most.
const sample_size = 512

data Band { start: Int, end: Int }

// Returns each row's sets, which all fill every carrier.
pub fn propose(chart: Chart, palette: Strip, carriers: CarrierCount) -> List<List<YarnSet>> {
  require carriers <= palette.size

  bands = bands_over(chart.rows.size)
  sets = parallel.map(bands, band => {
    rows = chart.rows[band.start..band.end]
    if rows.size == 1 { return good_set(rows[0], palette, carriers) }
    good_set(Shades.of(sample(rows)), palette, carriers)
  })

  var proposals = List.filled(chart.rows.size, List<YarnSet>())
  for at, band in bands {
    for row in band.start..band.end { proposals[row].push_unique(sets[at]) }
  }

  proposals
}

// Bands of the same height overlap by half, so a motif that one of them cuts lies within another.
fn bands_over(rows: Size) -> List<Band> {
  var bands = List<Band>(), height = 1
  while height < rows {
    for start in 0..rows - height / 2 by height.ceil_div(2) {
      bands.push(Band { start, end: min(start + height, rows) })
    }

    height *= 2
  }

  bands + [Band { start: 0, end: rows }]
}

// The fractional part of the golden ratio, in 16 bits. Its multiples are spread evenly but with no
// short period, so a sample can't fall into step with a repeating pattern.
const golden_step = 40_503

// Where a sampled stitch is in its band: `up` is in 512ths, and `across` is in 65,536ths.
data Spot { up: u16, across: u16 }

// They go from left to right, since the search is quickest if neighbors have similar shades.
const spots: List<Spot> = List
  .filled_by(sample_size, i => { Spot { up: u16(i), across: u16(i * golden_step % 65_536) } })
  .sorted_by(spot => spot.across)

fn sample(rows: [Shades]) -> Strip {
  require 1 <= rows.size <= max_count

  width = rows[0].size()
  if rows.size * width <= sample_size {
    return Strip.filled_by(rows.size * width, i => rows[i % rows.size].at(i / rows.size))
  }

  Strip.filled_by(sample_size, i => {
    spot = spots[i]
    rows[spot.up * rows.size / sample_size].at(spot.across * width / 65_536)
  })
}
