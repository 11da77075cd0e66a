// Proposes yarn sets for each row. There are far too many sets to try them all, so this finds a
// good one for each band of 1, 2, 4… rows, up to the whole picture. Thin bands offer the best
// colors, and thick ones offer long stretches with no swaps.

import parallel
import ./chart { Chart, Strip }
import ./color { Shade }
import ./machine { CarrierCount, YarnId, YarnSet }
import ./scoring { Fit }

// A band of several rows is judged by this many of its stitches, at most.
const sample_size = 512

data Band { start: Int, end: Int }

// Returns each row's sets, which all fill every carrier.
pub fn propose(chart: Chart, palette: [Shade], carriers: CarrierCount) -> List<List<YarnSet>> {
  require carriers <= palette.size

  bands = bands_over(chart.rows.size)
  sets = parallel.map(
    bands,
    band => good_set(sample(chart.rows[band.start..band.end]), palette, carriers),
  )

  var proposals = List.filled(chart.rows.size, List<YarnSet>())
  for at, band in bands {
    for row in band.start..band.end { proposals[row].push_unique(sets[at]) }
  }

  proposals
}

// Bands of the same height overlap by half, so a motif that one of them cuts lies within another.
fn bands_over(rows: Size) -> List<Band> {
  var bands = List<Band>(), height = 1
  while height < rows {
    for start in 0..rows - height / 2 by height.ceil_div(2) {
      bands.push(Band { start, end: min(start + height, rows) })
    }

    height *= 2
  }

  bands + [Band { start: 0, end: rows }]
}

// The fractional part of the golden ratio, in 16 bits. Its multiples are spread evenly but with no
// short period, so a sample can't fall into step with a repeating pattern.
const golden_step = 40_503

fn sample(rows: [Strip]) -> Strip {
  if rows.size == 1 { return rows[0] }
  width = rows[0].size()
  if rows.size * width <= sample_size {
    return Strip.of(List.filled_by(rows.size * width, i => rows[i / width].at(i % width)))
  }

  Strip.of(List.filled_by(sample_size, i => {
    column = i * golden_step % 65_536 * width / 65_536
    rows[i * rows.size / sample_size].at(column)
  }))
}

// Adds whichever yarn helps most until the carriers are full. Then replaces one yarn at a time,
// until no replacement lowers the error.
fn good_set(strip: Strip, palette: [Shade], carriers: CarrierCount) -> YarnSet {
  var yarns = List<YarnId>()
  for _ in 0..carriers { yarns.push(best_addition(strip, palette, yarns).yarn) }

  // The yarns are in the order that they were last checked, and the newest needs no check.
  var error = Fit.of(strip, palette, yarns).error(), settled = 1
  while settled < carriers {
    oldest = yarns.remove(0)
    best = best_addition(strip, palette, yarns)
    if best.error < error {
      yarns.push(best.yarn)
      (error, settled) = (best.error, 1)
    } else {
      yarns.push(oldest)
      settled += 1
    }
  }

  yarns.sorted()
}

data Addition { yarn: YarnId, error: u32 }

fn best_addition(strip: Strip, palette: [Shade], yarns: [YarnId]) -> Addition {
  fit = Fit.of(strip, palette, yarns)
  var best: Addition? = none
  for at, shade in palette {
    yarn = YarnId(at)
    if yarns.has(yarn) { continue }
    error = fit.error_with(shade)
    if best is some(leader) and leader.error <= error { continue }
    best = Addition { yarn, error }
  }

  best else panic("the stock has a yarn for every carrier")
}
