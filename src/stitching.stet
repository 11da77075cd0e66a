// Makes a program's rows from the chosen sets: each yarn gets a carrier, and each stitch a yarn.

import parallel
import ./carriers { carrier_swaps, reload }
import ./chart { Shades }
import ./cost { fabric_error }
import ./fit { are_nearest, nearest_yarns_give_the_row_error, row_error }
import ./job { Job }
import ./machine { YarnId, YarnSet, holds_set, swap_counts_agree, set_swaps, yarns_in }
import ./program { Row }
import ./scoring { error_of_stitches, nearest_carriers }
import ./strip { Strip }

// Whether every stitch has the loaded yarn that's nearest to its shade in the chart.
pub spec fn are_knitted(rows: [Row], chart: [Shades], palette: Strip, kept: [YarnId]) -> Bool {
  rows.size == chart.size and every at, row in rows {
    are_nearest(row.stitches, chart[at], palette, row.loaded, kept)
  }
}

// Whether each load has its row's set, and the carriers make just the swaps that were paid for.
pub spec fn are_loads_for(loads: [List<YarnId>], sets: [YarnSet]) -> Bool {
  loads.size <= sets.size
    and every row in 0..loads.size { holds_set(loads[row], sets[row]) }
    and every row in 1..loads.size {
      loads[row].size == loads[row - 1].size
        and carrier_swaps(loads[row - 1], loads[row]) == set_swaps(sets[row - 1], sets[row])
    }
}

// Returns each row's yarns in the order of their carriers. The kept yarns come first.
pub fn assign_carriers(sets: [YarnSet], kept: [YarnId]) -> List<List<YarnId>> {
  claim result.size == sets.size and are_loads_for(result, sets)

  var threaded = copy yarns_in(sets[0])
  threaded.sort_by(yarn => kept.find(yarn) else kept.size)
  var loads: List<List<YarnId>> = [threaded]
  for row in 1..sets.size {
    invariant loads.size == row and are_loads_for(loads, sets)

    below = loads[row - 1]
    proof swap_counts_agree(sets[row - 1], sets[row], below)
    loads.push(if sets[row] == sets[row - 1] { below } else { reload(below, yarns_in(sets[row])) })
  }

  loads
}

// Returns the rows and their color error. Each row's shades are freed as its stitches are made.
pub fn knit_rows(
  take chart: List<Shades>,
  take loads: List<List<YarnId>>,
  job: Job,
) -> (List<Row>, Int) {
  proved require chart.size == loads.size
  claim result.0.map(row => row.loaded) == old loads
    and are_knitted(result.0, old chart, job.palette, job.limits.kept)
  claim result.1 == fabric_error(result.0, old chart, job.palette)

  (palette, kept) = (job.palette, job.limits.kept)
  spec (charted, assigned) = (chart, loads)
  var wanted = List<Shades?>(), rows = List<Row>(), errors = List.filled(loads.size, 0)
  for shades in take chart { wanted.push(shades) }
  for loaded in take loads { rows.push(Row { loaded, stitches: [] }) }
  parallel.each_index(rows.size, at => {
    invariant every i in 0..rows.size { rows[i].loaded == assigned[i] }
    invariant every i in at..rows.size { wanted[i] is some(it) and identical(it, charted[i]) }
    invariant every i in 0..at {
      are_nearest(rows[i].stitches, charted[i], palette, assigned[i], kept)
        and errors[i] == row_error(charted[i], palette, assigned[i])
    }

    shades = wanted[at].take() else panic("a row is knitted once")
    errors[at] = knit_row(edit rows[at], shades, palette, kept)
  })

  (rows, errors.sum())
}

// Fills in a row's stitches, and returns their error.
fn knit_row(edit row: Row, shades: Shades, palette: Strip, kept: [YarnId]) -> Int {
  claim row.loaded == old row.loaded
    and are_nearest(row.stitches, shades, palette, row.loaded, kept)
  claim result == row_error(shades, palette, row.loaded)

  shades.with_stitches(strip => {
    row.stitches = nearest_carriers(strip, palette, row.loaded, kept)
    proof nearest_yarns_give_the_row_error(row.stitches, shades, strip, palette, row.loaded, kept)
    error_of_stitches(strip, palette, row.loaded, row.stitches)
  })
}
