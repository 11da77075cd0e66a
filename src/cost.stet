// What a sequence of sets costs: each row's color error, which fit.stet defines, plus the price of
// each swap.

import ./chart { Shades }
import ./fit { row_error }
import ./job { Job }
import ./machine { YarnSet, count_set_swaps, set_swaps }
import ./program { Row }
import ./strip { Strip }

// What it costs to knit a chart with these sets, whatever their scores say.
pub spec fn true_cost(sets: [YarnSet], chart: [Shades], job: Job) -> Int {
  require sets.size == chart.size

  cost_before(sets.size, sets, chart, job)
}

pub spec fn cost_before(row: Int, sets: [YarnSet], chart: [Shades], job: Job) -> Int {
  require row <= sets.size, row <= chart.size

  if row <= 0 { return 0 }
  swaps = if row == 1 { 0 } else { set_swaps(sets[row - 2], sets[row - 1]) }
  cost_before(row - 1, sets, chart, job)
    + job.swap_cost * swaps
    + row_error(chart[row - 1], job.palette, sets[row - 1])
}

// The swaps that it takes to load these sets, before some row.
pub spec fn total_set_swaps(row: Int, sets: [YarnSet]) -> Int {
  require row <= sets.size

  if row <= 1 {
    0
  } else {
    total_set_swaps(row - 1, sets) + set_swaps(sets[row - 2], sets[row - 1])
  }
}

pub fn count_total_set_swaps(sets: [YarnSet]) -> Int {
  var swaps = 0
  for row in 1..sets.size { swaps += count_set_swaps(sets[row - 1], sets[row]) }
  swaps
}

// The color error of a program's rows.
pub spec fn fabric_error(rows: [Row], chart: [Shades], palette: Strip) -> Int {
  require rows.size == chart.size

  range_list(0, rows.size).sum(at => row_error(chart[at], palette, rows[at].loaded))
}
