// Why the cheapest schedule of the scores is also the cheapest to knit.

part of planner

// Whether a row's candidates have their true errors as scores.
spec fn is_scored(stage: Stage, row: Shades, palette: Strip, swap_cost: Int) -> Bool {
  stage.swap_cost == swap_cost and every candidate in stage.candidates {
    candidate.error == row_error(row, palette, candidate.yarns)
  }
}

// The same, for the rows from `start` on.
spec fn are_scored(
  stages: [Stage],
  start: Int,
  chart: [Shades],
  palette: Strip,
  swap_cost: Int,
) -> Bool {
  0 <= start <= chart.size - stages.size
    and every at, stage in stages { is_scored(stage, chart[start + at], palette, swap_cost) }
}

// Whether a row has kept its candidates, and any new ones have their true errors as scores.
spec fn adds_true_scores(stage: Stage, earlier: Stage, row: Shades, palette: Strip) -> Bool {
  stage.swap_cost == earlier.swap_cost
    and earlier.candidates.is_prefix_of(stage.candidates)
    and every at in earlier.candidates.size..stage.candidates.size {
      stage.candidates[at].error == row_error(row, palette, stage.candidates[at].yarns)
    }
}

// Whether a choice costs what it says, and no sequence of its candidates within a limit is cheaper.
spec fn is_best(choice: Choice, job: Job, max_swaps: Int?) -> Bool {
  choice.sets.size == job.chart.rows.size
    and are_offered(choice.sets, choice.offered)
    and choice.cost == true_cost(choice.sets, job.chart.rows, job.palette, job.swap_cost)
    and every other: List<YarnSet> {
      if are_offered(other, choice.offered)
          and allows(max_swaps, total_set_swaps(other.size, other)) {
        choice.cost <= true_cost(other, job.chart.rows, job.palette, job.swap_cost)
      }
    }
}

spec fn are_picked(sets: [YarnSet], stages: [Stage], picks: [Size]) -> Bool {
  is_sequence(stages, picks)
    and sets.size == stages.size
    and every row, set in sets { set == stages[row].candidates[picks[row]].yarns }
}

proof fn scores_add_up_to_the_true_cost(
  sets: [YarnSet],
  stages: [Stage],
  picks: [Size],
  chart: [Shades],
  palette: Strip,
  swap_cost: Int,
) {
  require are_picked(sets, stages, picks)
  require stages.size == chart.size, are_scored(stages, 0, chart, palette, swap_cost)
  claim cost_of(stages, picks, stages.size) == true_cost(sets, chart, palette, swap_cost)
}

spec fn picks_of(sets: [YarnSet], stages: [Stage]) -> List<Size> {
  require are_offered(sets, stages)
  claim are_picked(sets, stages, result)

  range_list(0, sets.size).map(row => place_of(sets[row], stages[row]))
}

spec fn place_of(set: YarnSet, stage: Stage) -> Size {
  claim result < stage.candidates.size
  claim if stage.candidates.any(it => it.yarns == set) { stage.candidates[result].yarns == set }

  stage.candidates.find_where(it => it.yarns == set) else 0
}

proof fn a_program_costs_what_its_sets_do(
  rows: [Row],
  sets: [YarnSet],
  chart: [Shades],
  palette: Strip,
  swap_cost: Int,
  count: Int,
) {
  require 1 <= count <= rows.size, rows.size == sets.size, rows.size == chart.size
  require are_loads_for(rows.map(row => row.loaded), sets)
  claim cost_before(count, sets, chart, palette, swap_cost)
    == range_list(0, count).sum(at => row_error(chart[at], palette, rows[at].loaded))
      + swap_cost * total_carrier_swaps(rows[..count])

  if count > 1 {
    a_program_costs_what_its_sets_do(rows, sets, chart, palette, swap_cost, count - 1)
  }

  same_yarns_fit_alike(chart[count - 1], palette, rows[count - 1].loaded, sets[count - 1])
}
