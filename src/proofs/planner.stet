// Why the cheapest schedule of the scores is also the cheapest to knit.

part of planner

// Whether a row's candidates have their true errors as scores.
spec fn is_scored(stage: Stage, row: Shades, job: Job) -> Bool {
  stage.swap_cost == job.swap_cost and every candidate in stage.candidates {
    candidate.error == row_error(row, job.palette, candidate.yarns)
  }
}

// The same, for the rows from `start` on.
spec fn are_scored(stages: [Stage], start: Int, chart: [Shades], job: Job) -> Bool {
  0 <= start <= chart.size - stages.size
    and every at, stage in stages { is_scored(stage, chart[start + at], job) }
}

// Whether a row has kept its candidates, and any new ones have their true errors as scores.
spec fn adds_true_scores(stage: Stage, earlier: Stage, row: Shades, palette: Strip) -> Bool {
  stage.swap_cost == earlier.swap_cost
    and earlier.candidates.is_prefix_of(stage.candidates)
    and every at in earlier.candidates.size..stage.candidates.size {
      stage.candidates[at].error == row_error(row, palette, stage.candidates[at].yarns)
    }
}

// Whether a choice costs what it says, and no sequence of its candidates within a limit is cheaper.
spec fn is_best(choice: Choice, chart: Chart, job: Job, max_swaps: Int?) -> Bool {
  choice.sets.size == chart.rows.size
    and are_offered(choice.sets, choice.offered)
    and choice.cost == true_cost(choice.sets, chart.rows, job)
    and every other: List<YarnSet> {
      if are_offered(other, choice.offered)
          and allows(max_swaps, total_set_swaps(other.size, other)) {
        choice.cost <= true_cost(other, chart.rows, job)
      }
    }
}

spec fn are_picked(sets: [YarnSet], stages: [Stage], picks: [Size]) -> Bool {
  is_sequence(stages, picks)
    and sets.size == stages.size
    and every row, set in sets { set == stages[row].candidates[picks[row]].yarns }
}

proof fn scores_add_up_to_the_true_cost(
  sets: [YarnSet],
  stages: [Stage],
  picks: [Size],
  chart: [Shades],
  job: Job,
) {
  require are_picked(sets, stages, picks)
  require stages.size == chart.size, are_scored(stages, 0, chart, job)
  claim cost_of(stages, picks, stages.size) == true_cost(sets, chart, job)
}

spec fn picks_of(sets: [YarnSet], stages: [Stage]) -> List<Size> {
  require are_offered(sets, stages)
  claim are_picked(sets, stages, result)

  range_list(0, sets.size).map(row => place_of(sets[row], stages[row]))
}

spec fn place_of(set: YarnSet, stage: Stage) -> Size {
  claim result < stage.candidates.size
  claim if stage.candidates.any(it => it.yarns == set) { stage.candidates[result].yarns == set }

  stage.candidates.find_where(it => it.yarns == set) else 0
}

proof fn a_program_costs_what_its_sets_do(
  rows: [Row],
  sets: [YarnSet],
  chart: [Shades],
  job: Job,
  count: Int,
) {
  require 1 <= count <= rows.size, rows.size == sets.size, rows.size == chart.size
  require are_loads_for(rows.map(row => row.loaded), sets)
  claim cost_before(count, sets, chart, job)
    == range_list(0, count).sum(at => row_error(chart[at], job.palette, rows[at].loaded))
      + job.swap_cost * total_carrier_swaps(rows[..count])

  if count > 1 {
    a_program_costs_what_its_sets_do(rows, sets, chart, job, count - 1)
  }

  same_yarns_fit_alike(chart[count - 1], job.palette, rows[count - 1].loaded, sets[count - 1])
}
