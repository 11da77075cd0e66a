// Why the cheapest schedule of the scores is also the cheapest to knit.

part of choosing

spec fn are_picked(sets: [YarnSet], stages: [Stage], picks: [Size]) -> Bool {
  is_sequence(stages, picks)
    and sets.size == stages.size
    and every row, set in sets { set == stages[row].candidates[picks[row]].yarns }
}

proof fn scores_add_up_to_the_true_cost(
  sets: [YarnSet],
  stages: [Stage],
  picks: [Size],
  chart: [Shades],
  job: Job,
) {
  require are_picked(sets, stages, picks)
  require stages.size == chart.size, are_scored(stages, 0, chart, job)
  claim cost_of(stages, picks, stages.size) == true_cost(sets, chart, job)
}

spec fn picks_of(sets: [YarnSet], stages: [Stage]) -> List<Size> {
  require are_offered(sets, stages)
  claim are_picked(sets, stages, result)

  range_list(0, sets.size).map(row => place_of(sets[row], stages[row]))
}

spec fn place_of(set: YarnSet, stage: Stage) -> Size {
  claim result < stage.candidates.size
  claim if stage.candidates.any(it => it.yarns == set) { stage.candidates[result].yarns == set }

  stage.candidates.find_where(it => it.yarns == set) else 0
}
