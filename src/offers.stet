// Scores the sets that are offered to each row, and makes them the stages of a schedule.

import parallel
import ./borrowing { Surroundings }
import ./chart { Chart, Shades }
import ./fit { row_error }
import ./job { Job }
import ./machine { YarnSet }
import ./schedule { Candidate, Stage }
import ./scoring { errors_of_sets }
import ./strip { Strip }

// The rows that a core schedules in one go.
const batch_size = 64

// Whether a row's candidates have their true errors as scores.
spec fn is_scored(stage: Stage, row: Shades, job: Job) -> Bool {
  stage.swap_cost == job.swap_cost and every candidate in stage.candidates {
    candidate.error == row_error(row, job.palette, candidate.yarns)
  }
}

// The same, for the rows from `start` on.
pub spec fn are_scored(stages: [Stage], start: Int, chart: [Shades], job: Job) -> Bool {
  0 <= start <= chart.size - stages.size
    and every at, stage in stages { is_scored(stage, chart[start + at], job) }
}

// Whether a row still has its candidates, and any new ones have their true errors as scores.
pub spec fn adds_true_scores(stage: Stage, earlier: Stage, row: Shades, palette: Strip) -> Bool {
  stage.swap_cost == earlier.swap_cost
    and earlier.candidates.is_prefix_of(stage.candidates)
    and every at in earlier.candidates.size..stage.candidates.size {
      stage.candidates[at].error == row_error(row, palette, stage.candidates[at].yarns)
    }
}

// Offers each row the given sets.
pub fn first_stages(
  sets_for: pure fn(Size) -> List<YarnSet>,
  chart: Chart,
  job: Job,
) -> List<Stage> {
  claim result.size == chart.rows.size and are_scored(result, 0, chart.rows, job)

  batches = parallel.filled_by(chart.rows.size.ceil_div(batch_size), number => {
    first_batch(number * batch_size, sets_for, chart, job)
  })

  var stages = List<Stage>()
  stages.reserve(chart.rows.size)
  for number, batch in take batches {
    invariant stages.size == min(number * batch_size, chart.rows.size)

    stages.append(batch)
  }

  stages
}

fn first_batch(
  start: Size,
  sets_for: pure fn(Size) -> List<YarnSet>,
  chart: Chart,
  job: Job,
) -> List<Stage> {
  require start < chart.rows.size
  claim result.size == min(batch_size, chart.rows.size - start)
  claim are_scored(result, start, chart.rows, job)

  var batch = List<Stage>()
  for row in start..min(start + batch_size, chart.rows.size) {
    invariant batch.size == row - start and are_scored(batch, start, chart.rows, job)

    candidates = scored(sets_for(row), chart.rows[row], job.palette)
    stage = Stage.new(candidates, job.swap_cost, batch.last())
    batch.push(stage)
  }

  batch
}

pub fn scored(sets: [YarnSet], row: Shades, palette: Strip) -> List<Candidate> {
  claim result.map(candidate => candidate.yarns) == sets
  claim every candidate in result { candidate.error == row_error(row, palette, candidate.yarns) }

  errors = errors_of_sets(row, palette, sets)
  List.filled_by(sets.size, at => Candidate { yarns: sets[at], error: errors[at] })
}

// Lets each row borrow from its surroundings, unless it has already tried the same ones.
pub fn offer_variations(
  edit stages: [Stage],
  around: [Surroundings],
  tried: [Surroundings],
  chart: Chart,
  job: Job,
) {
  require stages.size == chart.rows.size
  claim every row, stage in stages {
    adds_true_scores(stage, (old stages)[row], chart.rows[row], job.palette)
  }

  stages.parallel_chunks(batch_size, (start, edit batch) => {
    for at in 0..batch.size {
      row = start + at
      more: List<Candidate> = if tried.get(row) == around[row] {
        []
      } else {
        around[row].variations(batch[at].candidates, job.limits.kept, chart.rows[row], job.palette)
      }

      batch.edit_item(at, (edit below, edit stage, edit _) => stage.offer(more, below.last()))
    }
  })
}
