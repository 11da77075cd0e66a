// Turns a chart into a stitch program.

part proofs/planner

import parallel
import ./borrowing { Surroundings }
import ./chart { Chart, Shades }
import ./cost { cost_before, count_total_set_swaps, fabric_error, total_set_swaps, true_cost }
import ./fit { row_error, same_yarns_fit_alike, yarn_error }
import ./job { Job }
import ./limits { SwapLimit, allows }
import ./machine { YarnId, YarnSet, holds_set }
import ./narrowing { better_yarns, fewer_yarns, yarns_along }
import ./program { Program, Row, total_carrier_swaps }
import ./rationing
import ./schedule { Candidate, Stage, SwapCost, cost_of, is_sequence }
import ./scoring { errors_of_sets }
import ./stand_ins { Draft, Pool }
import ./stitching { are_knitted, are_loads_for, assign_carriers, knit_rows }
import ./strip { Strip }
import ./survey { Survey }

// Borrowing has usually stopped finding anything cheaper by this many rounds.
const max_rounds = 8

// Under a limit a round gains less, since a swap can only be added where another is given up.
const max_limited_rounds = 24

// The rows that a core schedules in one go.
const batch_size = 64

// `cost` is the color error plus the price of the swaps, and `offered` is each row's candidates.
pub data Plan { program: Program, error: Int, cost: Int, offered: ProofOnly<List<Stage>> }

// Whether each row's set is one of its candidates.
pub spec fn are_offered(sets: [YarnSet], stages: [Stage]) -> Bool {
  sets.size == stages.size
    and every row, set in sets { stages[row].candidates.any(it => it.yarns == set) }
}

pub fn plan(take survey: Survey, job: Job) -> Plan {
  // So the rules that every Program keeps are about the user's machine and the user's stock.
  claim result.program.setup == job.setup
  claim job.limits.are_met_by(result.program)

  // Each stitch has its nearest loaded yarn, and `error` is what those stitches' errors come to.
  spec charted = old survey.chart.rows
  claim are_knitted(result.program.rows, charted, job.palette, job.limits.kept)
  claim result.error == fabric_error(result.program.rows, charted, job.palette)
  claim result.cost == result.error + job.swap_cost * result.program.swap_count()

  // A kept yarn loses a stitch only to another kept yarn, or to one that's nearer.
  claim every at, row in result.program.rows {
    every column, carrier in row.stitches {
      (shade, yarn) = (charted[at].shade(column), row.loaded[carrier])
      job.limits.kept.has(yarn) or every kept in job.limits.kept {
        yarn_error(shade, job.palette, yarn) < yarn_error(shade, job.palette, kept)
      }
    }
  }

  // Each row has one of its candidates loaded, and no sequence of them that's within the limit on
  // swaps is cheaper to knit.
  claim result.offered.size == charted.size and every at, row in result.program.rows {
    result.offered[at].candidates.any(it => holds_set(row.loaded, it.yarns))
  }

  claim every other: List<YarnSet> {
    if are_offered(other, result.offered)
        and allows(job.limits.max_swaps, total_set_swaps(other.size, other)) {
      result.cost <= true_cost(other, charted, job)
    }
  }

  Choice { sets, cost, offered, .. } = choose_sets(survey, job)
  (rows, error) = knit_rows(take survey.chart.rows, assign_carriers(sets, job.limits.kept), job)

  program = Program.of(job.setup, rows) else panic("the planned rows can be knitted")
  if not job.limits.are_met_by(program) { panic("the plan is within its limits") }

  // The proof doesn't rest on the check below, which is kept since it costs next to nothing.
  prove cost == error + job.swap_cost * program.swap_count() by {
    a_program_costs_what_its_sets_do(program.rows, sets, charted, job, sets.size)
  }

  if error + job.swap_cost * program.swap_count() != cost {
    panic("a program costs what its schedule did")
  }

  Plan { program, error, cost, offered }
}

// The yarns for each row, what that sequence costs, and the candidates that it was chosen from.
// `price` is the one that rationed its swaps, which is a good guess for the next choice.
data Choice { sets: List<YarnSet>, cost: Int, price: SwapCost, offered: ProofOnly<List<Stage>> }

fn choose_sets(survey: Survey, job: Job) -> Choice {
  claim is_best(result, survey.chart, job, job.limits.max_swaps)

  (chart, limits) = (survey.chart, job.limits)
  var stages = first_stages(row => survey.sets_for(row), chart, job)

  // A limit that isn't needed mustn't change the program, so it's first planned without one.
  var best = pick(edit stages, none, job.swap_cost, chart, job), tried = List<Surroundings>()

  // Candidates are only ever added, so the last schedule is the cheapest among all of them.
  for _ in 0..max_rounds {
    // Every score is its row's true error, and `best` is the cheapest by those scores.
    invariant stages.size == chart.rows.size
      and are_scored(stages, 0, chart.rows, job)
      and is_best(best, chart, job, none)

    around = borrowing.surroundings(best.sets)
    offer_variations(edit stages, around, tried, chart, job)
    last_cost = best.cost
    (best, tried) = (pick(edit stages, none, job.swap_cost, chart, job), around)
    if best.cost == last_cost { break }
  }

  // Swaps come first, so that each yarn is judged by what it can do with those that are allowed.
  if limits.max_swaps is some(most) and count_total_set_swaps(best.sets) > most {
    first = choose_among(row => survey.sets_for(row), best.sets, job.swap_cost, chart, job)
    best = improved(first, :any_yarns, chart, job)
  }

  if limits.max_yarns is some(most) and yarns_along(best.sets).size > most {
    best = improved(narrowed(best, most, chart, job), :no_more_yarns, chart, job)

    // With hardly more yarns than carriers, it can be better to start from no swaps at all.
    steady = List.filled(chart.rows.size, survey.whole_set)
    other = choose_again(steady, job.swap_cost, :no_more_yarns, chart, job)
    if other.cost < best.cost { best = other }
  }

  best
}

// Chooses among these candidates. The chart and the job are only for the claims.
fn pick(
  edit stages: [Stage],
  max_swaps: SwapLimit?,
  guess: SwapCost,
  _chart: Chart,
  _job: Job,
) -> Choice {
  proved require stages.size == _chart.rows.size
  proved require are_scored(stages, 0, _chart.rows, _job)
  claim schedule.have_same_candidates(stages, old stages)
    and is_best(result, _chart, _job, max_swaps)

  var price: SwapCost = guess

  // allow(slow-guard): it's one comparison for each row
  best = rationing.cheapest(edit stages, max_swaps, edit price)
  prove every other: List<YarnSet> {
    if are_offered(other, stages) and allows(max_swaps, total_set_swaps(other.size, other)) {
      best.cost <= true_cost(other, _chart.rows, _job)
    }
  } by {
    scores_add_up_to_the_true_cost(other, stages, picks_of(other, stages), _chart.rows, _job)
  }

  sets = picked_sets(stages, best.picks)
  proof scores_add_up_to_the_true_cost(sets, stages, best.picks, _chart.rows, _job)
  Choice { sets, cost: best.cost, price, offered: proof_only(stages) }
}

// Gives up a few yarns at a time, and chooses again with the rest.
fn narrowed(take choice: Choice, max_yarns: Size, chart: Chart, job: Job) -> Choice {
  proved require is_best(choice, chart, job, job.limits.max_swaps)
  claim is_best(result, chart, job, job.limits.max_swaps)

  var best = choice
  while yarns_along(best.sets).size > max_yarns {
    fewer = fewer_yarns(Draft { sets: best.sets, chart, job }, max_yarns)
    best = choose_again(fewer, best.price, :no_more_yarns, chart, job)
  }

  best
}

// Chooses among variations on a choice, again and again, until that gains next to nothing.
fn improved(take choice: Choice, scope: Scope, chart: Chart, job: Job) -> Choice {
  proved require is_best(choice, chart, job, job.limits.max_swaps)
  claim is_best(result, chart, job, job.limits.max_swaps)

  var best = choice
  for _ in 0..max_limited_rounds {
    last_cost = best.cost
    best = choose_again(best.sets, best.price, scope, chart, job)
    if last_cost - best.cost <= last_cost / 10_000 { break }
  }

  best
}

// Whether variations may add to a sequence's yarns, or only trade one for another.
type Scope = any_yarns | no_more_yarns

fn choose_again(
  sets: List<YarnSet>,
  guess: SwapCost,
  scope: Scope,
  chart: Chart,
  job: Job,
) -> Choice {
  claim is_best(result, chart, job, job.limits.max_swaps)

  start = if scope is :any_yarns { copy sets } else { better_yarns(Draft { sets, chart, job }) }
  pool = match scope {
    :any_yarns => Pool.whole(job.palette)
    :no_more_yarns => Pool.of(yarns_along(start), job.palette)
  }

  near = Draft { sets: start, chart, job }.variations(pool)
  choose_among(row => near[row], start, guess, chart, job)
}

// The candidates are the given ones, a sequence, and what each row can borrow from that sequence.
// Earlier rounds' candidates aren't kept, since rationing is slow with many.
fn choose_among(
  sets_for: pure fn(Size) -> List<YarnSet>,
  sets: [YarnSet],
  guess: SwapCost,
  chart: Chart,
  job: Job,
) -> Choice {
  claim is_best(result, chart, job, job.limits.max_swaps)

  var stages = first_stages(row => [sets[row]] + sets_for(row), chart, job)
  offer_variations(edit stages, borrowing.surroundings(sets), [], chart, job)
  pick(edit stages, job.limits.max_swaps, guess, chart, job)
}

// Lets each row borrow from its surroundings, unless it has already tried the same ones.
fn offer_variations(
  edit stages: [Stage],
  around: [Surroundings],
  tried: [Surroundings],
  chart: Chart,
  job: Job,
) {
  require stages.size == chart.rows.size
  claim every row, stage in stages {
    adds_true_scores(stage, (old stages)[row], chart.rows[row], job.palette)
  }

  stages.parallel_chunks(batch_size, (start, edit batch) => {
    for at in 0..batch.size {
      row = start + at
      more: List<Candidate> = if tried.get(row) == around[row] {
        []
      } else {
        around[row].variations(batch[at].candidates, job.limits.kept, chart.rows[row], job.palette)
      }

      batch.edit_item(at, (edit below, edit stage, edit _) => stage.offer(more, below.last()))
    }
  })
}

fn first_stages(sets_for: pure fn(Size) -> List<YarnSet>, chart: Chart, job: Job) -> List<Stage> {
  claim result.size == chart.rows.size and are_scored(result, 0, chart.rows, job)

  batches = parallel.filled_by(chart.rows.size.ceil_div(batch_size), number => {
    first_batch(number * batch_size, sets_for, chart, job)
  })

  var stages = List<Stage>()
  stages.reserve(chart.rows.size)
  for number, batch in take batches {
    invariant stages.size == min(number * batch_size, chart.rows.size)

    stages.append(batch)
  }

  stages
}

fn first_batch(
  start: Size,
  sets_for: pure fn(Size) -> List<YarnSet>,
  chart: Chart,
  job: Job,
) -> List<Stage> {
  require start < chart.rows.size
  claim result.size == min(batch_size, chart.rows.size - start)
  claim are_scored(result, start, chart.rows, job)

  var batch = List<Stage>()
  for row in start..min(start + batch_size, chart.rows.size) {
    invariant batch.size == row - start and are_scored(batch, start, chart.rows, job)

    candidates = scored(sets_for(row), chart.rows[row], job.palette)
    stage = Stage.new(candidates, job.swap_cost, batch.last())
    batch.push(stage)
  }

  batch
}

fn scored(sets: [YarnSet], row: Shades, palette: Strip) -> List<Candidate> {
  claim result.map(candidate => candidate.yarns) == sets
  claim every candidate in result { candidate.error == row_error(row, palette, candidate.yarns) }

  errors = errors_of_sets(row, palette, sets)
  List.filled_by(sets.size, at => Candidate { yarns: sets[at], error: errors[at] })
}

fn picked_sets(stages: [Stage], picks: [Size]) -> List<YarnSet> {
  proved require is_sequence(stages, picks)
  claim are_picked(result, stages, picks)

  List.filled_by(stages.size, row => stages[row].candidates[picks[row]].yarns)
}
