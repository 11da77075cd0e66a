// Chooses each row's set of yarns, within the job's limits.
//
// Every choice ends in `cheapest_offered`, and they differ in the candidates that they offer it.
// `choose_without_limits` keeps adding to the survey's. If its choice breaks a limit, the others
// each start afresh from a sequence: `choose_with_borrowing` offers yarns from the rows around each
// row, and `choose_with_stand_ins` offers yarns from elsewhere too.

part proofs/choosing

import ./borrowing { Surroundings }
import ./chart { Chart, Shades }
import ./cost { count_total_set_swaps, total_set_swaps, true_cost }
import ./job { Job }
import ./limits { SwapLimit, allows }
import ./machine { YarnSet }
import ./narrowing { better_yarns, fewer_yarns, yarns_along }
import ./offers { are_scored, first_stages, offer_variations }
import ./rationing
import ./schedule { Stage, SwapCost, cost_of, is_sequence }
import ./stand_ins { Draft, Pool }
import ./survey { Survey }

// Borrowing has usually stopped finding anything cheaper by this many rounds.
const max_rounds = 8

// Under a limit a round gains less, since a swap can only be added where another is given up.
const max_limited_rounds = 24

// The yarns for each row, what that sequence costs, and the candidates that it was chosen from.
// `price` is the one that rationed its swaps, which is a good guess for the next choice.
pub data Choice { sets: List<YarnSet>, cost: Int, price: SwapCost, offered: ProofOnly<List<Stage>> }

// Whether each row's set is one of its candidates.
pub spec fn are_offered(sets: [YarnSet], stages: [Stage]) -> Bool {
  sets.size == stages.size
    and every row, set in sets { stages[row].candidates.any(it => it.yarns == set) }
}

// Whether a choice costs what it says, and no sequence of its candidates within a limit is cheaper.
pub spec fn is_best(choice: Choice, chart: Chart, job: Job, max_swaps: Int?) -> Bool {
  choice.sets.size == chart.rows.size
    and are_offered(choice.sets, choice.offered)
    and choice.cost == true_cost(choice.sets, chart.rows, job)
    and every other: List<YarnSet> {
      if are_offered(other, choice.offered)
          and allows(max_swaps, total_set_swaps(other.size, other)) {
        choice.cost <= true_cost(other, chart.rows, job)
      }
    }
}

pub fn choose_within_limits(survey: Survey, job: Job) -> Choice {
  claim is_best(result, survey.chart, job, job.limits.max_swaps)

  (chart, limits) = (survey.chart, job.limits)

  // A limit that isn't needed mustn't change the program, so it's first planned without one.
  var best = choose_without_limits(survey, job)

  // Swaps come first, so that each yarn is judged by what it can do with those that are allowed.
  if limits.max_swaps is some(most) and count_total_set_swaps(best.sets) > most {
    first = choose_with_borrowing(row => survey.sets_for(row), best.sets, job.swap_cost, chart, job)
    best = improved(first, :any_yarns, chart, job)
  }

  if limits.max_yarns is some(most) and yarns_along(best.sets).size > most {
    best = improved(narrowed(best, most, chart, job), :no_more_yarns, chart, job)

    // With hardly more yarns than carriers, it can be better to start from no swaps at all.
    steady = List.filled(chart.rows.size, survey.whole_set)
    other = choose_with_stand_ins(steady, job.swap_cost, :no_more_yarns, chart, job)
    if other.cost < best.cost { best = other }
  }

  best
}

// Starts from the survey's sets, and lets rows borrow until that gains nothing.
fn choose_without_limits(survey: Survey, job: Job) -> Choice {
  claim is_best(result, survey.chart, job, none)

  chart = survey.chart
  var stages = first_stages(row => survey.sets_for(row), chart, job)
  var best = cheapest_offered(edit stages, none, job.swap_cost, chart, job)
  var tried = List<Surroundings>()

  // Candidates are only ever added, so the last schedule is the cheapest among all of them.
  for _ in 0..max_rounds {
    // Every score is its row's true error, and `best` is the cheapest by those scores.
    invariant stages.size == chart.rows.size
      and are_scored(stages, 0, chart.rows, job)
      and is_best(best, chart, job, none)

    around = borrowing.surroundings(best.sets)
    offer_variations(edit stages, around, tried, chart, job)
    last_cost = best.cost
    (best, tried) = (cheapest_offered(edit stages, none, job.swap_cost, chart, job), around)
    if best.cost == last_cost { break }
  }

  best
}

// Picks among the stages' candidates, and adds none. The chart and the job are only for the claims.
fn cheapest_offered(
  edit stages: [Stage],
  max_swaps: SwapLimit?,
  guess: SwapCost,
  _chart: Chart,
  _job: Job,
) -> Choice {
  proved require stages.size == _chart.rows.size
  proved require are_scored(stages, 0, _chart.rows, _job)
  claim schedule.have_same_candidates(stages, old stages)
    and is_best(result, _chart, _job, max_swaps)

  var price: SwapCost = guess

  // allow(slow-guard): it's one comparison for each row
  best = rationing.cheapest(edit stages, max_swaps, edit price)
  prove every other: List<YarnSet> {
    if are_offered(other, stages) and allows(max_swaps, total_set_swaps(other.size, other)) {
      best.cost <= true_cost(other, _chart.rows, _job)
    }
  } by {
    scores_add_up_to_the_true_cost(other, stages, picks_of(other, stages), _chart.rows, _job)
  }

  sets = picked_sets(stages, best.picks)
  proof scores_add_up_to_the_true_cost(sets, stages, best.picks, _chart.rows, _job)
  Choice { sets, cost: best.cost, price, offered: proof_only(stages) }
}

// Gives up a few yarns at a time, and chooses again with the rest.
fn narrowed(take choice: Choice, max_yarns: Size, chart: Chart, job: Job) -> Choice {
  proved require is_best(choice, chart, job, job.limits.max_swaps)
  claim is_best(result, chart, job, job.limits.max_swaps)

  var best = choice
  while yarns_along(best.sets).size > max_yarns {
    fewer = fewer_yarns(Draft { sets: best.sets, chart, job }, max_yarns)
    best = choose_with_stand_ins(fewer, best.price, :no_more_yarns, chart, job)
  }

  best
}

// Chooses among variations on a choice, again and again, until that gains next to nothing.
fn improved(take choice: Choice, scope: Scope, chart: Chart, job: Job) -> Choice {
  proved require is_best(choice, chart, job, job.limits.max_swaps)
  claim is_best(result, chart, job, job.limits.max_swaps)

  var best = choice
  for _ in 0..max_limited_rounds {
    last_cost = best.cost
    best = choose_with_stand_ins(best.sets, best.price, scope, chart, job)
    if last_cost - best.cost <= last_cost / 10_000 { break }
  }

  best
}

// Whether variations may add to a sequence's yarns, or only trade one for another.
type Scope = any_yarns | no_more_yarns

// The candidates are a sequence, its variations with stand-ins, and what each row can borrow.
fn choose_with_stand_ins(
  sets: List<YarnSet>,
  guess: SwapCost,
  scope: Scope,
  chart: Chart,
  job: Job,
) -> Choice {
  claim is_best(result, chart, job, job.limits.max_swaps)

  start = if scope is :any_yarns { copy sets } else { better_yarns(Draft { sets, chart, job }) }
  pool = match scope {
    :any_yarns => Pool.whole(job.palette)
    :no_more_yarns => Pool.of(yarns_along(start), job.palette)
  }

  near = Draft { sets: start, chart, job }.variations(pool)
  choose_with_borrowing(row => near[row], start, guess, chart, job)
}

// The candidates are the given ones, a sequence, and what each row can borrow from that sequence.
// Earlier rounds' candidates are left out, since rationing is slow with many.
fn choose_with_borrowing(
  sets_for: pure fn(Size) -> List<YarnSet>,
  sets: [YarnSet],
  guess: SwapCost,
  chart: Chart,
  job: Job,
) -> Choice {
  claim is_best(result, chart, job, job.limits.max_swaps)

  var stages = first_stages(row => [sets[row]] + sets_for(row), chart, job)
  offer_variations(edit stages, borrowing.surroundings(sets), [], chart, job)
  cheapest_offered(edit stages, job.limits.max_swaps, guess, chart, job)
}

fn picked_sets(stages: [Stage], picks: [Size]) -> List<YarnSet> {
  proved require is_sequence(stages, picks)
  claim are_picked(result, stages, picks)

  List.filled_by(stages.size, row => stages[row].candidates[picks[row]].yarns)
}
