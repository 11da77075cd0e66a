// Turns a chart into a stitch program.

import parallel
import ./bands { Proposals }
import ./borrowing { Surroundings }
import ./carriers { changed_carriers, reload }
import ./chart { Chart, Shades }
import ./machine { YarnId, YarnSet, holds_set, swap_counts_agree, swaps_to, yarns_in }
import ./program { Program, Row, Setup }
import ./schedule { Candidate, Stage, SwapCost }
import ./scoring { error_of_stitches, errors_of_sets, nearest_carriers }
import ./stock { Stock }
import ./strip { Strip }
import ./survey { Survey, palette_of }

// Borrowing has usually stopped finding anything cheaper by this many rounds.
const max_rounds = 8

// The rows that a core schedules in one go.
const batch_size = 64

// `cost` is the color error plus the price of the swaps.
pub data Plan { program: Program, error: Int, cost: Int }

pub fn plan(take survey: Survey, stock: Stock, swap_cost: SwapCost) -> Plan {
  // So the rules that every Program keeps are about the user's machine and the user's stock.
  claim result.program.setup.carriers == old survey.proposals.carriers
  claim result.program.setup.stock == stock
  claim result.program.setup.width == old survey.chart.width
  claim result.program.setup.stitch == old survey.chart.stitch

  Survey { chart, proposals } = take survey
  setup = Setup { width: chart.width, stitch: chart.stitch, carriers: proposals.carriers, stock }
  palette = palette_of(stock)
  (sets, cost) = choose_sets(chart, proposals, palette, swap_cost)
  (rows, error) = knit(take chart.rows, palette, assign_carriers(sets))

  program = Program.of(setup, rows) else panic("the planned rows can be knitted")
  if error + swap_cost * program.swap_count() != cost {
    panic("a program costs what its schedule did")
  }

  Plan { program, error, cost }
}

// Returns the yarns for each row, and what that sequence costs.
fn choose_sets(
  chart: Chart,
  proposals: Proposals,
  palette: Strip,
  swap_cost: SwapCost,
) -> (List<YarnSet>, Int) {
  var stages = first_stages(chart, proposals, palette, swap_cost)

  // allow(slow-guard): it's one comparison for each row
  var best = schedule.cheapest(edit stages), tried = List<Surroundings>()

  // Candidates are only ever added, so the last schedule is the cheapest among all of them.
  for _ in 0..max_rounds {
    around = borrowing.surroundings(picked_sets(stages, best.picks))
    stages.parallel_chunks(batch_size, (start, edit batch) => {
      for at in 0..batch.size {
        row = start + at
        more: List<Candidate> = if tried.get(row) == around[row] {
          []
        } else {
          around[row].variations(batch[at].candidates, chart.rows[row], palette)
        }

        batch.edit_item(at, (edit below, edit stage, edit _) => stage.offer(more, below.last()))
      }
    })

    cost_before = best.cost

    // allow(slow-guard): it's one comparison for each row
    (best, tried) = (schedule.cheapest(edit stages), around)
    if best.cost == cost_before { break }
  }

  (picked_sets(stages, best.picks), best.cost)
}

fn first_stages(
  chart: Chart,
  proposals: Proposals,
  palette: Strip,
  swap_cost: SwapCost,
) -> List<Stage> {
  batches = parallel.filled_by(chart.rows.size.ceil_div(batch_size), number => {
    var batch = List<Stage>()
    for at, row in chart.rows.chunk_up_to(number, batch_size) {
      candidates = scored(proposals.for_row(number * batch_size + at), row, palette)
      stage = Stage.new(candidates, swap_cost, batch.last())
      batch.push(stage)
    }

    batch
  })

  var stages = List<Stage>()
  stages.reserve(chart.rows.size)
  for batch in take batches { stages.append(batch) }
  stages
}

fn scored(sets: [YarnSet], row: Shades, palette: Strip) -> List<Candidate> {
  errors = errors_of_sets(row, palette, sets)
  List.filled_by(sets.size, at => Candidate { yarns: sets[at], error: errors[at] })
}

fn picked_sets(stages: [Stage], picks: [Size]) -> List<YarnSet> {
  List.filled_by(stages.size, row => stages[row].candidates[picks[row]].yarns)
}

// Whether each load has its row's set, and the carriers make just the swaps that were paid for.
spec fn are_loads_for(loads: [List<YarnId>], sets: [YarnSet]) -> Bool {
  loads.size <= sets.size
    and every row in 0..loads.size { holds_set(loads[row], sets[row]) }
    and every row in 1..loads.size {
      loads[row].size == loads[row - 1].size
        and changed_carriers(loads[row - 1], loads[row]) == swaps_to(sets[row - 1], sets[row])
    }
}

// Returns each row's yarns in the order of their carriers.
fn assign_carriers(sets: [YarnSet]) -> List<List<YarnId>> {
  claim result.size == sets.size and are_loads_for(result, sets)

  var loads: List<List<YarnId>> = [yarns_in(sets[0])]
  for row in 1..sets.size {
    invariant loads.size == row and are_loads_for(loads, sets)

    below = loads[row - 1]
    proof swap_counts_agree(sets[row - 1], sets[row], below)
    loads.push(if sets[row] == sets[row - 1] { below } else { reload(below, yarns_in(sets[row])) })
  }

  loads
}

// Returns the rows and their color error. Each row's shades are freed as its stitches are made.
fn knit(
  take chart: List<Shades>,
  palette: Strip,
  take loads: List<List<YarnId>>,
) -> (List<Row>, Int) {
  var wanted = List<Shades?>(), rows = List<Row>(), errors = List.filled(loads.size, 0)
  for shades in take chart { wanted.push(shades) }
  for loaded in take loads { rows.push(Row { loaded, stitches: [] }) }
  parallel.each_index(rows.size, at => {
    edit row = rows[at]
    shades = wanted[at].take() else panic("a row is knitted once")
    errors[at] = shades.with_stitches(strip => {
      row.stitches = nearest_carriers(strip, palette, row.loaded)
      error_of_stitches(strip, palette, row.loaded, row.stitches)
    })
  })

  (rows, errors.sum())
}
