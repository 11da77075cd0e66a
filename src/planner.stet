// Turns a chart into a stitch program.

import parallel
import ./borrowing
import ./carriers { reload }
import ./chart { Chart, Shades }
import ./color { error_between }
import ./machine { YarnId, YarnSet }
import ./program { Program, Row, Setup }
import ./schedule { Candidate, Candidates, SwapCost }
import ./scoring { errors_of_sets, nearest_carriers }
import ./stock { Stock }
import ./strip { Strip }
import ./survey { Survey, palette_of }

// Borrowing has usually stopped finding anything cheaper by this many rounds.
const max_rounds = 8

// `cost` is the color error plus the price of the swaps.
pub data Plan { program: Program, error: Int, cost: Int }

pub fn plan(survey: Survey, stock: Stock, swap_cost: SwapCost) -> Plan {
  // So the rules that every Program keeps are about the user's machine and the user's stock.
  claim result.program.setup.carriers == survey.proposals.carriers
  claim result.program.setup.stock == stock

  chart = survey.chart
  setup = Setup {
    width: chart.width,
    stitch: chart.stitch,
    carriers: survey.proposals.carriers,
    stock,
  }

  palette = palette_of(stock)
  (sets, cost) = choose_sets(survey, palette, swap_cost)

  loads = assign_carriers(sets)
  rows = parallel.filled_by(loads.size, row => Row {
    loaded: loads[row],
    stitches: chart.rows[row].with_stitches(strip => nearest_carriers(strip, palette, loads[row])),
  })

  program = Program.of(setup, rows) else panic("the planned rows can be knitted")
  error = color_error(chart, palette, program)
  if error + swap_cost * program.swap_count() != cost {
    panic("a program costs what its schedule did")
  }

  Plan { program, error, cost }
}

// Returns the yarns for each row, and what that sequence costs.
fn choose_sets(survey: Survey, palette: Strip, swap_cost: SwapCost) -> (List<YarnSet>, Int) {
  chart = survey.chart
  var candidates: List<Candidates> = parallel.filled_by(chart.rows.size, row => {
    scored(survey.proposals.for_row(row), chart.rows[row], palette)
  })

  // Candidates are only ever added, so the last schedule is the cheapest among all of them.
  var best = schedule.cheapest(candidates, swap_cost)
  for _ in 0..max_rounds {
    sets = picked_sets(candidates, best.picks)
    nearby = borrowing.nearby_yarns(sets)
    candidates.parallel_each((row, edit offered) => {
      fresh = borrowing.variations(sets[row], nearby[row])
        .filter(yarns => not offered.any(candidate => candidate.yarns == yarns))
      offered.append(scored(fresh, chart.rows[row], palette))
    })

    cost_before = best.cost
    best = schedule.cheapest(candidates, swap_cost)
    if best.cost == cost_before { break }
  }

  (picked_sets(candidates, best.picks), best.cost)
}

fn scored(sets: [YarnSet], row: Shades, palette: Strip) -> List<Candidate> {
  errors = row.with_stitches(strip => errors_of_sets(strip, palette, sets))
  List.filled_by(sets.size, at => Candidate { yarns: sets[at], error: errors[at] })
}

fn picked_sets(candidates: [Candidates], picks: [Size]) -> List<YarnSet> {
  List.filled_by(candidates.size, row => candidates[row][picks[row]].yarns)
}

// Returns each row's yarns in the order of their carriers.
fn assign_carriers(sets: [YarnSet]) -> List<List<YarnId>> {
  var loads: List<List<YarnId>> = [sets[0]]
  for row in 1..sets.size { loads.push(reload(loads[row - 1], sets[row])) }
  loads
}

// Measures the program stitch by stitch, without using the scores that it was chosen by.
fn color_error(chart: Chart, palette: Strip, program: Program) -> Int {
  var total = 0
  for at, row in program.rows {
    for column, yarn in row.yarns() {
      total += error_between(chart.rows[at].at(column), palette.at(yarn))
    }
  }

  total
}
