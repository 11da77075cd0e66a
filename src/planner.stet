// Turns a survey of the artwork into a stitch program. choosing.stet finds each row's yarns, and
// stitching.stet makes the rows.

import ./chart { Shades }
import ./choosing { Choice, are_offered, choose_within_limits }
import ./cost { cost_before, fabric_error, total_set_swaps, true_cost }
import ./fit { row_error, same_yarns_fit_alike, yarn_error }
import ./job { Job }
import ./limits { allows }
import ./machine { YarnSet, holds_set }
import ./program { Program, Row, total_carrier_swaps }
import ./schedule { Stage }
import ./stitching { are_knitted, are_loads_for, assign_carriers, knit_rows }
import ./survey { Survey }

// `cost` is the color error plus the price of the swaps, and `offered` is each row's candidates.
pub data Plan { program: Program, error: Int, cost: Int, offered: ProofOnly<List<Stage>> }

pub fn plan(take survey: Survey, job: Job) -> Plan {
  // So the rules that every Program keeps are about the user's machine and the user's stock.
  claim result.program.setup == job.setup
  claim job.limits.are_met_by(result.program)

  // Each stitch has its nearest loaded yarn, and `error` is what those stitches' errors come to.
  spec charted = old survey.chart.rows
  claim are_knitted(result.program.rows, charted, job.palette, job.limits.kept)
  claim result.error == fabric_error(result.program.rows, charted, job.palette)
  claim result.cost == result.error + job.swap_cost * result.program.swap_count()

  // A kept yarn loses a stitch only to another kept yarn, or to one that's nearer.
  claim every at, row in result.program.rows {
    every column, carrier in row.stitches {
      (shade, yarn) = (charted[at].shade(column), row.loaded[carrier])
      job.limits.kept.has(yarn) or every kept in job.limits.kept {
        yarn_error(shade, job.palette, yarn) < yarn_error(shade, job.palette, kept)
      }
    }
  }

  // Each row has one of its candidates loaded, and no sequence of them that's within the limit on
  // swaps is cheaper to knit.
  claim result.offered.size == charted.size and every at, row in result.program.rows {
    result.offered[at].candidates.any(it => holds_set(row.loaded, it.yarns))
  }

  claim every other: List<YarnSet> {
    if are_offered(other, result.offered)
        and allows(job.limits.max_swaps, total_set_swaps(other.size, other)) {
      result.cost <= true_cost(other, charted, job)
    }
  }

  Choice { sets, cost, offered, .. } = choose_within_limits(survey, job)
  (rows, error) = knit_rows(take survey.chart.rows, assign_carriers(sets, job.limits.kept), job)

  program = Program.of(job.setup, rows) else panic("the planned rows can be knitted")
  if not job.limits.are_met_by(program) { panic("the plan is within its limits") }

  // The proof doesn't rest on the check below, which stays since it costs next to nothing.
  prove cost == error + job.swap_cost * program.swap_count() by {
    a_program_costs_what_its_sets_do(program.rows, sets, charted, job, sets.size)
  }

  if error + job.swap_cost * program.swap_count() != cost {
    panic("a program costs what its schedule did")
  }

  Plan { program, error, cost, offered }
}

proof fn a_program_costs_what_its_sets_do(
  rows: [Row],
  sets: [YarnSet],
  chart: [Shades],
  job: Job,
  count: Int,
) {
  require 1 <= count <= rows.size, rows.size == sets.size, rows.size == chart.size
  require are_loads_for(rows.map(row => row.loaded), sets)
  claim cost_before(count, sets, chart, job)
    == range_list(0, count).sum(at => row_error(chart[at], job.palette, rows[at].loaded))
      + job.swap_cost * total_carrier_swaps(rows[..count])

  if count > 1 {
    a_program_costs_what_its_sets_do(rows, sets, chart, job, count - 1)
  }

  same_yarns_fit_alike(chart[count - 1], job.palette, rows[count - 1].loaded, sets[count - 1])
}
