// Changes one yarn in a finished program. The new yarn may be in the program already, and it can't
// be on two carriers or move between them, so the carriers are dealt out again, a row at a time.

part proofs/recoloring

import ./carriers { carrier_swaps, has_no_repeats, keeps_carriers, top_up }
import ./machine { YarnId, max_carriers, no_yarn, missing_yarns }
import ./program { Program, Row, Setup, is_loaded_in, total_carrier_swaps, yarns_loaded_in }

pub data Change { from: YarnId, to: YarnId } where from != to

// What a recolored program has to be.
pub spec fn is_recoloring(after: Program, before: Program, change: Change) -> Bool {
  stock = before.setup.stock
  after.setup.width == before.setup.width
    and after.setup.stitch == before.setup.stitch
    and after.setup.stock == stock
    and after.rows.size == before.rows.size
    and (every at, row in after.rows { is_recolored_row(row, before.rows[at], change) })
    and (every row in after.rows {
      every yarn in row.loaded { yarn == change.to or is_loaded_in(before.rows, yarn) }
    })
    and total_carrier_swaps(after.rows) <= total_carrier_swaps(before.rows)
    and yarns_loaded_in(after.rows, stock.size) <= yarns_loaded_in(before.rows, stock.size)
    and (is_loaded_in(before.rows, change.from) or after == before)
}

// Each stitch is in the right yarn, and an idle yarn is still loaded.
spec fn is_recolored_row(after: Row, before: Row, change: Change) -> Bool {
  after.stitches.size == before.stitches.size
    and (every column in 0..before.stitches.size {
      yarn_at(column, after) == recolored(yarn_at(column, before), change)
    })
    and (every yarn in before.loaded { after.loaded.has(recolored(yarn, change)) })
    and not after.loaded.has(change.from)
}

spec fn recolored(yarn: YarnId, change: Change) -> YarnId {
  if yarn == change.from { change.to } else { yarn }
}

spec fn yarn_at(column: Int, row: Row) -> YarnId {
  carrier = row.stitches.get(column) else return no_yarn
  row.loaded.get(carrier) else no_yarn
}

// A carrier is dropped just if the two yarns are merged in a program that has no swaps.
spec fn carriers_left(program: Program, change: Change) -> Int {
  first = program.rows[0].loaded
  is_merged = first.has(change.from) and first.has(change.to)
  program.setup.carriers - Int(is_merged and has_no_swaps(program.rows))
}

spec fn has_no_swaps(rows: [Row]) -> Bool {
  every row in rows { row.loaded == rows[0].loaded }
}

spec fn never_leaves(yarn: YarnId, carrier: Int, rows: [Row]) -> Bool {
  every row in rows { row.loaded.get(carrier) == yarn }
}

pub fn recolor(program: Program, change: Change) -> Program {
  require change.to < program.setup.stock.size
  claim never panics
  claim is_recoloring(result, program, change)
  claim result.setup.carriers == carriers_left(program, change)

  // Any other yarn that may have been kept stays on its carrier, unless that carrier is dropped.
  claim every carrier in 0..result.setup.carriers {
    yarn = program.rows[0].loaded[carrier]
    if yarn != change.from and never_leaves(yarn, carrier, program.rows) {
      never_leaves(yarn, carrier, result.rows)
    }
  }

  var loaded = threading(program, change)
  setup = Setup { ..program.setup, carriers: loaded.size }
  var rows = List<Row>()
  spec first = loaded
  for at, row in program.rows {
    invariant rows.size == at and loaded == if at == 0 { first } else { rows[at - 1].loaded }
    invariant loaded.size == first.size and has_no_repeats(loaded)
    invariant first.size == program.setup.carriers or loaded == first
    invariant every yarn in loaded { may_be_loaded(yarn, program, change) }
    invariant every i, done in rows {
      done.fits(setup) and is_recolored_row(done, program.rows[i], change)
    }

    invariant every done in rows {
      every yarn in done.loaded { may_be_loaded(yarn, program, change) }
    }

    invariant every i in 1..at { keeps_carriers(rows[i - 1].loaded, rows[i].loaded) }
    invariant every i in 1..at {
      carrier_swaps(rows[i - 1].loaded, rows[i].loaded)
        <= carrier_swaps(program.rows[i - 1].loaded, program.rows[i].loaded)
    }

    invariant is_loaded_in(program.rows, change.from) or rows == program.rows[..at]
    invariant every carrier, yarn in first {
      if yarn != change.from and never_leaves(yarn, carrier, program.rows) {
        never_leaves(yarn, carrier, rows)
      }
    }

    wanted = change.applied_to(row.loaded)
    spec earlier = loaded
    loaded = top_up(loaded, wanted)
    prove if at > 0 {
      carrier_swaps(earlier, loaded) <= carrier_swaps(program.rows[at - 1].loaded, row.loaded)
    } by {
      only_a_swap_needs_a_swap(earlier, wanted, program.rows[at - 1].loaded, row.loaded, change)
    }

    stitches = moved_stitches(row.stitches, wanted, loaded)
    prove if not is_loaded_in(program.rows, change.from) {
      loaded == row.loaded and stitches == row.stitches
    } by {
      prove wanted == row.loaded
      prove loaded == row.loaded
    }

    rows.push(Row { loaded, stitches })
  }

  proof no_more_yarns(rows, program, change)
  Program.of(setup, rows) else panic("the machine can knit a recolored program")
}

fn Change.applied_to(self, yarns: [YarnId]) -> List<YarnId> {
  claim result.size == yarns.size
  claim every at, yarn in yarns { result[at] == recolored(yarn, self) }

  yarns.map(yarn => if yarn == @from { @to } else { yarn })
}

// Returns what's loaded for the first row. If that row had both yarns, one carrier is freed.
fn threading(program: Program, change: Change) -> List<YarnId> {
  proved require change.to < program.setup.stock.size
  claim never panics
  claim result.size >= 1
    and result.size == carriers_left(program, change)
    and has_no_repeats(result)
  claim every yarn in result { may_be_loaded(yarn, program, change) }
  claim result.size == program.setup.carriers or every row in program.rows {
    every yarn in row.loaded { result.has(recolored(yarn, change)) }
  }

  claim is_loaded_in(program.rows, change.from) or result == program.rows[0].loaded
  claim every carrier in 0..result.size {
    yarn = program.rows[0].loaded[carrier]
    if yarn != change.from and never_leaves(yarn, carrier, program.rows) { result[carrier] == yarn }
  }

  first = program.rows[0].loaded
  var loaded = change.applied_to(first)
  old_carrier = first.find(change.from) else return loaded
  new_carrier = first.find(change.to) else return loaded

  // A program doesn't say which yarns were kept, so any that never leaves its carrier may be one.
  may_be_kept = program.rows.all(row => row.loaded[new_carrier] == change.to)
  freed = if may_be_kept { old_carrier } else { new_carrier }
  if first_swapped_in(program) is some(yarn) {
    loaded[freed] = yarn
  } else {
    // Kept yarns are on the first carriers, so the last one's yarn is the one to move.
    _ = loaded.swap_remove(freed)
  }

  loaded
}

// Threading this yarn from the start saves its swap.
fn first_swapped_in(program: Program) -> YarnId? {
  claim never panics
  claim (result is none) == has_no_swaps(program.rows)
  claim if result is some(yarn) {
    is_loaded_in(program.rows, yarn) and not program.rows[0].loaded.has(yarn)
  }

  first = program.rows[0].loaded
  for row in program.rows {
    for yarn in row.loaded {
      if not first.has(yarn) { return yarn }
    }
  }

  none
}

// Gives each stitch the carrier that now has the yarn that's wanted for its old one.
fn moved_stitches(stitches: [u8], wanted: [YarnId], loaded: [YarnId]) -> List<u8> {
  proved require loaded.size <= max_carriers, every yarn in wanted { loaded.has(yarn) }
  proved require every carrier in stitches { carrier < wanted.size }
  claim never panics
  claim result.size == stitches.size
  claim every column, carrier in result {
    carrier < loaded.size and loaded[carrier] == wanted[stitches[column]]
  }

  carriers = wanted.map(yarn => u8(loaded.find(yarn) else panic("each wanted yarn is loaded")))
  stitches.map(carrier => carriers[carrier])
}
