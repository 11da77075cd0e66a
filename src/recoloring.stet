// Changes one yarn in a finished program. The new yarn may be in the program already, and it can't
// be on two carriers or move between them, so the carriers are dealt out again, a row at a time.

import ./carriers { top_up }
import ./machine { YarnId }
import ./program { Program, Row, Setup }

pub data Change { from: YarnId, to: YarnId } where from != to

pub fn recolor(program: Program, change: Change) -> Program {
  require change.to < program.setup.stock.size

  var loaded = threading(program, change)
  setup = Setup { ..program.setup, carriers: loaded.size }
  var rows = List<Row>()
  for row in program.rows {
    wanted = change.applied_to(row.loaded)
    loaded = top_up(loaded, wanted)
    rows.push(Row { loaded, stitches: moved_stitches(row.stitches, wanted, loaded) })
  }

  Program.of(setup, rows) else panic("the machine can knit a recolored program")
}

fn Change.applied_to(self, yarns: [YarnId]) -> List<YarnId> {
  yarns.map(yarn => if yarn == @from { @to } else { yarn })
}

// Returns what's loaded for the first row. If that row had both yarns, one carrier is freed.
fn threading(program: Program, change: Change) -> List<YarnId> {
  first = program.rows[0].loaded
  var loaded = change.applied_to(first)
  old_carrier = first.find(change.from) else return loaded
  new_carrier = first.find(change.to) else return loaded

  // A program doesn't say which yarns were kept, so any that never leaves its carrier may be one.
  may_be_kept = program.rows.all(row => row.loaded[new_carrier] == change.to)
  freed = if may_be_kept { old_carrier } else { new_carrier }
  if spare_yarn(program) is some(spare) {
    loaded[freed] = spare
  } else {
    // Kept yarns are on the first carriers, so the last one's yarn is the one to move.
    _ = loaded.swap_remove(freed)
  }

  loaded
}

// Returns a yarn that the first row doesn't have. That of the first swap is best, as it saves one.
fn spare_yarn(program: Program) -> YarnId? {
  first = program.rows[0].loaded
  for row in program.rows {
    for yarn in row.loaded {
      if not first.has(yarn) { return yarn }
    }
  }

  for id in 0..program.setup.stock.size {
    if not first.has(YarnId(id)) { return YarnId(id) }
  }

  none
}

// Gives each stitch the carrier that now has the yarn that's wanted for its old one.
fn moved_stitches(stitches: [u8], wanted: [YarnId], loaded: [YarnId]) -> List<u8> {
  carriers = wanted.map(yarn => u8(loaded.find(yarn) else panic("each wanted yarn is loaded")))
  stitches.map(carrier => carriers[carrier])
}
