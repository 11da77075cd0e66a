import random
import ./machine { CarrierCount }
import ./samples { four_yarns, random_program, square }

// Makes a program from a word for each row, whose letters name the yarns on its carriers. Each row
// has one stitch by each carrier.
fn program_of(text: Str) -> Program {
  rows = text.words().map(word => {
    Row { loaded: word.bytes.map(yarn_named), stitches: List.filled_by(word.size, at => u8(at)) }
  })

  carriers = rows[0].loaded.size
  setup = Setup { width: carriers, stitch: square, carriers, stock: four_yarns() }
  Program.of(setup, rows) else panic("the sample is valid")
}

fn yarn_named(letter: u8) -> YarnId { YarnId("KWRB".find(letter) else never) }

// Checks the rules, and returns what's on the carriers, in the same notation.
fn carriers_after(text: Str, from: u8, to: u8) -> Text {
  before = program_of(text)
  change = Change { from: yarn_named(from), to: yarn_named(to) }
  after = recolor(before, change)
  check_rules(before, after, change)
  after.rows.map(row => row.loaded.map(yarn => after.setup.stock[yarn].name).join("")).join(" ")
}

test carriers_after {
  "KW RW KW", 'K', 'B'  => "BW RW BW"
  "KW RW", 'B', 'K'     => "KW RW"     // The old yarn is never loaded.
  "KW RW RB", 'K', 'B'  => "BW RW RB"  // The two never meet.
  "KW RW KW", 'K', 'R'  => "RW RW RW"  // One replaced the other.
  "KW BR BK", 'K', 'R'  => "RW RB RB"  // The new yarn would have moved.
  "KW KR KB", 'K', 'R'  => "RW RW RB"  // The two meet, so W stays on.
  "KW KR KW", 'K', 'R'  => "RW RW RW"
  "KW RB", 'R', 'B'     => "KW BW"  // They arrive together.
  "KW KR", 'K', 'W'     => "WR WR"  // They start together, and K may be kept.
  "KW RW", 'K', 'W'     => "RW RW"  // W may be kept.
  "KWR KWR", 'K', 'W'   => "RW RW"  // No swap has a yarn to spare.
  "KWRB KWRB", 'K', 'W' => "BWR BWR"
  "KWRB KWRB", 'B', 'K' => "KWR KWR"
}

fn check_rules(before: Program, after: Program, change: Change) {
  expect after.setup == Setup { ..before.setup, carriers: after.setup.carriers }
  first = before.rows[0].loaded
  is_dropped = before.swap_count() == 0 and first.has(change.from) and first.has(change.to)
  expect after.setup.carriers == before.setup.carriers - Int(is_dropped)
  expect after.rows.size == before.rows.size
  expect after.swap_count() <= before.swap_count() and after.yarn_count() <= before.yarn_count()
  for at, row in after.rows {
    was = before.rows[at]
    for column, yarn in was.yarns() {
      expect row.yarns()[column] == if yarn == change.from { change.to } else { yarn }
    }

    expect not row.loaded.has(change.from)
    for yarn in row.loaded {
      expect yarn == change.to or before.rows.any(any_row => any_row.loaded.has(yarn))
    }

    for yarn in was.loaded {
      expect row.loaded.has(if yarn == change.from { change.to } else { yarn })
    }
  }

  // Yarns that may have been kept stay where they were.
  for carrier, yarn in before.rows[0].loaded[..after.setup.carriers] {
    if yarn != change.from and before.rows.all(row => row.loaded[carrier] == yarn) {
      expect after.rows.all(row => row.loaded[carrier] == yarn)
    }
  }

  // If it's enough to put one yarn in the other's place, nothing else changes.
  plain = before.rows.map(row => {
    Row {
      ..row,
      loaded: row.loaded.map(yarn => if yarn == change.from { change.to } else { yarn }),
    }
  })

  if Program.of(before.setup, plain) is some(expected) { expect after == expected }
}

test "any yarn can be changed to any other" (seed: u64, carriers: CarrierCount) {
  var rng = random.new(seed)

  // These have anything from no swaps to several in a row.
  (height, spares, rarity) = (1 + rng.below(8), rng.below(4), 1 + rng.below(12))
  before = random_program(seed, 5, height, carriers, spares, rarity)
  for from in 0..before.setup.stock.size {
    for to in 0..before.setup.stock.size {
      if from == to { continue }
      change = Change { from: YarnId(from), to: YarnId(to) }
      check_rules(before, recolor(before, change), change)
    }
  }
}
