// What the command prints about a program.

import ./program { Program, stitches_in, total_carrier_swaps, yarns_loaded_in }
import ./stock { Yarn }

// What follows the summary in a report: a new plan's error and cost, or the yarns to load.
pub type Ending = costs(error: Int, cost: Int) | loading_sheet

pub fn whole(program: Program, ending: Ending) -> Text {
  claim summary_of(program).is_prefix_of(result.bytes)
  claim if ending is :costs(error, cost) {
    result.bytes == summary_of(program) + line_of("error", error) + line_of("cost", cost)
  }

  match ending {
    :costs(error, cost) => summary(program) + line("error", error) + line("cost", cost)
    :loading_sheet => summary(program) + "\n" + loading_sheet(program)
  }
}

// What a summary has to say, with each count taken straight from the rows.
pub spec fn summary_of(program: Program) -> [u8] {
  rows = program.rows
  line_of("width", program.setup.width)
    + line_of("rows", rows.size)
    + line_of("carriers", program.setup.carriers)
    + line_of("swaps", total_carrier_swaps(rows))
    + line_of("yarns", yarns_loaded_in(rows, program.setup.stock.size))
    + line_of("stitches", rows.sum(row => row.stitches.size))
    + yarn_lines_before(program.setup.stock.size, program)
}

spec fn yarn_lines_before(id: Int, program: Program) -> [u8] {
  yarn = program.setup.stock.get(id - 1) else return []
  count = program.rows.sum(row => stitches_in(id - 1, row.loaded, row.stitches))
  yarn_lines_before(id - 1, program) + if count > 0 { yarn_line_of(yarn, count) } else { [] }
}

spec fn yarn_line_of(yarn: Yarn, count: Int) -> [u8] {
  right_aligned(count, line_width) + "  {yarn.color.hex()} {yarn.name}\n".bytes
}

pub spec fn line_of(label: Str, number: Int) -> [u8] {
  label.bytes + [' '] + right_aligned(number, line_width - label.size - 1) + ['\n']
}

spec fn right_aligned(number: Int, width: Int) -> [u8] {
  digits = signed_decimal(number)
  repeated_byte(' ', max(width - digits.size, 0)) + digits
}

// Lists the program's size and counts, and the stitches in each yarn that it uses.
fn summary(program: Program) -> Text {
  claim result.bytes == summary_of(program)

  setup = program.setup
  var text = line("width", setup.width)
    + line("rows", program.rows.size)
    + line("carriers", setup.carriers)
    + line("swaps", program.swap_count())
    + line("yarns", program.yarn_count())
    + line("stitches", program.stitch_count())

  spec totals = text.bytes
  for id, count in program.stitches_by_yarn() {
    invariant text.bytes == totals + yarn_lines_before(id, program)

    if count > 0 { text.add(yarn_line(setup.stock[id], count)) }
  }

  text
}

fn yarn_line(yarn: Yarn, count: Int) -> Text {
  claim result.bytes == yarn_line_of(yarn, count)

  padded(count, line_width) + "  {yarn.color.hex()} {yarn.name}\n"
}

// Lists each yarn that the operator loads, in order. Rows and carriers are numbered from 1.
fn loading_sheet(program: Program) -> Text {
  stock = program.setup.stock
  var text = ""
  for carrier, yarn in program.rows[0].loaded {
    text.add("thread carrier {carrier + 1}: {stock[yarn].name}\n")
  }

  for at in 1..program.rows.size {
    for carrier, yarn in program.rows[at].loaded {
      before = program.rows[at - 1].loaded[carrier]
      if yarn == before { continue }
      text.add("row {at + 1}, carrier {carrier + 1}: {stock[before].name} -> {stock[yarn].name}\n")
    }
  }

  text
}

const line_width = 20

fn line(label: Str, number: Int) -> Text {
  claim result.bytes == line_of(label, number)

  "{label} {padded(number, line_width - label.size - 1)}\n"
}

fn padded(number: Int, width: Int) -> Text {
  claim result.bytes == right_aligned(number, width)

  "{number}".pad_start(width)
}
