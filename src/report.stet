// What the command prints about a program.

import ./program { Program }

// Lists the program's size and counts, and the stitches in each yarn that it uses.
pub fn summary(program: Program) -> Text {
  setup = program.setup
  var text = line("width", setup.width)
    + line("rows", program.rows.size)
    + line("carriers", setup.carriers)
    + line("swaps", program.swap_count())
    + line("stitches", program.stitch_count())

  for id, count in program.stitches_by_yarn() {
    yarn = setup.stock[id]
    if count > 0 {
      text.add("{"{count}".pad_start(line_width)}  {yarn.color.hex()} {yarn.name}\n")
    }
  }

  text
}

// Lists each yarn that the operator loads, in order. Rows and carriers are numbered from 1.
pub fn loading_sheet(program: Program) -> Text {
  stock = program.setup.stock
  var text = ""
  for carrier, yarn in program.rows[0].loaded {
    text.add("thread carrier {carrier + 1}: {stock[yarn].name}\n")
  }

  for at in 1..program.rows.size {
    for carrier, yarn in program.rows[at].loaded {
      before = program.rows[at - 1].loaded[carrier]
      if yarn == before { continue }
      text.add("row {at + 1}, carrier {carrier + 1}: {stock[before].name} -> {stock[yarn].name}\n")
    }
  }

  text
}

const line_width = 20

pub fn line(label: Str, number: Int) -> Text {
  "{label} {"{number}".pad_start(line_width - label.size - 1)}\n"
}
