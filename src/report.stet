// What the command prints about a program.

import ./program { Program }

// Lists the program's size and counts, and the stitches in each yarn that it uses.
pub fn summary(program: Program) -> Text {
  setup = program.setup
  var text = line("width", setup.width)
    + line("rows", program.rows.size)
    + line("carriers", setup.carriers)
    + line("swaps", program.swap_count())
    + line("stitches", program.stitch_count())

  for id, count in program.stitches_by_yarn() {
    yarn = setup.stock[id]
    if count > 0 {
      text.add("{"{count}".pad_start(line_width)}  {yarn.color.hex()} {yarn.name}\n")
    }
  }

  text
}

const line_width = 20

pub fn line(label: Str, number: Int) -> Text {
  "{label} {"{number}".pad_start(line_width - label.size - 1)}\n"
}
