import ./program { Row, Setup, StitchShape }
import ./samples { small_program }

test "reading back refuses bytes that hold any other program" {
  planned = small_program()
  packed = packing.encode(planned)
  expect read_back(packed, planned) == planned
  expect read_back(packed[..packed.size - 1], planned) is none

  (setup, rows) = (planned.setup, planned.rows)
  (other_setup, other_rows) = each(
    (Setup { ..setup, stitch: StitchShape { width: 3, height: 4 } }, rows),
    (Setup { ..setup, stock: setup.stock.reversed() }, rows),
    (setup, copy rows[..2]),
    (setup, rows + rows[2..]),
    (setup, [Row { ..rows[0], stitches: [1, 1, 0] }] + rows[1..]),
    (setup, rows[..2] + [Row { ..rows[2], stitches: [0, 0, 0] }]),
    (setup, rows[..2] + [Row { ..rows[2], loaded: [1, 3] }]),
  )

  other = Program.of(other_setup, other_rows) else panic("the other program is valid too")
  expect read_back(packing.encode(other), planned) is none
}
