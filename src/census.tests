import random
import ./samples { chart_of, four_shades, random_palette, row_of }

// Returns each shade and its count.
fn counted(rows: [Shades]) -> List<(Shade, Int)>? {
  tally = try of(rows)
  List.filled_by(tally.shades.size, at => (tally.shades.at(at), Int(tally.counts[0][at])))
}

test "every stitch is counted, unless there are too many shades" (seed: u64) {
  var rng = random.new(seed)
  shades = random_palette(edit rng, 1 + rng.below(20), 135)
  (width, height) = (1 + rng.below([3, 100][rng.below(2)]), 1 + rng.below(40))
  rows = List.filled_by(height, _ => List.filled_by(width, _ => shades[rng.below(shades.size)]))
  stitches = rows.flatten()
  expected = Set.of(stitches).map(shade => (shade, Int(stitches.count(it => it == shade))))
  expect counted(rows.map(row => row_of(row)))
    == if expected.size <= 16 { some(expected) } else { none }
}

test "a large picture is counted in proportion, and keeps its rarest shade" {
  [black, white, red, _] = four_shades() else never
  rows = chart_of("{"K".repeat(65_535)} {"W".repeat(65_534)}R {"W".repeat(65_535)}").rows

  // Each stitch of the answer stands for 301.
  expect counted(List.filled(100, rows[0]) + [rows[1]] + List.filled(199, rows[2]))
    == [(black, 21_773), (white, 43_545), (red, 1)]
}
