import random
import ./samples { random_shades }

test "runs spell out their strip, and no two in a row are alike" (seed: u64, extra: u8) {
  var rng = random.new(seed)
  shades = random_shades(edit rng, 1 + Int(extra), 3)
  expected = shades.chunks_by(shade => shade).map(run => (run[0], run.size))
  runs = Runs.in_strip(Strip.of(shades)) else {
    expect expected.size > shades.size / 3
    return
  }

  expect expected == List.filled_by(
    runs.tally.shades.size,
    run => (runs.tally.shades.at(run), Int(runs.tally.counts[run / lanes][run % lanes])),
  )
  expect List.filled_by(shades.size, column => runs.at(column)) == shades
  expect runs.stitches().blocks == Strip.of(shades).blocks
}
