import random
import ./samples { chart_of, four_shades, random_color }

test "bands double in height, overlap by half, and end with the whole picture" {
  expect bands_over(1) == [Band { start: 0, end: 1 }]
  expect bands_over(5).map(band => "{band.start}-{band.end}").join(" ")
    == "0-1 1-2 2-3 3-4 4-5 0-2 1-3 2-4 3-5 0-4 2-5 0-5"
}

test "a row is offered its own best set, and its neighbors'" {
  proposals = propose(chart_of("KWKW KWKW KWKW KRKR KWKW KWKW KWKW KWKW"), four_shades(), 2)
  expect proposals[3] == [[0, 2], [0, 1]]
}

test "a sample sees both colors of fine stripes" {
  chart = chart_of(("KW".repeat(32) + " ").repeat(16))
  expect 240 <= sample(chart.rows).lightness.count(lightness => lightness == 0) <= 272
}

test "no single replacement improves a good set" (seed: u64, carriers: CarrierCount) {
  var rng = random.new(seed)
  strip = Strip.of(List.filled_by(20, _ => random_color(edit rng).shade()))
  palette = List.filled_by(carriers + rng.below(6), _ => random_color(edit rng).shade())
  chosen = good_set(strip, palette, carriers)
  expect chosen.size == carriers

  error = Fit.of(strip, palette, chosen).error()
  for at in 0..carriers {
    for yarn in 0..palette.size {
      other = chosen[..at] + [YarnId(yarn)] + chosen[at + 1..]
      expect Fit.of(strip, palette, other).error() >= error
    }
  }
}
