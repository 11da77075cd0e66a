import ./plain
import ./samples { chart_of, random_shades, row_of }

test "a sample sees both colors of fine stripes" {
  chart = chart_of(("KW".repeat(32) + " ").repeat(16))
  expect 240
    <= plain.shades_of(:stitches(sample(chart.rows))).count(shade => shade.lightness == 0)
    <= 272
}

// The two remainders tell a stitch's place in any repeat of up to eight.
fn numbered(at: Size) -> Shade {
  Shade { lightness: u8(at % 56), redness: u8(at % 30), yellowness: 0 }
}

// Whether each place in each repeat has at least a third of its share of a sample.
fn sees_every_repeat(rows: [Shades]) -> Bool {
  shades = plain.shades_of(:stitches(sample(rows)))
  for repeat in 2..=8 {
    var counts = [0; 8]
    for shade in shades {
      counts[(if 56 % repeat == 0 { shade.lightness } else { shade.redness }) % repeat] += 1
    }

    if counts[..repeat].any(count => 3 * repeat * count < shades.size) { return false }
  }

  true
}

test "a sample sees every row of a small repeat, whatever the height" {
  set_time_limit(120s)
  rows = List.filled_by(4200, y => row_of(List.filled(64, numbered(y))))
  for height in 8..=rows.size { expect sees_every_repeat(rows[..height]) }
}

test "a sample sees every column of a small repeat, whatever the width" {
  set_time_limit(120s)
  shades = List.filled_by(2400, x => numbered(x))
  for width in 8..=shades.size {
    expect sees_every_repeat(List.filled(2, row_of(shades[..width])))
  }
}

test "a sample, and its tally, have the plain sample's shades" (seed: u64) {
  var rng = random.new(seed)
  (width, height) = [(700, 4), (90, 40), (6, 700)][rng.below(3)]
  (row_size, spread) = (1 + rng.below(width), [2, 135][rng.below(2)])
  stitches = List.filled_by(2 + rng.below(height), _ => random_shades(edit rng, row_size, spread))
  expected = counts_of(plain.sample(stitches))

  rows = stitches.reversed().map(shades => row_of(shades))
  expect counts_of(plain.shades_of(:stitches(sample(rows)))) == expected
  tally = tally_of_sample(rows) else return
  expect tally.shades.size == expected.size
  for at in 0..expected.size {
    expect expected.get(key_of(tally.shades.at(at))) == Int(tally.counts[at / lanes][at % lanes])
  }
}

fn key_of(shade: Shade) -> (u8, u8, u8) { (shade.lightness, shade.redness, shade.yellowness) }

fn counts_of(shades: [Shade]) -> Map<(u8, u8, u8), Int> {
  var counts = Map<(u8, u8, u8), Int>()
  for shade in shades { counts.increment(key_of(shade)) }
  counts
}
