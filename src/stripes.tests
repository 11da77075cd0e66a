// Stripes and checks in the example's yarns. A sample can fall into step with such a pattern, and
// then see only a part of it.

import random
import ./chart { Chart }
import ./color { Shade }
import ./limits { Limits }
import ./machine { CarrierCount, Extent }
import ./plain
import ./samples { planned, row_of }
import ./stock { Stock }

const example_yarns: [u8] = embed "../example/yarns.txt"

const darks: List<Text> = ["Navy", "Cobalt", "Petrol", "Aubergine"]
const pales: List<Text> = ["Snow", "Butter", "Blush"]

fn example_stock() -> Stock {
  stock.parse(example_yarns.utf8_lossy()) catch _ { panic("the example's stock is valid") }
}

fn shades_named(names: [Text]) -> List<Shade> {
  yarns = example_stock()
  names.map(name => (yarns.first_where(yarn => yarn.name == name) else never).color.shade())
}

// Repeats a tile, which has a word for each row from the bottom up, with `d` for a dark stitch and
// `p` for a pale one. Each of the two goes through its colors on the way up the picture.
fn tiled(tile: Str, width: Extent, height: Extent, pale_names: [Text] = pales) -> Chart {
  (dark, pale, words) = (shades_named(darks), shades_named(pale_names), tile.words().list())
  rows = List.filled_by(height, y => {
    word = words[y % words.size]
    (low, high) = (dark[y * dark.size / height], pale[y * pale.size / height])
    row_of(List.filled_by(width, x => if word[x % word.size] == 'p' { high } else { low }))
  })

  Chart { width, rows }
}

test "stripes keep their pale stitches" {
  set_time_limit(120s)
  (no_swaps, dear) = (Limits { max_swaps: 0 }, 1_000_000_000)
  (tile, width, height, pale_count, swap_cost, limits, most) = each(
    ("d p", 200, 2048, 3, 10_000, no_swaps, 156_282_800),
    ("d p", 200, 1024, 1, dear, Limits {}, 13_158_400),
    ("dp", 466, 400, 3, 10_000, no_swaps, 71_111_600),
    ("dpp", 699, 300, 3, 10_000, no_swaps, 68_851_500),
  )

  chart = tiled(tile, width, height, pales[..pale_count])
  expect most == 2 * least_error_without_swaps(chart, 4)

  plan = planned(chart, example_stock(), 4, swap_cost, limits)
  expect plan.cost <= most and plan.program.swap_count() == 0
  threaded = plan.program.rows[0].loaded.map(yarn => plan.program.setup.stock[yarn].color.shade())
  expect threaded.any(shade => shade.lightness > 100)
}

// Returns the least error that so many yarns can give, for a chart of a few shades. Each yarn knits
// one group of the shades, so this tries every way to divide them. A group has a bit for each.
fn least_error_without_swaps(chart: Chart, carriers: CarrierCount) -> Int {
  shades = shades_named(darks + pales)
  stitches = chart.rows.flat_map(row => plain.shades_of(row))
  counts = shades.map(shade => stitches.count(it => it == shade))
  errors = example_stock().map(yarn => {
    List.filled_by(shades.size, at => counts[at] * plain.error(shades[at], yarn.color.shade()))
  })

  with_one = List.filled_by(1 << shades.size, group => {
    members = List.filled_by(shades.size, at => at).filter(at => ((group >> at) & 1) == 1)
    errors.map(own => members.sum(at => own[at])).min() else never
  })

  var least = copy with_one
  for _ in 1..carriers {
    for group in reverse 0..least.size {
      for some_of in 1..=group {
        if (some_of & group) != some_of { continue }
        least[group] = min(least[group], least[group - some_of] + with_one[some_of])
      }
    }
  }

  least[least.size - 1]
}

// Has a 1 for each row or column of a stripe. Most are thin, since those are the easiest to miss.
fn random_repeat(edit rng: random.Rng) -> List<Int> {
  var repeat = List.filled(2 + rng.below(7), 0)
  for _ in 0..[1, 1, repeat.size][rng.below(3)] { repeat[rng.below(repeat.size)] = 1 }
  repeat
}

// Makes stripes across, upright stripes, checks or dots, which repeat within eight stitches.
fn random_tile(edit rng: random.Rng) -> Text {
  (rows, columns) = (random_repeat(edit rng), random_repeat(edit rng))
  (kind, letters) = (rng.below(4), [["d", "p"], ["p", "d"]][rng.below(2)])
  rows.map(y => columns.map(x => letters[[y, x, y ^ x, y & x][kind]]).join("")).join(" ")
}

fn expect_within_twice_the_best(chart: Chart, carriers: CarrierCount) {
  most = 2 * least_error_without_swaps(chart, carriers)
  expect planned(chart, example_stock(), carriers, 1_000_000_000).cost <= most
  expect planned(chart, example_stock(), carriers, 10_000, Limits { max_swaps: 0 }).cost <= most
  expect planned(chart, example_stock(), carriers, 10_000, Limits { max_yarns: carriers }).cost
    <= most
}

test "a small repeat costs at most twice the best program without swaps" (
  seed: u64,
  carriers: CarrierCount,
) {
  set_time_limit(120s)
  var rng = random.new(seed)
  (width, height) = [(12, 24), (120, 120), (2000, 12), (12, 1100)][rng.below(4)]
  chart = tiled(random_tile(edit rng), 1 + rng.below(width), 1 + rng.below(height))
  expect_within_twice_the_best(chart, carriers)
}

test "the colors of sparse dots are weighed rightly" {
  (width, height, carriers) = each((90, 56, 6), (120, 80, 6), (110, 88, 3))
  expect_within_twice_the_best(tiled("dppppppp p p p p p p p", width, height), carriers)
}

// No one replacement improves on Petrol, Silver and Butter here, though more would halve the cost.
test "a search doesn't settle for a yarn between two of the colors" {
  expect_within_twice_the_best(tiled("p p p p p d p p", 50, 10), 3)
}
