// Stripes and checks in the example's yarns. A sample can fall into step with such a pattern, and
// then see only a part of it.

import ./chart { Chart }
import ./color { Shade }
import ./limits { Limits }
import ./machine { CarrierCount, Extent }
import ./planner { Plan }
import ./samples { row_of, square }
import ./schedule { SwapCost }
import ./stock { Stock }
import ./survey { Survey }

const example_yarns: [u8] = embed "../example/yarns.txt"

const darks: List<Text> = ["Navy", "Cobalt", "Petrol", "Aubergine"]
const pales: List<Text> = ["Snow", "Butter", "Blush"]

fn example_stock() -> Stock {
  stock.parse(example_yarns.utf8_lossy()) catch _ { panic("the example's stock is valid") }
}

fn shades_named(names: [Text]) -> List<Shade> {
  yarns = example_stock()
  names.map(name => (yarns.first_where(yarn => yarn.name == name) else never).color.shade())
}

// Repeats a tile, which has a word for each row from the bottom up, with `d` for a dark stitch and
// `p` for a pale one. Each of the two goes through its colors on the way up the picture.
fn tiled(tile: Str, width: Extent, height: Extent, pale_names: [Text] = pales) -> Chart {
  (dark, pale, words) = (shades_named(darks), shades_named(pale_names), tile.words().list())
  rows = List.filled_by(height, y => {
    word = words[y % words.size]
    (low, high) = (dark[y * dark.size / height], pale[y * pale.size / height])
    row_of(List.filled_by(width, x => if word[x % word.size] == 'p' { high } else { low }))
  })

  Chart { width, stitch: square, rows }
}

fn planned(chart: Chart, carriers: CarrierCount, swap_cost: SwapCost, limits: Limits) -> Plan {
  yarns = example_stock()
  planner.plan(Survey.of(chart, yarns, carriers, []), yarns, swap_cost, limits)
}

test "stripes keep their pale stitches" {
  set_time_limit(120s)
  (no_swaps, dear) = (Limits { max_swaps: 0 }, 1_000_000_000)
  (tile, width, height, pale_count, swap_cost, limits, most) = each(
    ("d p", 200, 2048, 3, 10_000, no_swaps, 156_282_800),
    ("d p", 200, 1024, 1, dear, Limits {}, 13_158_400),
    ("dp", 466, 400, 3, 10_000, no_swaps, 71_111_600),
    ("dpp", 699, 300, 3, 10_000, no_swaps, 68_851_500),
  )

  plan = planned(tiled(tile, width, height, pales[..pale_count]), 4, swap_cost, limits)
  expect plan.cost <= most and plan.program.swap_count() == 0
  threaded = plan.program.rows[0].loaded.map(yarn => plan.program.setup.stock[yarn].color.shade())
  expect threaded.any(shade => shade.lightness > 100)
}
