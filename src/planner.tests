import random
import ./chart { Chart }
import ./color { Shade, error_between }
import ./job { palette_of }
import ./limits { Limits, SwapLimit }
import ./machine { CarrierCount, YarnId, set_of }
import ./offers { scored }
import ./plain
import ./samples {
  chart_of, cheapest_of, four_shades, four_yarns, planned, random_color, random_kept,
  random_picture, random_stock, row_of,
}
import ./schedule { SwapCost }
import ./strip { Strip }

// Returns what's knitted, in the notation of `chart_of`, and the number of swaps.
fn knitted(chart: Text, carriers: CarrierCount, swap_cost: SwapCost) -> (Text, Int) {
  program = planned(chart_of(chart), four_yarns(), carriers, swap_cost).program
  words = program.rows.map(row => row.yarns().map(yarn => program.setup.stock[yarn].name).join(""))
  (words.join(" "), program.swap_count())
}

// White for red is 7,898 points, so one red stitch is worth two swaps at up to 3,949 each.
test knitted {
  "KWWW KKKR KWWW", 2, 3_948 => ("KWWW KKKR KWWW", 2)
  "KWWW KKKR KWWW", 2, 3_950 => ("KWWW KKKW KWWW", 0)
  "KWWW KKKR KWWW", 3, 1     => ("KWWW KKKR KWWW", 0)
  "KW KK KK KK KW", 2, 1     => ("KW KK KK KK KW", 0)  // An idle yarn stays loaded.
  "KW RB", 2, 1              => ("KW RB", 2)
  "K W R B", 1, 1            => ("K W R B", 3)
  "KWRB", 8, 1               => ("KWRB", 0)  // There are more carriers than yarns.
}

fn random_chart(edit rng: random.Rng) -> Chart {
  width = 1 + rng.below(10)
  rows = List.filled_by(
    1 + rng.below(10),
    _ => row_of(List.filled_by(width, _ => random_color(edit rng).shade())),
  )
  Chart { width, rows }
}

test "a plan keeps the budget, and costs what it says" (
  seed: u64,
  carriers: CarrierCount,
  swap_cost: SwapCost,
) {
  var rng = random.new(seed)
  chart = random_chart(edit rng)
  stock_size = 1 + rng.below(14)
  yarns = random_stock(edit rng, stock_size)
  result = planned(chart, yarns, carriers, swap_cost)

  var cost = 0
  for at, row in result.program.rows {
    expect Set.of(row.yarns()).size <= carriers
    for column, yarn in row.yarns() {
      errors =
        row.loaded.map(held => error_between(chart.rows[at].at(column), yarns[held].color.shade()))
      least = errors.min() else never
      expect errors[row.loaded.find(yarn) else never] == least
      cost += least
    }

    before = result.program.rows[max(at - 1, 0)]
    cost += swap_cost * row.loaded.count(yarn => not before.loaded.has(yarn))
  }

  expect result.cost == cost
}

test "a tie goes to a kept yarn, and then to the first in the stock" (
  seed: u64,
  carriers: CarrierCount,
) {
  var rng = random.new(seed)
  (chart, colors) = (random_chart(edit rng), List.filled_by(4, _ => random_color(edit rng)))
  var stock = random_stock(edit rng, 10)
  for edit yarn in stock { yarn.color = colors[rng.below(colors.size)] }
  kept = random_kept(edit rng, stock.size, carriers)
  for at, row in planned(chart, stock, carriers, 1000, Limits { kept }).program.rows {
    for column, yarn in row.yarns() {
      errors = stock.map(it => plain.error(chart.rows[at].at(column), it.color.shade()))
      expect yarn == row.loaded.min_by(held => (errors[held], not kept.has(held), held))
    }
  }
}

test "the highest price rules out swaps" (seed: u64, carriers: CarrierCount) {
  var rng = random.new(seed)
  chart = random_chart(edit rng)
  expect planned(chart, random_stock(edit rng, 12), carriers, 1_000_000_000_000).program
      .swap_count()
    == 0
}

// Returns the cost of the cheapest sequence when every set of three yarns is a candidate in every
// row.
fn cost_with_all_sets(
  chart: Chart,
  palette: Strip,
  swap_cost: SwapCost,
  max_swaps: SwapLimit? = none,
) -> Int {
  var sets = List<YarnSet>()
  for high in 0..palette.size {
    for middle in 0..high {
      for low in 0..middle { sets.push(set_of([u16(low), u16(middle), u16(high)])) }
    }
  }

  cheapest_of(
    chart.rows.map(row => scored(sets, row, palette)),
    swap_cost,
    max_swaps,
    swap_cost,
  ).cost
}

test "the candidates are nearly as good as all possible sets" {
  swap_cost = each(100, 1000, 5000)
  var rng = random.new(1), total = 0, ideal = 0
  for _ in 0..30 {
    chart = random_chart(edit rng)
    yarns = random_stock(edit rng, 9)
    total += planned(chart, yarns, 3, swap_cost).cost
    ideal += cost_with_all_sets(chart, Strip.of(yarns.map(yarn => yarn.color.shade())), swap_cost)
  }

  expect ideal <= total <= ideal + ideal / 200
}

test "the sets are exactly those of the plain planner" (seed: u64, carriers: CarrierCount) {
  set_time_limit(120s)
  var rng = random.new(seed)
  (width, height) = [(4, 140), (12, 30), (70, 10)][rng.below(3)]
  picture = random_picture(edit rng, 30, 20)
  chart = Chart.of(picture, 1 + rng.below(width), 1 + rng.below(height))
  var stock = random_stock(edit rng, carriers + 5)
  stock[3].color = stock[0].color
  swap_cost = 1 + rng.below([3, 1000, 30_000][rng.below(3)])

  kept = random_kept(edit rng, stock.size, carriers)
  result = planned(chart, stock, carriers, swap_cost, Limits { kept })
  rows = chart.rows.map(row => plain.shades_of(row))
  expect (result.program.rows.map(row => row.loaded.sorted()), result.cost)
    == plain.choose_sets(rows, stock.map(yarn => yarn.color.shade()), carriers, kept, swap_cost)
}

test "a small detail gets a carrier that nothing else needs" {
  background = ("W".repeat(200) + " ").repeat(20)
  chart = background + "W".repeat(100) + "R" + "W".repeat(99) + " " + background
  program = planned(chart_of(chart), four_yarns(), 2, 10_000).program
  expect (program.stitches_by_yarn(), program.swap_count()) == ([0, 8199, 1, 0], 0)
}

// These reds are too many to count, and the sample misses them in most columns.
test "so does a small detail of many shades" {
  (shades, column) = (four_shades(), each(0..4))
  var rows = List.filled(40, List.filled(2000, shades[1]))
  for at in 0..20 {
    rows[at][column] = Shade { ..shades[2], lightness: u8(80 + at) }
  }

  chart = Chart { width: 2000, rows: rows.map(row => row_of(row)) }
  program = planned(chart, four_yarns(), 2, 1_000_000_000).program
  expect program.stitches_by_yarn() == [0, 79_980, 20, 0]
}

// Paints a patch of each shade on the first, from one stitch up to most of the chart.
fn patched_chart(edit rng: random.Rng, shades: [Shade], width: Size, height: Size) -> Chart {
  var rows = List.filled(height, List.filled(width, shades[0]))
  for shade in shades[1..] {
    size = [2, 6, 100][rng.below(3)]
    (left, bottom) = (rng.below(width), rng.below(height))
    right = min(left + 1 + rng.below(size), width)
    for edit row in rows[bottom..min(bottom + 1 + rng.below(size), height)] {
      row[left..right].fill(shade)
    }
  }

  Chart { width, rows: rows.map(row => row_of(row)) }
}

test "artwork in no more stocked colors than carriers is knitted exactly, with no swaps" (
  seed: u64,
  carriers: CarrierCount,
  swap_cost: SwapCost,
) {
  var rng = random.new(seed)
  var stock = random_stock(edit rng, 30)
  stock[rng.below(30)].color = stock[0].color
  kept = random_kept(edit rng, 30, carriers)
  var yarns = kept + List.filled_by(carriers - kept.size, _ => YarnId(rng.below(30)))

  // Leaving some out makes for kept yarns that are idle.
  rng.shuffle(edit yarns)
  yarns.truncate(carriers - rng.below(kept.size.clamp(1, carriers)))
  shades = yarns.map(yarn => stock[yarn].color.shade())
  chart = patched_chart(edit rng, shades, 1 + rng.below(120), 1 + rng.below(60))
  expect planned(chart, stock, carriers, swap_cost, Limits { kept }).cost == 0
}

test "a plan is within its limits, and is the one made without them if that is" (
  seed: u64,
  carriers: CarrierCount,
) {
  var rng = random.new(seed)
  chart = random_chart(edit rng)
  stock = random_stock(edit rng, carriers + 12)
  swap_cost = 1 + rng.below([3, 1000, 30_000][rng.below(3)])
  kept = random_kept(edit rng, stock.size, carriers)
  free = planned(chart, stock, carriers, swap_cost, Limits { kept }).program

  max_swaps = [1000, rng.below(free.swap_count() + 2)][rng.below(2)]
  max_yarns = [65_535, carriers + rng.below(free.yarn_count() - carriers + 2)][rng.below(2)]
  program =
    planned(chart, stock, carriers, swap_cost, Limits { max_swaps, max_yarns, kept }).program
  expect program.swap_count() <= max_swaps
  expect Set.of(program.rows.flat_map(row => row.loaded)).size <= max_yarns
  for row in program.rows { expect row.loaded[..kept.size] == kept }
  if free.swap_count() <= max_swaps and free.yarn_count() <= max_yarns { expect program == free }
}

test "within a limit on swaps, the candidates are nearly as good as all possible sets" {
  max_swaps = each(0, 1, 2, 4)
  var rng = random.new(1), total = 0, ideal = 0
  for _ in 0..30 {
    chart = random_chart(edit rng)
    yarns = random_stock(edit rng, 9)
    total += planned(chart, yarns, 3, 100, Limits { max_swaps }).cost
    ideal += cost_with_all_sets(chart, palette_of(yarns), 100, max_swaps)
  }

  expect ideal <= total <= ideal + ideal / 100
}

test "the chosen yarns are nearly as good as the best four of six" {
  max_swaps = each(1, 1000)
  var rng = random.new(1), total = 0, ideal = 0
  for _ in 0..30 {
    chart = random_chart(edit rng)
    yarns = random_stock(edit rng, 6)
    total += planned(chart, yarns, 3, 100, Limits { max_swaps, max_yarns: 4 }).cost
    var least = Int.max_value()
    for high in 0..6 {
      for low in 0..high {
        four = yarns[..low] + yarns[low + 1..high] + yarns[high + 1..]
        least = min(least, cost_with_all_sets(chart, palette_of(four), 100, max_swaps))
      }
    }

    ideal += least
  }

  expect ideal <= total <= ideal + ideal / 100
}

// Red gains more than blue, but only by being swapped in and out twice.
test "the yarns are chosen with the limit on swaps in mind" {
  chart = chart_of("K K R K K R K K B")
  (max_swaps, expected) = each((4, [0, 2]), (1, [0, 3]))
  program = planned(chart, four_yarns(), 1, 1, Limits { max_swaps, max_yarns: 2 }).program
  expect Set.of(program.rows.map(row => Int(row.loaded[0]))) == Set.of(expected)
}
