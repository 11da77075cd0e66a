// Slow, plain versions of the tuned code, for the tests to compare it with. They share none of its
// loops, and have to give exactly the same answers, even in a tie.

import ./chart { Shades }
import ./color { Light, Rgb, Shade }
import ./machine { CarrierCount, YarnId }
import ./picture { Picture }
import ./sampling { across, rise }

pub fn shades_of(row: Shades) -> List<Shade> { List.filled_by(row.size(), i => row.at(i)) }

// Returns the rows of stitches, from the bottom up.
pub fn chart(picture: Picture, width: Size, height: Size) -> List<List<Shade>> {
  List.filled_by(height, row => {
    var columns = List.filled(picture.width, Light {})
    for_each_covered(height - 1 - row, height, picture.height, (y, share) => {
      for x, edit column in columns { column.add(Rgb.at(picture.line(y), x).light(), share) }
    })

    List.filled_by(width, column => {
      var light = Light {}
      for_each_covered(column, width, picture.width, (x, share) => light.add(columns[x], share))
      light.shade()
    })
  })
}

// Divides a line of pixels into equal cells. Visits each pixel that one cell touches, with the
// share of that cell that it fills.
fn for_each_covered(cell: Int, cells: Int, pixels: Int, visit: fn(Int, F64)) {
  start = cell * pixels
  end = start + pixels
  for pixel in start / cells..end.ceil_div(cells) {
    overlap = min(end, (pixel + 1) * cells) - max(start, pixel * cells)
    visit(pixel, F64(overlap) / F64(pixels))
  }
}

pub fn error(first: Shade, second: Shade) -> Int {
  (Int(first.lightness) - second.lightness).pow(2)
    + (Int(first.redness) - second.redness).pow(2)
    + (Int(first.yellowness) - second.yellowness).pow(2)
}

// Returns each stitch's error with the nearest of the yarns.
fn fit(stitches: [Shade], palette: [Shade], yarns: [YarnId]) -> List<Int> {
  stitches.map(stitch => yarns.map(yarn => error(stitch, palette[yarn])).min() else 65_535)
}

pub fn total_error(stitches: [Shade], palette: [Shade], yarns: [YarnId]) -> Int {
  fit(stitches, palette, yarns).sum()
}

pub fn good_set(
  stitches: [Shade],
  palette: [Shade],
  carriers: CarrierCount,
  kept: [YarnId],
) -> List<YarnId> {
  var yarns = copy kept
  while yarns.size < carriers { yarns.push(best_addition(stitches, palette, yarns).1) }

  var least = total_error(stitches, palette, yarns), settled = 1
  while kept.size + settled < carriers {
    oldest = yarns.remove(kept.size)
    (total, best) = best_addition(stitches, palette, yarns)
    if total < least {
      yarns.push(best)
      (least, settled) = (total, 1)
    } else {
      yarns.push(oldest)
      settled += 1
    }
  }

  yarns.sorted()
}

// Returns the least error that one more yarn can give, and the first yarn that gives it.
fn best_addition(stitches: [Shade], palette: [Shade], yarns: [YarnId]) -> (Int, YarnId) {
  errors = fit(stitches, palette, yarns)
  var additions = List<(Int, YarnId)>()
  for yarn, shade in palette {
    var total = 0
    for i, stitch in stitches { total += min(errors[i], error(stitch, shade)) }
    if not yarns.has(YarnId(yarn)) { additions.push((total, YarnId(yarn))) }
  }

  additions.min() else panic("the stock has a yarn for every carrier")
}

type Yarns = List<YarnId>

// Returns the yarns for each row, and what that sequence costs.
pub fn choose_sets(
  rows: [List<Shade>],
  palette: [Shade],
  carriers: CarrierCount,
  kept: [YarnId],
  swap_cost: Int,
) -> (List<Yarns>, Int) {
  // Each row's candidates, with their errors, in the order that they were offered.
  var offered = List.filled(rows.size, Map<Yarns, Int>())
  for (start, end) in bands_over(rows.size) {
    var set = good_set(sample(rows[start..end]), palette, carriers, kept)
    if end - start == rows.size { set = revised(set, kept, rows, palette) }
    for row in start..end { offer(edit offered[row], set, rows[row], palette) }
  }

  var best = cheapest(offered, swap_cost)
  for _ in 0..8 {
    (sets, cost_before) = copy best
    departed = departures(sets)
    arriving = departures(sets.reversed()).reversed()
    for row, set in sets {
      for yarn in departed[row] + arriving[row] {
        for replaced in set.filter(it => not kept.has(it)) {
          variation = set.map(held => if held == replaced { yarn } else { held }).sorted()
          offer(edit offered[row], variation, rows[row], palette)
        }
      }
    }

    best = cheapest(offered, swap_cost)
    if best.1 == cost_before { break }
  }

  best
}

// This is only for pictures whose stitches would fit in one row.
fn revised(set: Yarns, kept: [YarnId], rows: [List<Shade>], palette: [Shade]) -> Yarns {
  stitches = rows.reversed().flatten()
  shades = Set.of(stitches).keys()
  if rows.size == 1 or kept.size == set.size { return set }
  if shades.size > 16 { return with_spares_in_use(set, kept, rows, palette) }
  starts = [copy kept] + shades.map(shade => good_set([shade], palette, kept.size + 1, kept))
  sets = starts.map(held => good_set(stitches, palette, set.size, held))
  sets.min_by(yarns => total_error(stitches, palette, yarns)) else never
}

fn with_spares_in_use(set: Yarns, kept: [YarnId], rows: [List<Shade>], palette: [Shade]) -> Yarns {
  var yarns = needed(set, kept, sample(rows), palette)
  if yarns == set { return set }
  wanted = rows.map(row => needed(good_set(row, palette, set.size, kept), kept, row, palette))
  while yarns.size < set.size {
    var gains = List.filled(palette.size, 0)
    for at, row in rows {
      for yarn in wanted[at].filter(it => not yarns.has(it)) {
        gains[yarn] += total_error(row, palette, yarns) - total_error(row, palette, yarns + [yarn])
      }
    }

    best = gains.find_max_by(gain => gain) else never
    spare = set.first_where(yarn => not yarns.has(yarn)) else panic("a carrier is still free")
    yarns.push(if gains[best] > 0 { YarnId(best) } else { spare })
  }

  yarns.sorted()
}

fn needed(set: Yarns, kept: [YarnId], stitches: [Shade], palette: [Shade]) -> Yarns {
  least = total_error(stitches, palette, set)
  var yarns = copy set
  for yarn in reverse set {
    others = yarns.filter(it => it != yarn or kept.has(it))
    if total_error(stitches, palette, others) == least { yarns = others }
  }

  yarns
}

fn offer(edit offered: Map<Yarns, Int>, set: Yarns, stitches: [Shade], palette: [Shade]) {
  if not offered.has(set) { offered[set] = total_error(stitches, palette, set) }
}

fn bands_over(rows: Size) -> List<(Int, Int)> {
  var bands = List<(Int, Int)>(), height = 1
  while height < rows {
    for start in 0..rows - height / 2 by height.ceil_div(2) {
      bands.push((start, min(start + height, rows)))
    }

    height *= 2
  }

  bands + [(0, rows)]
}

pub fn sample(rows: [List<Shade>]) -> List<Shade> {
  width = rows[0].size
  if rows.size == 1 or rows.size * width <= 512 { return rows.flatten() }
  List.filled_by(512, i => {
    up = i * 65_536 + rise[i]
    rows[up * rows.size / (512 * 65_536)][Int(across[i]) * width / 65_536]
  })
}

fn departures(sets: [Yarns]) -> List<Yarns> {
  var departed = List.filled(sets.size, List<YarnId>())
  for row in 1..sets.size {
    departed[row] = (sets[row - 1] + departed[row - 1]).filter(yarn => not sets[row].has(yarn))
    departed[row].truncate(3)
  }

  departed
}

data Route { yarns: Yarns, cost: Int, previous: Int }

// Keeps a route to every candidate. A tie goes to the cheapest earlier route, and then the first.
fn cheapest(rows: [Map<Yarns, Int>], swap_cost: Int) -> (List<Yarns>, Int) {
  var routes = List<List<Route>>()
  routes.push(rows[0].map((yarns, cost) => Route { yarns, cost, previous: 0 }))
  for row in 1..rows.size {
    earlier = routes[row - 1]
    leader = earlier.find_min_by(route => route.cost) else never
    next = rows[row].map((yarns, own) => {
      costs = earlier.map(
        route => route.cost + swap_cost * yarns.count(yarn => not route.yarns.has(yarn))
      )
      least = costs.min() else never
      previous = if costs[leader] == least { leader } else { costs.find(least) else never }
      Route { yarns, cost: least + own, previous }
    })

    routes.push(next)
  }

  var pick = routes[rows.size - 1].find_min_by(route => route.cost) else never, sets = List<Yarns>()
  cost = routes[rows.size - 1][pick].cost
  for row in reverse routes {
    sets.push(row[pick].yarns)
    pick = row[pick].previous
  }

  (sets.reversed(), cost)
}
