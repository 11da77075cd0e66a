// Values that several modules' tests start from, and the helpers that they share.

import random
import ./chart { Chart, Shades }
import ./color { Rgb, Shade }
import ./job { Job }
import ./limits { Limits, SwapLimit }
import ./machine { CarrierCount, Extent, YarnId, YarnSet, set_of }
import ./picture { Picture }
import ./planner { Plan }
import ./program { Program, Row, Setup, StitchShape }
import ./rationing
import ./schedule { Candidate, Schedule, Stage, SwapCost }
import ./stock { Stock, Yarn }
import ./strip { Strip }
import ./survey { Survey }

pub const square = StitchShape { width: 1, height: 1 }

pub fn four_yarns() -> Stock { stock.parse("#000000 K\n#ffffff W\n#ff0000 R\n#0000ff B") }

pub fn four_shades() -> List<Shade> { four_yarns().map(yarn => yarn.color.shade()) }

pub fn row_of(shades: [Shade]) -> Shades { Shades.of(Strip.of(shades)) }

pub fn picture_of(width: Size, pixels: [Rgb]) -> Picture {
  levels = pixels.flat_map(pixel => [pixel.red, pixel.green, pixel.blue])
  Picture { width, height: pixels.size / width, levels }
}

pub fn pixels_of(picture: Picture) -> List<Rgb> {
  List.filled_by(picture.width * picture.height, i => Rgb.at(picture.levels, i))
}

// Makes a chart from a word for each row, such as "KWK KRR", whose letters name the four yarns.
pub fn chart_of(text: Str) -> Chart {
  shades = four_shades()
  rows =
    text.words().map(word => row_of(word.bytes.map(name => shades["KWRB".find(name) else never])))
  Chart { width: rows[0].size(), rows }
}

// Makes a set from each word, in the same notation.
pub fn sets_of(text: Str) -> List<YarnSet> {
  text.words().map(word => set_of(word.bytes.map(name => YarnId("KWRB".find(name) else never))))
}

// Makes a row's candidates, which are yarn 0 alone with the first error, then yarn 1, and so on.
pub fn single_yarns(errors: [u32]) -> List<Candidate> {
  List.filled_by(errors.size, yarn => Candidate { yarns: set_of([u16(yarn)]), error: errors[yarn] })
}

// With no limit, this is just what `schedule.cheapest` gives.
pub fn cheapest_of(
  rows: [List<Candidate>],
  swap_cost: SwapCost,
  limit: SwapLimit? = none,
  guess: SwapCost = 1,
) -> Schedule {
  var stages = rows.map(row => Stage.new(row, swap_cost, none)), price: SwapCost = guess
  rationing.cheapest(edit stages, limit, edit price)
}

pub fn planned(
  chart: Chart,
  stock: Stock,
  carriers: CarrierCount,
  swap_cost: SwapCost,
  limits: Limits = Limits {},
) -> Plan {
  job = Job.new(Setup { width: chart.width, stitch: square, carriers, stock }, swap_cost, limits)
  planner.plan(Survey.of(chart, job), job)
}

// Makes a job of square stitches, whose price and limits don't matter.
pub fn job_for(width: Extent, stock: Stock, carriers: CarrierCount, kept: [YarnId] = []) -> Job {
  Job.new(Setup { width, stitch: square, carriers, stock }, 1, Limits { kept })
}

// Makes a job for code that only reads its palette and its kept yarns, so any shades will do.
pub fn job_with(palette: Strip, kept: [YarnId] = []) -> Job {
  Job { ..job_for(1, four_yarns(), 1), palette, limits: Limits { kept } }
}

// From the bottom up, this knits KWK, then KRR after one swap, and then BBW after two more.
pub fn small_program() -> Program {
  setup = Setup {
    width: 3,
    stitch: StitchShape { width: 4, height: 3 },
    carriers: 2,
    stock: four_yarns(),
  }

  rows = [
    Row { loaded: [0, 1], stitches: [0, 1, 0] },
    Row { loaded: [0, 2], stitches: [0, 1, 1] },
    Row { loaded: [3, 1], stitches: [0, 0, 1] },
  ]

  Program.of(setup, rows) else panic("the sample is valid")
}

pub fn random_color(edit rng: random.Rng) -> Rgb {
  Rgb { red: u8(rng.below(256)), green: u8(rng.below(256)), blue: u8(rng.below(256)) }
}

pub fn random_stock(edit rng: random.Rng, size: Extent) -> Stock {
  List.filled_by(size, number => Yarn { color: random_color(edit rng), name: "Yarn {number}" })
}

// Half of the time, this keeps no yarns.
pub fn random_kept(edit rng: random.Rng, stock_size: Size, carriers: Size) -> List<YarnId> {
  var yarns = List.filled_by(stock_size, yarn => YarnId(yarn))
  rng.shuffle(edit yarns)
  yarns.truncate(rng.below(2) * (1 + rng.below(carriers)))
  yarns
}

// The stock has some spare yarns beyond the carriers. Before each row, one carrier in `rarity` gets
// a spare, for as long as those last.
pub fn random_program(
  seed: u64,
  width: Extent,
  height: Extent,
  carriers: CarrierCount,
  spares: Size = 3,
  rarity: Size = 2,
) -> Program {
  var rng = random.new(seed)
  stock = random_stock(edit rng, carriers + spares)
  var yarns = List.filled_by(stock.size, yarn => YarnId(yarn)), rows = List<Row>()
  rng.shuffle(edit yarns)
  var loaded = copy yarns[..carriers], order = List.filled_by(carriers, carrier => carrier)
  for _ in 0..height {
    var absent = yarns.filter(yarn => not loaded.has(yarn))
    rng.shuffle(edit absent)
    rng.shuffle(edit order)
    for carrier in order {
      if rng.below(rarity) == 0 { loaded[carrier] = absent.pop() else break }
    }

    rows.push(Row { loaded, stitches: List.filled_by(width, _ => u8(rng.below(carriers))) })
  }

  Program.of(Setup { width, stitch: square, carriers, stock }, rows)
    else panic("the sample is valid")
}

// Makes shades that range from flat runs, through grainy gradients, to noise. A small `spread`
// keeps them close together, which makes for ties.
pub fn random_shades(edit rng: random.Rng, count: Size, spread: Int) -> List<Shade> {
  run_length = 1 + rng.below(1 + rng.below(60))
  grain = 1 + rng.below(2) * rng.below(5)
  var middle = [rng.below(spread), rng.below(spread), rng.below(spread)]
  List.filled_by(count, _ => {
    if rng.below(run_length) == 0 {
      step = if grain > 1 { 7 } else { spread }
      for edit level in middle { level = (level + rng.below(step)) % spread }
    }

    Shade {
      lightness: u8(middle[0] + rng.below(grain)),
      redness: u8(middle[1] + rng.below(grain)),
      yellowness: u8(middle[2] + rng.below(grain)),
    }
  })
}

pub fn random_palette(edit rng: random.Rng, count: Size, spread: Int) -> List<Shade> {
  List.filled_by(count, _ => random_shades(edit rng, 1, spread)[0])
}

// Paints a few slanted shapes on a flat color. Some of them have grain.
pub fn random_picture(edit rng: random.Rng, width: Size, height: Size) -> Picture {
  var pixels = List.filled(width * height, random_color(edit rng))
  for _ in 0..rng.below(6) {
    color = random_color(edit rng)
    is_grainy = rng.below(4) == 0
    (left, across, slant) = (rng.below(width), 1 + rng.below(width), rng.below(3))
    top = rng.below(height)
    for y in top..=top + rng.below(height - top) {
      for x in left + slant * y..min(left + slant * y + across, width) {
        pixels[y * width + x] = if is_grainy { random_color(edit rng) } else { color }
      }
    }
  }

  picture_of(width, pixels)
}
