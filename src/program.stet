// A stitch program: what the machine has loaded for each row, and which carrier knits each stitch.

import ./carriers { carrier_swaps, count_carrier_swaps, has_no_repeats, keeps_carriers }
import ./machine { CarrierCount, Extent, YarnId, max_carriers, max_count }
import ./stock { Stock }

pub type Proportion = u8 where it > 0

// The proportions of one stitch. Most are wider than they are tall.
pub data StitchShape { width: Proportion, height: Proportion }

pub StitchShape is Shown {
  fn text(self) -> Text { "{@width}:{@height}" }
}

pub StitchShape is FromText {
  misfit = "must be two numbers from 1 to 255, as in 4:3"

  fn read(text: Str) -> StitchShape? {
    (width, some(height)) = text.cut(':') else return none
    StitchShape {
      width: try Proportion.of(try width.to_int()),
      height: try Proportion.of(try height.to_int()),
    }
  }
}

// What stays the same for a whole program.
pub data Setup { width: Extent, stitch: StitchShape, carriers: CarrierCount, stock: Stock }

// `loaded` has each carrier's yarn, and `stitches` has each stitch's carrier, from left to right.
pub data Row { loaded: List<YarnId>, stitches: List<u8> }

// The rows are in the order that they're knitted, from the bottom of the picture to its top.
pub type Program { pub readonly setup: Setup, pub readonly rows: List<Row> }
  claim 1 <= @rows.size <= max_count
  claim every row in @rows { row.fits(@setup) }
  claim every at in 1..@rows.size { keeps_carriers(@rows[at - 1].loaded, @rows[at].loaded) }

// Returns none if the machine couldn't knit these rows.
pub fn Program.of(take setup: Setup, take rows: List<Row>) -> Program? {
  claim if result is some(program) { program.setup == old setup and program.rows == old rows }

  // Nothing that the machine could knit is refused.
  claim every valid: Program {
    if valid.setup == old setup and valid.rows == old rows { result is not none }
  }

  // The same, for a caller that has only the rows.
  claim if 1 <= old rows.size <= max_count
      and (every row in old rows { row.fits(old setup) })
      and (every at in 1..old rows.size {
        keeps_carriers(old rows[at - 1].loaded, old rows[at].loaded)
      }) {
    result is not none
  }

  if not (1 <= rows.size <= max_count) or not rows.all(row => row.fits(setup)) { return none }
  for at in 1..rows.size {
    if not keeps_carriers(rows[at - 1].loaded, rows[at].loaded) { return none }
  }

  Program { setup, rows }
}

// Whether each carrier has its own yarn from the stock, and each stitch has one of the carriers.
pub fn Row.fits(self, setup: Setup) -> Bool {
  @loaded.size == setup.carriers
    and has_no_repeats(@loaded)
    and @loaded.all(yarn => yarn < setup.stock.size)
    and @stitches.size == setup.width
    and are_below(@stitches, setup.carriers)
}

pub simd fn are_below(stitches: [u8], limit: CarrierCount) -> Bool {
  claim result == stitches.all(carrier => carrier < limit)

  var highest: u8 = 0
  for carrier in stitches { highest = max(highest, carrier) }
  highest < limit
}

// Returns the yarn of each stitch.
pub fn Row.yarns(self) -> List<YarnId> { @stitches.map(carrier => @loaded[carrier]) }

pub proof fn stitches_use_loaded_yarns(program: Program, row: Row) {
  require program.rows.has(row)
  claim every carrier in row.stitches {
    carrier < row.loaded.size and row.loaded[carrier] < program.setup.stock.size
  }
}

// Any list of different yarns that are all seen in one row is no longer than the carriers.
pub proof fn rows_keep_the_yarn_budget(program: Program, row: Row, seen: [YarnId]) {
  require program.rows.has(row), has_no_repeats(seen)
  require every yarn in seen { row.yarns().has(yarn) }
  claim seen.size <= program.setup.carriers

  pigeonhole(seen, yarn => yarn, row.loaded)
}

pub fn Program.stitch_count(self) -> Int {
  claim result == @rows.sum(row => row.stitches.size)

  @rows.size * @setup.width
}

// A program's swaps. Threading the machine for the first row isn't counted.
pub spec fn total_carrier_swaps(rows: [Row]) -> Int {
  range_list(1, rows.size).sum(at => carrier_swaps(rows[at - 1].loaded, rows[at].loaded))
}

pub fn Program.swap_count(self) -> Int {
  claim result == total_carrier_swaps(@rows)

  var swaps = 0
  for at in 1..@rows.size {
    swaps += count_carrier_swaps(@rows[at - 1].loaded, @rows[at].loaded)
  }

  swaps
}

// Counts the different yarns that are ever on a carrier, knitted or idle.
pub fn Program.yarn_count(self) -> Int {
  claim result == yarns_loaded_in(@rows, @setup.stock.size)

  var is_loaded = List.filled(@setup.stock.size, false)
  for at, row in @rows {
    for carrier, held in row.loaded {
      invariant every yarn, found in is_loaded {
        found == (is_loaded_in(@rows[..at], yarn) or row.loaded[..carrier].any(it => it == yarn))
      }

      is_loaded[held] = true
    }
  }

  var count = 0
  for found in is_loaded { count += Int(found) }

  count
}

pub spec fn yarns_loaded_in(rows: [Row], stock_size: Int) -> Int {
  range_list(0, stock_size).count(yarn => is_loaded_in(rows, yarn))
}

pub spec fn is_loaded_in(rows: [Row], yarn: Int) -> Bool {
  rows.any(row => row.loaded.any(it => it == yarn))
}

// Returns a count for each yarn in the stock.
pub fn Program.stitches_by_yarn(self) -> List<Int> {
  claim result.size == @setup.stock.size
  claim result.sum() == @rows.sum(row => row.stitches.size)
  claim every yarn in 0..result.size {
    result[yarn] == @rows.sum(row => stitches_in(yarn, row.loaded, row.stitches))
  }

  var counts = List.filled(@setup.stock.size, 0)
  for row in @rows { row.add_counts(edit counts) }

  counts
}

fn Row.add_counts(self, edit counts: [Int]) {
  require @loaded.size <= max_carriers
  proved require every yarn in @loaded { yarn < counts.size }
  proved require every carrier in @stitches { carrier < @loaded.size }
  claim counts.sum() == (old counts).sum() + @stitches.size
  claim every yarn in 0..counts.size {
    counts[yarn] == (old counts)[yarn] + stitches_in(yarn, @loaded, @stitches)
  }

  for carrier, held in @loaded {
    invariant counts.sum() == (old counts).sum() + @stitches.count(it => it < carrier)

    counts[held] += stitches_by(u8(carrier), @stitches)
  }
}

// Counting in a byte, a piece at a time, lets a vector hold the most counts.
simd fn stitches_by(carrier: u8, stitches: [u8]) -> Size {
  claim result == stitches.count(it => it == carrier)

  var count: Size = 0, at: Size = 0
  while at < stitches.size {
    end = min(at + 128, stitches.size)
    var found: u8 = 0
    for i in at..end {
      invariant found <= i - at and count + found == stitches[..i].count(it => it == carrier)

      found +%= u8(Int(stitches[i] == carrier))
    }

    (count, at) = (count + found, end)
  }

  count
}

pub spec fn stitches_in(yarn: Int, loaded: [YarnId], stitches: [u8]) -> Int {
  stitches.count(carrier => carrier < loaded.size and loaded[carrier] == yarn)
}
