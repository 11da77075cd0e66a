// Gives each stitch the average light of the part of the picture that it covers.
//
// Most shades are estimated. Any that's in doubt is worked out exactly, and a stitch whose pixels
// repeat its neighbor's isn't worked out at all.

import masks
import parallel
import ./chart { Shades }
import ./color { Light, Rgb }
import ./estimate { Lights, light_of }
import ./machine { Extent }
import ./picture { Side }
import ./runs { Runs, most_runs }
import ./strip { Block, Strip, lanes }

// The bytes of a line that are handled at once.
const tile = 64

// How a picture's pixels map onto the stitches. Here, rows are numbered from the top.
pub type Grid {
  pub readonly picture_width: Side,
  pub readonly picture_height: Side,
  pub readonly width: Extent,
  pub readonly rows: Extent,
  taps: Size,          // The columns of pixels that are added up for each stitch, rounded up.
  firsts: List<u32>,   // Each stitch's first column.
  weights: List<F32>,  // Each stitch's share of each of its taps.
}

pub fn Grid.new(picture_width: Side, picture_height: Side, width: Extent, rows: Extent) -> Grid {
  ranges = List.filled_by(width, stitch => covered(stitch, width, picture_width))
  widest = ranges.map(range => range.end - range.start).max() else never
  taps = widest.round_up(2)
  var weights = List.filled(width * taps, F32(0))
  for stitch, range in ranges {
    for x in range.start..range.end {
      weights[stitch * taps + x - range.start] = F32(share(stitch, width, picture_width, x))
    }
  }

  firsts = ranges.map(range => u32(range.start))
  Grid { picture_width, picture_height, width, rows, taps, firsts, weights }
}

pub data Range { start: Size, end: Size }

// Divides a line of pixels into equal cells, and returns the pixels that one cell touches.
fn covered(cell: Size, cells: Extent, pixels: Side) -> Range {
  Range { start: cell * pixels / cells, end: ((cell + 1) * pixels).ceil_div(cells) }
}

// Returns the share of a cell that a pixel fills.
fn share(cell: Size, cells: Extent, pixels: Side, pixel: Size) -> F64 {
  // In these units a pixel is `cells` long, and a cell is `pixels` long.
  start = cell * pixels
  F64(min(start + pixels, (pixel + 1) * cells) - max(start, pixel * cells)) / F64(pixels)
}

pub fn Grid.lines_under(self, row: Size) -> Range { covered(row, @rows, @picture_height) }

// Returns how many rows lie wholly within the picture's first lines.
pub fn Grid.rows_within(self, lines: Size) -> Size { lines * @rows / @picture_height }

// Returns the rows from `start` to `end`. `line_at` gives a line's red, green and blue bytes.
pub fn Grid.scale(self, start: Size, end: Size, line_at: pure fn(Size) -> [u8]) -> List<Shades> {
  batch = ((end - start) / 8).clamp(2, 16)
  batches = parallel.filled_by((end - start).ceil_div(batch), number => {
    var scaler = Scaler.new(self)
    first = start + number * batch
    List.filled_by(min(batch, end - first), i => scaler.row(first + i, line_at))
  })

  var rows = List<Shades>()
  for scaled in take batches { rows.append(scaled) }
  rows
}

// One of the lines of pixels that a row covers, as red, green and blue bytes.
data Line { levels: [u8], share: F64, weight: F32 }

fn Grid.lines_of(self, row: Size, line_at: fn(Size) -> [u8]) -> List<Line> {
  range = @lines_under(row)
  var lines = List<Line>()
  for y in range.start..range.end {
    exact = share(row, @rows, @picture_height, y)
    lines.push(Line { levels: line_at(y), share: exact, weight: F32(exact) })
  }

  lines
}

// Room to work in, which can be used for one row after another.
type Scaler { grid: read Grid, columns: List<F32>, lights: List<Lights> }

fn Scaler.new(grid: Grid) -> Scaler {
  Scaler {
    grid,
    columns: List.filled(3 * (grid.picture_width + grid.taps) + 1, F32(0)),
    lights: List.filled(grid.width.round_up(lanes), [F32(0); 4]),
  }
}

fn Scaler.row(edit self, row: Size, line_at: fn(Size) -> [u8]) -> Shades {
  grid = @grid
  lines = grid.lines_of(row, line_at)
  if @flat_row(lines) is some(runs) { return :runs(runs) }
  @add_up(lines, [Range { start: 0, end: grid.width }])
  (estimated, doubts) = @estimate(lines.size, grid.width)
  var blocks = estimated
  for at in doubts {
    blocks[at / lanes].set(at % lanes, exact_light(grid, lines, at).shade())
  }

  Shades.of(Strip.padded(grid.width, blocks))
}

// Works out only the first stitch of each run, or returns none if the row isn't flat enough.
fn Scaler.flat_row(edit self, lines: [Line]) -> Runs? {
  changing = try changing_stitches(@grid, lines)
  var columns = List<u16>()
  columns.reserve(most_runs(@grid.width))
  for stitches in changing {
    for column in stitches.start..stitches.end { columns.push(u16(column)) }
  }

  @add_up(lines, changing)
  (estimated, doubts) = @estimate(lines.size, columns.size)
  var blocks = estimated
  for at in doubts {
    // The rest of its run differs by double precision's rounding, which is far within this margin.
    light = exact_light(@grid, lines, columns[at])
    if not light.is_clear_by(F64(estimate.uncertainty(lines.size, @grid.taps))) { return none }
    blocks[at / lanes].set(at % lanes, light.shade())
  }

  Runs.of(@grid.width, blocks, columns)
}

// Returns the stitches that may differ from the ones to their left, or none if there are many.
simd fn changing_stitches(grid: Grid, lines: [Line]) -> List<Range>? {
  size = 3 * grid.picture_width
  if size < tile + 3 { return none }

  var ranges = List<Range>(), count = 1
  ranges.reserve(most_runs(grid.width))
  ranges.push(Range { start: 0, end: 1 })
  for start in 3..size by tile {
    at = min(start, size - tile)
    var differences = [u8(0); tile]
    for line in lines {
      levels = line.levels[at - 3..at + tile]
      for k in 0..tile { differences[k] |= levels[k] ^ levels[k + 3] }
    }

    changed = masks.bitmask_x64(k => differences[k] != 0)
    if changed == 0 { continue }

    // An edge between two pixels changes the stitch that it's in, and the first that's past it.
    first = (at + changed.trailing_zeros()) / 3 * grid.width / grid.picture_width
    last = ((at + 63 - changed.leading_zeros()) / 3 * grid.width).ceil_div(grid.picture_width)
    edit latest = ranges[ranges.size - 1]
    end = max(min(last + 1, grid.width), latest.end)
    count += end - max(first, latest.end)
    if count > most_runs(grid.width) { return none }
    if first <= latest.end { latest.end = end } else { ranges.push(Range { start: first, end }) }
  }

  ranges
}

// Estimates the light of some stitches, one after another in `lights`.
simd fn Scaler.add_up(edit self, lines: [Line], stitches: [Range]) {
  var count: Size = 0
  for range in stitches {
    taps = @grid.taps
    firsts = @grid.firsts[range.start..range.end]
    end = covered(range.end - 1, @grid.width, @grid.picture_width).end
    add_down(lines, 3 * Int(firsts[0]), 3 * end, edit @columns)

    weights = @grid.weights[range.start * taps..range.end * taps]
    edit lights = @lights[count..count + firsts.size]
    match taps {
      2 => add_across(@columns, firsts, weights, 2, edit lights)
      4 => add_across(@columns, firsts, weights, 4, edit lights)
      6 => add_across(@columns, firsts, weights, 6, edit lights)
      else => add_across(@columns, firsts, weights, taps, edit lights)
    }

    count += range.end - range.start
  }
}

simd fn add_down(lines: [Line], start: Size, end: Size, edit columns: [F32]) {
  size = lines[0].levels.size
  if size < 32 {
    for i in start..end {
      columns[i] = lines.sum(line => light_of(line.levels[i]) * line.weight)
    }

    return
  }

  for next in start..end by 32 {
    at = min(next, size - 32)
    var sums = [F32(0); 32]
    for line in lines {
      levels = line.levels[at..at + 32]
      var lights = [F32(0); 32]
      for k in 0..32 { lights[k] = light_of(levels[k]) }
      for k in 0..32 { sums[k] = lights[k].mul_add(line.weight, sums[k]) }
    }

    edit out = columns[at..at + 32]
    for k in 0..32 { out[k] = sums[k] }
  }
}

inline fn add_across(
  columns: [F32],
  firsts: [u32],
  weights: [F32],
  taps: Size,
  edit lights: [Lights],
) {
  require lights.size == firsts.size, weights.size == firsts.size * taps

  for i, first in firsts {
    levels = columns[3 * Int(first)..3 * (first + taps) + 1]
    shares = weights[i * taps..(i + 1) * taps]
    var even = [F32(0); 4], odd = [F32(0); 4]
    for pair in 0..taps / 2 {
      for k in 0..4 {
        even[k] = levels[6 * pair + k].mul_add(shares[2 * pair], even[k])
      }

      for k in 0..4 {
        odd[k] = levels[6 * pair + 3 + k].mul_add(shares[2 * pair + 1], odd[k])
      }
    }

    for k in 0..4 { lights[i][k] = even[k] + odd[k] }
  }
}

// Returns the shades of the first `count` lights, and which of them are in doubt.
simd fn Scaler.estimate(self, lines: Size, count: Size) -> (List<Block>, List<Size>) {
  uncertainty = estimate.uncertainty(lines, @grid.taps)
  var blocks = List<Block>(), doubts = List<Size>()
  blocks.reserve(count.ceil_div(lanes))
  for number in 0..count.ceil_div(lanes) {
    lights = @lights[number * lanes..(number + 1) * lanes]
    (block, doubtful) = estimate.shades_of(lights, uncertainty)
    blocks.push(block)
    var bits = doubtful
    while bits != 0 {
      at = number * lanes + bits.trailing_zeros()
      if at < count { doubts.push(at) }
      bits &= bits - 1
    }
  }

  (blocks, doubts)
}

fn exact_light(grid: Grid, lines: [Line], stitch: Size) -> Light {
  range = covered(stitch, grid.width, grid.picture_width)
  var light = Light {}
  for x in range.start..range.end {
    var column = Light {}
    for line in lines { column.add(Rgb.at(line.levels, x).light(), line.share) }
    light.add(column, share(stitch, grid.width, grid.picture_width, x))
  }

  light
}
