// A line of stitches as runs of equal shades, which is how flat colors are stored and scored.

import masks
import ./color { Shade }
import ./machine { Extent }
import ./strip { Block, Strip, lanes }
import ./tally { Tally, max_shades }

// For a block of stitches: a bit for each that starts a run, and how many runs start before it.
data Starts { bits: u32 = 0, earlier: u32 = 0 }

// The tally has each run's shade and length, from left to right.
pub type Runs { pub readonly size: Extent, pub readonly tally: Tally, starts: List<Starts> }
  where starts.size == (size + lanes - 1) / lanes
  claim fill_row(@tally, @size)
  claim every column in 0..@starts.size * lanes {
    is_marked(@starts, column)
      == any run in 0..@tally.shades.size { @tally.stitches_before(run) == column }
  }

// Whether no run is empty, and together they have just `size` stitches.
pub spec fn fill_row(runs: Tally, size: Int) -> Bool {
  runs.stitches_before(runs.shades.size) == size and every run in 0..runs.counts.size * lanes {
    (runs.count(run) > 0) == (run < runs.shades.size)
  }
}

spec fn has_bit(bits: u32, bit: Int) -> Bool { 0 <= bit < 32 and ((bits >> bit) & 1) == 1 }

spec fn is_marked(starts: [Starts], column: Int) -> Bool {
  0 <= column < starts.size * lanes and has_bit(starts[column / lanes].bits, column % lanes)
}

// The shade of the run that a column is in.
pub spec fn Runs.shade(self, column: Int) -> Shade {
  claim every run in 0..@tally.shades.size {
    if @tally.stitches_before(run) <= column < @tally.stitches_before(run + 1) {
      result == @tally.shades.at(run)
    }
  }

  runs = range_list(0, @tally.shades.size)
  @tally.shades.at(runs.find_where(run => column < @tally.stitches_before(run + 1)) else 0)
}

// Each shade goes on from its column until the next one's. Equal neighbors become one run.
pub simd fn Runs.of(size: Extent, shades: [Block], columns: [u16]) -> Runs {
  require 1 <= columns.size <= min(max_shades, shades.size * lanes), columns[0] == 0

  var distinct = [Block {}; max_shades / lanes], firsts = [u16(0); max_shades + 1], count: Size = 0
  for number in 0..columns.size.ceil_div(lanes) {
    var changes = changes_in(shades, number)
    while changes != 0 {
      lane = changes.trailing_zeros()
      changes &= changes - 1
      if number * lanes + lane >= columns.size { break }
      distinct[count / lanes].set(count % lanes, shades[number].at(lane))
      firsts[count] = columns[number * lanes + lane]
      count += 1
    }
  }

  firsts[count] = u16(size)
  Runs.between(firsts[..=count], Strip.padded(count, copy distinct[..count.ceil_div(lanes)]))
}

// Each run goes from one of the edges to the next.
inline fn Runs.between(edges: [u16], take shades: Strip) -> Runs {
  require edges.size == shades.size + 1, edges[0] == 0
  require every run in 0..shades.size { edges[run] < edges[run + 1] }

  size = edges[shades.size]
  starts = starts_of(edges[..shades.size], size)
  Runs { size, tally: tally_of(edges, shades), starts }
}

inline fn tally_of(edges: [u16], take shades: Strip) -> Tally {
  require edges.size == shades.size + 1, edges[0] == 0
  proved require every run in 0..shades.size { edges[run] < edges[run + 1] }
  claim result.shades == old shades and fill_row(result, edges[edges.size - 1])
  claim every run, edge in edges { result.stitches_before(run) == edge }

  var lengths = List.filled(shades.blocks.size, [u16(0); lanes])
  for run in 0..shades.size {
    invariant every at in 0..lengths.size * lanes {
      lengths[at / lanes][at % lanes] == if at < run { edges[at + 1] - edges[at] } else { 0 }
    }

    lengths[run / lanes][run % lanes] = edges[run + 1] - edges[run]
  }

  tally = Tally { shades, counts: lengths }
  prove every run in 0..edges.size { tally.stitches_before(run) == edges[run] }
  tally
}

inline fn starts_of(firsts: [u16], size: Extent) -> List<Starts> {
  claim result.size == (size + lanes - 1) / lanes
  claim every column in 0..result.size * lanes {
    is_marked(result, column) == firsts.any(first => first == column)
  }

  var starts = List.filled(size.ceil_div(lanes), Starts {})
  for run, first in firsts {
    invariant every column in 0..starts.size * lanes {
      is_marked(starts, column) == firsts[..run].any(it => it == column)
    }

    edit bits = starts[first / lanes].bits
    bits = with_bit(bits, first % lanes)
  }

  for i in 1..starts.size {
    starts[i].earlier = starts[i - 1].earlier + u32(starts[i - 1].bits.count_ones())
  }

  starts
}

inline fn with_bit(bits: u32, bit: Int) -> u32 {
  require 0 <= bit < 32
  claim every k in 0..32 { has_bit(result, k) == (k == bit or has_bit(bits, k)) }

  bits | (u32(1) << bit)
}

// Clears the lowest bit that's set, and returns which it was.
inline fn take_lowest_bit(edit bits: u32) -> u8 {
  require bits != 0
  claim has_bit(old bits, result) and every k in 0..32 { k >= result or not has_bit(old bits, k) }
  claim every k in 0..32 { has_bit(bits, k) == (k > result and has_bit(old bits, k)) }

  lowest = u8(bits.trailing_zeros())
  bits &= bits - 1
  lowest
}

// Returns none unless there are few enough runs to be worth having.
pub simd fn Runs.in_strip(strip: Strip) -> Runs? {
  var shades = [Block {}; max_shades / lanes], columns = [u16(0); max_shades], count: Size = 0
  for number, block in strip.blocks {
    var changes = changes_in(strip.blocks, number)
    if count + changes.count_ones() > most_runs(strip.size) { return none }
    while changes != 0 {
      lane = changes.trailing_zeros()
      changes &= changes - 1
      shades[count / lanes].set(count % lanes, block.at(lane))
      columns[count] = u16(number * lanes + lane)
      count += 1
    }
  }

  Runs.of(strip.size, shades, columns[..count])
}

pub fn most_runs(stitches: Extent) -> Size { min(stitches / 3, max_shades) }

// Returns a bit for each shade of a block that differs from the one before it, or has none.
inline fn changes_in(blocks: [Block], number: Size) -> u32 {
  block = blocks[number]
  changes = masks.bitmask_x32(k => {
    left = (k + lanes - 1) % lanes
    (block.lightness[k] != block.lightness[left])
      | (block.redness[k] != block.redness[left])
      | (block.yellowness[k] != block.yellowness[left])
  })

  is_first_new = number == 0 or blocks[number - 1].at(lanes - 1) != block.at(0)
  (changes & ~1) | u32(Int(is_first_new))
}

pub inline fn Runs.at(self, column: Int) -> Shade {
  require 0 <= column < @size

  starts = @starts[column / lanes]
  started = (starts.bits <<% (lanes - 1 - column % lanes)).count_ones()
  @tally.shades.at(starts.earlier + started - 1)
}

pub simd fn Runs.stitches(self) -> Strip {
  claim result.size == @size and every column in 0..@size { result.at(column) == @shade(column) }

  var blocks = List<Block>(), run: Size = 0
  blocks.reserve(@starts.size)
  for number in 0..@starts.size {
    invariant blocks.size == number and @is_next_run(run, number * lanes)
    invariant every column in 0..min(number * lanes, @size) {
      blocks[column / lanes].at(column % lanes) == @shade(column)
    }

    blocks.push(@block(number, edit run))
  }

  Strip.padded(@size, blocks)
}

// Returns a block of the stitches, and moves `run` past those that start in it.
inline fn Runs.block(self, number: Size, edit run: Size) -> Block {
  require number < @starts.size
  proved require @is_next_run(run, number * lanes)
  claim @is_next_run(run, (number + 1) * lanes)
  claim every k in 0..min(lanes, @size - number * lanes) {
    result.at(k) == @shade(number * lanes + k)
  }

  spec left = number * lanes
  var block = Block {}, bits = @starts[number].bits
  block.fill_from(0, @tally.shades.at(max(run - 1, 0)))
  spec var done = 0
  while bits != 0 {
    invariant 0 <= done <= lanes and @is_next_run(run, left + done)
    invariant every k in 0..lanes {
      has_bit(bits, k) == (k >= done and is_marked(@starts, left + k))
    }

    invariant every k in 0..min(lanes, @tally.stitches_before(run) - left) {
      block.at(k) == @shade(left + k)
    }

    proof next_mark_starts_next_run(self, run, left + done)
    lane = take_lowest_bit(edit bits)
    block.fill_from(lane, @tally.shades.at(run))
    run += 1
    spec done = lane + 1
  }

  proof next_mark_starts_next_run(self, run, left + done)
  block
}

// Whether just `run` of the runs start before this column.
spec fn Runs.is_next_run(self, run: Int, column: Int) -> Bool {
  0 <= run <= @tally.shades.size
    and (run == 0 or @tally.stitches_before(run - 1) < column)
    and (run == @tally.shades.size or column <= @tally.stitches_before(run))
}

proof fn next_mark_starts_next_run(runs: Runs, run: Int, from: Int) {
  require runs.is_next_run(run, from)
  claim run == runs.tally.shades.size or is_marked(runs.starts, runs.tally.stitches_before(run))
  claim every column in from..runs.starts.size * lanes {
    if is_marked(runs.starts, column) {
      run < runs.tally.shades.size and runs.tally.stitches_before(run) <= column
    }
  }
}
