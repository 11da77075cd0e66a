// A line of stitches as runs of equal shades, which is how flat colors are kept and scored.

import masks
import ./color { Shade }
import ./machine { Extent }
import ./strip { Block, Strip, lanes }
import ./tally { Tally, max_shades }

// For a block of stitches: a bit for each that starts a run, and how many runs start before it.
data Starts { bits: u32 = 0, earlier: u32 = 0 }

// The tally has each run's shade and length, from left to right.
pub type Runs { pub readonly size: Extent, pub readonly tally: Tally, starts: List<Starts> }
  where starts.size == (size + lanes - 1) / lanes

// Each shade goes on from its column until the next one's. Equal neighbors become one run.
pub simd fn Runs.of(size: Extent, shades: [Block], columns: [u16]) -> Runs {
  require 1 <= columns.size <= min(max_shades, shades.size * lanes), columns[0] == 0

  var kept = [Block {}; max_shades / lanes], firsts = [u16(0); max_shades + 1], count: Size = 0
  for number in 0..columns.size.ceil_div(lanes) {
    var changes = changes_in(shades, number)
    while changes != 0 {
      lane = changes.trailing_zeros()
      changes &= changes - 1
      if number * lanes + lane >= columns.size { break }
      kept[count / lanes].set(count % lanes, shades[number].at(lane))
      firsts[count] = columns[number * lanes + lane]
      count += 1
    }
  }

  firsts[count] = u16(size)
  var lengths = List.filled(count.ceil_div(lanes), [u16(0); lanes])
  var starts = List.filled(size.ceil_div(lanes), Starts {})
  for run in 0..count {
    lengths[run / lanes][run % lanes] = firsts[run + 1] - firsts[run]
    starts[firsts[run] / lanes].bits |= u32(1) << (firsts[run] % lanes)
  }

  for i in 1..starts.size {
    starts[i].earlier = starts[i - 1].earlier + u32(starts[i - 1].bits.count_ones())
  }

  tally = Tally { shades: Strip.padded(count, copy kept[..lengths.size]), counts: lengths }
  Runs { size, tally, starts }
}

// Returns none unless there are few enough runs to be worth having.
pub simd fn Runs.in_strip(strip: Strip) -> Runs? {
  var shades = [Block {}; max_shades / lanes], columns = [u16(0); max_shades], count: Size = 0
  for number, block in strip.blocks {
    var changes = changes_in(strip.blocks, number)
    if count + changes.count_ones() > most_runs(strip.size) { return none }
    while changes != 0 {
      lane = changes.trailing_zeros()
      changes &= changes - 1
      shades[count / lanes].set(count % lanes, block.at(lane))
      columns[count] = u16(number * lanes + lane)
      count += 1
    }
  }

  Runs.of(strip.size, shades, columns[..count])
}

pub fn most_runs(stitches: Extent) -> Size { min(stitches / 3, max_shades) }

// Returns a bit for each shade of a block that differs from the one before it, or has none.
inline fn changes_in(blocks: [Block], number: Size) -> u32 {
  block = blocks[number]
  changes = masks.bitmask_x32(k => {
    left = (k + lanes - 1) % lanes
    (block.lightness[k] != block.lightness[left])
      | (block.redness[k] != block.redness[left])
      | (block.yellowness[k] != block.yellowness[left])
  })

  is_first_new = number == 0 or blocks[number - 1].at(lanes - 1) != block.at(0)
  (changes & ~1) | u32(Int(is_first_new))
}

pub inline fn Runs.at(self, column: Int) -> Shade {
  require 0 <= column < @size

  starts = @starts[column / lanes]
  started = (starts.bits <<% (lanes - 1 - column % lanes)).count_ones()
  @tally.shades.at(starts.earlier + started - 1)
}

pub simd fn Runs.stitches(self) -> Strip {
  var blocks = List<Block>(), shade = @tally.shades.at(0), run: Size = 0
  blocks.reserve(@starts.size)
  for starts in @starts {
    var block = Block {}, bits = starts.bits
    block.fill_from(0, shade)
    while bits != 0 {
      shade = @tally.shades.at(run)
      block.fill_from(u8(bits.trailing_zeros()), shade)
      bits &= bits - 1
      run += 1
    }

    blocks.push(block)
  }

  Strip.padded(@size, blocks)
}
