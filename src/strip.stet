// A line of shades, laid out for vector code.

import masks
import ./color { Chroma, Lightness, Shade }
import ./machine { Extent }

pub const lanes = 32

// A number for each shade of a block.
pub type Lanes = [u16; lanes]

pub data Block {
  lightness: [Lightness; lanes] = [0; lanes],
  redness: [Chroma; lanes] = [0; lanes],
  yellowness: [Chroma; lanes] = [0; lanes],
}

pub inline fn Block.at(self, lane: Int) -> Shade {
  require 0 <= lane < lanes

  Shade { lightness: @lightness[lane], redness: @redness[lane], yellowness: @yellowness[lane] }
}

pub inline fn Block.set(edit self, lane: Int, shade: Shade) {
  require 0 <= lane < lanes

  @lightness[lane] = shade.lightness
  @redness[lane] = shade.redness
  @yellowness[lane] = shade.yellowness
}

// The last shade is repeated to fill the last block.
pub type Strip { pub readonly size: Extent, pub readonly blocks: List<Block> }
  where blocks.size == (size + lanes - 1) / lanes

pub fn Strip.of(shades: [Shade]) -> Strip { Strip.filled_by(shades.size, i => shades[i]) }

pub inline fn Strip.filled_by(size: Extent, shade_at: fn(Size) -> Shade) -> Strip {
  var blocks = List.filled(size.ceil_div(lanes), Block {})
  for number, edit block in blocks {
    for lane in 0..min(lanes, size - number * lanes) {
      block.set(lane, shade_at(number * lanes + lane))
    }
  }

  Strip.padded(size, blocks)
}

pub fn Strip.padded(size: Extent, take blocks: List<Block>) -> Strip {
  require blocks.size == (size + lanes - 1) / lanes

  edit last = blocks[blocks.size - 1]
  last_lane = (size - 1) % lanes
  shade = last.at(last_lane)
  for lane in last_lane + 1..lanes { last.set(lane, shade) }
  Strip { size, blocks }
}

pub inline fn Strip.at(self, i: Int) -> Shade {
  require 0 <= i < @size

  @blocks[i / lanes].at(i % lanes)
}

// A strip as runs of equal shades. Each run's length is in the same lane as its shade, and the
// lengths past the last run are 0.
pub data Runs { shades: Strip, lengths: List<Lanes> } where lengths.size == shades.blocks.size

// Returns none unless there are few enough runs to be quicker to work on than the stitches.
pub simd fn Strip.runs(self) -> Runs? {
  most = min(@size / 3, max_runs)
  var starts = [u16(0); max_runs + 1], count: Size = 0
  for number, block in @blocks {
    before = @blocks[max(number - 1, 0)]
    var changes = masks.bitmask_x32(k => {
      left = (k + lanes - 1) % lanes
      (block.lightness[k] != block.lightness[left])
        | (block.redness[k] != block.redness[left])
        | (block.yellowness[k] != block.yellowness[left])
    })

    changes = (changes & ~1) | u32(Int(number == 0 or before.at(lanes - 1) != block.at(0)))
    if count + changes.count_ones() > most { return none }
    while changes != 0 {
      starts[count] = u16(number * lanes + changes.trailing_zeros())
      count += 1
      changes &= changes - 1
    }
  }

  starts[count] = u16(@size)
  var lengths = List.filled(count.ceil_div(lanes), [u16(0); lanes])
  for run in 0..count {
    lengths[run / lanes][run % lanes] = starts[run + 1] - starts[run]
  }

  Runs { shades: Strip.filled_by(count, run => @at(starts[run])), lengths }
}

const max_runs = 128
