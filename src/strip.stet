// A line of shades, laid out for vector code.

import ./color { Chroma, Lightness, Shade }
import ./machine { Extent }

pub const lanes = 32

// A number for each shade of a block.
pub type Lanes = [u16; lanes]

pub data Block {
  lightness: [Lightness; lanes] = [0; lanes],
  redness: [Chroma; lanes] = [0; lanes],
  yellowness: [Chroma; lanes] = [0; lanes],
}

pub inline fn Block.at(self, lane: Int) -> Shade {
  require 0 <= lane < lanes

  Shade { lightness: @lightness[lane], redness: @redness[lane], yellowness: @yellowness[lane] }
}

pub inline fn Block.set(edit self, lane: Int, shade: Shade) {
  require 0 <= lane < lanes

  @lightness[lane] = shade.lightness
  @redness[lane] = shade.redness
  @yellowness[lane] = shade.yellowness
}

// Gives a shade to one lane and all those after it.
pub inline fn Block.fill_from(edit self, lane: u8, shade: Shade) {
  claim every k in 0..lanes {
    @at(k) == if k >= lane { shade } else { (old self).at(k) }
  }

  for k in 0..lanes {
    @lightness[k] = if u8(k) >= lane { shade.lightness } else { @lightness[k] }
    @redness[k] = if u8(k) >= lane { shade.redness } else { @redness[k] }
    @yellowness[k] = if u8(k) >= lane { shade.yellowness } else { @yellowness[k] }
  }
}

// The last shade is repeated to fill the last block.
pub type Strip { pub readonly size: Extent, pub readonly blocks: List<Block> }
  where blocks.size == (size + lanes - 1) / lanes

pub fn Strip.of(shades: [Shade]) -> Strip {
  claim result.size == shades.size and every i, shade in shades { result.at(i) == shade }

  Strip.filled_by(shades.size, i => shades[i])
}

pub inline fn Strip.filled_by(size: Extent, shade_at: fn(Size) -> Shade) -> Strip {
  var blocks = List.filled(size.ceil_div(lanes), Block {})
  for number, edit block in blocks {
    for lane in 0..min(lanes, size - number * lanes) {
      block.set(lane, shade_at(number * lanes + lane))
    }
  }

  Strip.padded(size, blocks)
}

pub fn Strip.padded(size: Extent, take blocks: List<Block>) -> Strip {
  require blocks.size == (size + lanes - 1) / lanes
  claim result.size == size
  claim every i in 0..size { result.at(i) == (old blocks)[i / lanes].at(i % lanes) }

  edit last = blocks[blocks.size - 1]
  last_lane = (size - 1) % lanes
  shade = last.at(last_lane)
  last.fill_from(u8(last_lane), shade)
  Strip { size, blocks }
}

pub inline fn Strip.at(self, i: Int) -> Shade {
  require 0 <= i < @size

  @blocks[i / lanes].at(i % lanes)
}

// Returns 1 for each lane of the last block that's in the strip, and 0 for the padding.
pub inline fn Strip.last_counts(self) -> Lanes {
  claim every k, count in result { count == Int((@blocks.size - 1) * lanes + k < @size) }

  last_lane = u16((@size - 1) % lanes)
  var counts = [u16(0); lanes]
  for k in 0..lanes {
    counts[k] = if u16(k) <= last_lane { 1 } else { 0 }
  }

  counts
}
