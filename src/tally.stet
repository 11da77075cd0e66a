// Shades with the number of stitches in each, which is all that's needed to score flat colors.

import ./color { Shade }
import ./strip { Block, Lanes, Strip, lanes }

// With more shades than this, it's quicker to work on the stitches.
pub const max_shades = 192

// Each count is in the same lane as its shade, and the counts past the last shade are 0.
pub data Tally { shades: Strip, counts: List<Lanes> } where counts.size == shades.blocks.size

pub spec fn Tally.count(self, at: Int) -> Int {
  claim result >= 0

  if 0 <= at < @counts.size * lanes { @counts[at / lanes][at % lanes] } else { 0 }
}

pub spec fn Tally.stitches_before(self, at: Int) -> Int {
  claim result >= 0

  if at <= 0 { 0 } else { @stitches_before(at - 1) + @count(at - 1) }
}

pub proof fn later_shades_have_more_before(tally: Tally, earlier: Int, later: Int) {
  about tally.stitches_before(earlier), tally.stitches_before(later)
  claim if 0 <= earlier < later {
    tally.stitches_before(earlier) + tally.count(earlier) <= tally.stitches_before(later)
  }
}

// Counts stitches in any order. `slots` is a hash table of places in `keys`, each plus one.
pub type Counter {
  size: Size where it <= max_shades = 0,
  slots: [u8; 512] = [0; 512],
  keys: [u32; max_shades] = [0; max_shades],
  shades: [Block; max_shades / lanes] = [Block {}; max_shades / lanes],
  counts: [Lanes; max_shades / lanes] = [[0; lanes]; max_shades / lanes],
}

pub fn Counter.new() -> Counter { Counter {} }

// Returns false if that's one shade too many.
pub inline fn Counter.add(edit self, shade: Shade, stitches: u16) -> Bool {
  key = u32(shade.lightness) | (u32(shade.redness) << 8) | (u32(shade.yellowness) << 16)
  var slot = (key *% 0x9e37_79b1) >> 23
  while @slots[slot] != 0 and @keys[@slots[slot] - 1] != key { slot = (slot + 1) % 512 }
  if @slots[slot] == 0 {
    if @size == max_shades { return false }
    @keys[@size] = key
    @shades[@size / lanes].set(@size % lanes, shade)
    @size += 1
    @slots[slot] = u8(@size)
  }

  at = @slots[slot] - 1
  @counts[at / lanes][at % lanes] += stitches
  true
}

pub fn Counter.tally(self) -> Tally {
  blocks = @size.ceil_div(lanes)
  Tally { shades: Strip.padded(@size, copy @shades[..blocks]), counts: copy @counts[..blocks] }
}
