// Counts every stitch of a picture that's in a few flat colors. A sample only has a few stitches of
// a thin stripe or a dot, which is too few to say which of two such colors deserves a carrier.

import masks
import parallel
import ./chart { Shades }
import ./color { Shade, error_between }
import ./machine { max_count }
import ./strip { Strip, lanes }
import ./tally { Counter, Tally }

// Each shade takes a pass over its rows, so many more would slow a job down.
const most_shades = 16

// Returns how many stitches have each of the picture's shades, or none if it has too many. A tally
// holds no more stitches than a row, so a larger picture's counts are in proportion, and rounded
// up.
pub fn of(rows: [Shades]) -> Tally? {
  counts = parallel.fold(
    rows.size,
    16,
    Map<Shade, Int>(),
    (found, at) => if found.size <= most_shades {
      rows[at].with_stitches(strip => add_stitches(edit found, strip))
    },
    (found, later) => for shade, count in later { found.get_or_insert(shade, 0) += count },
  )

  if counts.size > most_shades { return none }

  scale = counts.values().sum().ceil_div(max_count - most_shades)
  var counter = Counter.new()
  for shade, count in counts {
    if not counter.add(shade, u16(count.ceil_div(scale))) { panic("a tally holds so few shades") }
  }

  counter.tally()
}

// Gives up as soon as there are too many shades.
simd fn add_stitches(edit counts: Map<Shade, Int>, strip: Strip) {
  // Each block has a bit for every stitch that's still to be counted.
  var left = List.filled(strip.blocks.size, u32.max_value())
  left[left.size - 1] >>= left.size * lanes - strip.size
  for first in 0..left.size {
    while left[first] != 0 {
      shade = strip.blocks[first].at(left[first].trailing_zeros())
      var count = 0
      for at in first..left.size {
        block = strip.blocks[at]
        same = left[at] & masks.bitmask_x32(k => error_between(block.at(k), shade) == 0)
        count += same.count_ones()
        left[at] ^= same
      }

      counts.get_or_insert(shade, 0) += count
      if counts.size > most_shades { return }
    }
  }
}
