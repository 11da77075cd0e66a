// Counts every stitch of a picture that's in a few flat colors. A sample only has a few stitches of
// a thin stripe or a dot, which is too few to say which of two such colors deserves a carrier.

import masks
import parallel
import ./chart { Shades }
import ./color { Shade, error_between }
import ./machine { max_count }
import ./runs { Runs }
import ./strip { Strip, lanes }

// Each shade takes a pass over its rows, so many more would slow a job down.
const most_shades = 16

// Returns one row with a run for each of the picture's shades, or none if it has too many. If a row
// can't hold all the stitches, the runs are in proportion, and rounded up.
pub fn of(rows: [Shades]) -> Runs? {
  counts = parallel.fold(
    rows.size,
    16,
    Map<Shade, Int>(),
    (found, at) => if found.size <= most_shades {
      rows[at].with_stitches(strip => add_stitches(edit found, strip))
    },
    (found, later) => for shade, count in later { found.get_or_insert(shade, 0) += count },
  )

  if counts.size > most_shades { return none }

  scale = counts.values().sum().ceil_div(max_count - most_shades)
  var columns = List<u16>(), size = 0
  for _, count in counts {
    columns.push(u16(size))
    size += count.ceil_div(scale)
  }

  Runs.of(size, Strip.of(counts.keys()).blocks, columns)
}

// Gives up as soon as there are too many shades.
simd fn add_stitches(edit counts: Map<Shade, Int>, strip: Strip) {
  // Each block has a bit for every stitch that's still to be counted.
  var left = List.filled(strip.blocks.size, u32.max_value())
  left[left.size - 1] >>= left.size * lanes - strip.size
  for first in 0..left.size {
    while left[first] != 0 {
      shade = strip.blocks[first].at(left[first].trailing_zeros())
      var count = 0
      for at in first..left.size {
        block = strip.blocks[at]
        same = left[at] & masks.bitmask_x32(k => error_between(block.at(k), shade) == 0)
        count += same.count_ones()
        left[at] ^= same
      }

      counts.get_or_insert(shade, 0) += count
      if counts.size > most_shades { return }
    }
  }
}
