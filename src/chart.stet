// The artwork on the grid of stitches, before any yarns are chosen.

import ./color { Shade }
import ./machine { Extent, max_count }
import ./picture { Picture, Side }
import ./program { StitchShape }
import ./runs { Runs }
import ./scaling { Grid }
import ./strip { Strip }

// The shades that some stitches should have.
pub type Shades = stitches(Strip) | runs(Runs)

pub fn Shades.of(take strip: Strip) -> Shades {
  if Runs.in_strip(strip) is some(runs) { :runs(runs) } else { :stitches(strip) }
}

pub fn Shades.size(self) -> Extent {
  match self {
    :stitches(strip) => strip.size
    :runs(runs) => runs.size
  }
}

pub inline fn Shades.at(self, column: Int) -> Shade {
  match self {
    :stitches(strip) => strip.at(column)
    :runs(runs) => runs.at(column)
  }
}

// The shade that a column is knitted for. A column that's outside the row has the nearest one's.
pub spec fn Shades.shade(self, column: Int) -> Shade {
  match self {
    :stitches(strip) => strip.at(column.clamp(0, strip.size - 1))
    :runs(runs) => runs.shade(min(column, runs.size - 1))
  }
}

pub inline fn Shades.with_stitches<T: Owned>(self, use: fn(Strip) -> T) -> T {
  match self {
    :stitches(strip) => use(strip)
    :runs(runs) => use(runs.stitches())
  }
}

// The rows are in knitting order, from the bottom of the picture up.
pub data Chart { width: Extent, rows: List<Shades> }
  where 1 <= rows.size <= max_count and rows.all(row => row.size() == width)

// Returns the number of rows that best keeps the picture's proportions once it's knitted.
pub fn rows_for(
  picture_width: Side,
  picture_height: Side,
  width: Extent,
  stitch: StitchShape,
) -> Int {
  claim result >= 1

  // The fabric's height is right to within half a row, unless even one row is too tall.
  claim {
    excess = result * stitch.height * picture_width - width * stitch.width * picture_height
    2 * excess.abs() <= stitch.height * picture_width or (result == 1 and excess > 0)
  }

  fabric_height = width * stitch.width * picture_height
  row_height = picture_width * stitch.height
  max((2 * fabric_height + row_height) / (2 * row_height), 1)
}

pub fn Chart.of(picture: Picture, width: Extent, height: Extent) -> Chart {
  grid = Grid.new(picture.width, picture.height, width, height)
  var rows = grid.scale(0, height, y => picture.line(y))
  rows.reverse()
  Chart { width, rows }
}
