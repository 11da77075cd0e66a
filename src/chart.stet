// The artwork on the grid of stitches, before any yarns are chosen.

import parallel
import ./color { Light }
import ./machine { Extent, max_count }
import ./picture { Picture }
import ./program { StitchShape }
import ./strip { Strip }

// The rows are in knitting order, from the bottom of the picture up.
pub data Chart { width: Extent, stitch: StitchShape, rows: List<Strip> }
  where 1 <= rows.size <= max_count and rows.all(row => row.size == width)

// Returns the number of rows that best keeps the picture's proportions once it's knitted.
pub fn rows_for(picture: Picture, width: Extent, stitch: StitchShape) -> Int {
  claim result >= 1

  // The fabric's height is right to within half a row, unless even one row is too tall.
  claim {
    excess = result * stitch.height * picture.width - width * stitch.width * picture.height
    2 * excess.abs() <= stitch.height * picture.width or (result == 1 and excess > 0)
  }

  fabric_height = width * stitch.width * picture.height
  row_height = picture.width * stitch.height
  max((2 * fabric_height + row_height) / (2 * row_height), 1)
}

// Gives each stitch the average light of the part of the picture that it covers.
pub fn Chart.of(picture: Picture, width: Extent, height: Extent, stitch: StitchShape) -> Chart {
  rows = parallel.filled_by(height, row => {
    var columns = List.filled(picture.width, Light {})
    for_each_covered(height - 1 - row, height, picture.height, (y, share) => {
      for x, pixel in picture.line(y) { columns[x].add(pixel.light(), share) }
    })

    Strip.of(List.filled_by(width, column => {
      var light = Light {}
      for_each_covered(column, width, picture.width, (x, share) => light.add(columns[x], share))
      light.shade()
    }))
  })

  Chart { width, stitch, rows }
}

// Divides a line of pixels into equal cells. Visits each pixel that one cell touches, with the
// share of that cell that it fills.
inline fn for_each_covered(cell: Int, cells: Extent, pixels: Int, visit: fn(Int, F64)) {
  // In these units a pixel is `cells` long, and a cell is `pixels` long.
  start = cell * pixels
  end = start + pixels
  for pixel in start / cells..end.ceil_div(cells) {
    overlap = min(end, (pixel + 1) * cells) - max(start, pixel * cells)
    visit(pixel, F64(overlap) / F64(pixels))
  }
}
