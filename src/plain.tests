// Slow, plain versions of the tuned code, for the tests to compare it with. They share none of its
// loops, and have to give exactly the same answers, even in a tie.

import ./chart { Shades }
import ./color { Light, Rgb, Shade }
import ./machine { CarrierCount, YarnId }
import ./picture { Picture }

pub fn shades_of(row: Shades) -> List<Shade> { List.filled_by(row.size(), i => row.at(i)) }

// Returns the rows of stitches, from the bottom up.
pub fn chart(picture: Picture, width: Size, height: Size) -> List<List<Shade>> {
  List.filled_by(height, row => {
    var columns = List.filled(picture.width, Light {})
    for_each_covered(height - 1 - row, height, picture.height, (y, share) => {
      for x, edit column in columns { column.add(Rgb.at(picture.line(y), x).light(), share) }
    })

    List.filled_by(width, column => {
      var light = Light {}
      for_each_covered(column, width, picture.width, (x, share) => light.add(columns[x], share))
      light.shade()
    })
  })
}

// Divides a line of pixels into equal cells. Visits each pixel that one cell touches, with the
// share of that cell that it fills.
fn for_each_covered(cell: Int, cells: Int, pixels: Int, visit: fn(Int, F64)) {
  start = cell * pixels
  end = start + pixels
  for pixel in start / cells..end.ceil_div(cells) {
    overlap = min(end, (pixel + 1) * cells) - max(start, pixel * cells)
    visit(pixel, F64(overlap) / F64(pixels))
  }
}

pub fn error(first: Shade, second: Shade) -> Int {
  (Int(first.lightness) - second.lightness).pow(2)
    + (Int(first.redness) - second.redness).pow(2)
    + (Int(first.yellowness) - second.yellowness).pow(2)
}

// Returns each stitch's error with the nearest of the yarns.
fn fit(stitches: [Shade], palette: [Shade], yarns: [YarnId]) -> List<Int> {
  stitches.map(stitch => yarns.map(yarn => error(stitch, palette[yarn])).min() else 65_535)
}

pub fn total_error(stitches: [Shade], palette: [Shade], yarns: [YarnId]) -> Int {
  fit(stitches, palette, yarns).sum()
}

pub fn good_set(stitches: [Shade], palette: [Shade], carriers: CarrierCount) -> List<YarnId> {
  var yarns = List<YarnId>()
  for _ in 0..carriers { yarns.push(best_addition(stitches, palette, yarns).1) }

  var least = total_error(stitches, palette, yarns), settled = 1
  while settled < carriers {
    oldest = yarns.remove(0)
    (total, best) = best_addition(stitches, palette, yarns)
    if total < least {
      yarns.push(best)
      (least, settled) = (total, 1)
    } else {
      yarns.push(oldest)
      settled += 1
    }
  }

  yarns.sorted()
}

// Returns the least error that one more yarn can give, and the first yarn that gives it.
fn best_addition(stitches: [Shade], palette: [Shade], yarns: [YarnId]) -> (Int, YarnId) {
  errors = fit(stitches, palette, yarns)
  var additions = List<(Int, YarnId)>()
  for yarn, shade in palette {
    var total = 0
    for i, stitch in stitches { total += min(errors[i], error(stitch, shade)) }
    if not yarns.has(YarnId(yarn)) { additions.push((total, YarnId(yarn))) }
  }

  additions.min() else panic("the stock has a yarn for every carrier")
}
