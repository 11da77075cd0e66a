import ./color { Rgb }
import ./samples { square }

fn gray(level: u8) -> Rgb { Rgb { red: level, green: level, blue: level } }
fn grays(levels: [u8]) -> Strip { Strip.of(levels.map(level => gray(level).shade())) }

fn plain(width: Extent, height: Extent, color: Rgb = gray(0)) -> Picture {
  Picture { width, height, pixels: List.filled(width * height, color) }
}

test "wide stitches need more rows" {
  expect rows_for(plain(10, 10), 30, square) == 30
  expect rows_for(plain(10, 10), 30, StitchShape { width: 4, height: 3 }) == 40
  expect rows_for(plain(20, 10), 31, StitchShape { width: 1, height: 2 }) == 8
  expect rows_for(plain(100, 1), 3, square) == 1
}

test "the first row is the bottom of the picture" {
  picture = Picture { width: 2, height: 2, pixels: [gray(0), gray(80), gray(160), gray(240)] }
  expect Chart.of(picture, 2, 2, square).rows == [grays([160, 240]), grays([0, 80])]
}

// Half of white's light is 188 in sRGB, and a third is 156.
test "a stitch that covers several pixels mixes their light" {
  picture = Picture { width: 2, height: 1, pixels: [gray(0), gray(255)] }
  expect Chart.of(picture, 3, 1, square).rows == [grays([0, 188, 255])]

  stripes = Picture { width: 1, height: 3, pixels: [gray(255), gray(255), gray(0)] }
  expect Chart.of(stripes, 1, 2, square).rows == [grays([156]), grays([255])]
}

type Small = Int where 1 <= it <= 9

test "a plain color is the same at any scale" (
  color: Rgb,
  from: (Small, Small),
  to: (Small, Small),
) {
  chart = Chart.of(plain(from.0, from.1, color), to.0, to.1, square)
  expect chart.rows == List.filled(to.1, Strip.of(List.filled(to.0, color.shade())))
}
