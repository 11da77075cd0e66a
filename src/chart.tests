import random
import ./color { Rgb }
import ./plain
import ./samples { picture_of, random_picture, square }

fn gray(level: u8) -> Rgb { Rgb { red: level, green: level, blue: level } }
fn grays(levels: [u8]) -> List<Shade> { levels.map(level => gray(level).shade()) }

fn scaled(picture: Picture, width: Extent, height: Extent) -> List<List<Shade>> {
  Chart.of(picture, width, height).rows.map(row => plain.shades_of(row))
}

fn blank(width: Extent, height: Extent, color: Rgb = gray(0)) -> Picture {
  picture_of(width, List.filled(width * height, color))
}

test "wide stitches need more rows" {
  expect rows_for(10, 10, 30, square) == 30
  expect rows_for(10, 10, 30, StitchShape { width: 4, height: 3 }) == 40
  expect rows_for(20, 10, 31, StitchShape { width: 1, height: 2 }) == 8
  expect rows_for(100, 1, 3, square) == 1
}

test "the first row is the bottom of the picture" {
  picture = picture_of(2, [gray(0), gray(80), gray(160), gray(240)])
  expect scaled(picture, 2, 2) == [grays([160, 240]), grays([0, 80])]
}

// Half of white's light is 188 in sRGB, and a third is 156.
test "a stitch that covers several pixels mixes their light" {
  picture = picture_of(2, [gray(0), gray(255)])
  expect scaled(picture, 3, 1) == [grays([0, 188, 255])]

  stripes = picture_of(1, [gray(255), gray(255), gray(0)])
  expect scaled(stripes, 1, 2) == [grays([156]), grays([255])]
}

type Small = Int where 1 <= it <= 9

test "a plain color is the same at any scale" (
  color: Rgb,
  from: (Small, Small),
  to: (Small, Small),
) {
  expect scaled(blank(from.0, from.1, color), to.0, to.1)
    == List.filled(to.1, List.filled(to.0, color.shade()))
}

test "the shades are exactly those of the plain sums" (seed: u64, from: Small, to: Small) {
  var rng = random.new(seed)
  (picture_width, width) = (1 + rng.below(300), 1 + rng.below(300))
  picture = random_picture(edit rng, picture_width, from)
  expect scaled(picture, width, to) == plain.chart(picture, width, to)
}

test "so are those of stitches that cover dozens of lines and columns" (seed: u64, to: Small) {
  var rng = random.new(seed)
  picture = random_picture(edit rng, 60 + rng.below(60), 40 + rng.below(60))
  (width, height) = (to, 1 + rng.below(3))
  expect scaled(picture, width, height) == plain.chart(picture, width, height)
}
