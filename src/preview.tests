import random
import ./machine { CarrierCount }
import ./program { Row, Setup }
import ./samples { pixels_of, random_program, small_program, square }

test "each stitch is drawn in its yarn and its proportions, with the first row at the bottom" {
  picture = draw(small_program())
  expect (picture.width, picture.height) == (48, 36)

  // These are the middles of each stitch's two legs.
  leg = each(4, 12)
  seen = List.filled_by(9, i => Rgb.at(picture.line(i / 3 * 12 + 6), i % 3 * 16 + leg).hex())
  expect seen.join(" ") == "#0000ff #0000ff #ffffff #000000 #ff0000 #ff0000 #000000 #ffffff #000000"
  expect Rgb.at(picture.line(6), 0).blue < 255
}

test "a wide program has exactly one pixel for each stitch" (seed: u64, carriers: CarrierCount) {
  program = random_program(seed, 1001, 3, carriers)
  yarns = program.rows.reversed().flat_map(row => row.yarns())
  expect pixels_of(draw(program)) == yarns.map(yarn => program.setup.stock[yarn].color)
}

test zoom_for {
  200, 200, square                                    => 10
  200, 1000, StitchShape { width: 2, height: 1 }      => 4
  65_535, 65_535, square                              => 1
  65_535, 65_535, StitchShape { width: 4, height: 3 } => 2
}

// Most stitches repeat the one before or below, so there are matches of every length.
fn patterned_program(
  edit rng: random.Rng,
  width: Size,
  height: Size,
  stitch: StitchShape,
) -> Program {
  carriers = 1 + rng.below(8)
  noise = random_program(u64(rng.below(1000)), width, height, carriers)
  rarity = 1 + rng.below([2, 20, 400][rng.below(3)])
  var rows = List<Row>()
  for at, row in noise.rows {
    var stitches = copy row.stitches, copies_below = false
    for column in 1..width {
      if rng.below(rarity) == 0 {
        copies_below = at > 0 and rng.below(2) == 0
      } else {
        stitches[column] = if copies_below {
          rows[at - 1].stitches[column]
        } else {
          stitches[column - 1]
        }
      }
    }

    rows.push(Row { loaded: noise.rows[0].loaded, stitches })
  }

  if rng.below(2) == 0 {
    for at, edit row in rows { row.loaded = noise.rows[at].loaded }
  }

  Program.of(Setup { ..noise.setup, stitch }, rows) else panic("the sample is valid")
}

test "plain blocks are compressed to exactly the pixels that are drawn" (seed: u64) {
  var rng = random.new(seed)
  (width, height) = (334 + rng.below(800), 1 + rng.below(5))
  stitch = StitchShape { width: u8(1 + rng.below(4)), height: u8(1 + rng.below(3)) }
  program = patterned_program(edit rng, width, height, stitch)
  expect png.decode(png_of(program)) == draw(program)
}

test "so are huge stitches, lines too long to see the one above, and many parts" {
  var rng = random.new(1)
  (width, height, stitch) =
    each((20, 3, StitchShape { width: 255, height: 1 }), (17_000, 5, square), (30, 2300, square))
  program = patterned_program(edit rng, width, height, stitch)
  expect png.decode(png_of(program)) == draw(program)
}

fn color_of(program: Program, from_top: Int, column: Int) -> Rgb {
  row = program.rows[program.rows.size - 1 - from_top]
  program.setup.stock[row.loaded[row.stitches[column]]].color
}

// The deepest shadow leaves just under half of a color.
fn is_in_shadow(pixel: Rgb, color: Rgb) -> Bool {
  any scale in 124..257 {
    pixel.red == scale * color.red / 256
      and pixel.green == scale * color.green / 256
      and pixel.blue == scale * color.blue / 256
  }
}

// This reads the saved PNG, and doesn't rely on `draw`. A V reaches into the rows next to its own.
fn expect_every_stitch_shows(program: Program) {
  picture = png.decode(png_of(program))
  (rows, zoom) = (program.rows.size, picture.width / program.setup.width)
  var seen = List.filled(rows * program.setup.width, false)
  for y in 0..picture.height {
    own = (2 * y + 1) * rows / (2 * picture.height)
    for x in 0..picture.width {
      (pixel, column) = (Rgb.at(picture.line(y), x), x / zoom)
      if pixel == color_of(program, own, column) {
        seen[own * program.setup.width + column] = true
        continue
      }

      expect any row in max(own - 1, 0)..min(own + 2, rows) {
        is_in_shadow(pixel, color_of(program, row, column))
      }
    }
  }

  expect seen.all(it => it)
}

type Small = u8 where 1 <= it <= 9

test "as Vs or as blocks, each stitch shows in its own place and color, and nothing else does" (
  seed: u64,
  carriers: CarrierCount,
  stitch_width: Small,
  stitch_height: Small,
) {
  var rng = random.new(seed)
  (width, height) = [(4, 5), (2, 500), (500, 2), (2, 2500)][rng.below(4)]
  noise = random_program(seed, 1 + rng.below(width), 1 + rng.below(height), carriers)
  setup = Setup {
    ..noise.setup,
    stitch: StitchShape { width: stitch_width, height: stitch_height },
  }

  expect_every_stitch_shows(Program.of(setup, noise.rows) else panic("the sample is valid"))
}

test "no row is lost when each has barely one line of pixels" {
  var rng = random.new(1)
  stitch = each(StitchShape { width: 254, height: 255 }, StitchShape { width: 255, height: 128 })
  expect_every_stitch_shows(patterned_program(edit rng, 3, 4001, stitch))
}
