import random
import ./machine { CarrierCount }
import ./program { Row, Setup }
import ./samples { pixels_of, random_program, small_program, square }

test "each stitch is drawn in its yarn and its proportions, with the first row at the bottom" {
  picture = draw(small_program())
  expect (picture.width, picture.height) == (48, 36)

  // These are the middles of each stitch's two legs.
  leg = each(4, 12)
  seen = List.filled_by(9, i => Rgb.at(picture.line(i / 3 * 12 + 6), i % 3 * 16 + leg).hex())
  expect seen.join(" ") == "#0000ff #0000ff #ffffff #000000 #ff0000 #ff0000 #000000 #ffffff #000000"
  expect Rgb.at(picture.line(6), 0).blue < 255
}

test "a wide program has exactly one pixel for each stitch" (seed: u64, carriers: CarrierCount) {
  program = random_program(seed, 1001, 3, carriers)
  yarns = program.rows.reversed().flat_map(row => row.yarns())
  expect pixels_of(draw(program)) == yarns.map(yarn => program.setup.stock[yarn].color)
}

test zoom_for {
  200, 200, square                                    => 10
  200, 1000, StitchShape { width: 2, height: 1 }      => 4
  65_535, 65_535, square                              => 1
  65_535, 65_535, StitchShape { width: 4, height: 3 } => 2
}

// Most stitches repeat the one before or below, so there are matches of every length.
fn patterned_program(
  edit rng: random.Rng,
  width: Size,
  height: Size,
  stitch: StitchShape,
) -> Program {
  carriers = 1 + rng.below(8)
  noise = random_program(u64(rng.below(1000)), width, height, carriers)
  rarity = 1 + rng.below([2, 20, 400][rng.below(3)])
  var rows = List<Row>()
  for at, row in noise.rows {
    var stitches = copy row.stitches, copies_below = false
    for column in 1..width {
      if rng.below(rarity) == 0 {
        copies_below = at > 0 and rng.below(2) == 0
      } else {
        stitches[column] = if copies_below {
          rows[at - 1].stitches[column]
        } else {
          stitches[column - 1]
        }
      }
    }

    rows.push(Row { loaded: noise.rows[0].loaded, stitches })
  }

  if rng.below(2) == 0 {
    for at, edit row in rows { row.loaded = noise.rows[at].loaded }
  }

  Program.of(Setup { ..noise.setup, stitch }, rows) else panic("the sample is valid")
}

test "plain blocks are compressed to exactly the pixels that are drawn" (seed: u64) {
  var rng = random.new(seed)
  (width, height) = (334 + rng.below(800), 1 + rng.below(5))
  stitch = StitchShape { width: u8(1 + rng.below(4)), height: u8(1 + rng.below(3)) }
  program = patterned_program(edit rng, width, height, stitch)
  expect png.decode(png_of(program)) == draw(program)
}

test "so are huge stitches, lines too long to see the one above, and many parts" {
  var rng = random.new(1)
  (width, height, stitch) =
    each((20, 3, StitchShape { width: 255, height: 1 }), (17_000, 5, square), (30, 2300, square))
  program = patterned_program(edit rng, width, height, stitch)
  expect png.decode(png_of(program)) == draw(program)
}
