import ./machine { CarrierCount }
import ./samples { pixels_of, random_program, small_program, square }

test "each stitch is drawn in its yarn and its proportions, with the first row at the bottom" {
  picture = draw(small_program())
  expect (picture.width, picture.height) == (48, 36)

  // These are the middles of each stitch's two legs.
  leg = each(4, 12)
  seen = List.filled_by(9, i => Rgb.at(picture.line(i / 3 * 12 + 6), i % 3 * 16 + leg).hex())
  expect seen.join(" ") == "#0000ff #0000ff #ffffff #000000 #ff0000 #ff0000 #000000 #ffffff #000000"
  expect Rgb.at(picture.line(6), 0).blue < 255
}

test "a wide program has exactly one pixel for each stitch" (seed: u64, carriers: CarrierCount) {
  program = random_program(seed, 1001, 3, carriers)
  yarns = program.rows.reversed().flat_map(row => row.yarns())
  expect pixels_of(draw(program)) == yarns.map(yarn => program.setup.stock[yarn].color)
}

test zoom_for {
  200, 200, square                                    => 10
  200, 1000, StitchShape { width: 2, height: 1 }      => 4
  65_535, 65_535, square                              => 1
  65_535, 65_535, StitchShape { width: 4, height: 3 } => 2
}
