import ./samples { random_program, small_program }

// The sample program, without its checksum.
fn small_body() -> List<u8> {
  concat([
    "KNT1",
    [3, 0, 3, 0, 4, 3, 2, 4, 0],  // The header starts at byte 4.
    [0, 0, 0, 1, 'K', 255, 255, 255, 1, 'W', 255, 0, 0, 1, 'R', 0, 0, 255, 1, 'B'],  // At 13.
    [0, 0, 1, 0],  // The threading, at 33.
    [0b00, 0b010],  // The rows, at 37, 39 and 43.
    [0b10, 2, 0, 0b110],
    [0b11, 3, 0, 1, 0, 0b100],
  ])
}

fn with_checksum(body: [u8]) -> List<u8> { concat([body, crc.crc32(0, body).le_bytes()]) }

test "the format, worked by hand" {
  expect encode(small_program()) == with_checksum(small_body())
  expect decode(with_checksum(small_body())) == small_program()
}

type Small = Int where 1 <= it <= 26

test "decoding undoes encoding" (seed: u64, width: Small, height: Small, carriers: CarrierCount) {
  program = random_program(seed, width, height, carriers)
  expect decode(encode(program)) == program
}

test "stitches are packed as they would be a bit at a time" (numbers: List<u8>, bits: StitchBits) {
  stitches = numbers.map(number => number % (u8(1) << bits))
  var expected = List.filled((stitches.size * bits).ceil_div(8), u8(0))
  for bit in 0..stitches.size * bits {
    expected[bit / 8] |= ((stitches[bit / bits] >> (bit % bits)) & 1) << (bit % 8)
  }

  var packed = List.filled(expected.size, u8(0))
  put_stitches(edit packed, stitches, bits)
  expect packed == expected
  if stitches.size > 0 { expect unpacked(packed, stitches.size, bits) == stitches }
}

test "any flipped bit is noticed" {
  packed = encode(small_program())
  for bit in 32..8 * packed.size {
    var damaged = copy packed
    damaged[bit / 8] ^= u8(1) << (bit % 8)
    expect decode(damaged) fails :bad_checksum
  }

  expect decode("P6 1 1") fails :not_a_program
}

test "missing or extra bytes are refused, even with a good checksum" {
  body = small_body()
  for size in 4..body.size { expect decode(with_checksum(body[..size])) fails :wrong_size }
  expect decode(with_checksum(body + [0])) fails :wrong_size
  expect decode("KNT1") fails :wrong_size
}

fn damage_from_changing(at: Size, byte: u8) -> Damage? {
  var body = small_body()
  body[at] = byte
  _ = decode(with_checksum(body)) catch damage { return damage }
  none
}

test damage_from_changing {
  4, 0       => :bad_header  // No stitches.
  6, 0       => :bad_header  // No rows.
  8, 0       => :bad_header  // A stitch with no width.
  9, 0       => :bad_header  // A stitch with no height.
  10, 9      => :bad_header  // Too many carriers.
  11, 0      => :bad_header  // No yarns.
  17, 0xff   => :bad_header  // A name that isn't UTF-8.
  17, 0x1b   => :bad_header  // An escape in a name.
  37, 0b01   => :bad_row     // A swap before the first row.
  38, 0b1010 => :bad_row     // A stitch past the end of the row.
  39, 0b110  => :bad_row     // A swap of a third carrier.
  40, 1      => :bad_row     // A swap that changes nothing.
  40, 0      => :bad_row     // One yarn in two carriers.
  40, 4      => :bad_row     // A yarn that isn't in stock.
  44, 2      => :bad_row     // A yarn that moves to another carrier.
}
