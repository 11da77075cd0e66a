// The format that's described at the top of packing.stet, in the terms that its claims use. None of
// this runs.

part of packing

// ## A row's stitches

spec fn fit_in(stitches: [u8], bits: StitchBits) -> Bool {
  every stitch in stitches { stitch < 1 << bits }
}

spec fn is_packing_of(packed: [u8], stitches: [u8], bits: StitchBits) -> Bool {
  fit_in(stitches, bits) and packed == stitch_bytes(stitches, bits)
}

spec fn stitch_bytes(stitches: [u8], bits: StitchBits) -> List<u8> {
  opaque

  claim result.size == (stitches.size * bits + 7) / 8
  claim every at, byte in result { byte == stitch_byte(stitches, at, bits) }

  range_list(0, (stitches.size * bits + 7) / 8).map(at => stitch_byte(stitches, at, bits))
}

spec fn stitch_byte(stitches: [u8], at: Int, bits: StitchBits) -> u8 {
  byte_of(group_word(stitches, at / bits, bits), at % bits)
}

// Eight stitches as one number, which has `bits` bytes.
spec fn group_word(stitches: [u8], group: Int, bits: StitchBits) -> Int {
  opaque

  claim 0 <= result < 1 << 32

  stitch_at(stitches, 8 * group)
    + (stitch_at(stitches, 8 * group + 1) << bits)
    + (stitch_at(stitches, 8 * group + 2) << (2 * bits))
    + (stitch_at(stitches, 8 * group + 3) << (3 * bits))
    + (stitch_at(stitches, 8 * group + 4) << (4 * bits))
    + (stitch_at(stitches, 8 * group + 5) << (5 * bits))
    + (stitch_at(stitches, 8 * group + 6) << (6 * bits))
    + (stitch_at(stitches, 8 * group + 7) << (7 * bits))
}

spec fn stitch_at(stitches: [u8], column: Int) -> Int { stitches.get(column) else 0 }

spec fn byte_of(word: Int, at: Int) -> u8 {
  if at < 0 { 0 } else { u8.wrap(word >> (8 * at)) }
}
