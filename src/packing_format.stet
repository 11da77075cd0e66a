// The format that's described at the top of packing.stet, in the terms that its claims use. None of
// this runs.

part of packing

spec fn file_bytes(program: Program) -> List<u8> {
  body = signature.bytes + program_bytes(program)
  body + crc.crc32_of(0, body).le_bytes()
}

spec fn program_bytes(program: Program) -> List<u8> {
  header_bytes(program.setup, program.rows.size)
    + threading_bytes(program.rows[0].loaded)
    + rows_bytes(program, program.rows.size)
}

spec fn two_bytes(number: Int) -> List<u8> { [u8.wrap(number), u8.wrap(number >> 8)] }

spec fn header_bytes(setup: Setup, row_count: Int) -> List<u8> {
  two_bytes(setup.width)
    + two_bytes(row_count)
    + [setup.stitch.width, setup.stitch.height, u8(setup.carriers)]
    + stock_bytes(setup.stock)
}

spec fn stock_bytes(stock: [Yarn]) -> List<u8> {
  two_bytes(stock.size) + stock.flat_map(yarn_bytes)
}

spec fn yarn_bytes(yarn: Yarn) -> List<u8> {
  [yarn.color.red, yarn.color.green, yarn.color.blue]
    + leb128.encoding(yarn.name.size)
    + yarn.name.bytes
}

spec fn threading_bytes(loaded: [YarnId]) -> List<u8> { loaded.flat_map(yarn => two_bytes(yarn)) }

spec fn rows_bytes(program: Program, count: Int) -> List<u8> {
  range_list(0, count).flat_map(at => row_bytes(program, at))
}

spec fn row_bytes(program: Program, at: Int) -> List<u8> {
  row = program.rows.get(at) else return []
  swap_bytes(program.rows[max(at - 1, 0)].loaded, row.loaded)
    + stitch_bytes(row.stitches, bits_per_stitch(program.setup.carriers))
}

// ## A row's swaps

spec fn swap_bytes(before: [YarnId], after: [YarnId]) -> List<u8> {
  [swap_mask(before, after, after.size)] + new_yarns(before, after, after.size)
}

spec fn has_new_yarn(carrier: Int, before: [YarnId], after: [YarnId]) -> Bool {
  0 <= carrier < min(before.size, after.size) and before[carrier] != after[carrier]
}

// A bit for each of the first `count` carriers.
spec fn swap_mask(before: [YarnId], after: [YarnId], count: Int) -> u8 {
  claim every bit in 0..8 {
    (((result >> bit) & 1) == 1) == (bit < count and has_new_yarn(bit, before, after))
  }

  if count <= 0 { return 0 }
  lower = swap_mask(before, after, count - 1)
  if count <= 8 and has_new_yarn(count - 1, before, after) {
    lower | (u8(1) << (count - 1))
  } else {
    lower
  }
}

spec fn new_yarns(before: [YarnId], after: [YarnId], count: Int) -> List<u8> {
  range_list(0, count).flat_map(carrier => new_yarn(carrier, before, after))
}

spec fn new_yarn(carrier: Int, before: [YarnId], after: [YarnId]) -> List<u8> {
  if has_new_yarn(carrier, before, after) { two_bytes(after[carrier]) } else { [] }
}

// ## A row's stitches

spec fn fit_in(stitches: [u8], bits: StitchBits) -> Bool {
  every stitch in stitches { stitch < 1 << bits }
}

spec fn is_packing_of(packed: [u8], stitches: [u8], bits: StitchBits) -> Bool {
  fit_in(stitches, bits) and packed == stitch_bytes(stitches, bits)
}

spec fn stitch_bytes(stitches: [u8], bits: StitchBits) -> List<u8> {
  opaque

  claim result.size == (stitches.size * bits + 7) / 8
  claim every at, byte in result { byte == stitch_byte(stitches, at, bits) }

  range_list(0, (stitches.size * bits + 7) / 8).map(at => stitch_byte(stitches, at, bits))
}

spec fn stitch_byte(stitches: [u8], at: Int, bits: StitchBits) -> u8 {
  byte_of(group_word(stitches, at / bits, bits), at % bits)
}

// Eight stitches as one number, which has `bits` bytes.
spec fn group_word(stitches: [u8], group: Int, bits: StitchBits) -> Int {
  opaque

  claim 0 <= result < 1 << 32

  stitch_at(stitches, 8 * group)
    + (stitch_at(stitches, 8 * group + 1) << bits)
    + (stitch_at(stitches, 8 * group + 2) << (2 * bits))
    + (stitch_at(stitches, 8 * group + 3) << (3 * bits))
    + (stitch_at(stitches, 8 * group + 4) << (4 * bits))
    + (stitch_at(stitches, 8 * group + 5) << (5 * bits))
    + (stitch_at(stitches, 8 * group + 6) << (6 * bits))
    + (stitch_at(stitches, 8 * group + 7) << (7 * bits))
}

spec fn stitch_at(stitches: [u8], column: Int) -> Int { stitches.get(column) else 0 }

spec fn byte_of(word: Int, at: Int) -> u8 {
  if at < 0 { 0 } else { u8.wrap(word >> (8 * at)) }
}
