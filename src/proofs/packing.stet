// Why packing eight stitches at a time follows the format, and why unpacking undoes it.

part of packing

// Whether a word has a byte for each stitch of a group.
spec fn holds_group(word: u64, stitches: [u8], group: Int) -> Bool {
  every k in 0..8 { byte_of(word, k) == stitch_at(stitches, 8 * group + k) }
}

// The same as `group_word`, for stitches that are a word's bytes.
spec fn joined(word: u64, bits: StitchBits) -> Int {
  Int(word & 255)
    + (Int((word >> 8) & 255) << bits)
    + (Int((word >> 16) & 255) << (2 * bits))
    + (Int((word >> 24) & 255) << (3 * bits))
    + (Int((word >> 32) & 255) << (4 * bits))
    + (Int((word >> 40) & 255) << (5 * bits))
    + (Int((word >> 48) & 255) << (6 * bits))
    + (Int(word >> 56) << (7 * bits))
}

// Keeps each byte's low bits.
spec fn masked(word: u64, bits: StitchBits) -> u64 {
  match bits {
    1 => word & 0x0101_0101_0101_0101
    2 => word & 0x0303_0303_0303_0303
    else => word & 0x0707_0707_0707_0707
  }
}

spec fn has_small_bytes(word: u64, bits: StitchBits) -> Bool {
  every k in 0..8 { ((word >> (8 * k)) & 255) < 1 << bits }
}

// A proof by bits is only quick for one number of bits at a time, and with the others masked off.
proof fn squeezing_joins_bytes(word: u64, bits: StitchBits) {
  require has_small_bytes(word, bits)
  claim squeezed(word, bits) == joined(word, bits) and spread(squeezed(word, bits), bits) == word

  prove masked(word, bits) == word
  prove squeezed(masked(word, 1), 1) == joined(masked(word, 1), 1) by bits
  prove squeezed(masked(word, 2), 2) == joined(masked(word, 2), 2) by bits
  prove squeezed(masked(word, 3), 3) == joined(masked(word, 3), 3) by bits
}

proof fn spreading_ignores_high_bytes(first: u32, second: u32, bits: StitchBits) {
  require every i in 0..bits { byte_of(first, i) == byte_of(second, i) }
  claim spread(first, bits) == spread(second, bits)

  prove (u64(first) & low_bits(8 * bits, 1)) == (u64(second) & low_bits(8 * bits, 1))
}

proof fn a_held_group_joins_up(word: u64, stitches: [u8], group: Int, bits: StitchBits) {
  require holds_group(word, stitches, group), fit_in(stitches, bits)
  claim has_small_bytes(word, bits)
  claim joined(word, bits) == group_word(stitches, group, bits)
}

proof fn squeezing_packs_a_group(word: u64, stitches: [u8], group: Int, bits: StitchBits) {
  require holds_group(word, stitches, group), fit_in(stitches, bits)
  claim squeezed(word, bits) == group_word(stitches, group, bits)

  squeezing_joins_bytes(word, bits)
}

proof fn spreading_unpacks_a_group(word: u32, stitches: [u8], group: Size, bits: StitchBits) {
  require fit_in(stitches, bits)
  require every i in 0..bits {
    byte_of(word, i) == byte_of(group_word(stitches, group, bits), i)
  }

  claim holds_group(spread(word, bits), stitches, group)

  start = min(8 * group, stitches.size)
  eight = stitches[start..min(start + 8, stitches.size)].load_le64_padded()
  a_held_group_joins_up(eight, stitches, group, bits)
  squeezing_joins_bytes(eight, bits)
  spreading_ignores_high_bytes(word, squeezed(eight, bits), bits)
}

proof fn bytes_past_the_row_are_zero(stitches: [u8], at: Int, bits: StitchBits) {
  require fit_in(stitches, bits), 8 * at >= stitches.size * bits
  claim stitch_byte(stitches, at, bits) == 0
}

proof fn the_last_byte_is_filled_with_zeros(stitches: [u8], bits: StitchBits) {
  require fit_in(stitches, bits)

  spec used = stitches.size * bits
  claim stitch_byte(stitches, used / 8, bits) >> (used % 8) == 0
}

proof fn a_word_unpacks_to_its_group(word: u32, packed: [u8], group: Size, bits: StitchBits) {
  require every i in 0..4 { byte_of(word, i) == (packed.get(group * bits + i) else 0) }
  claim every row: List<u8> {
    if is_packing_of(packed, row, bits) { holds_group(spread(word, bits), row, group) }
  } by {
    prove every i in 0..bits { byte_of(word, i) == byte_of(group_word(row, group, bits), i) } by {
      if group * bits + i >= packed.size {
        bytes_past_the_row_are_zero(row, group * bits + i, bits)
      }
    }

    spreading_unpacks_a_group(word, row, group, bits)
  }
}

// Whether the first groups of stitches are those of any row that these bytes could have come from.
spec fn are_unpacked(stitches: [u8], groups: Int, packed: [u8], bits: StitchBits) -> Bool {
  8 * groups <= stitches.size and every row: List<u8> {
    if is_packing_of(packed, row, bits) {
      every column in 0..8 * groups { stitches[column] == stitch_at(row, column) }
    }
  }
}

// ## Swaps

proof fn each_swap_takes_two_bytes(before: [YarnId], after: [YarnId], count: Int) {
  require before.size == after.size, 0 <= count <= after.size
  claim new_yarns(before, after, count).size
    == 2 * range_list(0, count).count(carrier => before[carrier] != after[carrier])

  if count > 0 { each_swap_takes_two_bytes(before, after, count - 1) }
}

spec fn are_swaps_next(before: [YarnId], after: [YarnId], bytes: [u8]) -> Bool {
  before.size == after.size and bytes.starts_with(swap_bytes(before, after))
}

spec fn is_mask_of(mask: u32, before: [YarnId], after: [YarnId]) -> Bool {
  (mask >> before.size) == 0 and every carrier in 0..before.size {
    (((mask >> carrier) & 1) == 1) == has_new_yarn(carrier, before, after)
  }
}

proof fn a_mask_has_its_swaps(before: [YarnId], after: [YarnId]) {
  require before.size == after.size <= max_carriers
  claim is_mask_of(swap_mask(before, after, after.size), before, after)
}

proof fn new_yarns_split(before: [YarnId], after: [YarnId], carrier: Int) {
  require 0 <= carrier < after.size
  claim new_yarns(before, after, carrier + 1)
    == new_yarns(before, after, carrier) + new_yarn(carrier, before, after)
  claim new_yarns(before, after, carrier + 1).is_prefix_of(new_yarns(before, after, after.size))

  prove every end in carrier + 1..after.size + 1 {
    new_yarns(before, after, carrier + 1).is_prefix_of(new_yarns(before, after, end))
  }
}

// ## Rows

// No row comes near this, since a stitch takes less than a byte.
const max_row_size = 1 << 16

proof fn rows_split(program: Program, at: Int) {
  require 0 <= at < program.rows.size
  claim rows_bytes(program, at + 1) == rows_bytes(program, at) + row_bytes(program, at)
  claim rows_bytes(program, at + 1).is_prefix_of(rows_bytes(program, program.rows.size))

  prove every end in at + 1..program.rows.size + 1 {
    rows_bytes(program, at + 1).is_prefix_of(rows_bytes(program, end))
  }
}

// Whether these bytes start with the rows of a program that begins in this way.
spec fn are_rows_next(
  program: Program,
  bytes: [u8],
  setup: Setup,
  threading: [YarnId],
  count: Int,
) -> Bool {
  program.setup == setup
    and program.rows.size == count
    and program.rows[0].loaded == threading
    and bytes.starts_with(rows_bytes(program, count))
}

spec fn is_row_next(
  program: Program,
  at: Int,
  bytes: [u8],
  setup: Setup,
  before: [YarnId],
) -> Bool {
  program.setup == setup
    and 0 <= at < program.rows.size
    and program.rows[max(at - 1, 0)].loaded == before
    and bytes.starts_with(row_bytes(program, at))
}

spec fn is_row(packed: PackedRow, program: Program, at: Int) -> Bool {
  program.rows.get(at) is some(row)
    and packed.loaded == row.loaded
    and is_packing_of(packed.stitches, row.stitches, bits_per_stitch(program.setup.carriers))
}

spec fn are_first_rows(packed: [PackedRow], program: Program) -> Bool {
  every at, row in packed { is_row(row, program, at) }
}
