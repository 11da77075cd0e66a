// The packed form of a stitch program, which the machine reads. Numbers are little-endian.
//
//   4 bytes       "KNT1"
//   2 + 2 bytes   the stitches in a row, and the rows
//   1 + 1 bytes   a stitch's width and height, as proportions
//   1 byte        the carriers
//   2 bytes       the yarns in stock
//   each yarn     red, green and blue, and then its name's size in LEB128, and its name in UTF-8
//   each carrier  2 bytes for the yarn that it's threaded with
//   each row      1 byte with a bit for each carrier that's swapped before it, lowest first
//                 2 bytes for each of those carriers' new yarns
//                 each stitch's carrier, in 1 to 3 bits, lowest first, and zeros to fill the byte
//   4 bytes       the CRC-32 of all the rest

part packing_format, proofs/packing

import crc
import cursor { Cursor }
import leb128
import parallel
import ./carriers { changed_carriers }
import ./color { Rgb }
import ./machine { CarrierCount, Extent, YarnId, max_carriers }
import ./program { Program, Proportion, Row, Setup, StitchShape }
import ./stock { Yarn, YarnName }

const signature = "KNT1"

type StitchBits = Int where 1 <= it <= 3

pub table Damage | message: Str {
  not_a_program  | "this isn't a stitch program"
  bad_checksum   | "the program is damaged: its checksum is wrong"
  wrong_size     | "the program's size doesn't match its header"
  bad_header     | "the program's header is invalid"
  bad_row        | "the program has a row that the machine can't knit"
}

pub Damage is Shown {
  fn text(self) -> Text { @message }
}

// ## Writing

pub fn encode(program: Program) -> List<u8> {
  claim result == file_bytes(program)

  var out = copy signature.bytes
  put_header(edit out, program.setup, program.rows.size)
  put_threading(edit out, program.rows[0].loaded)
  put_rows(edit out, program)
  out.put_le32(crc.crc32(0, out))
  out
}

fn put_header(edit out: List<u8>, setup: Setup, row_count: Extent) {
  claim out == old out + header_bytes(setup, row_count)

  out.put_le16(u16(setup.width))
  out.put_le16(u16(row_count))
  out.extend([setup.stitch.width, setup.stitch.height, u8(setup.carriers)])
  out.put_le16(u16(setup.stock.size))
  spec numbers = out
  for id, yarn in setup.stock {
    invariant out == numbers + setup.stock[..id].flat_map(yarn_bytes)

    out.extend([yarn.color.red, yarn.color.green, yarn.color.blue])
    cursor.put_length_prefixed(edit out, yarn.name)
  }
}

fn put_threading(edit out: List<u8>, loaded: [YarnId]) {
  claim out == old out + loaded.flat_map(yarn => two_bytes(yarn))

  for yarn in loaded { out.put_le16(yarn) }
}

// Each row's size is known from its swaps, so the rows can all be packed at once.
fn put_rows(edit out: List<u8>, program: Program) {
  claim out == old out + rows_bytes(program, 0, program.rows.size)

  starts = row_starts(program, out.size)
  end = starts[program.rows.size]
  out.reserve(end + 4 - out.size)
  out.grow_to(end, 0)
  parallel.parts(edit out, starts, (at, edit bytes) => {
    invariant out.size == end and starts[at] <= end
    invariant out[..starts[at]] == old out + rows_bytes(program, 0, at)

    put_row(edit bytes, program, at)
  })
}

// Returns where each row starts, and then where the last one ends.
fn row_starts(program: Program, first: Size) -> List<Int> {
  claim result.size == program.rows.size + 1
  claim every at, start in result { start == first + rows_bytes(program, 0, at).size }

  rows = program.rows[..]
  bits = bits_per_stitch(program.setup.carriers)
  var starts: List<Int> = [first]
  for at, row in rows {
    invariant starts.size == at + 1
    invariant every i, start in starts { start == first + rows_bytes(program, 0, i).size }

    swaps = changed_carriers(rows[max(at - 1, 0)].loaded, row.loaded)
    proof each_swap_takes_two_bytes(rows[max(at - 1, 0)].loaded, row.loaded, row.loaded.size)
    starts.push(starts[at] + 1 + 2 * swaps + packed_size(row.stitches.size, bits))
  }

  starts
}

fn put_row(edit out: [u8], program: Program, at: Size) {
  claim out == row_bytes(program, at)

  row = program.rows[at]
  used = put_swaps(edit out, program.rows[max(at - 1, 0)].loaded, row.loaded)
  put_stitches(edit out[used..], row.stitches, bits_per_stitch(program.setup.carriers))
}

// Returns how many bytes that took.
fn put_swaps(edit out: [u8], before: [YarnId], after: [YarnId]) -> Size {
  claim result <= out.size and out[..result] == swap_bytes(before, after)

  var mask: u8 = 0, used: Size = 1
  for carrier, yarn in after {
    invariant mask == swap_mask(before, after, carrier) and used >= 1
    invariant out.is_empty()
      or (used <= out.size and out[1..used] == new_yarns(before, after, 0, carrier))

    if before[carrier] == yarn { continue }
    mask |= u8(1) << carrier
    out.store_le16(used, yarn)
    used += 2
  }

  out[0] = mask
  used
}

fn put_stitches(edit out: [u8], stitches: [u8], bits: StitchBits) {
  proved require fit_in(stitches, bits)
  claim out == stitch_bytes(stitches, bits)

  match bits {
    1 => pack(stitches, edit out, 1)
    2 => pack(stitches, edit out, 2)
    else => pack(stitches, edit out, 3)
  }
}

// Eight stitches fill a whole number of bytes, so each group of them is packed in one word. Until
// the row's end is near, all of that word is stored, and the next one overwrites what's spare.
inline fn pack(stitches: [u8], edit packed: [u8], bits: StitchBits) {
  require packed.size == packed_size(stitches.size, bits)
  proved require fit_in(stitches, bits)
  claim packed == stitch_bytes(stitches, bits)

  whole = max(packed.size - 4, 0) / bits
  for group in 0..whole {
    invariant every at in 0..group * bits { packed[at] == stitch_byte(stitches, at, bits) }

    eight = stitches.load_le64(8 * group)
    proof squeezing_packs_a_group(eight, stitches, group, bits)
    packed.store_le32(group * bits, squeezed(eight, bits))
  }

  for group in whole..stitches.size.ceil_div(8) {
    invariant every at in 0..min(group * bits, packed.size) {
      packed[at] == stitch_byte(stitches, at, bits)
    }

    eight = stitches[8 * group..].load_le64_padded()
    proof squeezing_packs_a_group(eight, stitches, group, bits)
    word = squeezed(eight, bits)
    for i, edit byte in packed.chunk_up_to(group, bits) { byte = u8.wrap(word >> (8 * i)) }
  }
}

// Closes the gaps between eight stitches, by joining them in twos, then fours, and then all.
inline fn squeezed(stitches: u64, bits: StitchBits) -> u32 {
  twos = (stitches | (stitches >> (8 - bits))) & low_bits(2 * bits, 0x0001_0001_0001_0001)
  fours = (twos | (twos >> (16 - 2 * bits))) & low_bits(4 * bits, 0x0000_0001_0000_0001)
  u32.wrap(fours | (fours >> (32 - 4 * bits)))
}

inline fn spread(word: u32, bits: StitchBits) -> u64 {
  all = u64(word) & low_bits(8 * bits, 1)
  fours = (all | (all <<% (32 - 4 * bits))) & low_bits(4 * bits, 0x0000_0001_0000_0001)
  twos = (fours | (fours <<% (16 - 2 * bits))) & low_bits(2 * bits, 0x0001_0001_0001_0001)
  (twos | (twos <<% (8 - bits))) & low_bits(bits, 0x0101_0101_0101_0101)
}

// Sets `count` bits, from each bit of `starts` up.
inline fn low_bits(count: Int, starts: u64) -> u64 {
  require 0 <= count <= 24

  (starts <<% count) -% starts
}

table bits_per_stitch(carriers: CarrierCount) -> StitchBits {
  1..=2 => 1
  3..=4 => 2
  else  => 3
}

fn packed_size(stitches: Size, bits: StitchBits) -> Size { (stitches * bits + 7) / 8 }

// ## Reading

pub fn decode(bytes: [u8]) -> Program fails Damage {
  claim never panics

  if not bytes.starts_with(signature) { fail :not_a_program }
  checksum_at = bytes.size - 4
  if checksum_at < signature.size { fail :wrong_size }
  if bytes.load_le32(checksum_at) != crc.crc32(0, bytes[..checksum_at]) { fail :bad_checksum }

  var input = cursor.new(bytes[signature.size..checksum_at])
  program = read_program(edit input) catch cursor.Error(_) { fail :wrong_size }
  if not input.is_at_end() { fail :wrong_size }
  program
}

data PackedRow { loaded: List<YarnId>, stitches: [u8] }

fn read_program(edit input: Cursor) -> Program {
  (setup, row_count) = read_header(edit input)
  threading = List.filled_by(setup.carriers, _ => input.le16())

  bits = bits_per_stitch(setup.carriers)
  var loaded = copy threading, packed = List<PackedRow>()
  for at in 0..row_count {
    loaded = read_swaps(edit input, loaded)

    // A swap before the first row would be missing from the count, which starts at that row.
    if at == 0 and loaded != threading { fail Damage.bad_row }
    packed.push(PackedRow { loaded, stitches: read_stitches(edit input, setup.width, bits) })
  }

  rows = parallel.map(packed, row => {
    Row { loaded: row.loaded, stitches: unpacked(row.stitches, setup.width, bits) }
  })

  Program.of(setup, rows) else fail Damage.bad_row
}

// Returns the setup, and the number of rows.
fn read_header(edit input: Cursor) -> (Setup, Extent) {
  width = Extent.of(input.le16()) else fail Damage.bad_header
  row_count = Extent.of(input.le16()) else fail Damage.bad_header
  stitch_width = Proportion.of(input.u8()) else fail Damage.bad_header
  stitch_height = Proportion.of(input.u8()) else fail Damage.bad_header
  carriers = CarrierCount.of(input.u8()) else fail Damage.bad_header
  yarn_count = Extent.of(input.le16()) else fail Damage.bad_header
  stock = List.filled_by(yarn_count, _ => read_yarn(edit input))

  stitch = StitchShape { width: stitch_width, height: stitch_height }
  (Setup { width, stitch, carriers, stock }, row_count)
}

fn read_yarn(edit input: Cursor) -> Yarn {
  color = Rgb { red: input.u8(), green: input.u8(), blue: input.u8() }
  text = input.length_prefixed().utf8() else fail Damage.bad_header
  name = YarnName.of(text) else fail Damage.bad_header
  Yarn { color, name }
}

// Returns what's loaded once a row's swaps have been made.
fn read_swaps(edit input: Cursor, before: [YarnId]) -> List<YarnId> {
  require before.size <= max_carriers

  // Each swap in the bytes changes one carrier's yarn, so counting changes counts the swaps.
  claim if succeeds {
    result.size == before.size
      and old input.rest.size - input.rest.size == 1 + 2 * changed_carriers(before, result)
  }

  mask = u32(input.u8())
  if (mask >> before.size) != 0 { fail Damage.bad_row }

  var after = List<YarnId>()
  for carrier, held in before {
    is_swapped = ((mask >> carrier) & 1) == 1
    yarn = if is_swapped { input.le16() } else { held }
    if is_swapped and yarn == held { fail Damage.bad_row }
    after.push(yarn)
  }

  after
}

// Returns a row's stitches, still packed.
fn read_stitches(edit input: Cursor, count: Extent, bits: StitchBits) -> [u8] {
  packed = input.bytes(packed_size(count, bits))
  used = count * bits % 8
  if used > 0 and (packed[packed.size - 1] >> used) != 0 { fail Damage.bad_row }
  packed
}

fn unpacked(packed: [u8], count: Extent, bits: StitchBits) -> List<u8> {
  claim every row: List<u8> {
    if row.size == count and is_packing_of(packed, row, bits) { result == row }
  }

  var stitches = List.filled(count.round_up(8), u8(0))
  match bits {
    1 => unpack(packed, edit stitches, 1)
    2 => unpack(packed, edit stitches, 2)
    else => unpack(packed, edit stitches, 3)
  }

  stitches.truncate(count)
  stitches
}

inline fn unpack(packed: [u8], edit stitches: [u8], bits: StitchBits) {
  claim are_unpacked(stitches, stitches.size / 8, packed, bits)

  groups = stitches.size / 8
  whole = min(max(packed.size - 4, 0) / bits, groups)
  for group in 0..whole {
    invariant are_unpacked(stitches, group, packed, bits)

    word = packed.load_le32(group * bits)
    proof a_word_unpacks_to_its_group(word, packed, group, bits)
    stitches.store_le64(8 * group, spread(word, bits))
  }

  for group in whole..groups {
    invariant are_unpacked(stitches, group, packed, bits)

    word = u32.wrap(packed[min(group * bits, packed.size)..].load_le64_padded())
    proof a_word_unpacks_to_its_group(word, packed, group, bits)
    stitches.store_le64(8 * group, spread(word, bits))
  }
}
