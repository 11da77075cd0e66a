// The packed form of a stitch program, which the machine reads. Numbers are little-endian.
//
//   4 bytes       "KNT1"
//   2 + 2 bytes   the stitches in a row, and the rows
//   1 + 1 bytes   a stitch's width and height, as proportions
//   1 byte        the carriers
//   2 bytes       the yarns in stock
//   each yarn     red, green and blue, and then its name's size in LEB128, and its name in UTF-8
//   each carrier  2 bytes for the yarn that it's threaded with
//   each row      1 byte with a bit for each carrier that's swapped before it, lowest first
//                 2 bytes for each of those carriers' new yarns
//                 each stitch's carrier, in 1 to 3 bits, lowest first, and zeros to fill the byte
//   4 bytes       the CRC-32 of all the rest

part packing_format, proofs/packing

import crc
import cursor { Cursor }
import leb128
import parallel
import ./carriers { count_carrier_swaps }
import ./color { Rgb }
import ./machine { CarrierCount, Extent, YarnId, max_carriers }
import ./program { Program, Proportion, Row, Setup, StitchShape }
import ./stock { Stock, Yarn, YarnName }

const signature = "KNT1"

type StitchBits = Int where 1 <= it <= 3

pub table Damage | message: Str {
  not_a_program  | "this isn't a stitch program"
  bad_checksum   | "the program is damaged: its checksum is wrong"
  wrong_size     | "the program's size doesn't match its header"
  bad_header     | "the program's header is invalid"
  bad_row        | "the program has a row that the machine can't knit"
}

pub Damage is Shown {
  fn text(self) -> Text { @message }
}

// ## Writing

pub fn encode(program: Program) -> List<u8> {
  claim result == file_bytes(program)
  claim never panics

  var out = copy signature.bytes
  put_header(edit out, program.setup, program.rows.size)
  put_threading(edit out, program.rows[0].loaded)
  put_rows(edit out, program)
  out.put_le32(crc.crc32(0, out))
  out
}

fn put_header(edit out: List<u8>, setup: Setup, row_count: Extent) {
  claim out == old out + header_bytes(setup, row_count)

  out.put_le16(u16(setup.width))
  out.put_le16(u16(row_count))
  out.extend([setup.stitch.width, setup.stitch.height, u8(setup.carriers)])
  out.put_le16(u16(setup.stock.size))
  spec numbers = out
  for id, yarn in setup.stock {
    invariant out == numbers + setup.stock[..id].flat_map(yarn_bytes)

    out.extend([yarn.color.red, yarn.color.green, yarn.color.blue])
    cursor.put_length_prefixed(edit out, yarn.name)
  }
}

fn put_threading(edit out: List<u8>, loaded: [YarnId]) {
  claim out == old out + threading_bytes(loaded)

  for yarn in loaded { out.put_le16(yarn) }
}

// Each row's size is known from its swaps, so the rows can all be packed at once.
fn put_rows(edit out: List<u8>, program: Program) {
  claim never panics
  claim out == old out + rows_bytes(program, program.rows.size)

  starts = row_starts(program, out.size)
  end = starts[program.rows.size]
  out.reserve(end + 4 - out.size)
  out.grow_to(end, 0)
  parallel.parts(edit out, starts, (at, edit bytes) => {
    invariant out.size == end and starts[at] <= end
    invariant out[..starts[at]] == old out + rows_bytes(program, at)

    put_row(edit bytes, program, at)
  })
}

// Returns where each row starts, and then where the last one ends.
fn row_starts(program: Program, first: Size) -> List<Int> {
  claim never panics
  claim every at in 1..result.size {
    first <= result[at - 1] <= result[at] <= result[result.size - 1]
  }

  claim every at, start in result { start <= first + at * max_row_size }
  claim result.size == program.rows.size + 1
  claim every at, start in result { start == first + rows_bytes(program, at).size }

  rows = program.rows[..]
  bits = bits_per_stitch(program.setup.carriers)
  var starts: List<Int> = [first]
  for at, row in rows {
    invariant starts.size == at + 1
    invariant every i in 1..starts.size { first <= starts[i - 1] <= starts[i] <= starts[at] }
    invariant every i, start in starts { start <= first + i * max_row_size }
    invariant every i, start in starts { start == first + rows_bytes(program, i).size }

    swaps = count_carrier_swaps(rows[max(at - 1, 0)].loaded, row.loaded)
    proof each_swap_takes_two_bytes(rows[max(at - 1, 0)].loaded, row.loaded, row.loaded.size)
    starts.push(starts[at] + 1 + 2 * swaps + packed_size(row.stitches.size, bits))
  }

  starts
}

fn put_row(edit out: [u8], program: Program, at: Size) {
  proved require at < program.rows.size and out.size == row_bytes(program, at).size
  claim never panics
  claim out == row_bytes(program, at)

  row = program.rows[at]
  used = put_swaps(edit out, program.rows[max(at - 1, 0)].loaded, row.loaded)
  put_stitches(edit out[used..], row.stitches, bits_per_stitch(program.setup.carriers))
}

// Returns how many bytes that took.
fn put_swaps(edit out: [u8], before: [YarnId], after: [YarnId]) -> Size {
  proved require before.size == after.size <= max_carriers
  proved require swap_bytes(before, after).size <= out.size
  claim never panics
  claim result <= out.size and out[..result] == swap_bytes(before, after)

  var mask: u8 = 0, used: Size = 1
  for carrier, yarn in after {
    invariant mask == swap_mask(before, after, carrier) and used >= 1
    invariant used <= out.size and out[1..used] == new_yarns(before, after, carrier)

    proof new_yarns_split(before, after, carrier)
    if before[carrier] == yarn { continue }
    mask |= u8(1) << carrier
    out.store_le16(used, yarn)
    used += 2
  }

  out[0] = mask
  used
}

fn put_stitches(edit out: [u8], stitches: [u8], bits: StitchBits) {
  proved require fit_in(stitches, bits)
  claim out == stitch_bytes(stitches, bits)

  match bits {
    1 => pack(stitches, edit out, 1)
    2 => pack(stitches, edit out, 2)
    else => pack(stitches, edit out, 3)
  }
}

// Eight stitches fill a whole number of bytes, so each group of them is packed in one word. Until
// the row's end is near, all of that word is stored, and the next one overwrites what's spare.
inline fn pack(stitches: [u8], edit packed: [u8], bits: StitchBits) {
  require packed.size == packed_size(stitches.size, bits)
  proved require fit_in(stitches, bits)
  claim packed == stitch_bytes(stitches, bits)

  whole = max(packed.size - 4, 0) / bits
  for group in 0..whole {
    invariant every at in 0..group * bits { packed[at] == stitch_byte(stitches, at, bits) }

    eight = stitches.load_le64(8 * group)
    proof squeezing_packs_a_group(eight, stitches, group, bits)
    packed.store_le32(group * bits, squeezed(eight, bits))
  }

  for group in whole..stitches.size.ceil_div(8) {
    invariant every at in 0..min(group * bits, packed.size) {
      packed[at] == stitch_byte(stitches, at, bits)
    }

    eight = stitches[8 * group..].load_le64_padded()
    proof squeezing_packs_a_group(eight, stitches, group, bits)
    word = squeezed(eight, bits)
    for i, edit byte in packed.chunk_up_to(group, bits) { byte = u8.wrap(word >> (8 * i)) }
  }
}

// Closes the gaps between eight stitches, by joining them in twos, then fours, and then all.
inline fn squeezed(stitches: u64, bits: StitchBits) -> u32 {
  twos = (stitches | (stitches >> (8 - bits))) & low_bits(2 * bits, 0x0001_0001_0001_0001)
  fours = (twos | (twos >> (16 - 2 * bits))) & low_bits(4 * bits, 0x0000_0001_0000_0001)
  u32.wrap(fours | (fours >> (32 - 4 * bits)))
}

inline fn spread(word: u32, bits: StitchBits) -> u64 {
  all = u64(word) & low_bits(8 * bits, 1)
  fours = (all | (all <<% (32 - 4 * bits))) & low_bits(4 * bits, 0x0000_0001_0000_0001)
  twos = (fours | (fours <<% (16 - 2 * bits))) & low_bits(2 * bits, 0x0001_0001_0001_0001)
  (twos | (twos <<% (8 - bits))) & low_bits(bits, 0x0101_0101_0101_0101)
}

// Sets `count` bits, from each bit of `starts` up.
inline fn low_bits(count: Int, starts: u64) -> u64 {
  require 0 <= count <= 24

  (starts <<% count) -% starts
}

table bits_per_stitch(carriers: CarrierCount) -> StitchBits {
  1..=2 => 1
  3..=4 => 2
  else  => 3
}

fn packed_size(stitches: Size, bits: StitchBits) -> Size { (stitches * bits + 7) / 8 }

// ## Reading

pub fn decode(bytes: [u8]) -> Program fails Damage {
  claim never panics
  claim every program: Program {
    if bytes == file_bytes(program) { succeeds and result == program }
  }

  if not bytes.starts_with(signature) { fail :not_a_program }
  checksum_at = bytes.size - 4
  if checksum_at < signature.size { fail :wrong_size }
  if bytes.load_le32(checksum_at) != crc.crc32(0, bytes[..checksum_at]) { fail :bad_checksum }

  var input = cursor.new(bytes[signature.size..checksum_at])
  decoded = read_program(edit input) catch cursor.Error(_) { fail :wrong_size }
  if not input.is_at_end() { fail :wrong_size }
  decoded
}

pub proof fn decoding_undoes_encoding(program: Program) { claim decode(encode(program)) == program }

data PackedRow { loaded: List<YarnId>, stitches: [u8] }

// Each reader claims that if some value's bytes come next, it returns that value and passes them.
fn read_program(edit input: Cursor) -> Program {
  claim every program: Program {
    if (old input.rest).starts_with(program_bytes(program)) {
      succeeds and result == program and old input.rest == program_bytes(program) + input.rest
    }
  }

  (setup, row_count) = read_header(edit input)
  threading = read_threading(edit input, setup.carriers)
  packed = read_rows(edit input, setup, threading, row_count)
  rows = unpack_rows(packed, setup)
  Program.of(setup, rows) else fail Damage.bad_row
}

fn read_threading(edit input: Cursor, carriers: CarrierCount) -> List<YarnId> {
  claim if succeeds { result.size == carriers }
  claim every loaded: List<YarnId> {
    if loaded.size == carriers and (old input.rest).starts_with(threading_bytes(loaded)) {
      succeeds and result == loaded and old input.rest == threading_bytes(loaded) + input.rest
    }
  }

  var found = List<YarnId>()
  for carrier in 0..carriers {
    invariant found.size == carrier and every loaded: List<YarnId> {
      if loaded.size == carriers and (old input.rest).starts_with(threading_bytes(loaded)) {
        found == loaded[..carrier] and old input.rest == threading_bytes(found) + input.rest
      }
    }

    found.push(input.le16())
  }

  found
}

fn read_rows(
  edit input: Cursor,
  setup: Setup,
  threading: [YarnId],
  count: Extent,
) -> List<PackedRow> {
  require threading.size <= max_carriers
  claim every program: Program {
    if are_rows_next(program, old input.rest, setup, threading, count) {
      succeeds
        and result.size == count
        and are_first_rows(result, program)
        and old input.rest == rows_bytes(program, count) + input.rest
    }
  }

  var loaded = copy threading, packed = List<PackedRow>()
  for at in 0..count {
    invariant packed.size == at and loaded.size == threading.size
    invariant every program: Program {
      if are_rows_next(program, old input.rest, setup, threading, count) {
        are_first_rows(packed, program)
          and loaded == program.rows[max(at - 1, 0)].loaded
          and old input.rest == rows_bytes(program, at) + input.rest
      }
    }

    prove every program: Program {
      if are_rows_next(program, old input.rest, setup, threading, count) {
        is_row_next(program, at, input.rest, setup, loaded)
      }
    } by {
      rows_split(program, at)
    }

    row = read_row(edit input, setup, loaded, at)
    loaded = row.loaded
    packed.push(row)
  }

  packed
}

fn read_row(edit input: Cursor, setup: Setup, before: [YarnId], at: Size) -> PackedRow {
  require before.size <= max_carriers
  claim if succeeds { result.loaded.size == before.size }
  claim every program: Program {
    if is_row_next(program, at, old input.rest, setup, before) {
      succeeds
        and is_row(result, program, at)
        and old input.rest == row_bytes(program, at) + input.rest
    }
  }

  loaded = read_swaps(edit input, before)

  // A swap before the first row would be missing from the count, which starts at that row.
  if at == 0 and loaded != before { fail Damage.bad_row }
  stitches = read_stitches(edit input, setup.width, bits_per_stitch(setup.carriers))
  PackedRow { loaded, stitches }
}

fn unpack_rows(packed: [PackedRow], setup: Setup) -> List<Row> {
  claim every program: Program {
    if program.setup == setup
        and packed.size == program.rows.size
        and are_first_rows(packed, program) {
      result == program.rows
    }
  }

  bits = bits_per_stitch(setup.carriers)
  parallel.map(packed, row => {
    Row { loaded: row.loaded, stitches: unpacked(row.stitches, setup.width, bits) }
  })
}

// Returns the setup, and the number of rows.
fn read_header(edit input: Cursor) -> (Setup, Extent) {
  claim every program: Program {
    header = header_bytes(program.setup, program.rows.size)
    if (old input.rest).starts_with(header) {
      succeeds
        and result.0 == program.setup
        and result.1 == program.rows.size
        and old input.rest == header + input.rest
    }
  }

  width = Extent.of(input.le16()) else fail Damage.bad_header
  row_count = Extent.of(input.le16()) else fail Damage.bad_header
  stitch_width = Proportion.of(input.u8()) else fail Damage.bad_header
  stitch_height = Proportion.of(input.u8()) else fail Damage.bad_header
  carriers = CarrierCount.of(input.u8()) else fail Damage.bad_header
  stock = read_stock(edit input)

  stitch = StitchShape { width: stitch_width, height: stitch_height }
  (Setup { width, stitch, carriers, stock }, row_count)
}

fn read_stock(edit input: Cursor) -> Stock {
  claim every stock: Stock {
    if (old input.rest).starts_with(stock_bytes(stock)) {
      succeeds and result == stock and old input.rest == stock_bytes(stock) + input.rest
    }
  }

  count = Extent.of(input.le16()) else fail Damage.bad_header
  var found = List<Yarn>()
  for id in 0..count {
    invariant found.size == id and every stock: Stock {
      if (old input.rest).starts_with(stock_bytes(stock)) {
        count == stock.size
          and found == stock[..id]
          and old input.rest == two_bytes(count) + stock[..id].flat_map(yarn_bytes) + input.rest
      }
    }

    found.push(read_yarn(edit input))
  }

  found
}

fn read_yarn(edit input: Cursor) -> Yarn {
  claim every yarn: Yarn {
    if (old input.rest).starts_with(yarn_bytes(yarn)) {
      succeeds and result == yarn and old input.rest == yarn_bytes(yarn) + input.rest
    }
  }

  color = Rgb { red: input.u8(), green: input.u8(), blue: input.u8() }
  text = input.length_prefixed().utf8() else fail Damage.bad_header
  name = YarnName.of(text) else fail Damage.bad_header
  Yarn { color, name }
}

// Returns what's loaded once a row's swaps have been made.
fn read_swaps(edit input: Cursor, before: [YarnId]) -> List<YarnId> {
  require before.size <= max_carriers

  // Each swap in the bytes changes one carrier's yarn, so counting changes counts the swaps.
  claim if succeeds {
    result.size == before.size
      and old input.rest.size - input.rest.size == 1 + 2 * count_carrier_swaps(before, result)
  }

  claim every next: List<YarnId> {
    if are_swaps_next(before, next, old input.rest) {
      succeeds and result == next and old input.rest == swap_bytes(before, next) + input.rest
    }
  }

  mask = u32(input.u8())
  prove every next: List<YarnId> {
    if are_swaps_next(before, next, old input.rest) { is_mask_of(mask, before, next) }
  } by {
    a_mask_has_its_swaps(before, next)
  }

  if (mask >> before.size) != 0 { fail Damage.bad_row }

  var after = List<YarnId>()
  for carrier, held in before {
    invariant after.size == carrier and every next: List<YarnId> {
      if are_swaps_next(before, next, old input.rest) {
        after == next[..carrier]
          and old input.rest == [u8(mask)] + new_yarns(before, next, carrier) + input.rest
      }
    }

    prove every next: List<YarnId> {
      if are_swaps_next(before, next, old input.rest) {
        input.rest.starts_with(new_yarn(carrier, before, next))
      }
    } by {
      new_yarns_split(before, next, carrier)
    }

    is_swapped = ((mask >> carrier) & 1) == 1
    yarn = if is_swapped { input.le16() } else { held }
    if is_swapped and yarn == held { fail Damage.bad_row }
    after.push(yarn)
  }

  after
}

// Returns a row's stitches, still packed.
fn read_stitches(edit input: Cursor, count: Extent, bits: StitchBits) -> [u8] {
  claim every row: List<u8> {
    if row.size == count
        and fit_in(row, bits)
        and (old input.rest).starts_with(stitch_bytes(row, bits)) {
      succeeds and result == stitch_bytes(row, bits) and old input.rest == result + input.rest
    }
  } by {
    the_last_byte_is_filled_with_zeros(row, bits)
  }

  packed = input.bytes(packed_size(count, bits))
  used = count * bits % 8
  if used > 0 and (packed[packed.size - 1] >> used) != 0 { fail Damage.bad_row }
  packed
}

fn unpacked(packed: [u8], count: Extent, bits: StitchBits) -> List<u8> {
  claim every row: List<u8> {
    if row.size == count and is_packing_of(packed, row, bits) { result == row }
  }

  var stitches = List.filled(count.round_up(8), u8(0))
  match bits {
    1 => unpack(packed, edit stitches, 1)
    2 => unpack(packed, edit stitches, 2)
    else => unpack(packed, edit stitches, 3)
  }

  stitches.truncate(count)
  stitches
}

inline fn unpack(packed: [u8], edit stitches: [u8], bits: StitchBits) {
  claim are_unpacked(stitches, stitches.size / 8, packed, bits)

  groups = stitches.size / 8
  whole = min(max(packed.size - 4, 0) / bits, groups)
  for group in 0..whole {
    invariant are_unpacked(stitches, group, packed, bits)

    word = packed.load_le32(group * bits)
    proof a_word_unpacks_to_its_group(word, packed, group, bits)
    stitches.store_le64(8 * group, spread(word, bits))
  }

  for group in whole..groups {
    invariant are_unpacked(stitches, group, packed, bits)

    word = u32.wrap(packed[min(group * bits, packed.size)..].load_le64_padded())
    proof a_word_unpacks_to_its_group(word, packed, group, bits)
    stitches.store_le64(8 * group, spread(word, bits))
  }
}
