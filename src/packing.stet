// The packed form of a stitch program, which the machine reads. Numbers are little-endian.
//
//   4 bytes       "KNT1"
//   2 + 2 bytes   the stitches in a row, and the rows
//   1 + 1 bytes   a stitch's width and height, as proportions
//   1 byte        the carriers
//   2 bytes       the yarns in stock
//   each yarn     red, green and blue, and then its name's size in LEB128, and its name in UTF-8
//   each carrier  2 bytes for the yarn that it's threaded with
//   each row      1 byte with a bit for each carrier that's swapped before it, lowest first
//                 2 bytes for each of those carriers' new yarns
//                 each stitch's carrier, in 1 to 3 bits, lowest first, and zeros to fill the byte
//   4 bytes       the CRC-32 of all the rest

import crc
import cursor { Cursor }
import ./carriers { changed_carriers }
import ./color { Rgb }
import ./machine { CarrierCount, Extent, YarnId, max_carriers }
import ./program { Program, Proportion, Row, Setup, StitchShape }
import ./stock { Yarn, YarnName }

const signature = "KNT1"

type StitchBits = Int where 1 <= it <= 3

pub table Damage | message: Str {
  not_a_program  | "this isn't a stitch program"
  bad_checksum   | "the program is damaged: its checksum is wrong"
  wrong_size     | "the program's size doesn't match its header"
  bad_header     | "the program's header is invalid"
  bad_row        | "the program has a row that the machine can't knit"
}

pub Damage is Shown {
  fn text(self) -> Text { @message }
}

// ## Writing

pub fn encode(program: Program) -> List<u8> {
  var out = copy signature.bytes
  put_header(edit out, program.setup, program.rows.size)

  var loaded = program.rows[0].loaded[..]
  for yarn in loaded { out.put_le16(yarn) }
  for row in program.rows {
    put_swaps(edit out, loaded, row.loaded)
    put_stitches(edit out, row.stitches, bits_per_stitch(program.setup.carriers))
    loaded = row.loaded[..]
  }

  out.put_le32(crc.crc32(0, out))
  out
}

fn put_header(edit out: List<u8>, setup: Setup, row_count: Extent) {
  out.put_le16(u16(setup.width))
  out.put_le16(u16(row_count))
  out.extend([setup.stitch.width, setup.stitch.height, u8(setup.carriers)])
  out.put_le16(u16(setup.stock.size))
  for yarn in setup.stock {
    out.extend([yarn.color.red, yarn.color.green, yarn.color.blue])
    cursor.put_length_prefixed(edit out, yarn.name)
  }
}

fn put_swaps(edit out: List<u8>, before: [YarnId], after: [YarnId]) {
  mask_at = out.size
  out.push(0)
  for carrier, yarn in after {
    if before[carrier] == yarn { continue }
    out[mask_at] |= u8(1) << carrier
    out.put_le16(yarn)
  }
}

// Eight stitches fill a whole number of bytes, so each group of them is packed in one word.
fn put_stitches(edit out: List<u8>, stitches: [u8], bits: StitchBits) {
  for group in stitches.chunks(8) {
    var word: u32 = 0
    for i, carrier in group { word |= u32(carrier) << (i * bits) }
    out.extend(word.le_bytes()[..packed_size(group.size, bits)])
  }
}

table bits_per_stitch(carriers: CarrierCount) -> StitchBits {
  1..=2 => 1
  3..=4 => 2
  else  => 3
}

fn packed_size(stitches: Size, bits: StitchBits) -> Size { (stitches * bits + 7) / 8 }

// ## Reading

pub fn decode(bytes: [u8]) -> Program fails Damage {
  claim never panics

  if not bytes.starts_with(signature) { fail :not_a_program }
  checksum_at = bytes.size - 4
  if checksum_at < signature.size { fail :wrong_size }
  if bytes.load_le32(checksum_at) != crc.crc32(0, bytes[..checksum_at]) { fail :bad_checksum }

  var input = cursor.new(bytes[signature.size..checksum_at])
  program = read_program(edit input) catch cursor.Error(_) { fail :wrong_size }
  if not input.is_at_end() { fail :wrong_size }
  program
}

fn read_program(edit input: Cursor) -> Program {
  (setup, row_count) = read_header(edit input)
  threading = List.filled_by(setup.carriers, _ => input.le16())

  var loaded = copy threading, rows = List<Row>()
  for at in 0..row_count {
    loaded = read_swaps(edit input, loaded)

    // A swap before the first row would be missing from the count, which starts at that row.
    if at == 0 and loaded != threading { fail Damage.bad_row }
    stitches = read_stitches(edit input, setup.width, bits_per_stitch(setup.carriers))
    rows.push(Row { loaded, stitches })
  }

  Program.of(setup, rows) else fail Damage.bad_row
}

// Returns the setup, and the number of rows.
fn read_header(edit input: Cursor) -> (Setup, Extent) {
  width = Extent.of(input.le16()) else fail Damage.bad_header
  row_count = Extent.of(input.le16()) else fail Damage.bad_header
  stitch_width = Proportion.of(input.u8()) else fail Damage.bad_header
  stitch_height = Proportion.of(input.u8()) else fail Damage.bad_header
  carriers = CarrierCount.of(input.u8()) else fail Damage.bad_header
  yarn_count = Extent.of(input.le16()) else fail Damage.bad_header
  stock = List.filled_by(yarn_count, _ => read_yarn(edit input))

  stitch = StitchShape { width: stitch_width, height: stitch_height }
  (Setup { width, stitch, carriers, stock }, row_count)
}

fn read_yarn(edit input: Cursor) -> Yarn {
  color = Rgb { red: input.u8(), green: input.u8(), blue: input.u8() }
  text = input.length_prefixed().utf8() else fail Damage.bad_header
  name = YarnName.of(text) else fail Damage.bad_header
  Yarn { color, name }
}

// Returns what's loaded once a row's swaps have been made.
fn read_swaps(edit input: Cursor, before: [YarnId]) -> List<YarnId> {
  require before.size <= max_carriers

  // Each swap in the bytes changes one carrier's yarn, so counting changes counts the swaps.
  claim if succeeds {
    result.size == before.size
      and old input.rest.size - input.rest.size == 1 + 2 * changed_carriers(before, result)
  }

  mask = u32(input.u8())
  if (mask >> before.size) != 0 { fail Damage.bad_row }

  var after = List<YarnId>()
  for carrier, held in before {
    is_swapped = ((mask >> carrier) & 1) == 1
    yarn = if is_swapped { input.le16() } else { held }
    if is_swapped and yarn == held { fail Damage.bad_row }
    after.push(yarn)
  }

  after
}

fn read_stitches(edit input: Cursor, count: Extent, bits: StitchBits) -> List<u8> {
  var stitches = List.filled(count, u8(0))
  mask = (u32(1) << bits) - 1
  for start in 0..count by 8 {
    edit group = stitches[start..min(start + 8, count)]
    var word: u32 = 0
    for i, byte in input.bytes(packed_size(group.size, bits)) { word |= u32(byte) << (8 * i) }
    for edit carrier in group {
      carrier = u8(word & mask)
      word >>= bits
    }

    if word != 0 { fail Damage.bad_row }
  }

  stitches
}
