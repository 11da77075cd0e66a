// Reads a PNG in three stages, which can run at once and never hold much of it: a Reader checks the
// file's chunks, an Inflater turns them into lines, and a Decoder turns those into pixels.
//
// They fail at anything unusual, and leave it to `decode` to read that file or say what's wrong.

part of png

pub data Unusual {}

// Room for a line is made on the header's word, so a wider picture has to show its pixels first.
const max_streamed_width = 1 << 18

// Gives `size` bytes from a position in the file.
pub trait Source {
  size(self) -> Size
  read(self, at: Size, size: Size) -> List<u8> fails Unusual
    claim if succeeds { result.size == size and at + size <= @size() }
}

pub type Reader {
  chunks: Chunks,
  at: Size,
  left: Size = 0,         // The bytes of the current IDAT chunk that are still to come.
  checksum: u32? = none,  // That chunk's so far, or none between chunks.
  is_finished: Bool = false,
}
  claim not @chunks.header.is_interlaced

// Reads up to the first of the pixels.
pub fn Reader.new(source: any Source) -> Reader {
  claim never panics

  start = source.read(0, signature.size + 25)
  body = start.strip_prefix(signature) else fail Unusual {}
  var input = cursor.new(body)
  chunks = Chunks { header: read_first_chunk(edit input) catch _ { fail Unusual {} } }
  if chunks.header.is_interlaced or chunks.header.width > max_streamed_width { fail Unusual {} }

  var reader = Reader { chunks, at: start.size }
  while source.read(reader.at, 8)[4..] != "IDAT".bytes {
    if reader.read_other_chunk(source) == "IEND".bytes { fail Unusual {} }
  }

  reader
}

// The bytes in a line of the file, with its filter.
pub spec fn Reader.line_size(self) -> Int { 1 + @chunks.header.line_size(every_pixel) }

pub fn Reader.width(self) -> Side { @chunks.header.width }
pub fn Reader.height(self) -> Side { @chunks.header.height }

// There's room in a piece for one chunk's checksum, and the next one's size and kind.
pub type PieceSize = Size where it >= 12

// Reads about `size` more bytes, and passes on the compressed pixels in them. Returns false if the
// file had already ended.
pub fn Reader.next(edit self, source: any Source, size: PieceSize, add: fn([u8])) -> Bool {
  claim never panics

  if @is_finished { return false }
  if @at > source.size() { fail Unusual {} }
  piece = source.read(@at, min(size, source.size() - @at))
  var used: Size = 0
  loop {
    rest = piece[used..]
    if @checksum is some(checksum) {
      taken = min(@left, rest.size)
      sum = crc.crc32(checksum, rest[..taken])
      add(rest[..taken])
      (@checksum, @left, used) = (sum, @left - taken, used + taken)
      if @left > 0 or rest.size < taken + 4 { break }
      if rest.load_be32(taken) != sum { fail Unusual {} }
      (@checksum, used) = (none, used + 4)
    } else if rest.size < 8 {
      break
    } else if rest[4..8] == "IDAT".bytes {
      (@checksum, @left, used) = (crc.crc32(0, "IDAT"), rest.load_be32(0), used + 8)
    } else {
      @at += used
      @read_ending(source)
      return true
    }
  }

  if used == 0 { fail Unusual {} }
  @at += used
  true
}

fn Reader.read_ending(edit self, source: any Source) {
  while not @is_finished {
    kind = @read_other_chunk(source)
    if kind[..] is "IDAT" | "PLTE" | "tRNS" { fail Unusual {} }
    @is_finished = kind == "IEND".bytes
  }
}

// Returns the chunk's kind.
fn Reader.read_other_chunk(edit self, source: any Source) -> List<u8> {
  bytes = source.read(@at, 12 + Int(source.read(@at, 4).load_be32(0)))
  @at += bytes.size
  var input = cursor.new(bytes)
  (kind, contents) = read_chunk(edit input) catch _ { fail Unusual {} }
  if kind != "IEND".bytes {
    @chunks.add(kind, contents) catch _ { fail Unusual {} }
  }

  kind
}

// Lines are passed on in groups, which are all the same size apart from the last.
pub type Inflater {
  pub readonly group_lines: Size,
  pub readonly line_size: Size,
  decompressor: gzip.Decompressor,
  lines_left: Size,
}
  claim @group_lines > 0 and @line_size > 0 and @lines_left * @line_size <= 1 << 56

pub spec fn are_whole_lines(groups: [List<u8>], line_size: Int) -> Bool {
  line_size > 0
    and every group in groups { group.size >= line_size and group.size % line_size == 0 }
}

// A group has at least `group_size` bytes.
pub fn Inflater.new(reader: Reader, group_size: Size) -> Inflater {
  require group_size > 0
  claim if succeeds { result.line_size == reader.line_size() }
  claim never panics

  header = reader.chunks.header
  line_size = 1 + header.line_size(every_pixel)
  size = header.filtered_size() else fail Unusual {}
  prove header.passes() == [every_pixel]
  Inflater {
    group_lines: group_size.ceil_div(line_size).round_up(filters.wave_lines),
    line_size,
    decompressor: gzip.Decompressor.new(:zlib, size),
    lines_left: header.height,
  }
}

// Returns groups of about `size` bytes in all. `refill` is as in `Reader.next`.
pub fn Inflater.next(
  edit self,
  size: Size,
  refill: fn(fn([u8])) -> Bool fails Unusual,
) -> List<List<u8>> {
  claim @line_size == old @line_size
  claim if succeeds { are_whole_lines(result, @line_size) }
  claim never panics

  var groups = List<List<u8>>(), total = 0
  while total < size and @lines_left > 0 {
    lines = min(@group_lines, @lines_left)
    var group = @read(lines * @line_size)
    while group.size < lines * @line_size {
      more = @read(lines * @line_size - group.size)
      if more.is_empty() and not refill(bytes => @decompressor.push(bytes)) { fail Unusual {} }
      group.extend(more)
    }

    total += group.size
    groups.push(group)
    @lines_left -= lines
    if @lines_left == 0 { @check_ending(refill) }
  }

  groups
}

// Fails unless the stream ends, with the right checksum, just after the last line.
fn Inflater.check_ending(edit self, refill: fn(fn([u8])) -> Bool fails Unusual) {
  while refill(bytes => @decompressor.push(bytes)) {}
  if not @read(1).is_empty() { fail Unusual {} }
  @decompressor.finish() catch _ { fail Unusual {} }
}

fn Inflater.read(edit self, size: Size) -> List<u8> {
  @decompressor.read(size) catch _ { fail Unusual {} }
}

pub type Decoder { chunks: Chunks, above: List<u8> }
  claim @above.size == @chunks.header.line_size(every_pixel)

pub spec fn Decoder.line_size(self) -> Int { 1 + @above.size }

pub fn Decoder.new(reader: Reader) -> Decoder {
  claim result.line_size() == reader.line_size()
  claim never panics

  Decoder {
    chunks: reader.chunks,
    above: List.filled(reader.chunks.header.line_size(every_pixel), u8(0)),
  }
}

// Turns the next groups into lines of red, green and blue bytes, each after one spare byte.
pub fn Decoder.decode(edit self, edit groups: [List<u8>]) {
  proved require are_whole_lines(groups, @line_size())
  claim never panics

  header = @chunks.header
  for edit group in groups {
    header.unfilter(edit group, @above) catch _ { fail Unusual {} }
    @above.copy_from(group.last_items(@above.size))
  }

  if @chunks.is_plain() { return }
  groups.parallel_each((_, edit group) => {
    (size, converted_size) = (1 + @above.size, 1 + 3 * header.width)
    var converted = List.filled(group.size / size * converted_size, u8(0))
    for y in 0..group.size / size {
      edit levels = converted.chunk(y, converted_size)[1..]
      @chunks.convert(group.chunk(y, size)[1..], edit levels) catch _ { fail Unusual {} }
    }

    group = converted
  })
}
