// Writes PNG files, and reads those of any color type and depth. Transparent parts are laid over
// white, and colors are taken to be sRGB.

part png_stream

import crc
import cursor { Cursor }
import gzip
import ./color { Rgb }
import ./filters
import ./picture { Picture, Side }

const signature: [u8] = [0x89, 'P', 'N', 'G', '\r', '\n', 0x1a, '\n']

pub table PngError | message: Str {
  not_png          | "this isn't a PNG file"
  truncated        | "the PNG is cut short"
  bad_checksum     | "the PNG is damaged: a checksum is wrong"
  bad_header       | "the PNG's header is invalid"
  bad_chunk        | "the PNG has a chunk that's invalid or unknown"
  bad_pixels       | "the PNG's pixel data is invalid"
}

pub PngError is Shown {
  fn text(self) -> Text { @message }
}

table ColorType | code: u8 | channels: Int | min_depth: Int | max_depth: Int {
  gray          | 0        | 1             | 1              | 16
  rgb           | 2        | 3             | 8              | 16
  indexed       | 3        | 1             | 1              | 8
  gray_alpha    | 4        | 2             | 8              | 16
  rgb_alpha     | 6        | 4             | 8              | 16
}

// The bits in one channel of a pixel.
type Depth = Int where it is 1 | 2 | 4 | 8 | 16

data Header { width: Side, height: Side, depth: Depth, color_type: ColorType, is_interlaced: Bool }

data Chunks {
  header: Header,
  palette: List<Rgb> = [],
  transparency: List<u8> = [],
  compressed: List<u8> = [],
}

// A grid of pixels that are stored together. An interlaced file has seven.
data Pass { left: Size, top: Size, step_x: Step, step_y: Step } where left < step_x and top < step_y

type Step = Int where it is 1 | 2 | 4 | 8

const every_pixel = Pass { left: 0, top: 0, step_x: 1, step_y: 1 }

const adam7 = [
  Pass { left: 0, top: 0, step_x: 8, step_y: 8 },
  Pass { left: 4, top: 0, step_x: 8, step_y: 8 },
  Pass { left: 0, top: 4, step_x: 4, step_y: 8 },
  Pass { left: 2, top: 0, step_x: 4, step_y: 4 },
  Pass { left: 0, top: 2, step_x: 2, step_y: 4 },
  Pass { left: 1, top: 0, step_x: 2, step_y: 2 },
  Pass { left: 0, top: 1, step_x: 1, step_y: 2 },
]

pub fn encode(picture: Picture) -> List<u8> {
  var lines = List<u8>()
  for y in 0..picture.height {
    lines.push(0)  // Knitting repeats exactly, so it compresses well with no filter.
    lines.extend(picture.line(y))
  }

  file_of(picture.width, picture.height, [gzip.compress(lines, :zlib)])
}

// `compressed` is a zlib stream in pieces, of lines that have 8-bit red, green and blue.
pub fn file_of(width: Side, height: Side, compressed: [List<u8>]) -> List<u8> {
  var out = copy signature
  out.reserve(compressed.sum(piece => piece.size + 12) + 64)
  size = concat([u32(width).be_bytes(), u32(height).be_bytes()])
  put_chunk(edit out, "IHDR", size + [8, ColorType.rgb.code, 0, 0, 0])
  for piece in compressed {
    for contents in piece.chunks(1 << 20) { put_chunk(edit out, "IDAT", contents) }
  }

  put_chunk(edit out, "IEND", [])
  out
}

fn put_chunk(edit out: List<u8>, kind: Str, contents: [u8]) {
  out.put_be32(u32(contents.size))
  out.extend(kind)
  out.extend(contents)
  out.put_be32(crc.crc32(crc.crc32(0, kind), contents))
}

// Returns the width and height, without reading any pixels.
pub fn sides_of(bytes: [u8]) -> (Side, Side) fails PngError {
  claim never panics

  var input = cursor.new(bytes.strip_prefix(signature) else fail :not_png)
  header = read_first_chunk(edit input) catch cursor.Error(_) { fail :truncated }
  (header.width, header.height)
}

pub fn decode(bytes: [u8]) -> Picture fails PngError {
  claim never panics

  body = bytes.strip_prefix(signature) else fail :not_png
  chunks = read_chunks(body) catch cursor.Error(_) { fail :truncated }
  header = chunks.header
  size = header.filtered_size() else fail :bad_pixels
  var filtered = gzip.decompress(chunks.compressed, size, :zlib) catch _ { fail :bad_pixels }
  if filtered.size != size { fail :bad_pixels }

  var levels = List.filled(3 * header.width * header.height, u8(0)), at = 0
  for number, pass in header.passes() {
    invariant at == header.size_of(header.passes()[..number])

    end = at + header.lines(pass) * (1 + header.line_size(pass))
    chunks.read_pass(pass, edit filtered[at..end], edit levels)
    at = end
  }

  Picture { width: header.width, height: header.height, levels }
}

// Puts one pass's pixels in their places in the picture.
fn Chunks.read_pass(self, pass: Pass, edit lines: [u8], edit levels: [u8]) {
  require @header.has(pass), levels.size == 3 * @header.width * @header.height
  require lines.size == @header.lines(pass) * (1 + @header.line_size(pass))
  claim never panics

  line_size = @header.line_size(pass)
  @header.unfilter(edit lines, List.filled(line_size, u8(0)))
  var converted = List.filled(3 * @header.columns(pass), u8(0))
  for number in 0..@header.lines(pass) {
    @convert(lines.chunk(number, 1 + line_size)[1..], edit converted)
    edit line = levels.chunk(pass.top + number * pass.step_y, 3 * @header.width)
    for x in 0..converted.size / 3 {
      Rgb.at(converted, x).put(edit line, pass.left + x * pass.step_x)
    }
  }
}

fn read_chunks(body: [u8]) -> Chunks {
  var input = cursor.new(body)
  var chunks = Chunks { header: read_first_chunk(edit input) }
  loop {
    (kind, contents) = read_chunk(edit input)
    if kind == "IEND".bytes { return chunks }
    chunks.add(kind, contents)
  }
}

fn read_first_chunk(edit input: Cursor) -> Header {
  (kind, contents) = read_chunk(edit input)
  if kind != "IHDR".bytes or contents.size != 13 { fail PngError.bad_header }
  read_header(contents) else fail PngError.bad_header
}

fn Chunks.add(edit self, kind: [u8], contents: [u8]) {
  match kind {
    "IDAT" => @compressed.extend(contents)
    "tRNS" => @transparency = contents
    "PLTE" => for entry in contents.chunks(3) {
      [red, green, blue] = entry else fail PngError.bad_chunk
      @palette.push(Rgb { red, green, blue })
    }
    // A capital first letter marks a chunk that the picture can't be shown without.
    else => if kind[0] is 'A'..='Z' { fail PngError.bad_chunk }
  }
}

// Returns the chunk's kind and its contents.
fn read_chunk(edit input: Cursor) -> ([u8], [u8]) {
  size = input.be32()
  chunk = input.bytes(4 + Int(size))
  if input.be32() != crc.crc32(0, chunk) { fail PngError.bad_checksum }
  (chunk[..4], chunk[4..])
}

fn read_header(bytes: [u8]) -> Header? {
  width = try Side.of(bytes.load_be32(0))
  height = try Side.of(bytes.load_be32(4))
  [bits, code, 0, 0, interlacing] = bytes[8..] else return none
  depth = try Depth.of(bits)
  color_type = try ColorType.all.first_where(it => it.code == code)
  if depth < color_type.min_depth or depth > color_type.max_depth or interlacing > 1 { return none }
  Header { width, height, depth, color_type, is_interlaced: interlacing == 1 }
}

fn Header.passes(self) -> List<Pass> {
  claim result.all(pass => @has(pass))
  claim result.first() is some(pass) and pass.left == 0 and pass.top == 0

  if not @is_interlaced { return [every_pixel] }
  adam7.filter(pass => @has(pass))
}

fn Header.has(self, pass: Pass) -> Bool { pass.left < @width and pass.top < @height }

fn Header.bits_per_pixel(self) -> Int {
  claim 1 <= result <= 64

  @color_type.channels * @depth
}

fn Header.columns(self, pass: Pass) -> Int { (@width - pass.left).ceil_div(pass.step_x) }
fn Header.lines(self, pass: Pass) -> Int { (@height - pass.top).ceil_div(pass.step_y) }
fn Header.line_size(self, pass: Pass) -> Int { (@columns(pass) * @bits_per_pixel()).ceil_div(8) }

spec fn Header.size_of(self, passes: [Pass]) -> Int {
  passes.sum(pass => @lines(pass) * (1 + @line_size(pass)))
}

// The size of all the lines, each with a byte for its filter, or none if no file could hold them.
fn Header.filtered_size(self) -> Size? {
  claim if result is some(size) {
    size == @size_of(@passes()) and @width * @height <= 512 * size
  }

  var total: Size = 0
  for number, pass in @passes() {
    invariant total == @size_of(@passes()[..number])
    invariant number == 0 or @width * @height <= 512 * total

    proof if number == 0 { the_first_pass_limits_the_picture(self, pass) }
    size = try Size.of(try @lines(pass).checked_mul(1 + @line_size(pass)))
    total = try Size.of(total + size)
  }

  total
}

// It has at least one pixel in 64, and a byte holds at most eight.
proof fn the_first_pass_limits_the_picture(header: Header, pass: Pass) {
  require pass.left == 0, pass.top == 0
  claim header.width * header.height <= 512 * (header.lines(pass) * (1 + header.line_size(pass)))

  prove header.height <= 8 * header.lines(pass)
  prove header.columns(pass) <= 8 * header.line_size(pass)
}

fn Header.unfilter(self, edit lines: [u8], above: [u8]) fails PngError {
  filters.unfilter(edit lines, above, @bits_per_pixel().ceil_div(8)) catch _ { fail :bad_pixels }
}

// Whether a line's bytes are red, green and blue as they stand.
fn Chunks.is_plain(self) -> Bool {
  @header.color_type is :rgb and @header.depth == 8 and @transparency.is_empty()
}

// Writes a line's pixels as red, green and blue bytes.
simd fn Chunks.convert(self, line: [u8], edit levels: [u8]) fails PngError {
  require levels.size % 3 == 0, levels.size / 3 <= @header.width
  require line.size == (levels.size / 3 * @header.bits_per_pixel()).ceil_div(8)
  claim never panics

  count = levels.size / 3
  var done: Size = 0
  if @is_plain() { return levels.copy_from(line) }
  if @header.depth == 8 and @header.color_type is :rgb_alpha {
    while done + 16 <= count {
      fade_pixels(line[4 * done..4 * done + 64], edit levels[3 * done..3 * done + 48])
      done += 16
    }
  } else if @header.depth == 8 and @header.color_type is :gray | :indexed and count > 256 {
    var colors = [u32(0); 256]
    for index in 0..=(line.max() else never) {
      color = @pixel([u8(index)], 0)
      colors[index] = u32(color.red) | (u32(color.green) << 8) | (u32(color.blue) << 16)
    }

    done = count - 1
    for x, index in line[..done] { levels.store_le32(3 * x, colors[index]) }
  }

  for x in done..count { @pixel(line, x).put(edit levels, x) }
}

// Lays 16 pixels over white.
inline fn fade_pixels(pixels: [u8], edit levels: [u8]) {
  require pixels.size == 64, levels.size == 48

  var given = [u8(0); 64], alphas = [u8(0); 64], faded = [u8(0); 64], packed = [u8(0); 64]
  for k in 0..64 { given[k] = pixels[k] }
  for k in 0..64 { alphas[k] = given[k | 3] }
  for k in 0..64 { faded[k] = fade(given[k], alphas[k]) }
  for k in 0..64 { packed[k] = faded[(k + k / 3) % 64] }
  for k in 0..32 { levels[k] = packed[k] }
  for k in 0..16 { levels[32 + k] = packed[32 + k] }
}

inline fn Chunks.pixel(self, line: [u8], column: Int) -> Rgb {
  depth = @header.depth
  first = column * @header.color_type.channels
  match @header.color_type {
    :gray | :rgb if @is_transparent_color(line, first) => white
    :gray => gray_at(line, first, depth)
    :rgb => rgb_at(line, first, depth)
    :gray_alpha => over_white(gray_at(line, first, depth), level_at(line, first + 1, depth))
    :rgb_alpha => over_white(rgb_at(line, first, depth), level_at(line, first + 3, depth))
    :indexed => {
      index = sample_at(line, first, depth)
      color = @palette.get(index) else fail PngError.bad_pixels
      over_white(color, @transparency.get(index) else 255)  // Unlisted colors are opaque.
    }
  }
}

// A picture with no alpha or palette may name one color as transparent, in 16 bits a channel.
// The bits above its depth don't count.
inline fn Chunks.is_transparent_color(self, line: [u8], first: Int) -> Bool {
  not @transparency.is_empty() and every channel in 0..@header.color_type.channels {
    @transparency.be16(2 * channel) is some(named)
      and (named & (u16.max_value() >> (16 - @header.depth)))
        == sample_at(line, first + channel, @header.depth)
  }
}

inline fn gray_at(line: [u8], index: Int, depth: Depth) -> Rgb {
  level = level_at(line, index, depth)
  Rgb { red: level, green: level, blue: level }
}

inline fn rgb_at(line: [u8], index: Int, depth: Depth) -> Rgb {
  Rgb {
    red: level_at(line, index, depth),
    green: level_at(line, index + 1, depth),
    blue: level_at(line, index + 2, depth),
  }
}

// Returns a sample, scaled to 8 bits.
inline fn level_at(line: [u8], index: Int, depth: Depth) -> u8 {
  match depth {
    8 => line[index]
    16 => line[2 * index]
    else => u8(Int(sample_at(line, index, depth)) * 255 / ((1 << depth) - 1))
  }
}

fn sample_at(line: [u8], index: Int, depth: Depth) -> u16 {
  if depth == 16 { return line.load_be16(2 * index) }
  bit = index * depth
  (u16(line[bit / 8]) >> (8 - depth - bit % 8)) & ((u16(1) << depth) - 1)
}

const white = Rgb { red: 255, green: 255, blue: 255 }

fn over_white(color: Rgb, alpha: u8) -> Rgb {
  Rgb {
    red: fade(color.red, alpha),
    green: fade(color.green, alpha),
    blue: fade(color.blue, alpha),
  }
}

inline fn fade(level: u8, alpha: u8) -> u8 { 255 - u8((u16(255 - level) * u16(alpha) + 127) / 255) }
