import random
import ./png_samples { chunk, file }
import ./samples { picture_of, pixels_of, random_color }

// The `lines` include their filters, and are split over two chunks that follow the `extra` ones.
fn png_of(width: Size, height: Size, format: [u8; 3], lines: [u8], extra: [u8] = []) -> List<u8> {
  pixels = gzip.compress(lines, :zlib)
  file(width, height, format, extra + chunk("IDAT", pixels[..3]) + chunk("IDAT", pixels[3..]))
}

fn colors_in(bytes: [u8]) -> Text { pixels_of(decode(bytes)).map(pixel => pixel.hex()).join(" ") }
fn grays_in(bytes: [u8]) -> List<u8> { pixels_of(decode(bytes)).map(pixel => pixel.green) }

test "each color type and depth" {
  expect grays_in(png_of(3, 1, [1, 0, 0], [0, 0b101_00000])) == [255, 0, 255]
  expect grays_in(png_of(3, 1, [2, 0, 0], [0, 0b01_10_11_00])) == [85, 170, 255]
  expect grays_in(png_of(3, 1, [4, 0, 0], [0, 0x1f, 0x20])) == [17, 255, 34]
  expect colors_in(png_of(1, 1, [8, 2, 0], [0, 1, 2, 3])) == "#010203"
  expect colors_in(png_of(1, 1, [16, 2, 0], [0, 1, 1, 2, 2, 3, 3])) == "#010203"
  expect colors_in(png_of(2, 1, [4, 3, 0], [0, 0x10], chunk("PLTE", [1, 2, 3, 4, 5, 6])))
    == "#040506 #010203"
}

test "transparent parts are laid over white" {
  expect grays_in(png_of(3, 1, [8, 4, 0], [0, 9, 255, 0, 128, 9, 0])) == [9, 127, 255]
  expect colors_in(png_of(1, 1, [8, 6, 0], [0, 255, 0, 0, 51])) == "#ffcccc"
  expect grays_in(png_of(2, 1, [8, 0, 0], [0, 7, 8], chunk("tRNS", [0, 7]))) == [255, 8]
  expect grays_in(png_of(2, 1, [8, 2, 0], [0, 1, 2, 3, 1, 2, 4], chunk("tRNS", [0, 1, 0, 2, 0, 3])))
    == [255, 2]

  palette = chunk("PLTE", [1, 2, 3, 4, 5, 6]) + chunk("tRNS", [0])
  expect colors_in(png_of(2, 1, [8, 3, 0], [0, 0, 1], palette)) == "#ffffff #040506"
}

test "a transparent color's bits above the depth are ignored" {
  expect grays_in(png_of(2, 1, [8, 0, 0], [0, 0, 8], chunk("tRNS", [0xff, 0]))) == [255, 8]
}

test "each filter" {
  lines: [u8] = [1, 10, 20, 250, 2, 1, 1, 1, 3, 5, 0, 0, 4, 40, 0, 1]
  expect grays_in(png_of(3, 4, [8, 0, 0], lines))
    == [10, 30, 24, 11, 31, 25, 10, 20, 22, 50, 50, 51]
}

test "an interlaced picture that's too small for some passes" {
  lines: [u8] = [0, 1, 0, 3, 0, 7, 9, 0, 2, 0, 8, 0, 4, 5, 6]
  expect grays_in(png_of(3, 3, [8, 0, 1], lines)) == [1, 2, 3, 4, 5, 6, 7, 8, 9]
}

test "invalid files are refused" {
  expect decode("GIF89a") fails :not_png
  expect decode(signature + chunk("IEND", [])) fails :bad_header
  expect decode(png_of(0, 1, [8, 0, 0], [0])) fails :bad_header
  expect decode(png_of(1, 1, [4, 2, 0], [0, 0, 0])) fails :bad_header
  expect decode(png_of(1, 1, [8, 0, 0], [5, 0])) fails :bad_pixels
  expect decode(png_of(1, 1, [8, 0, 0], [0, 0, 0])) fails :bad_pixels
  expect decode(png_of(1, 1, [8, 3, 0], [0, 1], chunk("PLTE", [1, 2, 3]))) fails :bad_pixels
  expect decode(png_of(1, 1, [8, 3, 0], [0, 0], chunk("PLTE", [1, 2, 3, 4]))) fails :bad_chunk
  expect decode(png_of(1, 1, [8, 0, 0], [0, 0], chunk("NEWS", []))) fails :bad_chunk
  expect decode(png_of(1, 1, [8, 0, 0], [0, 0], chunk("tEXt", []))) succeeds
}

test "a header can't ask for more memory than its pixels fill" {
  side = each(1_000_000, 0x7fff_ffff)
  expect decode(png_of(side, side, [16, 6, 0], [0, 0])) fails :bad_pixels
}

test "a file that's cut short or damaged is refused" {
  var bytes = png_of(1, 1, [8, 2, 0], [0, 1, 2, 3])
  for size in signature.size..bytes.size { expect decode(bytes[..size]) fails :truncated }
  bytes[20] ^= 1
  expect decode(bytes) fails :bad_checksum
}

type SmallSide = u32 where 1 <= it <= 9

test "any pixel bytes decode in any valid format" (
  width: SmallSide,
  height: SmallSide,
  depth: Depth,
  color_type: ColorType,
  is_interlaced: Bool,
  seed: u8,
) {
  if depth < color_type.min_depth or depth > color_type.max_depth { return }
  header = Header { width, height, depth, color_type, is_interlaced }
  lines = List.filled_by(header.filtered_size() else never, i => u8((i * i + seed) % 5))
  format = [u8(depth), color_type.code, u8(Int(is_interlaced))]
  expect decode(png_of(width, height, format, lines, chunk("PLTE", [u8(7); 768]))).width == width
}

// Writes samples a bit at a time, as a line with no filter.
fn line_of(samples: [Int], depth: Depth) -> List<u8> {
  var line = List.filled(1 + (samples.size * depth).ceil_div(8), u8(0))
  for bit in 0..samples.size * depth {
    line[1 + bit / 8] |= u8((samples[bit / depth] >> (depth - 1 - bit % depth)) & 1)
      << (7 - bit % 8)
  }

  line
}

test "at any depth, just the pixels of the transparent color turn white" (seed: u64, depth: Depth) {
  var rng = random.new(seed)
  color_type: ColorType = if depth >= 8 and rng.below(2) == 0 { :rgb } else { :gray }
  stored = List.filled_by(color_type.channels, _ => rng.below(65_536))
  hidden = stored.map(number => number % (1 << depth))
  pixels = List.filled_by(1 + rng.below(300), _ => {
    hidden.map(sample => if rng.below(3) == 0 { sample ^ (1 << rng.below(depth)) } else { sample })
  })

  transparency = chunk("tRNS", stored.flat_map(number => u16(number).be_bytes().list()))
  line = line_of(pixels.flatten(), depth)
  picture = decode(png_of(pixels.size, 1, [u8(depth), color_type.code, 0], line, transparency))
  for at, level in picture.levels {
    pixel = pixels[at / 3]
    sample = pixel[at % pixel.size]
    opaque = if depth == 16 { sample / 256 } else { sample * 255 / ((1 << depth) - 1) }
    expect level == if pixel == hidden { 255 } else { opaque }
  }
}

type Colors = List<Rgb> where it.size > 0

test "decoding undoes encoding" (width: SmallSide, height: SmallSide, colors: Colors) {
  pixels = List.filled_by(width * height, i => colors[i % colors.size])
  picture = picture_of(width, pixels)
  expect decode(encode(picture)) == picture
}

test "a line converts to what its pixels do one by one" (seed: u64, color_type: ColorType) {
  var rng = random.new(seed)
  width = 1 + rng.below(400)
  chunks = Chunks {
    header: Header { width, height: 1, depth: 8, color_type, is_interlaced: false },
    palette: List.filled_by(256, _ => random_color(edit rng)),
    transparency: List.filled_by(rng.below(3), i => u8(i * rng.below(256))),
  }

  line = List.filled_by(width * color_type.channels, _ => u8(rng.below(256)))
  var levels = List.filled(3 * width, u8(0))
  chunks.convert(line, edit levels)
  for x in 0..width { expect Rgb.at(levels, x) == chunks.pixel(line, x) }
}
