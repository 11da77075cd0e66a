// Undoes PNG's filters. A filter stores each byte as its difference from a guess, made from the
// bytes above it and one pixel (`stride` bytes) to its left. Each line starts with its filter.
//
// A pixel usually has to wait for the one to its left. Photographs get around that by doing 16
// lines at once, and flat colors by skipping the stretches in which every guess is right.

import masks

pub data UnknownFilter {}

// The bytes in a pixel, rounded up.
pub type Stride = Int where 1 <= it <= 8

const sub = 1
const up = 2
const average = 3
const paeth = 4

pub const wave_lines = 16

// The bytes that a vector holds.
const tile = 64

// `above` is the line before these, without its filter.
pub fn unfilter(edit lines: [u8], above: [u8], stride: Stride) fails UnknownFilter {
  require above.size >= stride, lines.size % (above.size + 1) == 0

  size = above.size + 1
  for at in 0..lines.size by size {
    if lines[at] > paeth { fail UnknownFilter {} }
  }

  for at in 0..lines.size by wave_lines * size {
    end = min(at + wave_lines * size, lines.size)
    if at == 0 {
      unfilter_group(edit lines[..end], above, stride)
    } else {
      unfilter_group(edit lines[at..end], lines[at - above.size..at], stride)
    }
  }
}

simd fn unfilter_group(edit lines: [u8], above: [u8], stride: Stride) {
  size = above.size + 1
  is_color = (stride == 3 or stride == 4) and above.size >= 2 * tile
  if is_color and lines.size == wave_lines * size and is_busy(lines, size) {
    return unfilter_wave(edit lines, above, stride)
  }

  for y in 0..lines.size / size {
    with_line(edit lines, above, y, (filter, edit line, before) => {
      if not is_color or filter == 0 or filter == up {
        unfilter_part(filter, edit line, before, stride, 0, line.size)
      } else if stride == 3 {
        unfilter_flat(filter, edit line, before, 3)
      } else {
        unfilter_flat(filter, edit line, before, 4)
      }
    })
  }
}

// Passes on one of the lines, with its filter and the line above it.
inline fn with_line(edit lines: [u8], above: [u8], y: Size, use: fn(u8, edit [u8], [u8])) {
  start = y * (above.size + 1) + 1
  filter = lines[start - 1]
  lines.edit_split(start, (edit earlier, edit rest) => {
    before = if y == 0 { above } else { earlier[start - 1 - above.size..start - 1] }
    use(filter, edit rest[..above.size], before)
  })
}

// Samples the lines, to see whether many of the guesses that depend on the left are wrong.
fn is_busy(lines: [u8], size: Size) -> Bool {
  var misses = 0
  for y in 0..wave_lines {
    if lines[y * size] == 0 or lines[y * size] == up { continue }
    for sample in 0..8 {
      misses += Int(lines.load_le64(y * size + 1 + (sample * 16 + y) * (size - 9) / 128) != 0)
    }
  }

  misses > 12
}

// Does the bytes from `start` to `end`, one at a time.
inline fn unfilter_part(
  filter: u8,
  edit line: [u8],
  above: [u8],
  stride: Stride,
  start: Size,
  end: Size,
) {
  require above.size == line.size, start <= end <= line.size

  if filter == 0 { return }
  if filter == up {
    for i in start..end { line[i] +%= above[i] }
    return
  }

  for i in start..min(stride, end) { line[i] +%= guess(filter, 0, above[i], 0) }
  for i in max(start, stride)..end {
    line[i] +%= guess(filter, line[i - stride], above[i], above[i - stride])
  }
}

inline fn guess(filter: u8, left: u8, above: u8, corner: u8) -> u8 {
  if filter == paeth {
    paeth_guess(left, above, corner)
  } else if filter == average {
    u8((u16(left) + u16(above)) / 2)
  } else if filter == up {
    above
  } else if filter == sub {
    left
  } else {
    0
  }
}

// Picks whichever neighbor is nearest to left + above - corner, without needing more than 8 bits.
inline fn paeth_guess(left: u8, above: u8, corner: u8) -> u8 {
  to_left = gap(above, corner)
  to_above = gap(left, corner)
  is_corner_outside = (left >= corner) == (above >= corner)
  to_corner = if is_corner_outside { 255 } else { gap(to_left, to_above) }
  nearer_above = if to_above <= to_corner { above } else { corner }
  if to_left <= min(to_above, to_corner) { left } else { nearer_above }
}

inline fn gap(first: u8, second: u8) -> u8 { max(first, second) - min(first, second) }

// ## Flat colors

inline fn unfilter_flat(filter: u8, edit line: [u8], above: [u8], stride: Stride) {
  require above.size == line.size, line.size >= tile

  var at: Size = stride
  unfilter_part(filter, edit line, above, stride, 0, at)
  while at + tile <= line.size {
    if line[at] == 0 {
      is_like_above = filter != sub and every i in at - stride..at { line[i] == above[i] }
      if is_like_above {
        at = copy_above(edit line, above, at, stride, filter == average)
      } else if filter != average {
        at = repeat_left(edit line, above, at, stride, filter == paeth)
      }
    }

    end = min(at + stride, line.size)
    unfilter_part(filter, edit line, above, stride, at, end)
    at = end
  }

  unfilter_part(filter, edit line, above, stride, at, line.size)
}

// Once a pixel matches the one above it, Paeth's guess is the pixel above. So is the average, as
// long as the line above stays the same color. Returns where that stops being right.
inline fn copy_above(
  edit line: [u8],
  above: [u8],
  start: Size,
  stride: Stride,
  needs_flat: Bool,
) -> Size {
  var at = start
  while at + tile <= line.size {
    guesses = above[at..at + tile]
    right =
      accept(edit line[at..at + tile], above[at - stride..at + tile], needs_flat, k => guesses[k])
    if right < tile { return at + right }
    at += tile
  }

  at
}

// Sub's guess is the pixel to the left. So is Paeth's, as long as the line above stays the same
// color. Returns where that stops being right.
inline fn repeat_left(
  edit line: [u8],
  above: [u8],
  start: Size,
  stride: Stride,
  needs_flat: Bool,
) -> Size {
  var pixel = [u8(0); 4], guesses = [u8(0); tile], at = start
  for k in 0..stride { pixel[k] = line[start - stride + k] }
  for k in 0..tile { guesses[k] = pixel[k % stride] }
  while at + tile <= line.size {
    if at > start and stride == 3 {
      earlier = guesses
      for k in 0..tile {
        guesses[k] = earlier[if k < tile - 1 { k + 1 } else { 1 }]
      }
    }

    right =
      accept(edit line[at..at + tile], above[at - stride..at + tile], needs_flat, k => guesses[k])
    if right < tile { return at + right }
    at += tile
  }

  at
}

// Fills in the guesses up to the first that's wrong, and returns how many that is. `above` starts
// one pixel further left than `bytes`.
inline fn accept(edit bytes: [u8], above: [u8], needs_flat: Bool, guess_at: fn(Int) -> u8) -> Size {
  require bytes.size == tile, above.size >= tile

  stride = above.size - tile
  var wrong = masks.bitmask_x64(k => bytes[k] != 0)
  if needs_flat {
    wrong |= masks.bitmask_x64(k => above[k] != above[k + stride])
  }

  if wrong == 0 {
    for k in 0..tile { bytes[k] = guess_at(k) }
    return tile
  }

  right = u8(wrong.trailing_zeros())
  for k in 0..tile {
    bytes[k] = if u8(k) < right { guess_at(k) } else { bytes[k] }
  }

  right
}

// ## Photographs
// Each line keeps one pixel behind the line above it, and has four lanes of a vector. If a pixel
// has three bytes, the fourth lane has no filter, and so writes back what it read.

type Wave = [u8; 4 * wave_lines]

simd fn unfilter_wave(edit lines: [u8], above: [u8], stride: Stride) {
  require stride is 3 | 4, above.size >= 2 * tile, lines.size == wave_lines * (above.size + 1)

  var filters = [u8(0); 4 * wave_lines]
  for y in 0..wave_lines {
    with_line(edit lines, above, y, (filter, edit line, before) => {
      unfilter_part(filter, edit line, before, stride, 0, (wave_lines - y) * stride)
      filters[4 * y..4 * y + stride].fill(filter)
    })
  }

  // The wave reads a pixel and a byte ahead, so it stops two pixels short.
  start = wave_lines * stride
  end = above.size - 2 * stride
  slant = above.size + 1 - stride
  var left = read_wave(lines, 1 + start - stride, slant)
  var corner =
    moved_down(read_wave(lines, 1 + start - 2 * stride, slant), above.load_le32(start - stride))
  var next = read_wave(lines, 1 + start, slant)
  for at in start..end by stride {
    differences = next
    next = read_wave(lines, 1 + at + stride, slant)
    upper = moved_down(left, above.load_le32(at))
    for k in 0..4 * wave_lines {
      left[k] = differences[k] +% guess(filters[k], left[k], upper[k], corner[k])
    }

    corner = upper
    write_wave(edit lines, 1 + at, slant, left)
  }

  for y in 0..wave_lines {
    with_line(edit lines, above, y, (filter, edit line, before) => {
      unfilter_part(filter, edit line, before, stride, end - y * stride, line.size)
    })
  }
}

inline fn read_wave(lines: [u8], at: Size, slant: Size) -> Wave {
  require at + (wave_lines - 1) * slant + 4 <= lines.size

  var words = [u32(0); wave_lines], wave = [u8(0); 4 * wave_lines]
  for y in 0..wave_lines { words[y] = lines.load_le32(at + y * slant) }
  for k in 0..4 * wave_lines { wave[k] = u8.wrap(words[k / 4] >> (8 * (k % 4))) }
  wave
}

inline fn write_wave(edit lines: [u8], at: Size, slant: Size, wave: Wave) {
  require at + (wave_lines - 1) * slant + 4 <= lines.size

  var words = [u32(0); wave_lines]
  for y in 0..wave_lines {
    words[y] = u32(wave[4 * y])
      | (u32(wave[4 * y + 1]) << 8)
      | (u32(wave[4 * y + 2]) << 16)
      | (u32(wave[4 * y + 3]) << 24)
  }

  for y in 0..wave_lines { lines.store_le32(at + y * slant, words[y]) }
}

// Gives each line the pixel of the line above it, and the first line `top`.
inline fn moved_down(wave: Wave, top: u32) -> Wave {
  var moved = [u8(0); 4 * wave_lines]
  for k in 0..4 * wave_lines {
    moved[k] = if k < 4 {
      u8.wrap(top >> (8 * (k % 4)))
    } else {
      wave[(k + 4 * wave_lines - 4) % (4 * wave_lines)]
    }
  }

  moved
}
