// Compresses a preview whose stitches are plain blocks, without drawing it. Matches are found
// among the stitches, and then scaled up to the bytes of their pixels.

import masks
import parallel
import ./color { Rgb }
import ./deflate { Adler, Part, max_distance, max_match }
import ./machine { max_carriers }
import ./program { Program, Row, are_below }

// The stitches that are compared at once.
const tile = 64

// These stand among the carriers in a History, and never match a stitch.
const line_start = 253
const unloaded = 254
const unwritten = 255

// Returns the zlib stream of a PNG's unfiltered lines, in pieces. Each stitch is `zoom` pixels
// wide, and `row_at` gives the row that a line shows.
pub fn compress(
  program: Program,
  zoom: Size,
  height: Size,
  row_at: pure fn(Size) -> Size,
) -> List<List<u8>> {
  // A part has enough lines to be worth its codes, and few enough to stay in the cache.
  width = program.setup.width
  lines = (width * height / 16).clamp(1 << 16, 1 << 18).ceil_div(width)
  parts = parallel.filled_by(height.ceil_div(lines), number => {
    first = number * lines
    compress_lines(
      program,
      zoom,
      List.filled_by(min(lines, height - first), y => row_at(first + y)),
    )
  })

  var pieces: List<List<u8>> = [deflate.opening], checksum = Adler.of(0, 0, 0)
  for (bytes, sums) in take parts {
    pieces.push(bytes)
    checksum = checksum.then(sums)
  }

  pieces.push(deflate.ending(checksum))
  pieces
}

fn compress_lines(program: Program, zoom: Size, rows: [Size]) -> (List<u8>, Adler) {
  width = program.setup.width
  var history = History {
    width,
    stitch_size: 3 * zoom,
    carriers: List.filled(rows.size * (1 + width) + tile, u8(unwritten)),
  }

  var part = Part.new(), checksum = Adler.of(0, 0, 0), line_sums = checksum
  for y, number in rows {
    row = program.rows[number]
    colors = row.loaded.map(yarn => program.setup.stock[yarn].color)
    if y == 0 or number != rows[y - 1] {
      line_sums = checksum_of(row.stitches, colors, zoom)
      if y > 0 { history.forget_swapped(y, program.rows[rows[y - 1]], row) }
    }

    history.add_line(y, row.stitches, colors, edit part)
    checksum = checksum.then(line_sums)
  }

  (part.finish(), checksum)
}

// Where a stitch is in a History, and where its first pixel is in the bytes.
data Place { stitch: u32 = 0, byte: u32 = 0 }

// The lines so far, with the latest place of each carrier and of each hash of four stitches.
type History {
  width: Size,
  stitch_size: Size,
  carriers: List<u8>,
  by_carrier: [Place; max_carriers] = [Place {}; max_carriers],
  by_hash: [Place; 1024] = [Place {}; 1024],
}

fn History.line_size(self) -> Size { 1 + @width * @stitch_size }

// A carrier's earlier stitches are the wrong color once it has a new yarn.
simd fn History.forget_swapped(edit self, y: Size, before: Row, after: Row) {
  first = max(y - max_distance.ceil_div(@line_size()), 0)
  for carrier, yarn in after.loaded {
    if yarn == before.loaded[carrier] { continue }
    swapped = u8(carrier)
    for edit held in @carriers[first * (1 + @width)..y * (1 + @width)] {
      held = if held == swapped { unloaded } else { held }
    }
  }
}

simd fn History.add_line(edit self, y: Size, stitches: [u8], colors: [Rgb], edit part: Part) {
  start = y * (1 + @width) + 1
  end = start + @width
  @carriers[start - 1] = line_start
  @carriers[start..end].copy_from(stitches)
  part.add_literal(0)  // The line's filter.

  (stitch_size, line_size) = (@stitch_size, @line_size())
  longest = (max_match / stitch_size).clamp(1, tile)
  can_see_above = y > 0 and line_size <= max_distance
  var at = start, byte = y * line_size + 1
  while at < end {
    // Repeating the last pixel takes the fewest bits, so the others have to beat it clearly.
    var length = shared_length(@carriers, at - 1, at), distance = 3
    if length >= longest {
      while at + length < end and length % tile == 0 {
        more = shared_length(@carriers, at + length - 1, at + length)
        if more == 0 { break }
        length += more
      }
    } else {
      var to_beat = length + length / 2
      above = if can_see_above {
        min(shared_length(@carriers, at - 1 - @width, at), longest)
      } else {
        0
      }

      if above > to_beat { (length, distance, to_beat) = (above, line_size, above) }
      if to_beat < longest {
        here = Place { stitch: u32(at), byte: u32(byte) }
        hash = (@carriers.load_le32(at) *% 0x9e37_79b1) >> 22
        var earlier = replace(edit @by_hash[hash], here)
        if length == 0 {
          latest = replace(edit @by_carrier[@carriers[at]], here)
          if byte - earlier.byte > max_distance or @carriers[earlier.stitch] != @carriers[at] {
            earlier = latest
          }
        }

        found = min(shared_length(@carriers, earlier.stitch, at), longest)
        if found > to_beat and byte - earlier.byte <= max_distance {
          (length, distance) = (found, byte - earlier.byte)
        }
      }
    }

    if length > 0 {
      part.add_match(length * stitch_size, distance)
    } else {
      color = colors[@carriers[at]]
      for level in [color.red, color.green, color.blue] { part.add_literal(level) }
      if stitch_size > 3 { part.add_match(stitch_size - 3, 3) }
      length = 1
    }

    at += length
    byte += length * stitch_size
  }
}

// Returns how many stitches from two places are the same, up to a tile.
inline fn shared_length(carriers: [u8], first: Size, second: Size) -> Size {
  (these, those) = (carriers[first..first + tile], carriers[second..second + tile])
  masks.first_set_bit(masks.bitmask_x64(k => these[k] != those[k]))
}

// Works out the checksum of a line from each color's sum, and from where in a pixel its bytes are.
simd fn checksum_of(stitches: [u8], colors: [Rgb], zoom: Size) -> Adler {
  require are_below(stitches, colors.size)

  // Vector code can look up 16 entries at once. The masks below change no carrier.
  var sums = [u32(0); 16], offsets = [u32(0); 16]
  for carrier, color in colors {
    sums[carrier] = u32(color.red) + color.green + color.blue
    offsets[carrier] = u32(color.green) + 2 * u32(color.blue)
  }

  // `by_column` is the sum when each stitch is multiplied by its column.
  var sum = 0, by_column = 0, offset = 0, start: Size = 0
  while start + 16 <= stitches.size {
    // A batch is short enough for these to fit in 32 bits.
    steps = min((stitches.size - start) / 16, 1024)
    var totals = [u32(0); 16], running = [u32(0); 16], offset_totals = [u32(0); 16]
    for step in 0..steps {
      carriers = stitches[start + 16 * step..start + 16 * step + 16]
      for k in 0..16 {
        totals[k] +%= sums[u32(carriers[k]) & 15]
        running[k] +%= totals[k]
        offset_totals[k] +%= offsets[u32(carriers[k]) & 15]
      }
    }

    start += 16 * steps
    for k in 0..16 {
      sum += totals[k]
      by_column += (start + k) * totals[k] - 16 * Int(running[k])
      offset += offset_totals[k]
    }
  }

  for column in start..stitches.size {
    sum += sums[stitches[column]]
    by_column += column * sums[stitches[column]]
    offset += offsets[stitches[column]]
  }

  size = 1 + 3 * zoom * stitches.size
  by_position = zoom * (sum + offset + 3 * zoom * by_column) + 3 * zoom * (zoom - 1) / 2 * sum
  Adler.of(size, zoom * sum, size * zoom * sum - by_position)
}
