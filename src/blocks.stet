// Compresses a preview whose stitches are plain blocks, without drawing it. Matches are found
// among the stitches, and then scaled up to the bytes of their pixels.

part proofs/blocks

import masks
import parallel
import ./color { Rgb }
import ./deflate { Adler, Part, a_match_adds_its_bytes, is_match, max_distance, max_match }
import ./machine { YarnId, max_carriers }
import ./program { Program, Row, are_below }

// The stitches that are compared at once.
const tile = 64

// These stand among the carriers in a History, and never match a stitch.
const line_start = 253
const unloaded = 254
const unwritten = 255

// A stitch's color, or none for the byte that starts a line and says that it has no filter.
type Cell = Rgb?

// The lines that show some of a program's rows.
spec fn cells_of(program: Program, rows: [Size]) -> List<Cell> {
  rows.flat_map(number => line_of(program, number))
}

spec fn line_of(program: Program, number: Size) -> List<Cell> {
  row = program.rows.get(number) else return []
  [none] + row.stitches.map(carrier => some(program.setup.stock[row.loaded[carrier]].color))
}

spec fn bytes_of(cells: [Cell], zoom: Size) -> List<u8> {
  opaque

  cells.flat_map(cell => cell_bytes(cell, zoom))
}

spec fn cell_bytes(cell: Cell, zoom: Size) -> List<u8> {
  range_list(0, if cell is none { 1 } else { 3 * zoom }).map(at => level_of(cell, at))
}

spec fn level_of(cell: Cell, at: Int) -> u8 {
  if cell is some(color) { [color.red, color.green, color.blue][at.floor_mod(3)] } else { 0 }
}

// Returns the zlib stream of a PNG's unfiltered lines, in pieces. Each stitch is `zoom` pixels
// wide, and `row_at` gives the row that a line shows.
pub fn compress(
  program: Program,
  zoom: Size,
  height: Size,
  row_at: pure fn(Size) -> Size,
) -> List<List<u8>> {
  // A part has enough lines to be worth its codes, and few enough to stay in the cache.
  width = program.setup.width
  lines = (width * height / 16).clamp(1 << 16, 1 << 18).ceil_div(width)
  parts = parallel.filled_by(height.ceil_div(lines), number => {
    first = number * lines
    rows = List.filled_by(min(lines, height - first), y => row_at(first + y))
    (find_matches(program, zoom, rows).finish(), checksum_of_lines(program, zoom, rows))
  })

  var pieces: List<List<u8>> = [deflate.opening], checksum = Adler.of(0, 0, 0)
  for (bytes, sums) in take parts {
    pieces.push(bytes)
    checksum = checksum.then(sums)
  }

  pieces.push(deflate.ending(checksum))
  pieces
}

fn find_matches(program: Program, zoom: Size, rows: [Size]) -> Part {
  require zoom > 0, rows.all(number => number < program.rows.size)

  // The literals and matches stand for exactly the pixels of these rows' stitches.
  claim result.bytes == bytes_of(cells_of(program, rows), zoom)

  proof each_row_has_its_line(program, rows)
  spec cells = cells_of(program, rows)
  width = program.setup.width
  var history = History {
    width,
    zoom,
    carriers: List.filled(rows.size * (1 + width) + tile, u8(unwritten)),
    cells: proof_only(cells),
  }

  var part = Part.new()
  for y, number in rows {
    invariant are_written(
      history.carriers,
      history.horizon(y),
      y * (1 + width),
      cells,
      if y == 0 { [] } else { colors_of(program, rows[y - 1]) },
    )

    row = program.rows[number]
    colors = colors_of(program, number)
    if y > 0 and number != rows[y - 1] { history.forget_swapped(y, program.rows[rows[y - 1]], row) }
    history.add_line(y, row.stitches, colors, edit part)
  }

  part
}

// Returns the color of each carrier's yarn.
fn colors_of(program: Program, row: Size) -> List<Rgb> {
  require row < program.rows.size

  program.rows[row].loaded.map(yarn => program.setup.stock[yarn].color)
}

// Where a stitch is in a History, and where its first pixel is in the bytes.
data Position { stitch: u32 = 0, byte: u32 = 0 }

// The lines so far, with the latest position of each carrier and of each hash of four stitches.
type History {
  width: Size,
  zoom: Size,
  carriers: List<u8>,
  by_carrier: [Position; max_carriers] = [Position {}; max_carriers],
  by_hash: [Position; 1024] = [Position {}; 1024],
  cells: ProofOnly<List<Cell>>,
}
  claim @zoom > 0 and are_lines(@cells, @width)
  claim every method {
    @width == old @width and @zoom == old @zoom and @cells == old @cells
  }

inline fn History.stitch_size(self) -> Size { 3 * @zoom }
inline fn History.line_size(self) -> Size { 1 + @width * @stitch_size() }

// A carrier's earlier stitches are the wrong color once it has a new yarn.
simd fn History.forget_swapped(edit self, y: Size, before: Row, after: Row) {
  claim @by_carrier == old @by_carrier and @by_hash == old @by_hash
  claim are_forgotten(
    @carriers,
    old @carriers,
    @horizon(y),
    @start_of(y),
    before.loaded,
    after.loaded,
  )

  first = max(y - max_distance.ceil_div(@line_size()), 0)
  for carrier, yarn in after.loaded {
    invariant are_forgotten(
      @carriers,
      old @carriers,
      @horizon(y),
      @start_of(y),
      before.loaded,
      after.loaded[..carrier],
    )

    if yarn == before.loaded[carrier] { continue }
    swapped = u8(carrier)
    for edit held in @carriers[first * (1 + @width)..y * (1 + @width)] {
      held = if held == swapped { unloaded } else { held }
    }
  }
}

simd fn History.add_line(edit self, y: Size, stitches: [u8], colors: [Rgb], edit part: Part) {
  proved require stitches.size == @width and is_line(@cells, @start_of(y), stitches, colors)
  proved require are_written(@carriers, @horizon(y), @start_of(y), @cells, colors)
  proved require @has_positions_before(@start_of(y) + 1)
  proved require part.bytes == bytes_of(@cells[..@start_of(y)], @zoom)
  claim are_written(@carriers, @horizon(y + 1), @start_of(y + 1), @cells, colors)
  claim @has_positions_before(@start_of(y + 1) + 1)
  claim part.bytes == bytes_of(@cells[..@start_of(y + 1)], @zoom)

  start = y * (1 + @width) + 1
  end = start + @width
  @carriers[start - 1] = line_start
  @carriers[start..end].copy_from(stitches)
  part.add_literal(0)  // The line's filter.

  spec written = @carriers
  spec all = bytes_of(@cells, @zoom)
  prove 0 <= @horizon(y) <= min(@horizon(y + 1), start - 1)
  prove every cell in start..end { written[cell] == stitches[cell - start] }
  prove are_written(written, @horizon(y), end, @cells, colors)
  proof a_line_starts_after_the_others(y, @cells, @zoom, @width)
  proof first_cells_give_first_bytes(start - 1, @cells, @zoom)
  proof first_cells_give_first_bytes(end, @cells, @zoom)
  proof a_cell_is_at_its_offset(start - 1, @cells, @zoom)

  (stitch_size, line_size) = (@stitch_size(), @line_size())
  line = Line { y, end, size: line_size, longest: (max_match / stitch_size).clamp(1, tile), colors }
  var at = start, byte = y * line_size + 1
  while at < end {
    invariant start <= at <= end and @carriers == written and @has_positions_before(at)
    invariant byte == offset_of(at, @cells, @zoom)
      and byte <= all.size
      and part.bytes == all[..byte]

    (length, distance) = @best_match(at, byte, line)
    if length > 0 {
      proof a_match_adds_its_bytes(all, byte, length * stitch_size, distance)
      part.add_match(length * stitch_size, distance)
      (at, byte) = (at + length, byte + length * stitch_size)
    } else {
      proof a_cell_is_at_its_offset(at, @cells, @zoom)
      add_block(edit part, colors[@carriers[at]], stitch_size)
      (at, byte) = (at + 1, byte + stitch_size)
    }
  }
}

// The line that's being added. `end` is in a History, `size` is in bytes, and `longest` is how many
// stitches fit in one match.
data Line { y: Size, end: Size, size: Size, longest: Size, colors: [Rgb] }

inline fn add_block(edit part: Part, color: Rgb, size: Size) {
  proved require size >= 3
  claim (old part.bytes).is_prefix_of(part.bytes) and part.bytes.size == old part.bytes.size + size
  claim every at in old part.bytes.size..part.bytes.size {
    part.bytes[at] == level_of(color, at - old part.bytes.size)
  }

  spec whole = part.bytes + range_list(0, size).map(at => level_of(color, at))
  part.add_literal(color.red)
  part.add_literal(color.green)
  part.add_literal(color.blue)
  prove part.bytes == whole[..part.bytes.size]
  proof a_match_adds_its_bytes(whole, part.bytes.size, size - 3, 3)
  if size > 3 { part.add_match(size - 3, 3) }
}

// Returns how many stitches can be repeated, which may be none, and from how many bytes back.
inline fn History.best_match(edit self, at: Size, byte: Size, line: Line) -> (Size, Int) {
  proved require @is_in_line(at, line.y, line.colors) and @has_positions_before(at)
  proved require byte == offset_of(at, @cells, @zoom) and line.size == 1 + @width * (3 * @zoom)
  claim @carriers == old @carriers and @has_positions_before(at + 1)
  claim @is_good_match(at, result.0, result.1, line.y)

  // Repeating the last pixel takes the fewest bits, so the others have to beat it clearly.
  var length = shared_length(@carriers, at - 1, at), distance = 3
  is_long = length >= line.longest
  while is_long and at + length < line.end and length % tile == 0 {
    more = shared_length(@carriers, at + length - 1, at + length)
    if more == 0 { break }
    length += more
  }

  proof same_carriers_are_same_stitches(self, at - 1, at, length, line.y, line.colors)
  proof a_run_repeats_one_pixel(at, length, @cells, @zoom)
  if is_long { return (length, distance) }

  var to_beat = length + length / 2
  if line.y > 0 and line.size <= max_distance {
    above = min(shared_length(@carriers, at - 1 - @width, at), line.longest)
    proof lines_are_evenly_spaced(at - 1 - @width, @cells, @zoom, @width)
    proof same_carriers_are_a_match(self, at - 1 - @width, at, above, line.y, line.colors)
    if above > to_beat { (length, distance, to_beat) = (above, line.size, above) }
  }

  if to_beat >= line.longest { return (length, distance) }
  earlier = @remember(at, byte, length == 0)
  found = min(shared_length(@carriers, earlier.stitch, at), line.longest)
  if found <= to_beat or byte - earlier.byte > max_distance { return (length, distance) }
  proof same_carriers_are_a_match(self, earlier.stitch, at, found, line.y, line.colors)
  (found, byte - earlier.byte)
}

// Remembers this position, and returns the latest one that may start with the same stitches. If
// `needs_any` is true, that may be just the first of them.
inline fn History.remember(edit self, at: Size, byte: Size, needs_any: Bool) -> Position {
  proved require @has_positions_before(at) and byte == offset_of(at, @cells, @zoom)
  claim @carriers == old @carriers and @has_positions_before(at + 1)
  claim result.stitch < at and result.byte == offset_of(result.stitch, @cells, @zoom)

  here = Position { stitch: u32(at), byte: u32(byte) }
  hash = (@carriers.load_le32(at) *% 0x9e37_79b1) >> 22
  earlier = replace(edit @by_hash[hash], here)
  if not needs_any { return earlier }
  latest = replace(edit @by_carrier[@carriers[at]], here)
  is_useless = byte - earlier.byte > max_distance or @carriers[earlier.stitch] != @carriers[at]
  if is_useless { latest } else { earlier }
}

// Returns how many stitches from two positions are the same, up to a tile.
inline fn shared_length(carriers: [u8], first: Size, second: Size) -> Size {
  claim are_same(carriers, first, second, result)

  (these, those) = (carriers[first..first + tile], carriers[second..second + tile])
  masks.first_set_bit(masks.bitmask_x64(k => these[k] != those[k]))
}

fn checksum_of_lines(program: Program, zoom: Size, rows: [Size]) -> Adler {
  var checksum = Adler.of(0, 0, 0), line_sums = checksum
  for y, number in rows {
    if y == 0 or number != rows[y - 1] {
      line_sums = checksum_of(program.rows[number].stitches, colors_of(program, number), zoom)
    }

    checksum = checksum.then(line_sums)
  }

  checksum
}

// Works out the checksum of a line from each color's sum, and from where in a pixel its bytes are.
simd fn checksum_of(stitches: [u8], colors: [Rgb], zoom: Size) -> Adler {
  require are_below(stitches, colors.size)

  // Vector code can look up 16 entries at once. The masks below change no carrier.
  var sums = [u32(0); 16], offsets = [u32(0); 16]
  for carrier, color in colors {
    sums[carrier] = u32(color.red) + color.green + color.blue
    offsets[carrier] = u32(color.green) + 2 * u32(color.blue)
  }

  // `by_column` is the sum when each stitch is multiplied by its column.
  var sum = 0, by_column = 0, offset = 0, start: Size = 0
  while start + 16 <= stitches.size {
    // A batch is short enough for these to fit in 32 bits.
    steps = min((stitches.size - start) / 16, 1024)
    var totals = [u32(0); 16], running = [u32(0); 16], offset_totals = [u32(0); 16]
    for step in 0..steps {
      carriers = stitches[start + 16 * step..start + 16 * step + 16]
      for k in 0..16 {
        totals[k] +%= sums[u32(carriers[k]) & 15]
        running[k] +%= totals[k]
        offset_totals[k] +%= offsets[u32(carriers[k]) & 15]
      }
    }

    start += 16 * steps
    for k in 0..16 {
      sum += totals[k]
      by_column += (start + k) * totals[k] - 16 * Int(running[k])
      offset += offset_totals[k]
    }
  }

  for column in start..stitches.size {
    sum += sums[stitches[column]]
    by_column += column * sums[stitches[column]]
    offset += offsets[stitches[column]]
  }

  size = 1 + 3 * zoom * stitches.size
  by_position = zoom * (sum + offset + 3 * zoom * by_column) + 3 * zoom * (zoom - 1) / 2 * sum
  Adler.of(size, zoom * sum, size * zoom * sum - by_position)
}
