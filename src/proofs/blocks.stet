// Why a match among the stitches is also one among the bytes of their pixels.

part of blocks

// ## Where each cell's bytes are

spec fn offset_of(cell: Int, cells: [Cell], zoom: Size) -> Int {
  claim result >= 0

  if cell <= 0 or cell > cells.size { return 0 }
  offset_of(cell - 1, cells, zoom) + if cells[cell - 1] is none { 1 } else { 3 * zoom }
}

proof fn first_cells_give_first_bytes(count: Int, cells: [Cell], zoom: Size) {
  require 0 <= count <= cells.size
  claim bytes_of(cells[..count], zoom).size == offset_of(count, cells, zoom)
  claim bytes_of(cells[..count], zoom).is_prefix_of(bytes_of(cells, zoom))

  if count > 0 { first_cells_give_first_bytes(count - 1, cells, zoom) }
}

proof fn a_cell_is_at_its_offset(cell: Int, cells: [Cell], zoom: Size) {
  require 0 <= cell < cells.size

  spec start = offset_of(cell, cells, zoom)
  spec end = offset_of(cell + 1, cells, zoom)
  claim end <= bytes_of(cells, zoom).size
  claim every at in start..end {
    bytes_of(cells, zoom)[at] == level_of(cells[cell], at - start)
  }

  first_cells_give_first_bytes(cell + 1, cells, zoom)
  prove bytes_of(cells[..cell + 1], zoom)
    == bytes_of(cells[..cell], zoom) + cell_bytes(cells[cell], zoom)
}

spec fn are_lines(cells: [Cell], width: Size) -> Bool {
  opaque

  every at, cell in cells { (cell is none) == (at % (1 + width) == 0) }
}

proof fn lines_are_evenly_spaced(cell: Int, cells: [Cell], zoom: Size, width: Size) {
  require are_lines(cells, width), 0 <= cell, cell + 1 + width <= cells.size
  claim offset_of(cell + 1 + width, cells, zoom)
    == offset_of(cell, cells, zoom) + 1 + width * (3 * zoom)

  if cell > 0 {
    lines_are_evenly_spaced(cell - 1, cells, zoom, width)
  } else {
    prove every x in 0..width + 1 { offset_of(1 + x, cells, zoom) == 1 + x * (3 * zoom) }
  }
}

proof fn a_line_starts_after_the_others(y: Int, cells: [Cell], zoom: Size, width: Size) {
  require are_lines(cells, width), 0 <= y, y * (1 + width) <= cells.size
  claim offset_of(y * (1 + width), cells, zoom) == y * (1 + width * (3 * zoom))

  if y > 0 {
    a_line_starts_after_the_others(y - 1, cells, zoom, width)
    lines_are_evenly_spaced((y - 1) * (1 + width), cells, zoom, width)
  }
}

// Whether a line's cells, from `start` on, are its filter and then these stitches.
spec fn is_line(cells: [Cell], start: Int, stitches: [u8], colors: [Rgb]) -> Bool {
  0 <= start < cells.size - stitches.size
    and cells[start] is none
    and colors.size <= max_carriers
    and every x, carrier in stitches {
      carrier < colors.size and cells[start + 1 + x] == colors[carrier]
    }
}

proof fn each_row_has_its_line(program: Program, rows: [Size]) {
  require rows.all(number => number < program.rows.size)

  spec cells = cells_of(program, rows)
  spec size = 1 + program.setup.width
  claim cells.size == rows.size * size and are_lines(cells, program.setup.width)
  claim every y, number in rows {
    (y + 1) * size <= cells.size and cells[y * size..(y + 1) * size] == line_of(program, number)
  }

  if rows.size == 0 { return }
  last = rows.size - 1
  each_row_has_its_line(program, rows[..last])
}

// ## Matches

// Whether the bytes of some stitches, from `cell` on, repeat those that are `distance` before them.
spec fn can_repeat(cell: Int, length: Int, distance: Int, cells: [Cell], zoom: Size) -> Bool {
  start = offset_of(cell, cells, zoom)
  0 <= length <= cells.size - cell
    and offset_of(cell + length, cells, zoom) == start + length * (3 * zoom)
    and (length == 0
      or is_match(bytes_of(cells, zoom), start, offset_of(cell + length, cells, zoom), distance))
}

spec fn are_same_stitches(earlier: Int, cell: Int, length: Int, cells: [Cell]) -> Bool {
  0 <= earlier < cell and 0 <= length <= cells.size - cell and every k in 0..length {
    cells[cell + k] is not none and cells[earlier + k] == cells[cell + k]
  }
}

proof fn same_stitches_can_be_repeated(
  earlier: Int,
  cell: Int,
  length: Int,
  cells: [Cell],
  zoom: Size,
) {
  require are_same_stitches(earlier, cell, length, cells), zoom > 0

  spec distance = offset_of(cell, cells, zoom) - offset_of(earlier, cells, zoom)
  claim offset_of(cell + length, cells, zoom) - offset_of(earlier + length, cells, zoom) == distance
  claim can_repeat(cell, length, distance, cells, zoom)

  if length == 0 { return }
  same_stitches_can_be_repeated(earlier, cell, length - 1, cells, zoom)
  a_cell_is_at_its_offset(earlier + length - 1, cells, zoom)
  a_cell_is_at_its_offset(cell + length - 1, cells, zoom)
}

proof fn a_run_repeats_one_pixel(cell: Int, length: Int, cells: [Cell], zoom: Size) {
  require are_same_stitches(cell - 1, cell, length, cells), zoom > 0
  claim can_repeat(cell, length, 3, cells, zoom)

  if length == 0 { return }
  a_run_repeats_one_pixel(cell, length - 1, cells, zoom)
  a_cell_is_at_its_offset(cell + length - 2, cells, zoom)
  a_cell_is_at_its_offset(cell + length - 1, cells, zoom)
}

// ## What a History knows

spec fn History.start_of(self, y: Int) -> Int { y * (1 + @width) }

// The first cell that a match in this line could reach back to.
spec fn History.horizon(self, y: Int) -> Int {
  @start_of(max(y - max_distance.ceil_div(1 + @width * (3 * @zoom)), 0))
}

// Whether just the cells before `end` are written, and each carrier among those from `start` on
// stands for its cell's color.
spec fn are_written(carriers: [u8], start: Int, end: Int, cells: [Cell], colors: [Rgb]) -> Bool {
  0 <= start
    and end <= min(carriers.size, cells.size)
    and every at, carrier in carriers { (carrier == unwritten) == (at >= end) }
    and every at in start..end {
      carriers[at] >= max_carriers
        or (carriers[at] < colors.size and cells[at] == colors[carriers[at]])
    }
}

spec fn are_positions(positions: [Position], end: Int, cells: [Cell], zoom: Size) -> Bool {
  every position in positions {
    position.stitch < end and position.byte == offset_of(position.stitch, cells, zoom)
  }
}

spec fn History.has_positions_before(self, end: Int) -> Bool {
  are_positions(@by_carrier, end, @cells, @zoom) and are_positions(@by_hash, end, @cells, @zoom)
}

// Whether a line's stitches have been written, and `at` is one of them.
spec fn History.is_in_line(self, at: Int, y: Int, colors: [Rgb]) -> Bool {
  end = @start_of(y) + 1 + @width
  are_written(@carriers, @horizon(y), end, @cells, colors)
    and 0 <= @horizon(y) <= @start_of(y) < at < end
    and every cell in at..end { @carriers[cell] < max_carriers }
}

proof fn matches_stay_within_the_horizon(history: History, earlier: Int, at: Int, y: Size) {
  require 0 <= earlier < history.horizon(y), history.start_of(y) <= at <= history.cells.size
  claim offset_of(at, history.cells, history.zoom) - offset_of(earlier, history.cells, history.zoom)
    > max_distance

  (cells, zoom, width) = (history.cells, history.zoom, history.width)
  line_size = 1 + width * (3 * zoom)
  lines = max_distance.ceil_div(line_size)
  a_line_starts_after_the_others(y, cells, zoom, width)
  a_line_starts_after_the_others(y - lines, cells, zoom, width)
}

proof fn same_carriers_are_same_stitches(
  history: History,
  earlier: Int,
  at: Int,
  length: Int,
  y: Int,
  colors: [Rgb],
) {
  require history.is_in_line(at, y, colors), history.horizon(y) <= earlier < at
  require are_same(history.carriers, earlier, at, length)
  claim at + length <= history.start_of(y) + 1 + history.width
  claim are_same_stitches(earlier, at, length, history.cells)
}

spec fn are_same(carriers: [u8], first: Int, second: Int, length: Int) -> Bool {
  0 <= min(first, second)
    and 0 <= length <= carriers.size - max(first, second)
    and every k in 0..length { carriers[first + k] == carriers[second + k] }
}

spec fn History.is_good_match(self, at: Int, length: Int, distance: Int, y: Int) -> Bool {
  at + length <= @start_of(y) + 1 + @width and can_repeat(at, length, distance, @cells, @zoom)
}

proof fn same_carriers_are_a_match(
  history: History,
  earlier: Int,
  at: Int,
  length: Int,
  y: Size,
  colors: [Rgb],
) {
  require history.is_in_line(at, y, colors),
    earlier < at,
    are_same(history.carriers, earlier, at, length)

  spec distance =
    offset_of(at, history.cells, history.zoom) - offset_of(earlier, history.cells, history.zoom)
  claim if distance <= max_distance { history.is_good_match(at, length, distance, y) }

  if earlier < history.horizon(y) {
    matches_stay_within_the_horizon(history, earlier, at, y)
  } else {
    same_carriers_are_same_stitches(history, earlier, at, length, y, colors)
    same_stitches_can_be_repeated(earlier, at, length, history.cells, history.zoom)
  }
}

// Whether each swapped carrier from `start` to `end` has been marked, and nothing else has changed.
spec fn are_forgotten(
  carriers: [u8],
  earlier: [u8],
  start: Int,
  end: Int,
  before: [YarnId],
  after: [YarnId],
) -> Bool {
  carriers.size == earlier.size and every at, held in earlier {
    is_swapped = start <= at < end and held < after.size and before.get(held) != after[held]
    carriers[at] == if is_swapped { unloaded } else { held }
  }
}
