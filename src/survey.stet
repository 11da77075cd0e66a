// All that the planner needs from the artwork: its chart, and a good set of yarns for each band and
// for the whole picture.
//
// Inflating a PNG can't be shared between cores, so everything else is done while that goes on.

import parallel
import ./bands { Bands }
import ./chart { Chart, Shades, rows_for }
import ./job { Job }
import ./machine { YarnSet, max_count }
import ./png { Source, Unusual }
import ./scaling { Grid }
import ./whole_picture

pub data Survey { chart: Chart, bands: Bands, whole_set: YarnSet }

// Returns a row's first candidates. Those of thinner bands come first, and the whole picture's
// last.
pub fn Survey.sets_for(self, row: Size) -> List<YarnSet> {
  var sets = @bands.for_row(row)
  sets.push_unique(@whole_set)
  sets
}

// How many bytes the stages handle at a time. Tests make these small.
pub data Pace { piece: png.PieceSize = 1 << 18, group: Size = 1 << 17, step: Size = 1 << 19 }

pub fn Survey.of(take chart: Chart, job: Job) -> Survey {
  claim result.chart == old chart

  top_rows = chart.rows.reversed()
  var bands = Bands.new(top_rows.size)
  bands.advance(top_rows, job)
  whole_set = whole_picture.set_for(top_rows, bands.own_sets(), job)
  Survey { chart, bands, whole_set }
}

// Fails unless the source is an ordinary PNG that fits in a program.
pub fn Survey.of_png(source: any Source, job: Job, pace: Pace = Pace {}) -> Survey {
  claim if succeeds { result.chart.width == job.setup.width }

  width = job.setup.width
  var reader = png.Reader.new(source)
  height = rows_for(reader.width(), reader.height(), width, job.setup.stitch)
  if height > max_count { fail Unusual {} }

  var inflater = png.Inflater.new(reader, pace.group), decoder = png.Decoder.new(reader)
  grid = Grid.new(reader.width(), reader.height(), width, height)
  var filtered = List<List<u8>>()
  var window = Window { group_lines: inflater.group_lines, line_size: 1 + 3 * reader.width() }
  var rows = List<Shades>()
  var bands = Bands.new(height)

  // In each step, each stage works on what the one before it made in the last step.
  while not bands.is_complete() {
    // The decoder only ever gets whole lines, which is why it can't panic.
    invariant inflater.line_size == decoder.line_size()
      and png.are_whole_lines(filtered, inflater.line_size)

    (inflated, (_, (scaled, _))) = parallel.both_complete(
      () => inflater.next(pace.step, add => reader.next(source, pace.piece, add)),
      () => parallel.both_complete(
        () => decoder.decode(edit filtered),
        () => parallel.both_complete(
          () => grid.scale(rows.size, grid.rows_within(window.end), y => window.line(y)),
          () => bands.advance(rows, job),
        ),
      ),
    )

    rows.append(scaled)
    window.drop_before(grid.lines_under(rows.size).start)
    window.add(replace(edit filtered, inflated))
  }

  whole_set = whole_picture.set_for(rows, bands.own_sets(), job)
  rows.reverse()
  Survey { chart: Chart { width, rows }, bands, whole_set }
}

// The decoded lines from `start` to `end`, which are all that are still needed.
type Window {
  group_lines: Size,
  line_size: Size,
  groups: List<List<u8>> = [],
  start: Size = 0,
  end: Size = 0,
}

fn Window.line(self, y: Size) -> [u8] {
  @groups[(y - @start) / @group_lines].chunk(y % @group_lines, @line_size)[1..]
}

fn Window.add(edit self, take groups: List<List<u8>>) {
  @end += groups.sum(group => group.size / @line_size)
  @groups.append(groups)
}

fn Window.drop_before(edit self, y: Size) {
  count = (y - @start) / @group_lines
  @groups.remove_range(0, count)
  @start += count * @group_lines
}
