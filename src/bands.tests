import ./machine { set_of }
import ./samples { chart_of, four_yarns, job_for }

fn bands_over(rows: Extent) -> List<Band> {
  Bands.new(rows).levels.flat_map(level => List.filled_by(level.count, i => level.band(i, rows)))
}

test "bands double in height, and overlap by half" {
  expect bands_over(1) == [Band { start: 0, end: 1 }]
  expect bands_over(5).map(band => "{band.start}-{band.end}").join(" ")
    == "0-1 1-2 2-3 3-4 4-5 0-2 1-3 2-4 3-5 0-4 2-5"
}

test "a row is offered its own best set, and its neighbors'" {
  var bands = Bands.new(8)
  chart = chart_of("KWKW KWKW KWKW KRKR KWKW KWKW KWKW KWKW")
  bands.advance(chart.rows.reversed(), job_for(4, four_yarns(), 2))
  expect bands.for_row(3) == [set_of([0, 2]), set_of([0, 1])]
}
