import random
import ./chart { Chart }
import ./picture { Picture }
import ./plain
import ./samples { picture_of, random_color, random_picture }

test "the light of a stitch of many pixels is within its bound" (seed: u64) {
  var rng = random.new(seed)
  (width, height) = [(150, 60), (6, 1500), (3000, 3)][rng.below(3)]
  picture = random_picture(edit rng, 1 + rng.below(width), 1 + rng.below(height))
  grid = Grid.new(picture.width, picture.height, 3, 2)
  lines = grid.lines_of(rng.below(2), y => picture.line(y))
  var scaler = Scaler.new(grid)
  scaler.add_up(lines, [Range { start: 0, end: 3 }])

  bound = estimate.light_error(lines.size, grid.taps)
  for stitch in 0..3 {
    exact = exact_light(grid, lines, stitch)
    for channel, light in [exact.red, exact.green, exact.blue] {
      expect (F64(scaler.lights[stitch][channel]) - light).abs() <= bound * light
    }
  }
}

// Returns a color that's within `margin` steps of halfway between two shades.
fn borderline_color(edit rng: random.Rng, margin: F64) -> Rgb {
  loop {
    color = random_color(edit rng)
    if not color.light().is_clear_by(margin) { return color }
  }
}

fn stripes(colors: [Rgb], stripe_width: Size, height: Size) -> Picture {
  line = picture_of(1, colors.flat_map(color => List.filled(stripe_width, color)))
  Picture { width: line.height, height, levels: line.levels.repeat(height) }
}

// Adding the same number again and again rounds the same way each time, so the errors pile up.
test "borderline colors get their exact shades, however many pixels a stitch covers" {
  var rng = random.new(1)
  colors = List.filled_by(24, i => borderline_color(edit rng, 0.0003 * F64(i + 1)))
  (columns, lines) = each((15, 40), (6, 12_000), (12_000, 1))
  row = Chart.of(stripes(colors, columns, lines), colors.size, 1).rows[0]
  expect plain.shades_of(row) == colors.map(color => color.shade())

  // A flat row is estimated by other code. One doubt ends that, so each color gets a row to itself.
  for color in colors {
    flat = Chart.of(stripes([color], 4 * columns, lines), 4, 1).rows[0]
    expect plain.shades_of(flat) == List.filled(4, color.shade())
  }
}

test "a run that even double precision can't be sure of is worked out a stitch at a time" {
  var rng = random.new(1)
  colors = [borderline_color(edit rng, 0.000_01)]
  picture = stripes(colors, 31, 600)
  expect Chart.of(picture, 9, 1).rows.map(plain.shades_of) == plain.chart(picture, 9, 1)
}
