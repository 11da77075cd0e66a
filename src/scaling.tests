import random
import ./chart { Chart }
import ./picture { Picture }
import ./plain
import ./samples { picture_of, random_color, random_picture, square }

test "the light of a stitch of many pixels is within its bound" (seed: u64) {
  var rng = random.new(seed)
  (width, height) = [(150, 60), (6, 1500), (3000, 3)][rng.below(3)]
  picture = random_picture(edit rng, 1 + rng.below(width), 1 + rng.below(height))
  grid = Grid.new(picture.width, picture.height, 3, 2)
  lines = grid.lines_of(rng.below(2), y => picture.line(y))
  var scaler = Scaler.new(grid)
  scaler.add_up(lines, [Range { start: 0, end: 3 }])

  bound = estimate.light_error(lines.size, grid.taps)
  for stitch in 0..3 {
    exact = exact_light(grid, lines, stitch)
    for channel, light in [exact.red, exact.green, exact.blue] {
      expect (F64(scaler.lights[stitch][channel]) - light).abs() <= bound * light
    }
  }
}

// About one color in 170 is this near to halfway between two shades.
fn borderline_color(edit rng: random.Rng) -> Rgb {
  loop {
    color = random_color(edit rng)
    if not color.light().is_clear_by(0.001) { return color }
  }
}

fn stripes(colors: [Rgb], stripe_width: Size, height: Size) -> Picture {
  line = picture_of(1, colors.flat_map(color => List.filled(stripe_width, color)))
  Picture { width: line.height, height, levels: line.levels.repeat(height) }
}

// Adding the same number again and again rounds the same way each time, so the errors pile up. Wide
// stripes are kept as runs, and narrow ones as stitches.
test "borderline colors get their exact shades, however many pixels a stitch covers" {
  var rng = random.new(1)
  colors = List.filled_by(24, _ => borderline_color(edit rng))
  (columns, lines) = each((15, 40), (1, 1500), (1500, 1))
  stitches = each(1, 12)
  picture = stripes(colors, stitches * columns, lines)
  row = Chart.of(picture, colors.size * stitches, 1, square).rows[0]
  expect plain.shades_of(row) == colors.flat_map(color => List.filled(stitches, color.shade()))
}
