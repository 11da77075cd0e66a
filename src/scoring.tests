import random
import ./machine { CarrierCount }
import ./samples { random_color }

fn plain_error(first: Shade, second: Shade) -> Int {
  (Int(first.lightness) - second.lightness).pow(2)
    + (Int(first.redness) - second.redness).pow(2)
    + (Int(first.yellowness) - second.yellowness).pow(2)
}

type Width = Int where 1 <= it <= 70

test "the vector loops match a plain version" (seed: u64, width: Width, carriers: CarrierCount) {
  var rng = random.new(seed)
  stitches = List.filled_by(width, _ => random_color(edit rng).shade())
  palette = List.filled_by(12, _ => random_color(edit rng).shade())
  var loaded = List.filled_by(12, yarn => u16(yarn))
  rng.shuffle(edit loaded)
  loaded.truncate(carriers)

  var expected_yarns = List<YarnId>(), expected_error = 0
  for stitch in stitches {
    nearest = loaded.min_by(yarn => (plain_error(stitch, palette[yarn]), yarn)) else never
    expected_yarns.push(nearest)
    expected_error += plain_error(stitch, palette[nearest])
  }

  strip = Strip.of(stitches)
  expect nearest_carriers(strip, palette, loaded).map(carrier => loaded[carrier]) == expected_yarns
  expect Fit.of(strip, palette, loaded).error() == expected_error
  expect Fit.of(strip, palette, loaded[1..]).error_with(palette[loaded[0]]) == expected_error
}

const lowest = Shade { lightness: 0, redness: 0, yellowness: 0 }
const highest = Shade { lightness: 140, redness: 150, yellowness: 150 }

test "the widest and worst row doesn't overflow" {
  strip = Strip.of(List.filled(65_535, lowest))
  expect Fit.of(strip, [highest], [0]).error() == 65_535 * 64_600
  expect Fit.of(strip, [highest], []).error_with(highest) == 65_535 * 64_600
}

test "a tie goes to the same yarn, whichever carrier has it" {
  strip = Strip.of([lowest])
  expect nearest_carriers(strip, [highest, highest], [0, 1]) == [0]
  expect nearest_carriers(strip, [highest, highest], [1, 0]) == [1]
}
