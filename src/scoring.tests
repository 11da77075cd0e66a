import random
import ./machine { CarrierCount, set_of }
import ./plain
import ./samples { random_color }

type Width = Int where 1 <= it <= 70

test "the vector loops match a plain version" (seed: u64, width: Width, carriers: CarrierCount) {
  var rng = random.new(seed)
  stitches = List.filled_by(width, _ => random_color(edit rng).shade())
  palette = List.filled_by(12, _ => random_color(edit rng).shade())
  var loaded = List.filled_by(12, yarn => u16(yarn))
  rng.shuffle(edit loaded)
  loaded.truncate(carriers)

  var expected_yarns = List<YarnId>(), expected_error = 0
  for stitch in stitches {
    nearest = loaded.min_by(yarn => (plain.error(stitch, palette[yarn]), yarn)) else never
    expected_yarns.push(nearest)
    expected_error += plain.error(stitch, palette[nearest])
  }

  strip = Strip.of(stitches)
  yarns = Strip.of(palette)
  expect nearest_carriers(strip, yarns, loaded, []).map(carrier => loaded[carrier])
    == expected_yarns
  expect errors_of_sets(:stitches(strip), yarns, [set_of(loaded)]) == [u32(expected_error)]
  expect error_of_stitches(strip, yarns, loaded, nearest_carriers(strip, yarns, loaded, []))
    == expected_error

  // One of the loaded yarns replaces one that isn't.
  spare = YarnId(
    List.filled_by(12, yarn => u16(yarn)).find_where(yarn => not loaded.has(yarn)) else never
  )
  for row in [Shades.of(strip), :stitches(strip)] {
    expect errors_of_variations(row, yarns, [spare] + loaded[1..], loaded[..1])[0][0]
      == expected_error
  }
}

const lowest = Shade { lightness: 0, redness: 0, yellowness: 0 }
const farthest = Shade { lightness: 140, redness: 150, yellowness: 150 }

test "the widest and worst row doesn't overflow" {
  strip = Strip.of(List.filled(65_535, lowest))
  expect errors_of_sets(:stitches(strip), Strip.of([farthest]), [set_of([0])]) == [65_535 * 64_600]
  expect errors_of_variations(Shades.of(strip), Strip.of([lowest, farthest]), [0], [1])[0][0]
    == 65_535 * 64_600
}

test "a tie goes to the same yarn, whichever carrier has it" {
  strip = Strip.of([lowest])
  expect nearest_carriers(strip, Strip.of([farthest, farthest]), [0, 1], []) == [0]
  expect nearest_carriers(strip, Strip.of([farthest, farthest]), [1, 0], []) == [1]
}
