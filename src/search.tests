import random
import ./color { Shade }
import ./machine { yarns_in }
import ./plain
import ./samples { random_color, random_kept, random_palette, random_shades, row_of }

test "no single replacement improves a good set" (seed: u64, carriers: CarrierCount) {
  var rng = random.new(seed)
  stitches = List.filled_by(20, _ => random_color(edit rng).shade())
  palette = List.filled_by(carriers + rng.below(6), _ => random_color(edit rng).shade())
  set = good_set(row_of(stitches), Strip.of(palette), carriers, [])
  chosen = yarns_in(set)
  expect chosen.size == carriers

  error = plain.total_error(stitches, palette, chosen)
  for at in 0..carriers {
    for yarn in 0..palette.size {
      other = chosen[..at] + [YarnId(yarn)] + chosen[at + 1..]
      expect plain.total_error(stitches, palette, other) >= error
    }
  }
}

test "both searches find the set that trying every yarn does" (seed: u64, carriers: CarrierCount) {
  var rng = random.new(seed)
  spread = [2, 6, 40, 135][rng.below(4)]
  width = 1 + rng.below([40, 200, 2200][rng.below(3)])
  stock_size = carriers + rng.below(70)
  stitches = random_shades(edit rng, width, spread)
  palette = random_palette(edit rng, stock_size, spread)
  kept = random_kept(edit rng, stock_size, carriers)
  expected = set_of(plain.good_set(stitches, palette, carriers, kept))

  strip = Strip.of(stitches)
  yarns = Strip.of(palette)
  expect good_set(row_of(stitches), yarns, carriers, kept) == expected

  var by_boxes = BoxSearch.new(strip, yarns)
  expect search(carriers, kept, (others, favorite) => by_boxes.best_addition(others, favorite))
    == expected
}

test "the widest and worst strip doesn't overflow" {
  dark = Shade { lightness: 0, redness: 0, yellowness: 0 }
  light = Shade { lightness: 140, redness: 150, yellowness: 150 }
  strip = Strip.filled_by(65_535, i => if i < 32_000 { light } else { dark })
  palette = Strip.of([Shade { ..dark, lightness: 1 }, dark, Shade { ..light, redness: 149 }, light])
  expect good_set(each(Shades.of(strip), :stitches(strip)), palette, 2, []) == set_of([1, 3])
}

// With 2,048 blocks in a strip, there's only room to keep the errors of eight yarns.
test "a search that has to forget its errors still finds the same set" {
  set_time_limit(120s)
  var rng = random.new(1)
  palette = random_palette(edit rng, 12, 135)
  stitches = List.filled_by(65_535, i => palette[i * i / 400_000 % palette.size])
  carriers = each(3, 8)
  expect good_set(:stitches(Strip.of(stitches)), Strip.of(palette), carriers, [])
    == set_of(plain.good_set(stitches, palette, carriers, []))
}
