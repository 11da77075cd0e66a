import random
import ./chart { Chart }
import ./machine { CarrierCount, count_set_swaps }
import ./samples { chart_of, four_shades, job_with, random_kept, random_palette, row_of, sets_of }
import ./strip { Strip }

test "an idle yarn goes before one that knits a single stitch" {
  background = "W".repeat(2000)
  chart = chart_of("{background} R{background[1..]}")
  (sets, palette) = (sets_of("WB WR"), Strip.of(four_shades()))
  expect fewer_yarns(Draft { sets, chart, job: job_with(palette, []) }, 2) == sets_of("WR WR")
}

test "a yarn is traded for a better one that isn't in use, unless it's kept" {
  (sets, chart, palette) = (sets_of("KB WB"), chart_of("KR WR"), Strip.of(four_shades()))
  expect better_yarns(Draft { sets, chart, job: job_with(palette, []) }) == sets_of("KR WR")
  expect better_yarns(Draft { sets, chart, job: job_with(palette, [3]) }) == sets_of("RB WB")
}

fn total_set_swaps(sets: [YarnSet]) -> Int {
  List.filled_by(sets.size - 1, row => Int(count_set_swaps(sets[row], sets[row + 1]))).sum()
}

// The planner relies on this for there to be a sequence within its limits.
test "neither change adds a swap or a yarn, empties a carrier or loses a kept yarn" (
  seed: u64,
  carriers: CarrierCount,
) {
  var rng = random.new(seed)
  (height, spread) = (1 + rng.below(12), [2, 135][rng.below(2)])
  palette = Strip.of(random_palette(edit rng, carriers + 12, spread))
  rows = List.filled_by(height, _ => row_of(random_palette(edit rng, 5, spread)))
  chart = Chart { width: 5, rows }
  kept = random_kept(edit rng, palette.size, carriers)
  var others = List.filled_by(palette.size, yarn => YarnId(yarn)).filter(it => not kept.has(it))
  sets = List.filled_by(height, _ => {
    for _ in 0..rng.below(3) { others.swap(rng.below(carriers), rng.below(others.size)) }
    set_of(kept + others[..carriers - kept.size])
  })

  (draft, count) = (Draft { sets, chart, job: job_with(palette, kept) }, yarns_along(sets).size)
  is_narrowing = each(false, true) and count > carriers
  changed = if is_narrowing { fewer_yarns(draft, carriers) } else { better_yarns(draft) }
  expect yarns_along(changed).size <= count - Int(is_narrowing)
  expect total_set_swaps(changed) <= total_set_swaps(sets)
  for set in changed {
    expect yarns_in(set).size == carriers and kept.all(yarn => set.has(yarn))
  }
}
