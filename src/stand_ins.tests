import random
import ./machine { set_of }
import ./plain
import ./samples { chart_of, four_shades, job_with, random_palette, row_of, sets_of }

test "a stint lasts while its yarn stays, and a kept yarn has none" {
  (sets, chart) = (sets_of("KWR KWR KWB KRB"), chart_of("K K K K"))
  palette = Strip.of(four_shades())
  stints = Draft { sets, chart, job: job_with(palette, [0]) }.stints()
  expect "{stints.map(own => own.map(stint => stint.map(it => (it.row, it.yarn))))}"
    == "[[[(0, 1), (1, 1), (2, 1)], [(3, 2)]], [[(0, 2), (1, 2)], [(2, 3), (3, 3)]]]"
}

test "what's best for half of a stint is offered in all of it" {
  (sets, chart) = (sets_of("KR KR KR KR"), chart_of("KW KW KB KB"))
  palette = Strip.of(four_shades())
  for offered in Draft { sets, chart, job: job_with(palette, [0]) }.variations(
    Pool.whole(palette)
  ) {
    expect offered == sets_of("KW KB")
  }
}

test "only the pool's yarns are offered, however well another would do" {
  (sets, chart) = (sets_of("KR KR KR KR"), chart_of("KW KW KB KB"))
  palette = Strip.of(four_shades())
  draft = Draft { sets, chart, job: job_with(palette, [0]) }
  for offered in draft.variations(Pool.of([0, 2, 3], palette)) { expect offered == sets_of("KB") }
  for offered in draft.variations(Pool.of([0, 2], palette)) { expect offered.is_empty() }
}

test "if every stitch is sampled, the stand-in is the best in the pool" (seed: u64) {
  var rng = random.new(seed)
  shades = random_palette(edit rng, 80, 135)
  stitches = List.filled_by(5, _ => random_palette(edit rng, 7, 135))
  chart = Chart { width: 7, rows: stitches.map(row => row_of(row)) }
  others = List.filled_by(5, _ => YarnId(1 + rng.below(79)))
  sets = others.map(other => set_of([0, other]))
  yarns = List.filled_by(80, yarn => YarnId(yarn)).filter(_ => rng.below(2) == 0)

  palette = Strip.of(shades)
  places = List.filled_by(5, row => Place { row, yarn: 0 })
  found = Draft { sets, chart, job: job_with(palette, []) }.best_stand_in(
    places,
    Pool.of([0] + yarns, palette),
  )
  expected = yarns.filter(yarn => yarn != 0).min_by(yarn => {
    places.sum(it => plain.total_error(stitches[it.row], shades, [others[it.row], yarn]))
  })

  expect found == expected
}

test "a stand-in is found for fine stripes, whatever their size" {
  set_time_limit(120s)
  (palette, sets) = (Strip.of(four_shades()), List.filled(1100, set_of([0, 2])))
  (pool, places) = (Pool.whole(palette), List.filled_by(sets.size, row => Place { row, yarn: 2 }))
  level = chart_of("K W ".repeat(sets.size / 2))
  for size in 2..=sets.size {
    upright = chart_of(("KW".repeat(size)[..size] + " ").repeat(2))
    for (chart, rows) in [(level, size), (upright, 2)] {
      expect Draft { sets, chart, job: job_with(palette, []) }.best_stand_in(places[..rows], pool)
        == 1
    }
  }
}
