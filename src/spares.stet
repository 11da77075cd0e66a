// Finds work for the carriers that a sample doesn't need. A sample can miss a small detail, which
// may not be worth a swap, but costs nothing to knit if its yarn is threaded from the start.

import parallel
import ./chart { Shades }
import ./job { Job }
import ./machine { YarnId, YarnSet, set_of, yarns_in }
import ./scoring { errors_of_sets }
import ./strip { Strip }

// Replaces the yarns that the sample does just as well without, by those that help the rows most.
// They're picked from `own_sets`, which has the set that was found for each row by itself.
pub fn put_to_use(
  set: YarnSet,
  sample: Shades,
  rows: [Shades],
  own_sets: [YarnSet],
  job: Job,
) -> YarnSet {
  require own_sets.size == rows.size

  held = yarns_in(set)
  var yarns = needed_yarns(set, sample, job)
  if yarns.size == held.size { return set }

  wanted = parallel.filled_by(rows.size, at => needed_yarns(own_sets[at], rows[at], job))
  while yarns.size < held.size {
    yarns.push(most_helpful(yarns, rows, wanted, job.palette) else break)
  }

  for yarn in held {
    if yarns.size < held.size { yarns.push_unique(yarn) }
  }

  set_of(yarns)
}

// Leaves out each yarn that isn't kept and makes no difference to the error, starting with the
// last.
fn needed_yarns(set: YarnSet, shades: Shades, job: Job) -> List<YarnId> {
  var yarns = copy yarns_in(set)
  for lane in reverse 0..yarns_in(set).size {
    if yarns.size == 1 { break }
    if job.limits.kept.has(yarns[lane]) { continue }
    others = yarns[..lane] + yarns[lane + 1..]
    errors = errors_of_sets(shades, job.palette, [set_of(yarns), set_of(others)])
    if errors[0] == errors[1] { yarns = others }
  }

  yarns
}

// Returns the yarn that gains most in the rows that want it, or none if no yarn gains anything. A
// tie goes to the first in the stock.
fn most_helpful(
  yarns: [YarnId],
  rows: [Shades],
  wanted: [List<YarnId>],
  palette: Strip,
) -> YarnId? {
  var gains = List.filled(palette.size, 0)
  for at, row in rows {
    missing = wanted[at].filter(yarn => not yarns.has(yarn))
    if missing.is_empty() { continue }
    sets = missing.map(yarn => set_of(yarns + [yarn])) + [set_of(yarns)]
    errors = errors_of_sets(row, palette, sets)
    for i, yarn in missing { gains[yarn] += errors[missing.size] - errors[i] }
  }

  best = gains.find_max_by(gain => gain) else never
  if gains[best] > 0 { YarnId(best) } else { none }
}
