// Finds yarns that could stand in for those of a sequence that has already been chosen.
//
// Under a limit, a yarn has to serve for longer than any band's set had in mind, beside yarns that
// come and go. So the best one for the job is often in none of the sets that borrowing draws on.

import parallel
import ./carriers { reload }
import ./chart { Chart }
import ./color { error_between }
import ./job { Job }
import ./machine { YarnId, YarnSet, no_yarn, replaced, yarns_in }
import ./sampling { for_each_spot }
import ./scoring { block_errors }
import ./strip { Strip, lanes }

// The yarns that may stand in, and their shades.
pub type Pool { pub readonly yarns: List<YarnId>, shades: Strip }

pub fn Pool.of(take yarns: List<YarnId>, palette: Strip) -> Pool {
  Pool { shades: Strip.filled_by(yarns.size, at => palette.at(yarns[at])), yarns }
}

pub fn Pool.whole(palette: Strip) -> Pool {
  Pool.of(List.filled_by(palette.size, yarn => YarnId(yarn)), palette)
}

// One of the yarns in a row's set.
pub data Place { row: Size, yarn: YarnId }

// Returns the set with another yarn in this place, or with none if it has that yarn already.
pub fn Place.filled(self, set: YarnSet, yarn: YarnId) -> YarnSet {
  lane = set.find(@yarn) else panic("a place is in its row's set")
  replaced(set, lane, if set.has(yarn) { no_yarn } else { yarn })
}

// The places of one yarn, from when it's put on a carrier until it's taken off.
pub type Stint = List<Place>

// A sequence of sets, and what it's for.
pub data Draft { sets: read List<YarnSet>, chart: read Chart, job: read Job }

// Returns the stints on each carrier that has no kept yarn, in order.
pub fn Draft.stints(self) -> List<List<Stint>> {
  var loaded = copy yarns_in(@sets[0]), stints = List.filled(loaded.size, List<Stint>())
  for row, set in @sets {
    next = reload(loaded, yarns_in(set))
    for carrier, edit own in stints {
      if row == 0 or next[carrier] != loaded[carrier] { own.push([]) }
      own[own.size - 1].push(Place { row, yarn: next[carrier] })
    }

    loaded = next
  }

  stints.retain(own => not @job.limits.kept.has(own[0][0].yarn))
  stints
}

// Returns each row's sets in which a stand-in has replaced one of its yarns.
//
// A stint is offered the best for each of its halves, which may be worth one more swap, the best
// for all of it, and the best for it and a neighbor together, which would save a swap.
pub fn Draft.variations(self, pool: Pool) -> List<List<YarnSet>> {
  // Each has the places that it's judged by, and those where it's offered.
  var searches = List<(List<Place>, List<Place>)>()
  for own in @stints() {
    for at, stint in own {
      searches.push((stint, stint))
      if at > 0 { searches.push((own[at - 1] + stint, own[at - 1] + stint)) }
      if stint.size > 1 {
        for half in stint.chunks(stint.size.ceil_div(2)) { searches.push((half, stint)) }
      }
    }
  }

  found = parallel.map(searches, ((judged, _)) => @best_stand_in(judged, pool))
  var offered = List.filled(@sets.size, List<YarnSet>())
  for at, (_, places) in searches {
    yarn = found[at] else continue
    for place in places {
      set = @sets[place.row]
      if not set.has(yarn) { offered[place.row].push_unique(place.filled(set, yarn)) }
    }
  }

  offered
}

// Returns the yarn that would do best in all of these places, other than the one that's in the
// first, or none if the pool has no other. A tie goes to the first in the pool.
pub fn Draft.best_stand_in(self, places: [Place], pool: Pool) -> YarnId? {
  errors = @sampled_errors(places, pool.shades)
  var best: YarnId? = none, least = Int.max_value()
  for at, yarn in pool.yarns {
    error = errors[at / lanes][at % lanes]
    if error < least and yarn != places[0].yarn { (best, least) = (yarn, error) }
  }

  best
}

// Returns the error of a sample of the places' rows, with each of some shades in those places.
simd fn Draft.sampled_errors(self, places: [Place], shades: Strip) -> List<[u32; lanes]> {
  var totals = List.filled(shades.blocks.size, [u32(0); lanes])
  for_each_spot(places.size, @chart.width, (at, column) => {
    place = places[at]
    shade = @chart.rows[place.row].at(column)
    var fit = u16.max_value()
    for other in yarns_in(@sets[place.row]) {
      if other != place.yarn { fit = min(fit, error_between(shade, @job.palette.at(other))) }
    }

    // So few errors of 16 bits can't wrap.
    for block, edit sums in totals {
      errors = block_errors(shades.blocks[block], shade)
      for k in 0..lanes { sums[k] +%= min(fit, errors[k]) }
    }
  })

  totals
}
