// The knitting machine's limits, and the words that the other modules share.

pub const max_carriers = 8

// The packed program has 16 bits for each of its counts.
pub const max_count = 65_535

pub type CarrierCount = Int where 1 <= it <= max_carriers

// A number of rows, or of stitches in a row.
pub type Extent = Int where 1 <= it <= max_count

// A yarn's position in the stock.
pub type YarnId = u16

// No stock is large enough to have this yarn.
pub const no_yarn: YarnId = 65_535

// Different yarns in ascending order, so that equal sets are equal arrays. `no_yarn` fills the
// lanes of the carriers that the machine lacks.
pub type YarnSet = [YarnId; max_carriers]
  where every lane in 1..max_carriers { it[lane - 1] < it[lane] or it[lane] == no_yarn }

pub fn set_of(yarns: [YarnId]) -> YarnSet {
  require yarns.size <= max_carriers
  claim every yarn: YarnId { yarn == no_yarn or result.has(yarn) == yarns.has(yarn) }
  claim every lane in yarns.size..max_carriers { result[lane] == no_yarn }

  var set: YarnSet = [no_yarn; max_carriers]
  for at, yarn in yarns {
    invariant every lane in at..max_carriers { set[lane] == no_yarn }

    set = replaced(set, max_carriers - 1, yarn)
  }

  set
}

pub inline fn yarns_in(set: read YarnSet) -> [YarnId] {
  claim result.size <= max_carriers and result == set[..result.size]
  claim every lane, yarn in set { (yarn != no_yarn) == (lane < result.size) }

  set[..set.count(yarn => yarn != no_yarn)]
}

// Takes out the yarn in one lane, and puts a new one in its place in the order.
pub inline fn replaced(set: YarnSet, lane: Size, yarn: YarnId) -> YarnSet {
  proved require lane < max_carriers
  claim every other: YarnId {
    other == no_yarn
      or result.has(other) == (other == yarn or (set.has(other) and other != set[lane]))
  }

  claim every k in 1..max_carriers { set[k - 1] != no_yarn or result[k] == no_yarn }

  var rest = [no_yarn; max_carriers], merged = [no_yarn; max_carriers]
  for k in 0..max_carriers {
    next = if k + 1 < max_carriers { set[(k + 1) % max_carriers] } else { no_yarn }
    rest[k] = if u16(k) < u16.wrap(lane) { set[k] } else { next }
  }

  for k in 0..max_carriers {
    before = if k > 0 { rest[(k + max_carriers - 1) % max_carriers] } else { 0 }
    merged[k] = max(before, min(rest[k], yarn))
  }

  merged
}

// Whether a list has just the yarns of a set, in any order.
pub spec fn holds_set(loaded: [YarnId], set: YarnSet) -> Bool {
  every yarn: YarnId { loaded.has(yarn) == (yarn != no_yarn and set.has(yarn)) }
}

// Swaps are counted between sets while a program is planned, between picks of candidates inside the
// schedule, and between carriers once the yarns have those. Each name says which. One that starts
// with `total` is for many rows, and one that starts with `count` is the code for a spec function.

// The swaps that it takes to get from one set of yarns to another: one for each new yarn.
pub spec fn set_swaps(before: YarnSet, after: YarnSet) -> Int {
  after.count(yarn => yarn != no_yarn and not before.has(yarn))
}

// How many of the wanted yarns aren't loaded.
pub spec fn missing_yarns(loaded: [YarnId], wanted: [YarnId]) -> Int {
  wanted.count(yarn => not loaded.has(yarn))
}

// The schedule pays for `set_swaps`, and reloading the carriers swaps in the `missing_yarns`.
pub proof fn swap_counts_agree(before: YarnSet, after: YarnSet, loaded: [YarnId]) {
  require holds_set(loaded, before)
  claim missing_yarns(loaded, yarns_in(after)) == set_swaps(before, after)
}

// Going by way of a third set never saves a swap.
pub proof fn detours_save_nothing(first: YarnSet, middle: YarnSet, last: YarnSet) {
  claim set_swaps(first, last) <= set_swaps(first, middle) + set_swaps(middle, last)

  stayed = last.filter(yarn => yarn != no_yarn and not first.has(yarn) and middle.has(yarn))
  loaded = middle.filter(yarn => yarn != no_yarn and not first.has(yarn))

  pigeonhole(stayed, yarn => yarn, loaded)
  prove set_swaps(first, last) <= stayed.size + set_swaps(middle, last)
}

pub inline fn count_set_swaps(before: YarnSet, after: YarnSet) -> u16 {
  claim result == set_swaps(before, after)

  var is_new = [u16(0); max_carriers]
  for lane in 0..max_carriers {
    is_new[lane] = if after[lane] == no_yarn { 0 } else { 1 }
  }

  for at in 0..max_carriers {
    for lane in 0..max_carriers {
      is_new[lane] = if after[lane] == before[at] { 0 } else { is_new[lane] }
    }
  }

  var swaps: u16 = 0
  for lane in 0..max_carriers { swaps +%= is_new[lane] }
  swaps
}

test "a swap is counted for each new yarn" {
  expect count_set_swaps(set_of([2, 0, 1]), set_of([0, 1, 2])) == 0
  expect count_set_swaps(set_of([0, 2, 3]), set_of([2, 3, 4])) == 1
  expect count_set_swaps(set_of([8]), set_of([0, 1, 2, 3, 4, 5, 6, 7])) == 8
}

test "a set keeps its yarns in order" {
  set = set_of([9, 0, 4])
  expect yarns_in(set) == [0, 4, 9]
  expect replaced(set, 0, 7) == set_of([4, 7, 9])
  expect replaced(set, 2, 1) == set_of([0, 1, 4])
}
