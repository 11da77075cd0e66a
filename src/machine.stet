// The knitting machine's limits, and the words that the other modules share.

pub const max_carriers = 8

// The packed program has 16 bits for each of its counts.
pub const max_count = 65_535

pub type CarrierCount = Int where 1 <= it <= max_carriers

// A number of rows, or of stitches in a row.
pub type Extent = Int where 1 <= it <= max_count

// A yarn's position in the stock.
pub type YarnId = u16

// Different yarns in ascending order, so that equal sets are equal lists.
pub type YarnSet = List<YarnId>
  where it.size <= max_carriers and every i in 1..it.size { it[i - 1] < it[i] }

// The swaps that it takes to get from one set of yarns to another: one for each new yarn.
pub spec fn swaps_between(before: [YarnId], after: [YarnId]) -> Int {
  after.count(yarn => not before.has(yarn))
}

// A set's yarns in one vector, for counting the swaps to it from many others. A lane of `is_used`
// is 1 if it holds a yarn, and otherwise 0.
pub type YarnVector {
  pub readonly set: [YarnId],
  yarns: [YarnId; max_carriers],
  is_used: [u16; max_carriers],
}
  claim @set.size <= max_carriers and @yarns[..@set.size] == @set
  claim every lane in 0..max_carriers { @is_used[lane] == Int(lane < @set.size) }

pub inline fn YarnVector.of(set: [YarnId]) -> YarnVector {
  require set.size <= max_carriers
  claim result.set == set

  var yarns = [YarnId(0); max_carriers], is_used = [u16(0); max_carriers]
  for lane, yarn in set { (yarns[lane], is_used[lane]) = (yarn, 1) }
  YarnVector { set, yarns, is_used }
}

pub inline fn YarnVector.swaps_from(self, before: [YarnId]) -> u16 {
  claim result == swaps_between(before, @set)

  var is_new = @is_used
  for at, yarn in before {
    invariant every lane in 0..max_carriers {
      is_new[lane] == Int(lane < @set.size and not before[..at].has(@set[lane]))
    }

    for lane in 0..max_carriers {
      is_new[lane] = if @yarns[lane] == yarn { 0 } else { is_new[lane] }
    }
  }

  var swaps: u16 = 0
  for lane in 0..max_carriers {
    invariant swaps == swaps_between(before, @set[..min(lane, @set.size)])

    swaps +%= is_new[lane]
  }

  swaps
}

test "a swap is counted for each new yarn" {
  expect YarnVector.of([0, 1, 2]).swaps_from([2, 0, 1]) == 0
  expect YarnVector.of([2, 3, 4]).swaps_from([0, 2, 3]) == 1
  expect YarnVector.of([0, 1, 2, 3, 4, 5, 6, 7]).swaps_from([8]) == 8
}
