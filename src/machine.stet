// The knitting machine's limits, and the words that the other modules share.

pub const max_carriers = 8

// The packed program has 16 bits for each of its counts.
pub const max_count = 65_535

pub type CarrierCount = Int where 1 <= it <= max_carriers

// A number of rows, or of stitches in a row.
pub type Extent = Int where 1 <= it <= max_count

// A yarn's position in the stock.
pub type YarnId = u16

// Different yarns in ascending order, so that equal sets are equal lists.
pub type YarnSet = List<YarnId> where every i in 1..it.size { it[i - 1] < it[i] }

// Returns the swaps that it takes to get from one set of yarns to another: one for each new yarn.
pub fn swaps_between(before: [YarnId], after: [YarnId]) -> Size {
  after.count(yarn => not before.has(yarn))
}

test swaps_between {
  [1, 2, 3], [3, 1, 2] => 0
  [1, 2, 3], [2, 3, 4] => 1
  [1, 2, 3], [4, 5, 6] => 3
}
