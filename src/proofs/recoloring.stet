// Why a recolored program has no more swaps or yarns than the one that it came from.

part of recoloring

// A yarn can only be missing if the original program swapped it in for this row.
proof fn only_a_swap_needs_a_swap(
  loaded: [YarnId],
  wanted: [YarnId],
  before: [YarnId],
  after: [YarnId],
  change: Change,
) {
  require before.size == after.size == wanted.size
  require every yarn in before { loaded.has(recolored(yarn, change)) }
  require every at, yarn in after { wanted[at] == recolored(yarn, change) }
  claim missing_yarns(loaded, wanted) <= carrier_swaps(before, after)
}

spec fn may_be_loaded(yarn: YarnId, program: Program, change: Change) -> Bool {
  yarn < program.setup.stock.size
    and yarn != change.from
    and (is_loaded_in(program.rows, yarn)
      or (yarn == change.to and is_loaded_in(program.rows, change.from)))
}

proof fn no_more_yarns(rows: [Row], program: Program, change: Change) {
  require every row in rows {
    every yarn in row.loaded { may_be_loaded(yarn, program, change) }
  }

  claim yarns_loaded_in(rows, program.setup.stock.size)
    <= yarns_loaded_in(program.rows, program.setup.stock.size)

  if is_loaded_in(program.rows, change.from) {
    trading_adds_none(
      program.setup.stock.size,
      change.from,
      change.to,
      yarn => is_loaded_in(program.rows, yarn),
      yarn => is_loaded_in(rows, yarn),
    )
  }
}

proof fn trading_adds_none(
  size: Int,
  lost: Int,
  gained: Int,
  had: fn(Int) -> Bool,
  has: fn(Int) -> Bool,
) {
  require 0 <= lost < size, had(lost), not has(lost)
  require every id in 0..size { not has(id) or had(id) or id == gained }
  claim range_list(0, size).count(has) <= range_list(0, size).count(had)

  count_differs_at(range_list(0, size), lost, had, id => had(id) and id != lost)
}
