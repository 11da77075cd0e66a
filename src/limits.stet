// What a job may not go beyond.

import ./machine { Extent, YarnId }
import ./program { Program }

pub type SwapLimit = Int where 0 <= it <= 1000

// The kept yarns stay on the first carriers, in this order.
pub data Limits { max_swaps: SwapLimit? = none, max_yarns: Extent? = none, kept: List<YarnId> = [] }

pub fn Limits.are_met_by(self, program: Program) -> Bool {
  claim result
    == (allows(@max_swaps, program.swap_count())
      and allows(@max_yarns, program.yarn_count())
      and every row in program.rows { @kept.is_prefix_of(row.loaded) })

  if @max_swaps is some(most) and program.swap_count() > most { return false }
  if @max_yarns is some(most) and program.yarn_count() > most { return false }
  program.rows.all(row => row.loaded.first_items(@kept.size) == @kept)
}

pub spec fn allows(limit: Int?, count: Int) -> Bool { count <= (limit else count) }
