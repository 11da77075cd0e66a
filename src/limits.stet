// What a job may not go beyond.

import ./machine { YarnId }
import ./program { Program }

// The kept yarns stay on the first carriers, in this order.
pub data Limits { kept: List<YarnId> = [] }

pub fn Limits.are_met_by(self, program: Program) -> Bool {
  claim result == every row in program.rows { @kept.is_prefix_of(row.loaded) }

  program.rows.all(row => row.loaded.first_items(@kept.size) == @kept)
}
