// All that the user asks of `knit`, apart from the artwork.

import ./limits { Limits }
import ./machine { max_count }
import ./program { Setup }
import ./schedule { SwapCost }
import ./stock { Stock }
import ./strip { Strip }

// `setup` is just what the program will have, and `palette` has the shade of each yarn in its
// stock.
pub data Job { setup: Setup, palette: Strip, swap_cost: SwapCost, limits: Limits }

// Every carrier has to hold a yarn of its own, so a job uses no more of them than it can fill.
pub fn Job.new(take asked: Setup, swap_cost: SwapCost, take limits: Limits) -> Job {
  claim result.swap_cost == swap_cost and result.limits == old limits
  claim identical(result.palette, palette_of(result.setup.stock))

  carriers = min(min(asked.carriers, asked.stock.size), limits.max_yarns else max_count)
  palette = palette_of(asked.stock)
  Job { setup: Setup { ..asked, carriers }, palette, swap_cost, limits }
}

pub fn palette_of(stock: Stock) -> Strip {
  claim result.size == stock.size
  claim every id, yarn in stock { result.at(id) == yarn.color.shade() }

  Strip.of(stock.map(yarn => yarn.color.shade()))
}
