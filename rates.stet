// Finds the one rate that gives every holding its target.
//
// As the rate rises, a target stays at its reserve, then rises with its weight, and then stays at
// its capacity. So their sum is a straight line between the rates at which one of them bends. It's
// enough to find the stretch in which that line meets the total, and to solve for the rate there.

import ./positions { Holding, exact_target }
import ./targets { Limits, Rate, Units }

const lowest = Rate { units: 0, weight: 1 }

// This takes any holding with a weight to its capacity.
const highest = Rate { units: Int.max_value(), weight: 1 }

// Returns a rate at which the targets add up to the total, or else come as near as they can.
pub fn common_rate(holdings: [Holding], total: Units) -> Rate {
  proved require has_targets(holdings)
  claim is_common_rate(holdings, total, result)

  if holdings.sum(holding => i128(holding.reserve)) > total { return lowest }

  // There's nothing to search for unless a limit is in the way.
  by_weight = Rate { units: total, weight: holdings.sum(holding => holding.weight) }
  if surplus(holdings, total, by_weight) == 0 { return by_weight }
  if surplus(holdings, total, highest) <= 0 { return highest }

  bends = sorted_bends(holdings)
  first_over = bends.partition_point(rate => surplus(holdings, total, rate) <= 0)
  solve_from(bends[first_over - 1], holdings, total)
}

// The slivers by which the targets exceed the total.
fn surplus(holdings: [Holding], total: Units, rate: Rate) -> i128 {
  slivers = holdings.sum(holding => rate.slivers_for(holding.weight, holding.limits()))
  slivers - i128(total) * rate.weight
}

// The rates at which a target leaves its reserve or reaches its capacity, and the two extremes.
fn sorted_bends(holdings: [Holding]) -> List<Rate> {
  var bends: List<Rate> = [lowest, highest]
  for holding in holdings {
    if holding.weight > 0 {
      bends.push(Rate { units: holding.reserve, weight: holding.weight })
      bends.push(Rate { units: holding.limits().capacity, weight: holding.weight })
    }
  }

  bends.sort_with(is_lower)
  bends
}

fn is_lower(rate: Rate, other: Rate) -> Bool {
  i128(rate.units) * other.weight < i128(other.units) * rate.weight
}

// The targets that rise from this bend share, by weight, whatever the others leave.
fn solve_from(bend: Rate, holdings: [Holding], total: Units) -> Rate {
  Rate {
    units: total - holdings.sum(holding => line_from(bend, holding).fixed),
    weight: holdings.sum(holding => line_from(bend, holding).weight),
  }
}

// Between two bends, a target is some fixed units plus a weight times the rate.
data Line { fixed: Units = 0, weight: Units = 0 }

fn line_from(bend: Rate, holding: Holding) -> Line {
  Limits { reserve, capacity } = holding.limits()
  slivers = i128(holding.weight) * bend.units
  if slivers < i128(reserve) * bend.weight { return Line { fixed: reserve } }
  if slivers >= i128(capacity) * bend.weight { return Line { fixed: capacity } }
  Line { weight: holding.weight }
}

pub spec fn has_targets(holdings: [Holding]) -> Bool {
  0 < holdings.sum(holding => holding.weight) <= Int.max_value()
    and every holding in holdings { holding.reserve <= holding.limits().capacity }
}

pub spec fn adds_up(holdings: [Holding], total: Int, rate: Rate) -> Bool {
  holdings.sum(holding => exact_target(holding, rate)) == total * rate.weight
}

pub spec fn highest_target(holding: Holding) -> Int {
  if holding.weight > 0 { holding.limits().capacity } else { holding.reserve }
}

// Whether the targets add up to the total, or are all as low or as high as they go if they can't.
pub spec fn is_common_rate(holdings: [Holding], total: Int, rate: Rate) -> Bool {
  if holdings.sum(holding => holding.reserve) > total {
    every holding in holdings { exact_target(holding, rate) == holding.reserve * rate.weight }
  } else if holdings.sum(holding => highest_target(holding)) < total {
    every holding in holdings {
      exact_target(holding, rate) == highest_target(holding) * rate.weight
    }
  } else {
    adds_up(holdings, total, rate)
  }
}
