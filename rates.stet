// Finds the one rate that gives every holding its target.
//
// As the rate rises, a target stays at its reserve, then rises with its weight, and then stays at
// its capacity. So their sum is a straight line between the rates at which one of them bends. It's
// enough to find the stretch in which that line meets the total, and to solve for the rate there.

part proofs/rates

import ./positions { Holding, exact_target }
import ./targets { Limits, Rate, Units }

const lowest = Rate { units: 0, weight: 1 }

// This takes any holding with a weight to its capacity.
const highest = Rate { units: Int.max_value(), weight: 1 }

// Returns a rate at which the targets add up to the total, or else come as near as they can.
pub fn common_rate(holdings: [Holding], total: Units) -> Rate {
  proved require has_targets(holdings)
  claim never panics
  claim is_common_rate(holdings, total, result)
  claim if has_no_limits(holdings) { is_by_weight(holdings, total, result) }

  proof extremes_bound_every_rate(holdings, total)
  if holdings.sum(holding => i128(holding.reserve)) > total { return lowest }

  // There's nothing to search for unless a limit is in the way.
  prove 0 < holdings.sum(holding => holding.weight) <= Int.max_value()
  by_weight = Rate { units: total, weight: Int(holdings.sum(holding => i128(holding.weight))) }
  proof weights_alone_add_up(holdings, total, by_weight)
  if surplus(holdings, total, by_weight) == 0 { return by_weight }
  if surplus(holdings, total, highest) <= 0 { return highest }

  bends = sorted_bends(holdings)
  proof total_is_bracketed(holdings, total, bends)
  first_over = find_first_over(holdings, total, bends)
  bend = bends[first_over - 1]
  proof line_meets_total(holdings, total, bends, first_over)
  prove holdings.sum(holding => line_from(bend, holding).fixed) <= total
  prove 0 < holdings.sum(holding => line_from(bend, holding).weight) <= Int.max_value()

  // The targets that rise from that bend share, by weight, whatever the others leave.
  Rate {
    units: total - holdings.sum(holding => line_from(bend, holding).fixed),
    weight: holdings.sum(holding => line_from(bend, holding).weight),
  }
}

// The targets are within the limits, and add up to the total if those of any rate would.
pub proof fn no_rate_does_better(holdings: [Holding], total: Int, rate: Rate, other: Rate) {
  require has_targets(holdings), is_common_rate(holdings, total, rate)
  claim if adds_up(holdings, total, other) { adds_up(holdings, total, rate) }
  claim every holding in holdings {
    exact_target(holding, rate) >= holding.reserve * rate.weight
      and if holding.capacity is some(most) { exact_target(holding, rate) <= most * rate.weight }
  }

  extremes_bound_every_rate(holdings, total)
}

// Returns the index of a bend at which the targets exceed the total, just after one where they
// don't.
//
// `partition_point` would find it too. But that proof needs `surplus` to be known to return inside
// a closure, which holds in this folder and not in the release of a program that uses the package.
fn find_first_over(holdings: [Holding], total: Units, bends: [Rate]) -> Int {
  proved require has_targets(holdings) and holdings.sum(holding => holding.reserve) <= total
  proved require bends.size > 0
    and not exceeds(holdings, total, bends[0])
    and exceeds(holdings, total, bends[bends.size - 1])
  claim 0 < result < bends.size
  claim not exceeds(holdings, total, bends[result - 1]) and exceeds(holdings, total, bends[result])

  var low = 0, high = bends.size - 1
  while high - low > 1 {
    decreases high - low

    // The targets pass the total between these two.
    invariant not exceeds(holdings, total, bends[low]) and exceeds(holdings, total, bends[high])

    middle = (low + high) / 2
    if surplus(holdings, total, bends[middle]) > 0 { high = middle } else { low = middle }
  }

  high
}

// The slivers by which the targets exceed the total.
fn surplus(holdings: [Holding], total: Units, rate: Rate) -> i128 {
  proved require has_targets(holdings) and holdings.sum(holding => holding.reserve) <= total
  claim never panics
  claim terminates
  claim result == all_targets(holdings, rate) - total * rate.weight

  proof targets_fit(holdings, rate)
  prove every holding in holdings { rate.slivers_for(holding.weight, holding.limits()) >= 0 }
  prove holdings.sum(holding => rate.slivers_for(holding.weight, holding.limits()))
    <= i128.max_value()
  slivers = holdings.sum(holding => rate.slivers_for(holding.weight, holding.limits()))
  slivers - i128(total) * rate.weight
}

// The rates at which a target leaves its reserve or reaches its capacity, and the two extremes.
fn sorted_bends(holdings: [Holding]) -> List<Rate> {
  claim are_sorted_bends(holdings, result)

  var bends: List<Rate> = [lowest, highest]
  for holding in holdings {
    invariant bends.has(lowest) and bends.has(highest)

    if holding.weight > 0 {
      bends.push(Rate { units: holding.reserve, weight: holding.weight })
      bends.push(Rate { units: holding.limits().capacity, weight: holding.weight })
    }
  }

  bends.sort_with(is_lower)
  bends
}

fn is_lower(rate: Rate, other: Rate) -> Bool {
  i128(rate.units) * other.weight < i128(other.units) * rate.weight
}

// Between two bends, a target is some fixed units plus a weight times the rate.
data Line { fixed: Units = 0, weight: Units = 0 }

fn line_from(bend: Rate, holding: Holding) -> Line {
  Limits { reserve, capacity } = holding.limits()
  slivers = i128(holding.weight) * bend.units
  if slivers < i128(reserve) * bend.weight { return Line { fixed: reserve } }
  if slivers >= i128(capacity) * bend.weight { return Line { fixed: capacity } }
  Line { weight: holding.weight }
}

pub spec fn has_targets(holdings: [Holding]) -> Bool {
  0 < holdings.sum(holding => holding.weight) <= Int.max_value()
    and every holding in holdings { holding.reserve <= holding.limits().capacity }
}

pub spec fn has_no_limits(holdings: [Holding]) -> Bool {
  every holding in holdings { holding.reserve == 0 and holding.capacity is none }
}

pub spec fn all_targets(holdings: [Holding], rate: Rate) -> Int {
  holdings.sum(holding => exact_target(holding, rate))
}

pub spec fn adds_up(holdings: [Holding], total: Int, rate: Rate) -> Bool {
  all_targets(holdings, rate) == total * rate.weight
}

spec fn exceeds(holdings: [Holding], total: Int, rate: Rate) -> Bool {
  all_targets(holdings, rate) > total * rate.weight
}

// Whether each target is just its weight's share of the total.
pub spec fn is_by_weight(holdings: [Holding], total: Int, rate: Rate) -> Bool {
  rate.weight == holdings.sum(holding => holding.weight)
    and adds_up(holdings, total, rate)
    and every holding in holdings { exact_target(holding, rate) == holding.weight * total }
}

pub spec fn highest_target(holding: Holding) -> Int {
  if holding.weight > 0 { holding.limits().capacity } else { holding.reserve }
}

// Whether the targets add up to the total, or are all as low or as high as they go if they can't.
pub spec fn is_common_rate(holdings: [Holding], total: Int, rate: Rate) -> Bool {
  if holdings.sum(holding => holding.reserve) > total {
    every holding in holdings { exact_target(holding, rate) == holding.reserve * rate.weight }
  } else if holdings.sum(holding => highest_target(holding)) < total {
    every holding in holdings {
      exact_target(holding, rate) == highest_target(holding) * rate.weight
    }
  } else {
    adds_up(holdings, total, rate)
  }
}
