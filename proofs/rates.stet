part of rates

spec fn is_at_most(rate: Rate, other: Rate) -> Bool {
  rate.units * other.weight <= other.units * rate.weight
}

spec fn has_bends_of(holding: Holding, bends: [Rate]) -> Bool {
  holding.weight == 0
    or (bends.has(Rate { units: holding.reserve, weight: holding.weight })
      and bends.has(Rate { units: holding.limits().capacity, weight: holding.weight }))
}

spec fn are_sorted_bends(holdings: [Holding], bends: [Rate]) -> Bool {
  bends.has(lowest)
    and bends.has(highest)
    and (every holding in holdings { has_bends_of(holding, bends) })
    and every i in 0..bends.size {
      every j in i..bends.size { is_at_most(bends[i], bends[j]) }
    }
}

proof fn targets_are_bounded(holdings: [Holding], rate: Rate) {
  require every holding in holdings { holding.reserve <= holding.limits().capacity }
  decreases holdings.size

  spec reserves = holdings.sum(holding => holding.reserve) * rate.weight

  claim all_targets(holdings, rate) >= reserves
  claim all_targets(holdings, rate)
    <= holdings.sum(holding => highest_target(holding)) * rate.weight
  claim all_targets(holdings, rate)
    <= reserves + holdings.sum(holding => holding.weight) * rate.units

  if holdings.size > 0 { targets_are_bounded(holdings[..holdings.size - 1], rate) }
}

proof fn targets_fit(holdings: [Holding], rate: Rate) {
  require has_targets(holdings), holdings.sum(holding => holding.reserve) <= Int.max_value()
  claim 0 <= all_targets(holdings, rate) <= 2 * Int.max_value() * Int.max_value()

  targets_are_bounded(holdings, rate)
}

proof fn extremes_bound_every_rate(holdings: [Holding], total: Int) {
  require has_targets(holdings)
  claim every holding in holdings { exact_target(holding, highest) == highest_target(holding) }
  claim all_targets(holdings, highest) == holdings.sum(holding => highest_target(holding))
  claim every rate: Rate {
    if adds_up(holdings, total, rate) {
      holdings.sum(holding => holding.reserve)
        <= total
        <= holdings.sum(holding => highest_target(holding))
    }
  } by {
    targets_are_bounded(holdings, rate)
  }
}

proof fn weights_alone_add_up(holdings: [Holding], total: Int, rate: Rate) {
  require rate.units == total, rate.weight == holdings.sum(holding => holding.weight)
  claim if has_no_limits(holdings) { is_by_weight(holdings, total, rate) }

  if has_no_limits(holdings) {
    sum_scaled(holdings, total, holding => holding.weight, holding => exact_target(holding, rate))
  }
}

proof fn total_is_bracketed(holdings: [Holding], total: Int, bends: [Rate]) {
  require has_targets(holdings), are_sorted_bends(holdings, bends)
  require holdings.sum(holding => holding.reserve) <= total
  claim bends.size > 0 and all_targets(holdings, bends[0]) <= total * bends[0].weight
  claim bends[bends.size - 1] == highest

  targets_are_bounded(holdings, bends[0])
}

// Every target keeps to its line from one bend to the next. The total is passed between those two,
// so the rate at which the lines meet it is between them as well.
proof fn line_meets_total(holdings: [Holding], total: Units, bends: [Rate], next: Int) {
  require has_targets(holdings), are_sorted_bends(holdings, bends), 0 < next < bends.size
  require all_targets(holdings, bends[next - 1]) <= total * bends[next - 1].weight
  require all_targets(holdings, bends[next]) > total * bends[next].weight

  spec fixed = holdings.sum(holding => line_from(bends[next - 1], holding).fixed)
  spec weight = holdings.sum(holding => line_from(bends[next - 1], holding).weight)

  claim 0 <= fixed <= total
    and 0 < weight <= Int.max_value()
    and adds_up(holdings, total, Rate { units: total - fixed, weight })

  low = bends[next - 1]
  high = bends[next]
  prove every bend in bends { is_at_most(bend, low) or is_at_most(high, bend) }
  prove every holding in holdings { is_straight(holding, low, high) }
  sum_is_on_line(holdings, low, high, low)
  sum_is_on_line(holdings, low, high, high)
  sum_is_on_line(holdings, low, high, Rate { units: total - fixed, weight })
}

// Whether the holding's target has no bend between the two rates.
spec fn is_straight(holding: Holding, low: Rate, high: Rate) -> Bool {
  holding.reserve <= holding.limits().capacity
    and not crosses(holding.weight, holding.reserve, low, high)
    and not crosses(holding.weight, holding.limits().capacity, low, high)
}

spec fn crosses(weight: Int, limit: Int, low: Rate, high: Rate) -> Bool {
  weight * low.units < limit * low.weight and weight * high.units > limit * high.weight
}

proof fn sum_is_on_line(holdings: [Holding], low: Rate, high: Rate, rate: Rate) {
  require every holding in holdings { is_straight(holding, low, high) }
  require is_at_most(low, rate), is_at_most(rate, high)
  decreases holdings.size
  claim all_targets(holdings, rate)
    == holdings.sum(holding => line_from(low, holding).fixed) * rate.weight
      + holdings.sum(holding => line_from(low, holding).weight) * rate.units

  if holdings.size > 0 {
    sum_is_on_line(holdings[..holdings.size - 1], low, high, rate)
    target_is_on_line(holdings[holdings.size - 1], low, high, rate)
  }
}

proof fn target_is_on_line(holding: Holding, low: Rate, high: Rate, rate: Rate) {
  require is_straight(holding, low, high), is_at_most(low, rate), is_at_most(rate, high)

  spec line = line_from(low, holding)

  claim exact_target(holding, rate) == line.fixed * rate.weight + line.weight * rate.units
}
