part of steering

// A plan is measured by its outcomes and its transfers, and rebalancing by positions.
proof fn same_measures(
  holdings: [Holding],
  proposal: Plan,
  midway: [Position],
  adjusted: [Units],
  final: [Units],
  other: [Units],
) {
  require holdings.size == other.size == proposal.outcomes.size == proposal.adjustments.size
  require holdings.size == midway.size == adjusted.size == final.size
  require every i in 0..holdings.size {
    midway[i].units == adjusted[i] == holdings[i].units + proposal.adjustments[i]
      and proposal.outcomes[i].band == midway[i].band
      and proposal.outcomes[i].units == final[i]
  }

  require proposal.transfers.sum(transfer => transfer.units)
    == transfers.units_moved(adjusted, final)
  require rebalancing.is_as_good(midway, final, other)
  claim proposal.is_as_good_as(holdings, other)

  all = range_list(0, holdings.size)
  prove rebalancing.overshoot(midway, final)
    == all.sum(i => proposal.outcomes[i].band.overshoot(proposal.outcomes[i].units))
  prove rebalancing.overshoot(midway, other)
    == all.sum(i => proposal.outcomes[i].band.overshoot(other[i]))
  prove rebalancing.moved(midway, final) == transfers.units_moved(adjusted, final)
  prove rebalancing.moved(midway, other)
    == all.sum(i => max(holdings[i].units + proposal.adjustments[i] - other[i], 0))
}

spec fn is_located(holdings: [Holding], amount: Int, start: [Position]) -> Bool {
  total = holdings.sum(holding => holding.units) + amount
  total_weight = holdings.sum(holding => holding.weight)
  total_weight > 0 and start.size == holdings.size and every i, holding in holdings {
    start[i].units == holding.units
      and start[i].is_locked == holding.is_locked
      and positions.is_target(start[i].target, holding, total, total_weight)
      and positions.is_band(start[i].band, holding, total, total_weight)
  }
}

proof fn report_is_true(holdings: [Holding], amount: Int, proposal: Plan, start: [Position]) {
  require is_located(holdings, amount, start), proposal.outcomes.size == holdings.size
  require every i, outcome in proposal.outcomes {
    outcome.band == start[i].band and outcome.drift == start[i].target.drift(outcome.units)
  }

  claim proposal.reports_truly(holdings, amount)

  total_weight = holdings.sum(holding => holding.weight)
  prove every i, outcome in proposal.outcomes {
    outcome.drift == excess(holdings, amount, holdings[i], outcome.units) / total_weight
  } by {
    drift_is_whole_excess(
      start[i].target,
      outcome.units,
      total_weight,
      excess(holdings, amount, holdings[i], outcome.units),
    )
  }
}

proof fn drift_is_whole_excess(
  target: targets.Target,
  units: Units,
  total_weight: Int,
  slivers_over: Int,
) {
  require target.slivers < total_weight
  require slivers_over == (units - target.whole) * total_weight - target.slivers
  claim target.drift(units) == slivers_over / total_weight
}

proof fn order_is_right(
  holdings: [Holding],
  amount: Int,
  proposal: Plan,
  start: [Position],
  adjusted: [Units],
) {
  require is_located(holdings, amount, start)
  require holdings.size == adjusted.size == proposal.outcomes.size == proposal.adjustments.size
  require every i in 0..holdings.size {
    adjusted[i] == holdings[i].units + proposal.adjustments[i]
      and proposal.outcomes[i].band == start[i].band
  }

  require adjustments.fills_in_order(start, adjusted), adjustments.drains_in_order(start, adjusted)
  claim proposal.serves_furthest_first(holdings, amount)

  prove every i, first in holdings {
    every j, second in holdings {
      if leveling.is_as_underweight(
        adjusted[i] - 1,
        start[i].target,
        adjusted[j],
        start[j].target,
      ) {
        excess(holdings, amount, first, adjusted[i] - 1)
            <= excess(holdings, amount, second, adjusted[j])
          and excess(holdings, amount, first, adjusted[i])
            <= excess(holdings, amount, second, adjusted[j] + 1)
      }
    }
  }
}
