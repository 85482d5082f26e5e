part of steering

// A plan is measured by its outcomes and its transfers, and rebalancing by positions.
proof fn same_measures(
  holdings: [Holding],
  proposal: Plan,
  midway: [Position],
  adjusted: [Units],
  final: [Units],
  other: [Units],
) {
  require holdings.size == other.size == proposal.outcomes.size == proposal.adjustments.size
  require holdings.size == midway.size == adjusted.size == final.size
  require every i in 0..holdings.size {
    midway[i].units == adjusted[i] == holdings[i].units + proposal.adjustments[i]
      and proposal.outcomes[i].band == midway[i].band
      and proposal.outcomes[i].units == final[i]
  }

  require proposal.transfers.sum(transfer => transfer.units)
    == transfers.units_moved(adjusted, final)
  require rebalancing.is_as_good(midway, final, other)
  claim proposal.is_as_good_as(holdings, other)

  all = range_list(0, holdings.size)
  prove rebalancing.overshoot(midway, final)
    == all.sum(i => proposal.outcomes[i].band.overshoot(proposal.outcomes[i].units))
  prove rebalancing.overshoot(midway, other)
    == all.sum(i => proposal.outcomes[i].band.overshoot(other[i]))
  prove rebalancing.moved(midway, final) == transfers.units_moved(adjusted, final)
  prove rebalancing.moved(midway, other)
    == all.sum(i => max(holdings[i].units + proposal.adjustments[i] - other[i], 0))
}

spec fn is_located(holdings: [Holding], amount: Int, start: [Position]) -> Bool {
  total = holdings.sum(holding => holding.units) + amount
  total_weight = holdings.sum(holding => holding.weight)
  total_weight > 0 and start.size == holdings.size and every i, holding in holdings {
    start[i].units == holding.units
      and start[i].is_locked == holding.is_locked
      and positions.is_target(start[i].target, holding, total, total_weight)
      and positions.is_band(start[i].band, holding, total, total_weight)
  }
}

proof fn report_is_true(holdings: [Holding], amount: Int, proposal: Plan, start: [Position]) {
  require is_located(holdings, amount, start), proposal.outcomes.size == holdings.size
  require every i, outcome in proposal.outcomes {
    outcome.band == start[i].band and outcome.drift == start[i].target.drift(outcome.units)
  }

  claim proposal.reports_truly(holdings, amount)
}

proof fn order_is_right(
  holdings: [Holding],
  amount: Int,
  proposal: Plan,
  start: [Position],
  adjusted: [Units],
) {
  require is_located(holdings, amount, start)
  require holdings.size == adjusted.size == proposal.outcomes.size == proposal.adjustments.size
  require every i in 0..holdings.size {
    adjusted[i] == holdings[i].units + proposal.adjustments[i]
      and proposal.outcomes[i].band == start[i].band
  }

  require adjustments.fills_in_order(start, adjusted), adjustments.drains_in_order(start, adjusted)
  claim proposal.serves_furthest_first(holdings, amount)
}
