part of steering

// A plan is measured by its outcomes and its transfers, and rebalancing by positions.
proof fn same_measures(
  holdings: [Holding],
  proposal: Plan,
  midway: [Position],
  adjusted: [Units],
  final: [Units],
  other: [Units],
) {
  require holdings.size == other.size == proposal.outcomes.size == proposal.adjustments.size
  require holdings.size == midway.size == adjusted.size == final.size
  require every i in 0..holdings.size {
    midway[i].units == adjusted[i] == holdings[i].units + proposal.adjustments[i]
      and proposal.outcomes[i].band == midway[i].band
      and proposal.outcomes[i].units == final[i]
  }

  require proposal.transfers.sum(transfer => transfer.units)
    == transfers.units_moved(adjusted, final)
  require rebalancing.is_as_good(midway, final, other)
  claim proposal.is_as_good_as(holdings, other)

  all = range_list(0, holdings.size)
  prove rebalancing.overshoot(midway, final)
    == all.sum(i => proposal.outcomes[i].band.overshoot(proposal.outcomes[i].units))
  prove rebalancing.overshoot(midway, other)
    == all.sum(i => proposal.outcomes[i].band.overshoot(other[i]))
  prove rebalancing.moved(midway, final) == transfers.units_moved(adjusted, final)
  prove rebalancing.moved(midway, other)
    == all.sum(i => max(holdings[i].units + proposal.adjustments[i] - other[i], 0))
}
