// The one situation that the lemmas about `plan` start from.
//
// The steps make claims about positions and units, and `plan` makes them about holdings and
// outcomes. The lemmas carry the former over to the latter. Each requires only those of these
// facts that it needs, since more would slow its proof.

part of steering

// What `plan` was given, and what it has worked out by the time that it returns.
spec data Workings {
  holdings: List<Holding>,
  amount: Int,
  rate: Rate,
  // The holdings before the adjustments, and after them.
  start: List<Position>,
  midway: List<Position>,
  // Their units after the full plan's transfers.
  full_units: List<Units>,
  // The transfers that stay, and where they lead.
  kept: Trips,
  proposal: Plan,
}

spec fn Workings.total(self) -> Int { @holdings.sum(holding => holding.units) + @amount }

// Whether the holdings, the positions and the proposal all describe the same thing.
spec fn Workings.line_up(self) -> Bool {
  Plan { adjustments: added, outcomes: ends, .. } = @proposal
  @holdings.size == @start.size == @midway.size == @kept.units.size == added.size == ends.size
    and @full_units.size == @holdings.size
    and @midway.sum(position => position.units) == @kept.units.sum() == @total()
    and @total() <= Int.max_value()
    and @proposal.transfers == @kept.transfers
    and every i, holding in @holdings {
      position = @midway[i]
      @start[i] == Position { ..position, units: holding.units }
        and position.units == holding.units + added[i]
        and position.band == ends[i].band
        and position.limits == holding.limits() == ends[i].limits()
        and position.is_locked == holding.is_locked
        and position.has_weight == (holding.weight > 0)
        and respects_limits(holding, holding.units, position.units)
        and (if holding.is_locked { added[i] == 0 })
        and ends[i].units == @kept.units[i]
    }
}

// What `positions.locate` claims, and the drifts that are measured from its targets.
spec fn Workings.have_true_targets(self) -> Bool {
  @holdings.size == @midway.size == @proposal.outcomes.size and every i, holding in @holdings {
    Position { target, band, .. } = @midway[i]
    positions.is_target(target, holding, @rate)
      and positions.is_band(band, holding, @total(), @rate)
      and targets.surrounds(band, target)
      and @proposal.outcomes[i].drift == target.drift(@proposal.outcomes[i].units)
  }
}

// If nothing was left out, the proposal has the full plan's transfers, and they move no more units
// than it takes to get there.
spec fn Workings.are_direct_if_full(self) -> Bool {
  if @proposal.leaves_nothing_out() {
    @kept.units == @full_units
      and @proposal.transfers.sum(transfer => transfer.units)
        == rebalancing.moved(@midway, @full_units)
  }
}
