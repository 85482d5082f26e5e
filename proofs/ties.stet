part of steering

// Why no other way of settling ties would cost less, and nor would refilling a holding with no
// weight.
//
// Wherever a rival puts a unit instead, it does no more for the limits or the bands there. So its
// transfers can't come to less.
proof fn no_rival_costs_less(
  holdings: [Holding],
  amount: Int,
  rate: Rate,
  proposal: Plan,
  midway: [Position],
  adjusted: [Units],
  final: [Units],
) {
  require is_midway(holdings, amount, proposal, midway),
    proposal.serves_furthest_first(holdings, rate)
  require holdings.size == adjusted.size == final.size
  require every i in 0..holdings.size {
    midway[i].units == adjusted[i] and proposal.outcomes[i].units == final[i]
  }

  require if proposal.leaves_nothing_out() {
    proposal.transfers.sum(transfer => transfer.units) == transfers.units_moved(adjusted, final)
      and rebalancing.beats_rivals(midway, final)
  }

  claim every rival: List<Units> {
    every other: List<Units> {
      if proposal.leaves_nothing_out()
          and is_rival(holdings, amount, rate, proposal, rival)
          and is_reachable(holdings, amount, other) {
        proposal.cost() <= proposal.cost_between(rival, other)
      }
    }
  } by {
    same_measures(holdings, proposal, midway, adjusted, final, other)
    order_favors_the_bands(holdings, amount, rate, proposal, midway, rival)
  }
}

spec fn is_rival(
  holdings: [Holding],
  amount: Int,
  rate: Rate,
  proposal: Plan,
  rival: [Units],
) -> Bool {
  proposal.could_adjust_to(holdings, amount, rate, rival)
    or proposal.could_refill_to(holdings, amount, rival)
}

spec fn is_midway(holdings: [Holding], amount: Int, proposal: Plan, midway: [Position]) -> Bool {
  holdings.size == midway.size == proposal.outcomes.size == proposal.adjustments.size
    and midway.sum(position => position.units) == holdings.sum(holding => holding.units) + amount
    and every i, holding in holdings {
      midway[i].units == holding.units + proposal.adjustments[i]
        and midway[i].band == proposal.outcomes[i].band
        and midway[i].limits == holding.limits() == proposal.outcomes[i].limits()
        and respects_limits(holding, holding.units, midway[i].units)
        and midway[i].is_locked == holding.is_locked
        and midway[i].has_weight == (holding.weight > 0)
        and if holding.is_locked { proposal.adjustments[i] == 0 }
    }
}

proof fn order_favors_the_bands(
  holdings: [Holding],
  amount: Int,
  rate: Rate,
  proposal: Plan,
  midway: [Position],
  rival: [Units],
) {
  require is_midway(holdings, amount, proposal, midway),
    proposal.serves_furthest_first(holdings, rate)
  require is_rival(holdings, amount, rate, proposal, rival)
  claim rebalancing.gains_nothing(midway, rival)
}
