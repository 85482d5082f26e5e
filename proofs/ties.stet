part of steering

// Why no other way of settling ties would cost less, and nor would refilling a retired holding.
//
// What a plan leaves outside the bands and what it moves come to no more than the heavier side's
// burden. A rival's burden is at least as heavy on each side, and its transfers can't come to less.
proof fn no_rival_costs_less(
  holdings: [Holding],
  amount: Int,
  rate: Rate,
  proposal: Plan,
  midway: [Position],
  adjusted: [Units],
  final: [Units],
) {
  require is_midway(holdings, amount, proposal, midway),
    proposal.serves_furthest_first(holdings, rate)
  require holdings.size == adjusted.size == final.size
  require every i in 0..holdings.size {
    midway[i].units == adjusted[i] and proposal.outcomes[i].units == final[i]
  }

  require proposal.transfers.sum(transfer => transfer.units)
    == transfers.units_moved(adjusted, final)
  require every other: List<Units> {
    if rebalancing.is_arrangement(midway, other) { rebalancing.is_as_good(midway, final, other) }
  }

  require rebalancing.overshoot(midway, final) + rebalancing.moved(midway, final)
    <= max(rebalancing.total_burden(midway, :under), rebalancing.total_burden(midway, :over))
  claim every rival: List<Units> {
    every other: List<Units> {
      if is_rival(holdings, amount, rate, proposal, rival)
          and is_reachable(holdings, amount, other) {
        proposal.cost() <= proposal.cost_between(rival, other)
      }
    }
  } by {
    same_measures(holdings, proposal, midway, adjusted, final, other)
    order_favors_the_bands(holdings, amount, rate, proposal, midway, rival)
    rival_pays_the_burden(midway, rival, other, :under)
    rival_pays_the_burden(midway, rival, other, :over)
  }
}

spec fn is_rival(
  holdings: [Holding],
  amount: Int,
  rate: Rate,
  proposal: Plan,
  rival: [Units],
) -> Bool {
  proposal.could_adjust_to(holdings, amount, rate, rival)
    or proposal.could_refill_to(holdings, amount, rival)
}

spec fn is_midway(holdings: [Holding], amount: Int, proposal: Plan, midway: [Position]) -> Bool {
  holdings.size == midway.size == proposal.outcomes.size == proposal.adjustments.size
    and midway.sum(position => position.units) == holdings.sum(holding => holding.units) + amount
    and every i, holding in holdings {
      midway[i].units == holding.units + proposal.adjustments[i]
        and midway[i].band == proposal.outcomes[i].band
        and midway[i].is_locked == holding.is_locked
        and midway[i].has_weight == (holding.weight > 0)
        and if holding.is_locked { proposal.adjustments[i] == 0 }
    }
}

// No unit that the rival has in holding j and not in i does more for the bands there.
spec fn gains_nothing(midway: [Position], rival: [Units]) -> Bool {
  midway.size == rival.size and every i, from in midway {
    every j, to in midway {
      if rival[i] < from.units and rival[j] > to.units {
        (to.units >= to.band.low or from.units <= from.band.low)
          and (to.units >= to.band.high or from.units <= from.band.high)
      }
    }
  }
}

proof fn order_favors_the_bands(
  holdings: [Holding],
  amount: Int,
  rate: Rate,
  proposal: Plan,
  midway: [Position],
  rival: [Units],
) {
  require is_midway(holdings, amount, proposal, midway),
    proposal.serves_furthest_first(holdings, rate)
  require is_rival(holdings, amount, rate, proposal, rival)
  claim gains_nothing(midway, rival)
}

proof fn rival_pays_the_burden(
  midway: [Position],
  rival: [Units],
  other: [Units],
  side: rebalancing.Side,
) {
  require rebalancing.is_arrangement(midway, rival), rebalancing.is_arrangement(midway, other)
  require gains_nothing(midway, rival)
  claim rebalancing.total_burden(midway, side)
    <= rebalancing.overshoot(midway, other) + transfers.units_moved(rival, other)

  is_below = any j, to in midway { rival[j] > to.units and to.units < edge(to.band, side) }
  pays_for_first(midway, rival, other, side, is_below, midway.size)
}

spec fn edge(band: Band, side: rebalancing.Side) -> Int {
  if side is :under { band.low } else { band.high }
}

// Either every unit that the rival lacks was below its band's edge, or every one that it has
// instead is above. So each changes the burden by one slope at best, which cancels out of the sums.
proof fn pays_for_first(
  midway: [Position],
  rival: [Units],
  other: [Units],
  side: rebalancing.Side,
  is_below: Bool,
  count: Int,
) {
  require rebalancing.is_arrangement(midway, rival), rebalancing.is_arrangement(midway, other)
  require every i, position in midway {
    if is_below {
      rival[i] >= position.units or position.units <= edge(position.band, side)
    } else {
      rival[i] <= position.units or position.units >= edge(position.band, side)
    }
  }

  require 0 <= count <= midway.size
  decreases count

  spec more_units = rival[..count].sum() - midway[..count].sum(position => position.units)
  spec gained = other[..count].sum() - midway[..count].sum(position => position.units)
  spec spent = range_list(0, count).sum(i => midway[i].band.overshoot(other[i]))
    + range_list(0, count).sum(i => max(rival[i] - other[i], 0))

  claim rebalancing.total_burden(midway[..count], side) + (if is_below { 0 } else { more_units })
    <= spent + (if side is :under { gained } else { 0 })

  if count > 0 {
    pays_for_first(midway, rival, other, side, is_below, count - 1)
  }
}
