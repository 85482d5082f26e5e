// What the claims on `plan` mean. None of this runs. The headings are those of "What's proved" in
// README.md.

part of steering

// Failures

// Whether the unlocked holdings can take or supply the amount, and the total fits in an Int.
pub spec fn can_change(holdings: [Holding], amount: Int) -> Bool {
  holdings.sum(holding => holding.units) + max(amount, 0) <= Int.max_value()
    and -above_reserves(holdings) <= amount <= below_capacities(holdings)
}

pub spec fn above_reserves(holdings: [Holding]) -> Int {
  unlocked = holdings.filter(holding => not holding.is_locked)
  unlocked.sum(holding => max(holding.units - holding.reserve, 0))
}

pub spec fn below_capacities(holdings: [Holding]) -> Int {
  unlocked = holdings.filter(holding => not holding.is_locked)
  unlocked.sum(holding => max((holding.capacity else Int.max_value()) - holding.units, 0))
}

// Whether this is what's wrong with the request. If several things are, it's the first one here.
pub spec fn is_first_problem(holdings: [Holding], amount: Int, problem: Problem) -> Bool {
  total = holdings.sum(holding => holding.units)
  total_weight = holdings.sum(holding => holding.weight)
  crossed =
    holdings.find_where(holding => holding.capacity is some(most) and holding.reserve > most)
  if crossed is some(first) {
    problem is :reserve_above_capacity(index) and index == first
  } else if total_weight == 0 {
    problem is :no_weight
  } else if max(total, total_weight) > Int.max_value() {
    problem is :too_large
  } else if above_reserves(holdings) + amount < 0 {
    problem is :not_enough(most) and most == above_reserves(holdings)
  } else if amount > 0 and holdings.all(holding => holding.is_locked) {
    problem is :all_locked
  } else if total + amount > Int.max_value() {
    problem is :too_large
  } else {
    problem is :no_room(most) and most == below_capacities(holdings) and amount > most
  }
}

// Targets and limits

// The rate that a plan's targets come from. It means nothing for a request that's refused.
pub spec fn rate_for(holdings: [Holding], total: Int) -> Rate {
  if has_targets(holdings) and 0 <= total <= Int.max_value() {
    rates.common_rate(holdings, total)
  } else {
    Rate { units: 0, weight: 1 }
  }
}

// Whether neither step takes a holding past one of its limits, or further past it.
pub spec fn Plan.keeps_to_limits(self, holdings: [Holding]) -> Bool {
  holdings.size == @outcomes.size == @adjustments.size and every i, holding in holdings {
    adjusted = holding.units + @adjustments[i]
    respects_limits(holding, holding.units, adjusted)
      and respects_limits(holding, adjusted, @outcomes[i].units)
  }
}

// Whether a step that lowers the holding leaves its reserve, and one that raises it fits.
pub spec fn respects_limits(holding: Holding, before: Int, after: Int) -> Bool {
  (after >= before or after >= holding.reserve)
    and (after <= before or not (holding.capacity is some(most) and after > most))
}

// Whether no other plan would leave fewer units outside the limits.
pub spec fn Plan.is_nearest_to_limits(self, holdings: [Holding], amount: Int) -> Bool {
  every other: List<Units> {
    if is_reachable(holdings, amount, other) { @cost().0 <= @cost_of(holdings, other).0 }
  }
}

// Whether some adjustments and transfers could leave the holdings with these units.
pub spec fn is_reachable(holdings: [Holding], amount: Int, units: [Units]) -> Bool {
  units.size == holdings.size
    and units.sum() == holdings.sum(holding => holding.units) + amount
    and every i, holding in holdings {
      if holding.is_locked { units[i] == holding.units }
    }
}

// The units that the plan leaves outside the limits, then those outside the bands, and then those
// that it transfers.
pub spec fn Plan.cost(self) -> (Int, Int, Int) {
  (
    @outcomes.sum(outcome => outcome.limits().breach(outcome.units)),
    @outcomes.sum(outcome => outcome.band.overshoot(outcome.units)),
    @transfers.sum(transfer => transfer.units),
  )
}

// The least that it would cost to end with the other units, after the plan's own adjustments.
pub spec fn Plan.cost_of(self, holdings: [Holding], other: [Units]) -> (Int, Int, Int) {
  all = range_list(0, min(holdings.size, @adjustments.size))
  @cost_between(all.map(i => holdings[i].units + @adjustments[i]), other)
}

// The least that it would cost to go from one set of units to another.
pub spec fn Plan.cost_between(self, before: [Int], after: [Units]) -> (Int, Int, Int) {
  // A definition needs a value even for lists of the wrong size. This is less than any real cost,
  // so a claim that the plan costs no more would be false there, and can't hold by accident.
  if not (before.size == after.size == @outcomes.size) { return (-1, -1, -1) }

  all = range_list(0, before.size)
  (
    all.sum(i => @outcomes[i].limits().breach(after[i])),
    all.sum(i => @outcomes[i].band.overshoot(after[i])),
    all.sum(i => max(before[i] - after[i], 0)),
  )
}

// Units and locks

// Whether an addition takes from no holding, and a withdrawal adds to none.
pub spec fn Plan.adjusts_one_way(self, amount: Int) -> Bool {
  every change in @adjustments {
    if amount > 0 { change >= 0 } else { change <= 0 }
  }
}

// Whether the transfers take each holding from its adjusted units to its outcome, by only sending
// or only receiving. So they can't overdraw it, in whatever order they're made.
pub spec fn Plan.leads_to_outcomes(self, holdings: [Holding]) -> Bool {
  holdings.size == @outcomes.size == @adjustments.size and every i, holding in holdings {
    change = @outcomes[i].units - (holding.units + @adjustments[i])
    sent(@transfers, i) == max(-change, 0) and received(@transfers, i) == max(change, 0)
  }
}

// Whether no adjustment takes a holding below 0.
pub spec fn Plan.overdraws_none(self, holdings: [Holding]) -> Bool {
  holdings.size == @adjustments.size
    and every i, holding in holdings { holding.units + @adjustments[i] >= 0 }
}

pub spec fn Plan.respects_locks(self, holdings: [Holding]) -> Bool {
  holdings.size == @outcomes.size == @adjustments.size and every i, holding in holdings {
    if holding.is_locked { @adjustments[i] == 0 and @outcomes[i].units == holding.units }
  }
}

// Who is served first

// The slivers by which these units are over the holding's target.
pub spec fn excess(rate: Rate, holding: Holding, units: Int) -> Int {
  units * rate.weight - exact_target(holding, rate)
}

// Whether the adjustments are those that you'd get by serving one unit at a time, in order of
// stage and then distance from target. In a tie, one that's outside its band is first, and then the
// index decides. The last unit that a holding i got, or gave, comes before the next one of any
// unlocked holding j whose limits allow one.
pub spec fn Plan.serves_furthest_first(self, holdings: [Holding], rate: Rate) -> Bool {
  holdings.size == @outcomes.size == @adjustments.size and every i, served in holdings {
    every j, other in holdings {
      band = @outcomes[i].band
      other_band = @outcomes[j].band
      units = served.units + @adjustments[i]
      other_units = other.units + @adjustments[j]
      other_excess = excess(rate, other, other_units)
      if other.is_locked {
        true
      } else if @adjustments[i] > 0 and other_units < other.limits().capacity {
        stage = fill_stage(band, served.limits(), served.weight > 0, units - 1)
        other_stage = fill_stage(other_band, other.limits(), other.weight > 0, other_units)
        (stage, excess(rate, served, units - 1), units - 1 >= band.low, i)
          < (other_stage, other_excess, other_units >= other_band.low, j)
      } else if @adjustments[i] < 0 and other_units > other.reserve {
        stage = drain_stage(band, served.limits(), units + 1)
        other_stage = drain_stage(other_band, other.limits(), other_units)
        (stage, -excess(rate, served, units + 1), units + 1 <= band.high, -i)
          < (other_stage, -other_excess, other_units <= other_band.high, -j)
      } else {
        true
      }
    }
  }
}

// Whether no holding is left under its target while one that's better off is filled, or left over
// its target while one that's worse off is drained, except to meet a limit.
pub spec fn Plan.neglects_none(self, holdings: [Holding], rate: Rate) -> Bool {
  holdings.size == @adjustments.size and every i, served in holdings {
    every j, other in holdings {
      units = served.units + @adjustments[i]
      other_excess = excess(rate, other, other.units + @adjustments[j])
      if other.is_locked {
        true
      } else if @adjustments[i] > 0 and units > served.reserve and other_excess < 0 {
        excess(rate, served, units - 1) <= other_excess
      } else if @adjustments[i] < 0 and units < served.limits().capacity and other_excess > 0 {
        excess(rate, served, units + 1) >= other_excess
      } else {
        true
      }
    }
  }
}

// Whether nothing is locked, and the targets add up to the total.
pub spec fn is_unhindered(holdings: [Holding], total: Int, rate: Rate) -> Bool {
  holdings.all(holding => not holding.is_locked) and rates.adds_up(holdings, total, rate)
}

// Whether a holding was still under its target before the last unit that it got, or still over it
// before the last unit that it gave.
pub spec fn Plan.stops_at_targets(self, holdings: [Holding], rate: Rate) -> Bool {
  holdings.size == @adjustments.size and every i, holding in holdings {
    units = holding.units + @adjustments[i]
    (@adjustments[i] <= 0 or excess(rate, holding, units - 1) < 0)
      and (@adjustments[i] >= 0 or excess(rate, holding, units + 1) > 0)
  }
}

// Transfers

// Whether there are no transfers, and none was left out, if the adjustments are enough.
pub spec fn Plan.transfers_only_if_needed(self, holdings: [Holding]) -> Bool {
  holdings.size == @outcomes.size == @adjustments.size
    and if (every i, holding in holdings {
      @outcomes[i].band.has(holding.units + @adjustments[i])
    }) {
      @transfers.is_empty() and @leaves_nothing_out()
    }
}

// If the transfers take a holding further under its band, then they give to no other beyond its
// reserve. If they take it further over, then they only take what's over another's capacity.
pub spec fn Plan.strays_only_for_limits(self, holdings: [Holding]) -> Bool {
  holdings.size == @outcomes.size == @adjustments.size and every i, strayed in @outcomes {
    every j, other in @outcomes {
      before = holdings[i].units + @adjustments[i]
      other_before = holdings[j].units + @adjustments[j]
      (strayed.units >= min(before, strayed.band.low)
          or other.units <= max(other_before, holdings[j].reserve))
        and (strayed.units <= max(before, strayed.band.high)
          or other.units >= other_before
          or is_at_capacity(holdings[j], other.units))
    }
  }
}

pub spec fn is_at_capacity(holding: Holding, units: Int) -> Bool {
  holding.capacity is some(capacity) and units >= capacity
}

// Whether there are no transfers, or else fewer than the holdings that they change.
pub spec fn Plan.has_fewer_transfers_than_changes(self, holdings: [Holding]) -> Bool {
  if not (holdings.size == @outcomes.size == @adjustments.size) { return false }
  changed = range_list(0, holdings.size)
    .count(i => @outcomes[i].units != holdings[i].units + @adjustments[i])
  @transfers.is_empty() or @transfers.size < changed
}

// When no transfer is left out

// Whether no transfer was left out.
pub spec fn Plan.leaves_nothing_out(self) -> Bool { @units_left_out == 0 }

// Whether no other transfers, after the same adjustments, would cost less.
pub spec fn Plan.has_best_transfers(self, holdings: [Holding], amount: Int) -> Bool {
  every other: List<Units> {
    if is_reachable(holdings, amount, other) { @cost() <= @cost_of(holdings, other) }
  }
}

// Whether no other adjustments that keep to the order would cost less, however they settled its
// ties.
pub spec fn Plan.settles_ties_best(self, holdings: [Holding], amount: Int, rate: Rate) -> Bool {
  every rival: List<Units> {
    every other: List<Units> {
      if @could_adjust_to(holdings, amount, rate, rival) and is_reachable(holdings, amount, other) {
        @cost() <= @cost_between(rival, other)
      }
    }
  }
}

// Whether the amount alone could lead to the rival's units, and keep to the order as well as the
// plan does. Wherever the rival has a unit in holding j that the plan's adjustments have in i, j is
// at least as underweight without it.
pub spec fn Plan.could_adjust_to(
  self,
  holdings: [Holding],
  amount: Int,
  rate: Rate,
  rival: [Units],
) -> Bool {
  holdings.size == @adjustments.size
    and is_reachable(holdings, amount, rival)
    and (every i, holding in holdings {
      if amount > 0 { rival[i] >= holding.units } else { rival[i] <= holding.units }
    })
    and every i, denied in holdings {
      every j, kept in holdings {
        if rival[i] < denied.units + @adjustments[i] and rival[j] > kept.units + @adjustments[j] {
          excess(rate, kept, rival[j] - 1) <= excess(rate, denied, rival[i])
        }
      }
    }
}

// Whether no plan that added more to the holdings with no weight, and less to the others, would
// cost less.
pub spec fn Plan.gains_nothing_by_refilling(self, holdings: [Holding], amount: Int) -> Bool {
  every rival: List<Units> {
    every other: List<Units> {
      if @could_refill_to(holdings, amount, rival) and is_reachable(holdings, amount, other) {
        @cost() <= @cost_between(rival, other)
      }
    }
  }
}

// Whether an addition alone could lead to the rival's units, by giving some of what the plan adds
// to holdings with no weight instead.
pub spec fn Plan.could_refill_to(self, holdings: [Holding], amount: Int, rival: [Units]) -> Bool {
  holdings.size == @adjustments.size
    and is_reachable(holdings, amount, rival)
    and every i, holding in holdings {
      rival[i] >= holding.units
        and (holding.weight == 0 or rival[i] <= holding.units + @adjustments[i])
    }
}

// Whether, of all the transfers that cost as little, these give to the most underweight and take
// from the most overweight, except that they give to a holding with no weight last.
pub spec fn Plan.has_fairest_transfers(self, holdings: [Holding], amount: Int, rate: Rate) -> Bool {
  every other: List<Units> {
    if is_reachable(holdings, amount, other) and @cost() == @cost_of(holdings, other) {
      @is_fairer_than(holdings, rate, other)
    }
  }
}

// Wherever the other units have one in holding j that the plan has in i, it's i that's the more
// underweight without it, or else they tie and i is the earlier. But a unit that's transferred to a
// holding with no weight, beyond its reserve, comes after any that isn't.
pub spec fn Plan.is_fairer_than(self, holdings: [Holding], rate: Rate, other: [Units]) -> Bool {
  holdings.size == other.size == @outcomes.size == @adjustments.size
    and every i, kept in @outcomes {
      every j, denied in @outcomes {
        if kept.units > other[i] and denied.units < other[j] {
          refills = holdings[i].weight == 0
            and kept.units > max(holdings[i].units + @adjustments[i], holdings[i].reserve)
          would_refill = holdings[j].weight == 0
            and denied.units >= max(holdings[j].units + @adjustments[j], holdings[j].reserve)
          (refills, excess(rate, holdings[i], kept.units - 1), i)
            < (would_refill, excess(rate, holdings[j], denied.units), j)
        }
      }
    }
}

// The smallest transfer

// Whether the plan is the one that the holdings and the amount alone lead to, less the small
// transfers that no limit needs in their turns.
pub spec fn Plan.comes_from_full_plan(
  self,
  holdings: [Holding],
  amount: Int,
  smallest: Int,
) -> Bool {
  if not (has_targets(holdings) and can_change(holdings, amount)) { return false }
  total = holdings.sum(holding => holding.units) + amount
  start = positions.locate(holdings, total, rates.common_rate(holdings, total))
  if not (start.sum(position => position.emptiest())
      <= total
      <= start.sum(position => position.fullest())) {
    return false
  }

  adjusted = if amount > 0 {
    adjustments.add(start, total)
  } else {
    adjustments.withdraw(start, total)
  }

  midway = positions.with_units(start, adjusted)
  full = transfers.between(adjusted, rebalancing.rebalance(midway, total))
  @adjustments == changes(holdings, adjusted)
    and @leaves_out_of(full, smallest)
    and @keeps_small_for_limits(holdings, full, smallest)
}

// Whether it's the full plan, less the small transfers that no limit needs in their turns.
pub spec fn Plan.is_part_of(self, full: Plan, holdings: [Holding], smallest: Int) -> Bool {
  @adjustments == full.adjustments
    and @leaves_out_of(full.transfers, smallest)
    and @keeps_small_for_limits(holdings, full.transfers, smallest)
}

// Whether it has these transfers and no others, but for small ones whose units it accounts for.
pub spec fn Plan.leaves_out_of(self, full: [Transfer], smallest: Int) -> Bool {
  (every transfer in @transfers { full.has(transfer) })
    and (every transfer in full { transfer.units < smallest or @transfers.has(transfer) })
    and @transfers.sum(transfer => transfer.units) + @units_left_out
      == full.sum(transfer => transfer.units)
    and if @leaves_nothing_out() { @transfers == full }
}

// Without any one of its transfers of fewer units than this, the taker would end under its reserve
// or the giver over its capacity.
pub spec fn Plan.needs_each_under(self, holdings: [Holding], smallest: Int) -> Bool {
  holdings.size == @outcomes.size and every transfer in @transfers {
    Transfer { from, to, units } = transfer
    from < holdings.size
      and to < holdings.size
      and if units < smallest {
        @outcomes[to].units - units < holdings[to].reserve
          or (holdings[from].capacity is some(most) and @outcomes[from].units + units > most)
      }
  }
}

// Whether, of the full plan's small transfers, it has those that a limit needs in their turns.
pub spec fn Plan.keeps_small_for_limits(
  self,
  holdings: [Holding],
  full: [Transfer],
  smallest: Int,
) -> Bool {
  trips.are_kept_by_turns(adjusted_holdings(holdings, @adjustments), full, smallest, @transfers)
}

spec fn adjusted_holdings(holdings: [Holding], added: [Int]) -> [AdjustedHolding] {
  range_list(0, min(holdings.size, added.size)).map(i => AdjustedHolding {
    units: holdings[i].units + added[i],
    limits: holdings[i].limits(),
    has_weight: holdings[i].weight > 0,
  })
}

pub spec fn Plan.sent_to_weightless(self, holdings: [Holding]) -> Int {
  @transfers.filter(it => it.to < holdings.size and holdings[it.to].weight == 0).sum(it => it.units)
}

// Holdings with no weight

// Whether the adjustments, and then a full plan's transfers, only take a holding with no weight
// past its reserve if they leave every unlocked one with a weight at the top of its band, or above.
pub spec fn Plan.spares_weightless(self, holdings: [Holding]) -> Bool {
  holdings.size == @outcomes.size == @adjustments.size and every i, weightless in holdings {
    every j, other in holdings {
      if weightless.weight == 0 and other.weight > 0 and not other.is_locked {
        top = @outcomes[j].band.high
        (@adjustments[i] <= max(weightless.reserve - weightless.units, 0)
            or other.units + @adjustments[j] >= top)
          and (not @leaves_nothing_out()
            or received(@transfers, i) == 0
            or @outcomes[i].units <= weightless.reserve
            or @outcomes[j].units >= top)
      }
    }
  }
}

// Whether each step only takes a holding with no weight and no tolerance past its reserve if it
// leaves every unlocked one with a weight at its capacity, or above.
pub spec fn Plan.spares_weightless_with_no_tolerance(self, holdings: [Holding]) -> Bool {
  holdings.size == @outcomes.size == @adjustments.size and every i, weightless in holdings {
    every j, other in holdings {
      is_strict = weightless.weight == 0 and weightless.tolerance is :units(0)
      if is_strict and other.weight > 0 and not other.is_locked {
        (@adjustments[i] <= max(weightless.reserve - weightless.units, 0)
            or is_at_capacity(other, other.units + @adjustments[j]))
          and (received(@transfers, i) == 0
            or @outcomes[i].units <= weightless.reserve
            or is_at_capacity(other, @outcomes[j].units))
      }
    }
  }
}

// The report

// Whether `is_within_bands` gives the verdict that the tolerances and limits call for.
pub spec fn Plan.judges_bands_truly(self, holdings: [Holding], total: Int, rate: Rate) -> Bool {
  holdings.size == @outcomes.size
    and @is_within_bands()
      == every i, holding in holdings { is_tolerated(holding, total, rate, @outcomes[i].units) }
}

// Whether each outcome has its holding's limits, and `is_within_limits` says if they're all met.
pub spec fn Plan.judges_limits_truly(self, holdings: [Holding]) -> Bool {
  holdings.size == @outcomes.size
    and (every i, outcome in @outcomes {
      outcome.reserve == holdings[i].reserve and outcome.capacity == holdings[i].capacity
    })
    and @is_within_limits()
      == every i, holding in holdings { holding.limits().has(@outcomes[i].units) }
}

// Whether each outcome's band and drift are those that the targets, tolerances and limits give.
pub spec fn Plan.reports_truly(self, holdings: [Holding], total: Int, rate: Rate) -> Bool {
  @outcomes.size == holdings.size and every i, outcome in @outcomes {
    positions.is_band(outcome.band, holdings[i], total, rate)
      and outcome.drift == excess(rate, holdings[i], outcome.units) / rate.weight
  }
}
