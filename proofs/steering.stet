// Why `plan`'s claims follow from those of its steps. workings.stet has what the lemmas start from.

part of steering

// Targets and limits

proof fn Workings.limits_come_first(self) {
  require @line_up(), rebalancing.is_best(@midway, @full_units)
  require rebalancing.breach(@midway, @kept.units) == rebalancing.breach(@midway, @full_units)
  claim @proposal.is_nearest_to_limits(@holdings, @amount)

  prove every other: List<Units> {
    if is_reachable(@holdings, @amount, other) {
      @proposal.cost().0 <= @proposal.cost_of(@holdings, other).0
    }
  } by {
    prove rebalancing.is_arrangement(@midway, other)
    @same_measures(other)
  }
}

// A plan is measured by its outcomes and its transfers, and rebalancing by positions.
proof fn Workings.same_measures(self, other: [Units]) {
  require @line_up(), other.size == @holdings.size
  claim @proposal.cost().0 == rebalancing.breach(@midway, @kept.units)
  claim @proposal.cost().1 == rebalancing.overshoot(@midway, @kept.units)
  claim @proposal.cost_of(@holdings, other)
    == (
      rebalancing.breach(@midway, other),
      rebalancing.overshoot(@midway, other),
      rebalancing.moved(@midway, other),
    )
}

// Who is served first

proof fn Workings.order_is_right(self) {
  spec adjusted = @midway.map(position => position.units)

  require @line_up(), @have_true_targets()
  require adjustments.fills_in_order(@start, adjusted),
    adjustments.drains_in_order(@start, adjusted)

  claim @proposal.serves_furthest_first(@holdings, @rate)

  // Comparing whole units and then slivers is the same as comparing exact distances from target.
  prove every i, served in @midway {
    every j, other in @midway {
      last = excess(@rate, @holdings[i], served.units - 1)
      next = excess(@rate, @holdings[j], other.units)
      leveling.is_ahead(served.units - 1, served.target, other.units, other.target, true)
          == (last <= next)
        and leveling.is_ahead(served.units - 1, served.target, other.units, other.target, false)
          == (last < next)
    }
  }
}

// A holding that's under its target has room in its band, and one that's over has units to spare.
proof fn Workings.order_is_harmless(self) {
  require @line_up(), @have_true_targets(), @proposal.serves_furthest_first(@holdings, @rate)
  claim @proposal.neglects_none(@holdings, @rate)

  // The target of one with no weight is its reserve.
  prove every holding in @holdings {
    holding.weight > 0 or exact_target(holding, @rate) == holding.reserve * @rate.weight
  }
}

// The excesses add up to 0, so if one holding went past its target then another was neglected.
proof fn Workings.targets_are_not_passed(self) {
  require has_targets(@holdings), @proposal.neglects_none(@holdings, @rate)
  require @proposal.adjustments.sum() == @amount
  claim if is_unhindered(@holdings, @total(), @rate) {
    @proposal.stops_at_targets(@holdings, @rate)
  }

  if is_unhindered(@holdings, @total(), @rate) {
    excesses = range_list(0, @holdings.size)
      .map(i => excess(@rate, @holdings[i], @holdings[i].units + @proposal.adjustments[i]))
    sum_excesses(@holdings, @proposal.adjustments, excesses, @rate, @holdings.size)
    prove excesses.sum() == 0

    // So one holding can only end over its target if another ends under.
    prove excesses.any(it => it > 0) == excesses.any(it => it < 0)
  }
}

proof fn sum_excesses(
  holdings: [Holding],
  changes: [Int],
  excesses: [Int],
  rate: Rate,
  count: Int,
) {
  require 0 <= count <= holdings.size, holdings.size == changes.size == excesses.size
  require every i, holding in holdings {
    excesses[i] == excess(rate, holding, holding.units + changes[i])
  }

  decreases count
  claim excesses[..count].sum()
    == (holdings[..count].sum(holding => holding.units) + changes[..count].sum()) * rate.weight
      - holdings[..count].sum(holding => exact_target(holding, rate))

  if count > 0 { sum_excesses(holdings, changes, excesses, rate, count - 1) }
}

// Transfers

proof fn Workings.transfers_are_sparing(self, smallest: Int) {
  require @line_up(), @kept.lead_from(@midway), trips.are_nonzero_and_in_order(@kept.transfers)
  require rebalancing.strays_only_for_limits(@midway, @kept.units)
  require @kept.need_each_small(@midway, smallest)
  claim @proposal.strays_only_for_limits(@holdings)
  claim @proposal.has_fewer_transfers_than_changes(@holdings)
  claim @proposal.needs_each_under(@holdings, smallest)

  // Without this, `comes_from_full_plan` takes a minute to prove.
  claim adjusted_holdings(@holdings, @proposal.adjustments) == trips.as_adjusted(@midway)

  trips.fewer_than_changed(@midway, @kept)
}

// When no transfer is left out. ties.stet has the rest.

// Each band surrounds its target, and the targets add up to the total.
proof fn Workings.bands_are_met(self) {
  require @line_up(), @have_true_targets(), @are_direct_if_full()
  require if @midway.all(position => not position.is_locked)
      and rebalancing.bands_can_hold(@midway, @total()) {
    every i, position in @midway { position.band.has(@full_units[i]) }
  }

  claim if @proposal.leaves_nothing_out() and is_unhindered(@holdings, @total(), @rate) {
    @proposal.is_within_bands()
  } by {
    surround_first(@holdings, @midway, @rate, @holdings.size)
  }
}

proof fn surround_first(holdings: [Holding], midway: [Position], rate: Rate, count: Int) {
  require 0 <= count <= holdings.size == midway.size
  require every i, holding in holdings {
    positions.is_target(midway[i].target, holding, rate)
      and targets.surrounds(midway[i].band, midway[i].target)
  }

  decreases count
  claim midway[..count].sum(position => position.band.low) * rate.weight
    <= holdings[..count].sum(holding => exact_target(holding, rate))
    <= midway[..count].sum(position => position.band.high) * rate.weight

  if count > 0 { surround_first(holdings, midway, rate, count - 1) }
}

proof fn Workings.full_plan_is_best(self) {
  require @line_up(), @have_true_targets(), @are_direct_if_full()
  require rebalancing.is_best(@midway, @full_units), rebalancing.is_fairest(@midway, @full_units)
  claim if @proposal.leaves_nothing_out() {
    @proposal.has_best_transfers(@holdings, @amount)
      and @proposal.has_fairest_transfers(@holdings, @amount, @rate)
  }

  prove every other: List<Units> {
    if @proposal.leaves_nothing_out() and is_reachable(@holdings, @amount, other) {
      @proposal.cost() <= @proposal.cost_of(@holdings, other)
        and if @proposal.cost() == @proposal.cost_of(@holdings, other) {
          @proposal.is_fairer_than(@holdings, @rate, other)
        }
    }
  } by {
    prove rebalancing.is_arrangement(@midway, other)
    @same_measures(other)
    if @proposal.cost() == @proposal.cost_of(@holdings, other) { @same_fairness(other) }
  }
}

proof fn Workings.same_fairness(self, other: [Units]) {
  require @line_up(), @have_true_targets(), rebalancing.is_fairer(@midway, @kept.units, other)
  claim @proposal.is_fairer_than(@holdings, @rate, other)
}

// The smallest transfer

proof fn higher_keeps_fewer(
  holdings: [Holding],
  full: Plan,
  lower: Int,
  higher: Int,
  before: Plan,
  after: Plan,
) {
  require lower <= higher, full.adjustments.size == holdings.size
  require every transfer in full.transfers { transfer.units > 0 }
  require before.is_part_of(full, holdings, lower), after.is_part_of(full, holdings, higher)
  require after.sent_to_weightless(holdings) >= before.sent_to_weightless(holdings)
  claim after.transfers.size <= before.transfers.size
  claim every transfer in after.transfers { before.transfers.has(transfer) }

  midway = adjusted_holdings(holdings, full.adjustments)
  prove before.sent_to_weightless(holdings) == trips.sent_to_weightless(midway, before.transfers)
  trips.higher_keeps_fewer(midway, full.transfers, lower, higher, before.transfers, after.transfers)
}

// Holdings with no weight

proof fn Workings.weightless_are_spared(self) {
  require @line_up(), @kept.lead_from(@midway), @proposal.serves_furthest_first(@holdings, @rate)
  require if @proposal.leaves_nothing_out() { rebalancing.refills_last(@midway, @kept.units) }
  claim @proposal.spares_weightless(@holdings)
}

// With no tolerance its band ends at its reserve, so any more would be past its band.
proof fn Workings.no_tolerance_takes_nothing(self) {
  require @line_up(), @kept.lead_from(@midway), @proposal.serves_furthest_first(@holdings, @rate)
  require @proposal.reports_truly(@holdings, @total(), @rate)
  require if (any i, position in @midway {
    @kept.units[i] > max(position.units, position.band.high)
  }) {
    rebalancing.refills_last(@midway, @kept.units)
  }

  claim @proposal.spares_weightless_with_no_tolerance(@holdings)

  prove every i, holding in @holdings {
    if holding.weight == 0 and holding.tolerance is :units(0) {
      @proposal.outcomes[i].band.high == holding.reserve
    }
  } by {
    prove is_tolerated(holding, @total(), @rate, @proposal.outcomes[i].band.high)
  }

  // One with no capacity set never reaches the largest Int while another has any units.
  prove every i in 0..@holdings.size {
    every j in 0..@holdings.size { i == j or @kept.units[i] + @kept.units[j] <= @total() }
  }

  prove every i in 0..@holdings.size {
    every j in 0..@holdings.size { i == j or @midway[i].units + @midway[j].units <= @total() }
  }
}

// The report

proof fn Workings.report_is_true(self) {
  require @line_up(), @have_true_targets()
  claim @proposal.reports_truly(@holdings, @total(), @rate)
  claim @proposal.judges_bands_truly(@holdings, @total(), @rate)
}
