part of steering

// A plan is measured by its outcomes and its transfers, and rebalancing by positions.
proof fn same_measures(
  holdings: [Holding],
  proposal: Plan,
  midway: [Position],
  adjusted: [Units],
  final: [Units],
  other: [Units],
) {
  require holdings.size == other.size == proposal.outcomes.size == proposal.adjustments.size
  require holdings.size == midway.size == adjusted.size == final.size
  require every i in 0..holdings.size {
    midway[i].units == adjusted[i] == holdings[i].units + proposal.adjustments[i]
      and proposal.outcomes[i].band == midway[i].band
      and proposal.outcomes[i].limits() == midway[i].limits
      and proposal.outcomes[i].units == final[i]
  }

  require proposal.transfers.sum(transfer => transfer.units)
    == transfers.units_moved(adjusted, final)
  claim proposal.cost()
    == (
      rebalancing.breach(midway, final),
      rebalancing.overshoot(midway, final),
      rebalancing.moved(midway, final),
    )
  claim proposal.cost_of(holdings, other)
    == (
      rebalancing.breach(midway, other),
      rebalancing.overshoot(midway, other),
      rebalancing.moved(midway, other),
    )
}

proof fn limits_come_first(
  holdings: [Holding],
  amount: Int,
  proposal: Plan,
  midway: [Position],
  final: [Units],
  best: [Units],
) {
  require is_midway(holdings, amount, proposal, midway), final.size == holdings.size
  require every i in 0..holdings.size { proposal.outcomes[i].units == final[i] }
  require rebalancing.breach(midway, final) <= rebalancing.breach(midway, best)
  require every other: List<Units> {
    if rebalancing.is_arrangement(midway, other) { rebalancing.is_as_good(midway, best, other) }
  }

  claim every other: List<Units> {
    if is_reachable(holdings, amount, other) {
      proposal.cost().0 <= proposal.cost_of(holdings, other).0
    }
  } by {
    prove rebalancing.is_arrangement(midway, other)
    prove proposal.cost().0 == rebalancing.breach(midway, final)
    prove proposal.cost_of(holdings, other).0 == rebalancing.breach(midway, other)
  }
}

proof fn full_plan_is_best(
  holdings: [Holding],
  amount: Int,
  rate: Rate,
  proposal: Plan,
  start: [Position],
  midway: [Position],
  adjusted: [Units],
  final: [Units],
) {
  spec total = holdings.sum(holding => holding.units) + amount

  require is_midway(holdings, amount, proposal, midway), is_located(holdings, total, rate, start)
  require holdings.size == adjusted.size == final.size
  require every i, position in midway {
    position.units == adjusted[i]
      and position.target == start[i].target
      and proposal.outcomes[i].units == final[i]
  }

  require if proposal.leaves_nothing_out() {
    proposal.transfers.sum(transfer => transfer.units) == transfers.units_moved(adjusted, final)
      and (every other: List<Units> {
        if rebalancing.is_arrangement(midway, other) {
          rebalancing.is_as_good(midway, final, other)
        }
      })
      and every other: List<Units> {
        if rebalancing.is_arrangement(midway, other)
            and rebalancing.is_as_good(midway, other, final) {
          rebalancing.is_fairer(midway, final, other)
        }
      }
  }

  claim every other: List<Units> {
    if proposal.leaves_nothing_out() and is_reachable(holdings, amount, other) {
      proposal.cost() <= proposal.cost_of(holdings, other)
    }
  } by {
    same_measures(holdings, proposal, midway, adjusted, final, other)
  }

  claim every other: List<Units> {
    if proposal.leaves_nothing_out()
        and is_reachable(holdings, amount, other)
        and proposal.cost() == proposal.cost_of(holdings, other) {
      proposal.is_fairer_than(holdings, rate, other)
    }
  } by {
    prove rebalancing.is_arrangement(midway, other)
    same_measures(holdings, proposal, midway, adjusted, final, other)
    same_fairness(holdings, total, rate, proposal, start, midway, final, other)
  }
}

proof fn small_are_needed(
  holdings: [Holding],
  amount: Int,
  smallest: Int,
  proposal: Plan,
  midway: [Position],
  kept: Trips,
) {
  require is_midway(holdings, amount, proposal, midway), kept.lead_from(midway)
  require kept.need_each_small(midway, smallest)
  require proposal.transfers == kept.transfers
  require every i in 0..holdings.size { proposal.outcomes[i].units == kept.units[i] }
  claim proposal.needs_each_under(holdings, smallest)
}

proof fn higher_keeps_fewer(
  holdings: [Holding],
  full: Plan,
  lower: Int,
  higher: Int,
  before: Plan,
  after: Plan,
) {
  require lower <= higher, full.adjustments.size == holdings.size
  require every transfer in full.transfers { transfer.units > 0 }
  require before.is_part_of(full, holdings, lower), after.is_part_of(full, holdings, higher)
  require after.sent_to_weightless(holdings) >= before.sent_to_weightless(holdings)
  claim after.transfers.size <= before.transfers.size
  claim every transfer in after.transfers { before.transfers.has(transfer) }

  midway = adjusted_holdings(holdings, full.adjustments)
  prove before.sent_to_weightless(holdings) == trips.sent_to_weightless(midway, before.transfers)
  trips.higher_keeps_fewer(midway, full.transfers, lower, higher, before.transfers, after.transfers)
}

proof fn same_strays(
  holdings: [Holding],
  amount: Int,
  proposal: Plan,
  midway: [Position],
  final: [Units],
) {
  require is_midway(holdings, amount, proposal, midway),
    rebalancing.strays_only_for_limits(midway, final)
  require every i in 0..holdings.size { proposal.outcomes[i].units == final[i] }
  claim proposal.strays_only_for_limits(holdings)
}

proof fn same_bands(
  holdings: [Holding],
  amount: Int,
  proposal: Plan,
  midway: [Position],
  final: [Units],
) {
  require is_midway(holdings, amount, proposal, midway), final.size == holdings.size
  require every i, position in midway { position.band.has(final[i]) }
  require every i in 0..holdings.size { proposal.outcomes[i].units == final[i] }
  claim proposal.is_within_bands()
}

proof fn same_fairness(
  holdings: [Holding],
  total: Int,
  rate: Rate,
  proposal: Plan,
  start: [Position],
  midway: [Position],
  final: [Units],
  other: [Units],
) {
  require is_located(holdings, total, rate, start), rebalancing.is_fairer(midway, final, other)
  require holdings.size == midway.size == proposal.outcomes.size == proposal.adjustments.size
  require every i in 0..holdings.size {
    midway[i].target == start[i].target
      and midway[i].limits == start[i].limits
      and midway[i].has_weight == start[i].has_weight
      and midway[i].units == holdings[i].units + proposal.adjustments[i]
      and proposal.outcomes[i].units == final[i]
  }

  claim proposal.is_fairer_than(holdings, rate, other)
}

spec fn is_located(holdings: [Holding], total: Int, rate: Rate, start: [Position]) -> Bool {
  start.size == holdings.size and every i, holding in holdings {
    start[i].units == holding.units
      and start[i].is_locked == holding.is_locked
      and start[i].has_weight == (holding.weight > 0)
      and start[i].limits == holding.limits()
      and positions.is_target(start[i].target, holding, rate)
      and positions.is_band(start[i].band, holding, total, rate)
      and targets.surrounds(start[i].band, start[i].target)
  }
}

proof fn report_is_true(
  holdings: [Holding],
  total: Int,
  rate: Rate,
  proposal: Plan,
  start: [Position],
) {
  require is_located(holdings, total, rate, start), proposal.outcomes.size == holdings.size
  require every i, outcome in proposal.outcomes {
    outcome.band == start[i].band and outcome.drift == start[i].target.drift(outcome.units)
  }

  claim proposal.reports_truly(holdings, total, rate)
}

proof fn verdict_is_true(holdings: [Holding], total: Int, rate: Rate, proposal: Plan) {
  require proposal.reports_truly(holdings, total, rate)
  require proposal.outcomes.sum(outcome => outcome.units) == total
  claim every i, outcome in proposal.outcomes {
    outcome.is_within_band() == is_tolerated(holdings[i], total, rate, outcome.units)
  }
}

// Each band surrounds its target, and the targets add up to the total.
proof fn bands_can_be_met(
  holdings: [Holding],
  total: Int,
  rate: Rate,
  start: [Position],
  midway: [Position],
) {
  require is_located(holdings, total, rate, start), midway.size == start.size
  require every i, position in midway {
    position.band == start[i].band and position.target == start[i].target
  }

  require rates.adds_up(holdings, total, rate)
  claim rebalancing.bands_can_hold(midway, total)

  surround_first(holdings, midway, rate, holdings.size)
}

proof fn surround_first(holdings: [Holding], start: [Position], rate: Rate, count: Int) {
  require 0 <= count <= holdings.size == start.size
  require every i, holding in holdings {
    positions.is_target(start[i].target, holding, rate)
      and targets.surrounds(start[i].band, start[i].target)
  }

  decreases count
  claim start[..count].sum(position => position.band.low) * rate.weight
    <= holdings[..count].sum(holding => exact_target(holding, rate))
    <= start[..count].sum(position => position.band.high) * rate.weight

  if count > 0 { surround_first(holdings, start, rate, count - 1) }
}

proof fn order_is_right(
  holdings: [Holding],
  total: Int,
  rate: Rate,
  proposal: Plan,
  start: [Position],
  adjusted: [Units],
) {
  require is_located(holdings, total, rate, start)
  require holdings.size == adjusted.size == proposal.outcomes.size == proposal.adjustments.size
  require every i in 0..holdings.size {
    adjusted[i] == holdings[i].units + proposal.adjustments[i]
      and proposal.outcomes[i].band == start[i].band
  }

  require adjustments.fills_in_order(start, adjusted), adjustments.drains_in_order(start, adjusted)
  claim proposal.serves_furthest_first(holdings, rate)

  // Comparing whole units and then slivers is the same as comparing exact distances from target.
  prove every i in 0..holdings.size {
    every j in 0..holdings.size {
      last = excess(rate, holdings[i], adjusted[i] - 1)
      next = excess(rate, holdings[j], adjusted[j])
      leveling.is_ahead(adjusted[i] - 1, start[i].target, adjusted[j], start[j].target, true)
          == (last <= next)
        and leveling.is_ahead(adjusted[i] - 1, start[i].target, adjusted[j], start[j].target, false)
          == (last < next)
    }
  }
}

// A holding that's under its target has room in its band, and one that's over has units to spare.
proof fn order_is_harmless(
  holdings: [Holding],
  total: Int,
  rate: Rate,
  proposal: Plan,
  start: [Position],
) {
  require is_located(holdings, total, rate, start), proposal.serves_furthest_first(holdings, rate)
  require every i, outcome in proposal.outcomes { outcome.band == start[i].band }
  require every i, holding in holdings { holding.units + proposal.adjustments[i] >= 0 }
  claim proposal.neglects_none(holdings, rate)

  // The target of one with no weight is its reserve.
  prove every holding in holdings {
    holding.weight > 0 or exact_target(holding, rate) == holding.reserve * rate.weight
  }
}

proof fn weightless_are_spared(
  holdings: [Holding],
  amount: Int,
  rate: Rate,
  proposal: Plan,
  midway: [Position],
  final: [Units],
) {
  require is_midway(holdings, amount, proposal, midway),
    proposal.serves_furthest_first(holdings, rate)
  require final.size == holdings.size
  require if proposal.leaves_nothing_out() { rebalancing.refills_last(midway, final) }
  require every i in 0..holdings.size {
    proposal.outcomes[i].units == final[i]
      and received(proposal.transfers, i) == max(final[i] - midway[i].units, 0)
  }

  claim proposal.spares_weightless(holdings)
}

// With no tolerance its band ends at its reserve, so any more would be past its band.
proof fn no_tolerance_takes_nothing(
  holdings: [Holding],
  amount: Int,
  rate: Rate,
  proposal: Plan,
  midway: [Position],
  final: [Units],
) {
  spec total = holdings.sum(holding => holding.units) + amount

  require is_midway(holdings, amount, proposal, midway), total <= Int.max_value()
  require proposal.reports_truly(holdings, total, rate),
    proposal.serves_furthest_first(holdings, rate)
  require final.size == holdings.size
  require if (any i, position in midway { final[i] > max(position.units, position.band.high) }) {
    rebalancing.refills_last(midway, final)
  }

  require every i in 0..holdings.size {
    proposal.outcomes[i].units == final[i]
      and received(proposal.transfers, i) == max(final[i] - midway[i].units, 0)
  }

  require final.sum() == total

  claim proposal.spares_weightless_with_no_tolerance(holdings)

  prove every i, holding in holdings {
    if holding.weight == 0 and holding.tolerance is :units(0) {
      proposal.outcomes[i].band.high == holding.reserve
    }
  } by {
    prove is_tolerated(holding, total, rate, proposal.outcomes[i].band.high)
  }
}

// The excesses add up to 0, so if one holding went past its target then another was neglected.
proof fn targets_are_not_passed(holdings: [Holding], amount: Int, rate: Rate, proposal: Plan) {
  require has_targets(holdings)
  require is_unhindered(holdings, holdings.sum(holding => holding.units) + amount, rate)
  require proposal.neglects_none(holdings, rate), proposal.adjustments.sum() == amount
  claim proposal.stops_at_targets(holdings, rate)

  excesses = range_list(0, holdings.size)
    .map(i => excess(rate, holdings[i], holdings[i].units + proposal.adjustments[i]))
  sum_excesses(holdings, proposal.adjustments, excesses, rate, holdings.size)
  prove excesses.sum() == 0

  // So one holding can only end over its target if another ends under.
  prove excesses.any(it => it > 0) == excesses.any(it => it < 0)
}

proof fn sum_excesses(
  holdings: [Holding],
  changes: [Int],
  excesses: [Int],
  rate: Rate,
  count: Int,
) {
  require 0 <= count <= holdings.size, holdings.size == changes.size == excesses.size
  require every i, holding in holdings {
    excesses[i] == excess(rate, holding, holding.units + changes[i])
  }

  decreases count
  claim excesses[..count].sum()
    == (holdings[..count].sum(holding => holding.units) + changes[..count].sum()) * rate.weight
      - holdings[..count].sum(holding => exact_target(holding, rate))

  if count > 0 { sum_excesses(holdings, changes, excesses, rate, count - 1) }
}
