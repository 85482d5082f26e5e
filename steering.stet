// Directs additions and withdrawals so that holdings approach their target shares, and proposes
// transfers only when a holding is still outside its tolerance band.

pub module

part comparisons, definitions, proofs/steering, proofs/ties, proofs/workings

import ./adjustments { drain_stage, fill_stage }
import ./leveling
import ./positions { Position, exact_target, is_tolerated }
import ./rates { has_no_limits, has_targets }
import ./rebalancing
import ./targets
import ./transfers { received, sent }
import ./trips { AdjustedHolding, Trips }

pub type Holding = positions.Holding
pub type Units = targets.Units
pub type Tolerance = targets.Tolerance
pub type BasisPoints = targets.BasisPoints
pub type Band = targets.Band
pub type Transfer = transfers.Transfer

// Only the claims mention this.
pub type Rate = targets.Rate

pub data Plan {
  // What to add to each holding, in the order that they were given. A withdrawal's are negative.
  adjustments: List<Int>,
  // What to move once the adjustments have been made, in any order.
  transfers: List<Transfer>,
  // Where each holding ends up, after both.
  outcomes: List<Outcome>,
  // What the transfers that were left out for being too small would have moved.
  units_left_out: Units = 0,
}

pub data Outcome {
  units: Units,
  // The whole units by which it's over its target. This is negative if it's under.
  drift: Int,
  band: Band,
  reserve: Units = 0,
  capacity: Units? = none,
}

pub fn Outcome.is_within_band(self) -> Bool {
  claim result == (@band.low <= @units <= @band.high)

  @band.has(@units)
}

// This can only be false if a transfer was left out, a holding is locked, or the limits keep the
// targets from adding up.
pub fn Plan.is_within_bands(self) -> Bool { @outcomes.all(outcome => outcome.is_within_band()) }

pub fn Outcome.is_within_limits(self) -> Bool {
  claim result == (@units >= @reserve and not (@capacity is some(most) and @units > most))

  @limits().has(@units)
}

fn Outcome.limits(self) -> targets.Limits { targets.Limits.new(@reserve, @capacity) }

pub fn Plan.is_within_limits(self) -> Bool { @outcomes.all(outcome => outcome.is_within_limits()) }

pub type Problem =
  | no_weight
  | all_locked
  // This holds the most that could be withdrawn.
  | not_enough(Units)
  | too_large
  // This holds the index of the first such holding.
  | reserve_above_capacity(Size)
  // This holds the most that could be added.
  | no_room(Units)

Problem is Shown {
  fn text(self) -> Text {
    match self {
      :no_weight => "no holding has a weight, so there are no targets"
      :all_locked => "nothing can be added, since every holding is locked"
      :not_enough(available) => "the unlocked holdings only have {available} to withdraw"
      :too_large => "the units or the weights add up to more than {Int.max_value()}"
      :reserve_above_capacity(index) => "holding {index} has a reserve above its capacity"
      :no_room(room) => "the unlocked holdings only have room for {room} more"
    }
  }
}

// Plans how to add the amount to the holdings, or to withdraw it if it's negative. Transfers of
// fewer units than `smallest_transfer` are left out, unless a limit needs them.
//
// The claims come first, under the headings of "What's proved" in README.md, and then the five
// steps. definitions.stet says what the claims mean. Those about two calls are in comparisons.stet.
pub fn plan(holdings: [Holding], amount: Int, smallest_transfer: Units = 0) -> Plan fails Problem {
  spec new_total = holdings.sum(holding => holding.units) + amount
  spec rate = rate_for(holdings, new_total)

  // Failures
  claim succeeds == (has_targets(holdings) and can_change(holdings, amount))
  claim if fails problem { is_first_problem(holdings, amount, problem) }
  claim never panics
  claim terminates

  // Targets and limits
  claim if succeeds { rates.is_common_rate(holdings, new_total, rate) }
  claim if succeeds and has_no_limits(holdings) { rates.is_by_weight(holdings, new_total, rate) }
  claim if succeeds { result.keeps_to_limits(holdings) }
  claim if succeeds { result.is_nearest_to_limits(holdings, amount) }

  // Units and locks
  claim if succeeds { result.adjustments.size == holdings.size }
  claim if succeeds { result.outcomes.size == holdings.size }
  claim if succeeds { result.adjustments.sum() == amount }
  claim if succeeds { result.adjusts_one_way(amount) }
  claim if succeeds { result.outcomes.sum(outcome => outcome.units) == new_total }
  claim if succeeds {
    every transfer in result.transfers {
      transfer.units > 0 and transfer.from < holdings.size and transfer.to < holdings.size
    }
  }

  claim if succeeds { result.leads_to_outcomes(holdings) }
  claim if succeeds { result.overdraws_none(holdings) }
  claim if succeeds { result.respects_locks(holdings) }

  // Who is served first
  claim if succeeds { result.serves_furthest_first(holdings, rate) }
  claim if succeeds { result.neglects_none(holdings, rate) }
  claim if succeeds and is_unhindered(holdings, new_total, rate) {
    result.stops_at_targets(holdings, rate)
  }

  // Transfers
  claim if succeeds { result.transfers_only_if_needed(holdings) }
  claim if succeeds { result.strays_only_for_limits(holdings) }
  claim if succeeds { result.has_fewer_transfers_than_changes(holdings) }
  claim if succeeds { transfers.are_in_order(result.transfers) }

  // When no transfer is left out
  claim if succeeds and result.leaves_nothing_out() and is_unhindered(holdings, new_total, rate) {
    result.is_within_bands()
  }

  claim if succeeds and result.leaves_nothing_out() {
    result.has_best_transfers(holdings, amount)
      and result.settles_ties_best(holdings, amount, rate)
      and result.gains_nothing_by_refilling(holdings, amount)
      and result.has_fairest_transfers(holdings, amount, rate)
  }

  // The smallest transfer
  claim if succeeds and smallest_transfer <= 1 { result.leaves_nothing_out() }
  claim if succeeds { result.needs_each_under(holdings, smallest_transfer) }
  claim if succeeds {
    result.comes_from_full_plan(holdings, amount, smallest_transfer)
  }

  // Holdings with no weight
  claim if succeeds { result.spares_weightless(holdings) }
  claim if succeeds { result.spares_weightless_with_no_tolerance(holdings) }

  // The report
  claim if succeeds { result.judges_bands_truly(holdings, new_total, rate) }
  claim if succeeds { result.judges_limits_truly(holdings) }
  claim if succeeds { result.reports_truly(holdings, new_total, rate) }

  // Step 1: refuse what can't be done.
  check_holdings(holdings)
  total = total_after(holdings, amount)

  // Step 2: find each holding's target and band.
  start = positions.locate(holdings, total, rates.common_rate(holdings, total))

  // Step 3: direct the addition or the withdrawal.
  adjusted = if amount > 0 {
    adjustments.add(start, total)
  } else {
    adjustments.withdraw(start, total)
  }

  // Step 4: find the full plan's transfers.
  midway = positions.with_units(start, adjusted)
  balanced = rebalancing.rebalance(midway, total)
  full = Trips { transfers: transfers.between(adjusted, balanced), units: balanced }
  spec full_units = full.units  // A proof can't name a value once it has moved.

  // Step 5: leave out the small ones, and report on what remains.
  kept = trips.leave_out_small(midway, full, smallest_transfer)
  spec kept_trips = kept  // This moves too, into the proposal.
  proposal = Plan {
    adjustments: changes(holdings, adjusted),
    transfers: kept.transfers,
    outcomes: outcomes(holdings, start, kept.units),
    units_left_out: kept.units_left_out,
  }

  // The rest is proof, and doesn't run.
  spec workings = Workings {
    holdings,
    amount,
    rate,
    start,
    midway,
    full_units,
    kept: kept_trips,
    proposal,
  }

  proof trips.rules_survive(midway, kept_trips.units, full_units)
  prove workings.line_up() and workings.have_true_targets()
  proof workings.limits_come_first()
  proof workings.order_is_right()
  proof workings.order_is_harmless()
  proof workings.targets_are_not_passed()
  proof workings.transfers_are_sparing(smallest_transfer)
  proof workings.bands_are_met()
  proof workings.full_plan_is_best()
  proof workings.no_rival_costs_less()
  proof workings.report_is_true()
  proof workings.weightless_are_spared()
  proof workings.no_tolerance_takes_nothing()
  proposal
}

// Fails unless the holdings can be given targets.
fn check_holdings(holdings: [Holding]) fails Problem {
  if holdings.find_where(holding => holding.limits().are_crossed()) is some(index) {
    fail :reserve_above_capacity(index)
  }

  total_weight = Units.of(holdings.sum(holding => i128(holding.weight))) else fail :too_large
  if total_weight == 0 { fail :no_weight }
}

// Returns what the holdings will add up to, or fails if they can't take or supply the amount.
fn total_after(holdings: [Holding], amount: Int) -> Units fails Problem {
  claim succeeds == can_change(holdings, amount)
  claim if fails problem and has_targets(holdings) { is_first_problem(holdings, amount, problem) }

  claim if succeeds { result == holdings.sum(holding => holding.units) + amount }
  claim if succeeds {
    result >= holdings.sum(holding => holding.units - holding.available())
  }

  claim if succeeds {
    result <= holdings.sum(holding => holding.units + holding.room())
  }

  total = Units.of(holdings.sum(holding => i128(holding.units))) else fail :too_large
  available = holdings.sum(holding => holding.available())
  if amount < -available { fail :not_enough(available) }
  if amount > 0 and holdings.all(holding => holding.is_locked) { fail :all_locked }
  after = total.checked_add(amount) else fail :too_large
  room = holdings.sum(holding => i128(holding.room()))
  if amount > room { fail :no_room(Int(room)) }
  after
}

fn changes(holdings: [Holding], after: [Units]) -> List<Int> {
  require after.size == holdings.size
  claim result.size == holdings.size
  claim every i, holding in holdings { result[i] == after[i] - holding.units }
  claim result.sum() == after.sum() - holdings.sum(holding => holding.units)

  List.filled_by(holdings.size, i => after[i] - holdings[i].units)
}

fn outcomes(holdings: [Holding], start: [Position], final: [Units]) -> List<Outcome> {
  require final.size == start.size == holdings.size
  claim result.size == start.size and result.sum(outcome => outcome.units) == final.sum()
  claim every i, outcome in result {
    outcome.units == final[i]
      and outcome.band == start[i].band
      and outcome.drift == start[i].target.drift(final[i])
      and outcome.reserve == holdings[i].reserve
      and outcome.capacity == holdings[i].capacity
  }

  List.filled_by(start.size, i => Outcome {
    units: final[i],
    drift: start[i].target.drift(final[i]),
    band: start[i].band,
    reserve: holdings[i].reserve,
    capacity: holdings[i].capacity,
  })
}
