// Directs additions and withdrawals so that holdings approach their target shares, and proposes
// transfers only when a holding is still outside its tolerance band.

pub module

part proofs/steering, proofs/ties

import ./adjustments { drain_stage, fill_stage }
import ./leveling
import ./positions { Position, exact_target, is_tolerated }
import ./rates { has_targets }
import ./rebalancing
import ./targets
import ./transfers { received, sent }
import ./trips { AdjustedHolding, Trips }

pub type Holding = positions.Holding
pub type Units = targets.Units
pub type Tolerance = targets.Tolerance
pub type BasisPoints = targets.BasisPoints
pub type Band = targets.Band
pub type Transfer = transfers.Transfer

// Only the claims mention this.
pub type Rate = targets.Rate

pub data Plan {
  // What to add to each holding, in the order that they were given. A withdrawal's are negative.
  adjustments: List<Int>,
  // What to move once the adjustments have been made, in any order.
  transfers: List<Transfer>,
  // Where each holding ends up, after both.
  outcomes: List<Outcome>,
  // What the transfers that were left out for being too small would have moved.
  units_left_out: Units = 0,
}

pub data Outcome {
  units: Units,
  // The whole units by which it's over its target. This is negative if it's under.
  drift: Int,
  band: Band,
  reserve: Units = 0,
  capacity: Units? = none,
}

pub fn Outcome.is_within_band(self) -> Bool {
  claim result == (@band.low <= @units <= @band.high)

  @band.has(@units)
}

// This can only be false if a transfer was left out, a holding is locked, or the limits keep the
// targets from adding up.
pub fn Plan.is_within_bands(self) -> Bool { @outcomes.all(outcome => outcome.is_within_band()) }

pub fn Outcome.is_within_limits(self) -> Bool {
  claim result == (@units >= @reserve and not (@capacity is some(most) and @units > most))

  @limits().has(@units)
}

fn Outcome.limits(self) -> targets.Limits { targets.Limits.new(@reserve, @capacity) }

pub fn Plan.is_within_limits(self) -> Bool { @outcomes.all(outcome => outcome.is_within_limits()) }

pub type Problem =
  | no_weight
  | all_locked
  // This holds the most that could be withdrawn.
  | not_enough(Units)
  | too_large
  // This holds the index of the first such holding.
  | reserve_above_capacity(Size)
  // This holds the most that could be added.
  | no_room(Units)

Problem is Shown {
  fn text(self) -> Text {
    match self {
      :no_weight => "no holding has a weight, so there are no targets"
      :all_locked => "nothing can be added, since every holding is locked"
      :not_enough(available) => "the unlocked holdings only have {available} to withdraw"
      :too_large => "the units or the weights add up to more than {Int.max_value()}"
      :reserve_above_capacity(index) => "holding {index} has a reserve above its capacity"
      :no_room(room) => "the unlocked holdings only have room for {room} more"
    }
  }
}

// Plans how to add the amount to the holdings, or to withdraw it if it's negative. Transfers of
// fewer units than `smallest_transfer` are left out, unless a limit needs them.
pub fn plan(holdings: [Holding], amount: Int, smallest_transfer: Units = 0) -> Plan fails Problem {
  spec new_total = holdings.sum(holding => holding.units) + amount
  spec rate = rate_for(holdings, new_total)

  claim never panics
  claim terminates
  claim succeeds == (has_targets(holdings) and can_change(holdings, amount))
  claim if fails problem { is_first_problem(holdings, amount, problem) }
  claim if succeeds {
    result.adjustments.size == holdings.size and result.outcomes.size == holdings.size
  }

  // The targets that the other claims measure from add up to the total, if the limits let them.
  claim if succeeds { rates.is_common_rate(holdings, new_total, rate) }
  claim if succeeds and rates.has_no_limits(holdings) {
    rates.is_by_weight(holdings, new_total, rate)
  }

  claim if succeeds { result.adjustments.sum() == amount }
  claim if succeeds {
    every change in result.adjustments {
      if amount > 0 { change >= 0 } else { change <= 0 }
    }
  }

  claim if succeeds {
    every i, holding in holdings {
      holding.units + result.adjustments[i] >= 0
        and if holding.is_locked { result.adjustments[i] == 0 }
    }
  }

  // The transfers lead from there to the outcomes, and never overdraw a holding or touch a lock.
  claim if succeeds {
    result.outcomes.sum(outcome => outcome.units) == holdings.sum(holding => holding.units) + amount
  }

  claim if succeeds {
    every transfer in result.transfers {
      transfer.units > 0 and transfer.from < holdings.size and transfer.to < holdings.size
    }
  }

  claim if succeeds {
    every i, holding in holdings {
      change = result.outcomes[i].units - (holding.units + result.adjustments[i])
      sent(result.transfers, i) == max(-change, 0)
        and received(result.transfers, i) == max(change, 0)
        and if holding.is_locked { change == 0 }
    }
  }

  claim if succeeds
      and (every i, holding in holdings {
        result.outcomes[i].band.has(holding.units + result.adjustments[i])
      }) {
    result.transfers.is_empty() and result.leaves_nothing_out()
  }

  claim if succeeds and not result.transfers.is_empty() {
    result.transfers.size < range_list(0, holdings.size)
      .count(i => result.outcomes[i].units != holdings[i].units + result.adjustments[i])
  }

  claim if succeeds { transfers.are_in_order(result.transfers) }

  // The plan is worked out with no smallest transfer, and a small one only stays for a limit.
  claim if succeeds {
    result.comes_from_full_plan(holdings, amount, smallest_transfer)
  }

  claim if succeeds { result.needs_each_under(holdings, smallest_transfer) }
  claim if succeeds and smallest_transfer <= 1 { result.leaves_nothing_out() }

  // Whatever is left out, no other plan ends nearer to the limits.
  claim if succeeds {
    every other: List<Units> {
      if is_reachable(holdings, amount, other) {
        result.cost().0 <= result.cost_of(holdings, other).0
      }
    }
  }

  // If nothing is, none that ends as near is nearer to the bands, and no transfers that do as well
  // on both move fewer units.
  claim if succeeds and result.leaves_nothing_out() {
    every other: List<Units> {
      if is_reachable(holdings, amount, other) { result.cost() <= result.cost_of(holdings, other) }
    }
  }

  // Of all those that do as well, these give to the most underweight and take from the most
  // overweight, except that they give to a holding with no weight last.
  claim if succeeds and result.leaves_nothing_out() {
    every other: List<Units> {
      if is_reachable(holdings, amount, other)
          and result.cost() == result.cost_of(holdings, other) {
        result.is_fairer_than(holdings, rate, other)
      }
    }
  }

  // No other adjustments that keep to the order would cost less, however they settled its ties.
  claim if succeeds and result.leaves_nothing_out() {
    every rival: List<Units> {
      every other: List<Units> {
        if result.could_adjust_to(holdings, amount, rate, rival)
            and is_reachable(holdings, amount, other) {
          result.cost() <= result.cost_between(rival, other)
        }
      }
    }
  }

  // Neither step takes a holding past one of its limits, or further past it.
  claim if succeeds {
    every i, holding in holdings {
      adjusted_units = holding.units + result.adjustments[i]
      respects_limits(holding, holding.units, adjusted_units)
        and respects_limits(holding, adjusted_units, result.outcomes[i].units)
    }
  }

  // A holding is only taken out of its band, or further outside it, to meet another's limit.
  claim if succeeds { result.strays_only_for_limits(holdings) }

  // The verdict is the one that the tolerances and limits give. Only a lock can make it false, or
  // limits that keep the targets from adding up, or a transfer that was left out.
  claim if succeeds {
    result.is_within_bands() == every i, holding in holdings {
      is_tolerated(holding, new_total, rate, result.outcomes[i].units)
    }
  }

  claim if succeeds and result.leaves_nothing_out() and is_unhindered(holdings, new_total, rate) {
    result.is_within_bands()
  }

  claim if succeeds {
    every i, outcome in result.outcomes {
      outcome.reserve == holdings[i].reserve and outcome.capacity == holdings[i].capacity
    }
  }

  claim if succeeds {
    result.is_within_limits()
      == every i, holding in holdings { holding.limits().has(result.outcomes[i].units) }
  }

  claim if succeeds { result.reports_truly(holdings, new_total, rate) }
  claim if succeeds { result.serves_furthest_first(holdings, rate) }

  // Whatever the bands are, no holding is left under its target while one that's better off is
  // filled, or left over its target while one that's worse off is drained, except to meet a limit.
  claim if succeeds { result.neglects_none(holdings, rate) }

  // Only a lock, or targets that don't add up, can make an adjustment take a holding a whole unit
  // past its target.
  claim if succeeds and is_unhindered(holdings, new_total, rate) {
    result.stops_at_targets(holdings, rate)
  }

  // A holding with no weight gets nothing beyond its reserve in a step that leaves room in
  // another's band, unless a transfer was left out.
  claim if succeeds { result.spares_weightless(holdings) }

  // Sparing it is free. No plan that added less to the others, and more to it, would cost less.
  claim if succeeds and result.leaves_nothing_out() {
    every rival: List<Units> {
      every other: List<Units> {
        if result.could_refill_to(holdings, amount, rival)
            and is_reachable(holdings, amount, other) {
          result.cost() <= result.cost_between(rival, other)
        }
      }
    }
  }

  // With no tolerance, it gets nothing beyond its reserve while another could take it.
  claim if succeeds { result.spares_weightless_with_no_tolerance(holdings) }

  if holdings.find_where(holding => holding.limits().are_crossed()) is some(index) {
    fail :reserve_above_capacity(index)
  }

  total_weight = Units.of(holdings.sum(holding => i128(holding.weight))) else fail :too_large
  if total_weight == 0 { fail :no_weight }
  total = total_after(holdings, amount)

  start = positions.locate(holdings, total, rates.common_rate(holdings, total))

  // The positions can give and take just what the amount was checked against.
  prove start.sum(position => position.emptiest())
    == holdings.sum(holding => holding.units - holding.available())
  prove start.sum(position => position.fullest())
    == holdings.sum(holding => holding.units + holding.room())

  adjusted = if amount > 0 {
    adjustments.add(start, total)
  } else {
    adjustments.withdraw(start, total)
  }

  midway = positions.with_units(start, adjusted)
  balanced = rebalancing.rebalance(midway, total)
  spec best = balanced
  prove if (every i in 0..start.size { start[i].band.has(adjusted[i]) }) {
    adjusted == balanced
  } by {
    prove midway.all(position => position.band.has(position.units))
  }

  prove transfers.units_moved(adjusted, balanced) <= adjusted.sum()
  full = Trips { transfers: transfers.between(adjusted, balanced), units: balanced }
  kept = trips.leave_out_small(midway, full, smallest_transfer)
  spec made = kept
  spec final = kept.units
  proof trips.fewer_than_changed(midway, kept)
  proof trips.rules_survive(midway, final, best)

  proposal = Plan {
    adjustments: changes(holdings, adjusted),
    transfers: kept.transfers,
    outcomes: outcomes(holdings, start, kept.units),
    units_left_out: kept.units_left_out,
  }

  prove adjusted_holdings(holdings, proposal.adjustments) == trips.as_adjusted(midway)
  proof small_are_needed(holdings, amount, smallest_transfer, proposal, midway, made)
  proof limits_come_first(holdings, amount, proposal, midway, final, best)
  proof full_plan_is_best(holdings, amount, rate, proposal, start, midway, adjusted, final)
  prove if proposal.leaves_nothing_out() and is_unhindered(holdings, total, rate) {
    proposal.is_within_bands()
  } by {
    bands_can_be_met(holdings, total, rate, start, midway)
    prove midway.all(position => not position.is_locked)
    same_bands(holdings, amount, proposal, midway, best)
  }

  proof same_strays(holdings, amount, proposal, midway, final)
  proof report_is_true(holdings, total, rate, proposal, start)
  proof verdict_is_true(holdings, total, rate, proposal)
  proof order_is_right(holdings, total, rate, proposal, start, adjusted)
  proof order_is_harmless(holdings, total, rate, proposal, start)
  proof weightless_are_spared(holdings, amount, rate, proposal, midway, final)
  proof no_tolerance_takes_nothing(holdings, amount, rate, proposal, midway, final)
  proof no_rival_costs_less(holdings, amount, rate, proposal, midway, adjusted, final)
  prove if is_unhindered(holdings, total, rate) { proposal.stops_at_targets(holdings, rate) } by {
    targets_are_not_passed(holdings, amount, rate, proposal)
  }

  proposal
}

// A smallest transfer only takes smaller ones out of the full plan, and accounts for their units.
// Both lists are in the one order that `are_in_order` allows, so the rest keep their places.
pub proof fn only_small_transfers_go(holdings: [Holding], amount: Int, smallest: Units) {
  claim (plan(holdings, amount, smallest) succeeds) == (plan(holdings, amount) succeeds)
  claim if plan(holdings, amount) fails problem {
    plan(holdings, amount, smallest) fails other and other == problem
  }

  claim if (plan(holdings, amount) succeeds) and (plan(holdings, amount, smallest) succeeds) {
    plan(holdings, amount, smallest).is_part_of(plan(holdings, amount), holdings, smallest)
  }
}

// Raising the smallest transfer never adds a trip, unless the holdings with no weight are then sent
// fewer units.
pub proof fn raising_adds_no_trip(holdings: [Holding], amount: Int, lower: Units, higher: Units) {
  require lower <= higher

  spec before = plan(holdings, amount, lower)
  spec after = plan(holdings, amount, higher)

  claim if (plan(holdings, amount) succeeds)
      and after.sent_to_weightless(holdings) >= before.sent_to_weightless(holdings) {
    after.transfers.size <= before.transfers.size
      and every transfer in after.transfers { before.transfers.has(transfer) }
  } by {
    // Both are taken from the one full plan.
    only_small_transfers_go(holdings, amount, lower)
    only_small_transfers_go(holdings, amount, higher)
    higher_keeps_fewer(holdings, plan(holdings, amount), lower, higher, before, after)
  }
}

// A caller who's told that there's not enough can withdraw that many units, and not one more.
pub proof fn smaller_withdrawal_succeeds(holdings: [Holding], amount: Int, retry: Int) {
  require Int.min_value() <= retry <= 0
  claim if plan(holdings, amount) fails :not_enough(most) {
    (plan(holdings, retry) succeeds) == (-retry <= most)
  }
}

// A caller who's told that there's no room can add that many units, and not one more.
pub proof fn smaller_addition_succeeds(holdings: [Holding], amount: Int, retry: Int) {
  require 0 <= retry <= Int.max_value()
  claim if plan(holdings, amount) fails :no_room(most) {
    (plan(holdings, retry) succeeds) == (retry <= most)
  }
}

// Returns what the holdings will add up to, or fails if they can't take or supply the amount.
fn total_after(holdings: [Holding], amount: Int) -> Units fails Problem {
  claim succeeds == can_change(holdings, amount)
  claim if fails problem and has_targets(holdings) { is_first_problem(holdings, amount, problem) }

  claim if succeeds { result == holdings.sum(holding => holding.units) + amount }
  claim if succeeds {
    result >= holdings.sum(holding => holding.units - holding.available())
  }

  claim if succeeds {
    result <= holdings.sum(holding => holding.units + holding.room())
  }

  total = Units.of(holdings.sum(holding => i128(holding.units))) else fail :too_large
  available = holdings.sum(holding => holding.available())
  if amount < -available { fail :not_enough(available) }
  if amount > 0 and holdings.all(holding => holding.is_locked) { fail :all_locked }
  after = total.checked_add(amount) else fail :too_large
  room = holdings.sum(holding => i128(holding.room()))
  if amount > room { fail :no_room(Int(room)) }
  after
}

fn changes(holdings: [Holding], after: [Units]) -> List<Int> {
  require after.size == holdings.size
  claim result.size == holdings.size
  claim every i, holding in holdings { result[i] == after[i] - holding.units }
  claim result.sum() == after.sum() - holdings.sum(holding => holding.units)

  List.filled_by(holdings.size, i => after[i] - holdings[i].units)
}

fn outcomes(holdings: [Holding], start: [Position], final: [Units]) -> List<Outcome> {
  require final.size == start.size == holdings.size
  claim result.size == start.size and result.sum(outcome => outcome.units) == final.sum()
  claim every i, outcome in result {
    outcome.units == final[i]
      and outcome.band == start[i].band
      and outcome.drift == start[i].target.drift(final[i])
      and outcome.reserve == holdings[i].reserve
      and outcome.capacity == holdings[i].capacity
  }

  List.filled_by(start.size, i => Outcome {
    units: final[i],
    drift: start[i].target.drift(final[i]),
    band: start[i].band,
    reserve: holdings[i].reserve,
    capacity: holdings[i].capacity,
  })
}

// The claims above are written in terms of these definitions.

// The rate that a plan's targets come from. It means nothing for a request that's refused.
pub spec fn rate_for(holdings: [Holding], total: Int) -> Rate {
  if has_targets(holdings) and 0 <= total <= Int.max_value() {
    rates.common_rate(holdings, total)
  } else {
    Rate { units: 0, weight: 1 }
  }
}

// Whether the plan is the one that the holdings and the amount alone lead to, less the small
// transfers that no limit needs in their turns.
pub spec fn Plan.comes_from_full_plan(
  self,
  holdings: [Holding],
  amount: Int,
  smallest: Int,
) -> Bool {
  if not (has_targets(holdings) and can_change(holdings, amount)) { return false }
  total = holdings.sum(holding => holding.units) + amount
  start = positions.locate(holdings, total, rates.common_rate(holdings, total))
  if not (start.sum(position => position.emptiest())
      <= total
      <= start.sum(position => position.fullest())) {
    return false
  }

  adjusted = if amount > 0 {
    adjustments.add(start, total)
  } else {
    adjustments.withdraw(start, total)
  }

  midway = positions.with_units(start, adjusted)
  full = transfers.between(adjusted, rebalancing.rebalance(midway, total))
  @adjustments == changes(holdings, adjusted)
    and @leaves_out_of(full, smallest)
    and @keeps_small_for_limits(holdings, full, smallest)
}

// Whether nothing is locked, and the targets add up to the total.
pub spec fn is_unhindered(holdings: [Holding], total: Int, rate: Rate) -> Bool {
  holdings.all(holding => not holding.is_locked) and rates.adds_up(holdings, total, rate)
}

pub spec fn can_change(holdings: [Holding], amount: Int) -> Bool {
  holdings.sum(holding => holding.units) + max(amount, 0) <= Int.max_value()
    and -above_reserves(holdings) <= amount <= below_capacities(holdings)
}

pub spec fn above_reserves(holdings: [Holding]) -> Int {
  unlocked = holdings.filter(holding => not holding.is_locked)
  unlocked.sum(holding => max(holding.units - holding.reserve, 0))
}

pub spec fn below_capacities(holdings: [Holding]) -> Int {
  unlocked = holdings.filter(holding => not holding.is_locked)
  unlocked.sum(holding => max((holding.capacity else Int.max_value()) - holding.units, 0))
}

// Whether this is what's wrong with the request. If several things are, it's the first one here.
pub spec fn is_first_problem(holdings: [Holding], amount: Int, problem: Problem) -> Bool {
  total = holdings.sum(holding => holding.units)
  total_weight = holdings.sum(holding => holding.weight)
  crossed =
    holdings.find_where(holding => holding.capacity is some(most) and holding.reserve > most)
  if crossed is some(first) {
    problem is :reserve_above_capacity(index) and index == first
  } else if total_weight == 0 {
    problem is :no_weight
  } else if max(total, total_weight) > Int.max_value() {
    problem is :too_large
  } else if above_reserves(holdings) + amount < 0 {
    problem is :not_enough(most) and most == above_reserves(holdings)
  } else if amount > 0 and holdings.all(holding => holding.is_locked) {
    problem is :all_locked
  } else if total + amount > Int.max_value() {
    problem is :too_large
  } else {
    problem is :no_room(most) and most == below_capacities(holdings) and amount > most
  }
}

// Whether a step that lowers the holding leaves its reserve, and one that raises it fits.
pub spec fn respects_limits(holding: Holding, before: Int, after: Int) -> Bool {
  (after >= before or after >= holding.reserve)
    and (after <= before or not (holding.capacity is some(most) and after > most))
}

// Whether some adjustments and transfers could leave the holdings with these units.
pub spec fn is_reachable(holdings: [Holding], amount: Int, units: [Units]) -> Bool {
  units.size == holdings.size
    and units.sum() == holdings.sum(holding => holding.units) + amount
    and every i, holding in holdings {
      if holding.is_locked { units[i] == holding.units }
    }
}

// Whether no transfer was left out.
pub spec fn Plan.leaves_nothing_out(self) -> Bool { @units_left_out == 0 }

pub spec fn Plan.is_part_of(self, full: Plan, holdings: [Holding], smallest: Int) -> Bool {
  @adjustments == full.adjustments
    and @leaves_out_of(full.transfers, smallest)
    and @keeps_small_for_limits(holdings, full.transfers, smallest)
}

// Whether, of the full plan's small transfers, it has those that a limit needs in their turns.
pub spec fn Plan.keeps_small_for_limits(
  self,
  holdings: [Holding],
  full: [Transfer],
  smallest: Int,
) -> Bool {
  trips.are_kept_by_turns(adjusted_holdings(holdings, @adjustments), full, smallest, @transfers)
}

spec fn adjusted_holdings(holdings: [Holding], added: [Int]) -> [AdjustedHolding] {
  range_list(0, min(holdings.size, added.size)).map(i => AdjustedHolding {
    units: holdings[i].units + added[i],
    limits: holdings[i].limits(),
    has_weight: holdings[i].weight > 0,
  })
}

// Whether it has these transfers and no others, but for small ones whose units it accounts for.
pub spec fn Plan.leaves_out_of(self, full: [Transfer], smallest: Int) -> Bool {
  (every transfer in @transfers { full.has(transfer) })
    and (every transfer in full { transfer.units < smallest or @transfers.has(transfer) })
    and @transfers.sum(transfer => transfer.units) + @units_left_out
      == full.sum(transfer => transfer.units)
    and if @leaves_nothing_out() { @transfers == full }
}

// Without any one of its transfers of fewer units than this, the taker would end under its reserve
// or the giver over its capacity.
pub spec fn Plan.needs_each_under(self, holdings: [Holding], smallest: Int) -> Bool {
  holdings.size == @outcomes.size and every transfer in @transfers {
    Transfer { from, to, units } = transfer
    from < holdings.size
      and to < holdings.size
      and if units < smallest {
        @outcomes[to].units - units < holdings[to].reserve
          or (holdings[from].capacity is some(most) and @outcomes[from].units + units > most)
      }
  }
}

pub spec fn Plan.sent_to_weightless(self, holdings: [Holding]) -> Int {
  @transfers.filter(it => it.to < holdings.size and holdings[it.to].weight == 0).sum(it => it.units)
}

// The units that the plan leaves outside the limits, then those outside the bands, and then those
// that it transfers.
pub spec fn Plan.cost(self) -> (Int, Int, Int) {
  (
    @outcomes.sum(outcome => outcome.limits().breach(outcome.units)),
    @outcomes.sum(outcome => outcome.band.overshoot(outcome.units)),
    @transfers.sum(transfer => transfer.units),
  )
}

// The least that it would cost to go from the plan's adjustments to the other units.
pub spec fn Plan.cost_of(self, holdings: [Holding], other: [Units]) -> (Int, Int, Int) {
  if not (holdings.size == other.size == @outcomes.size == @adjustments.size) {
    return (-1, -1, -1)
  }

  all = range_list(0, holdings.size)
  (
    all.sum(i => @outcomes[i].limits().breach(other[i])),
    all.sum(i => @outcomes[i].band.overshoot(other[i])),
    all.sum(i => max(holdings[i].units + @adjustments[i] - other[i], 0)),
  )
}

// The least that it would cost to go from one set of units to another.
pub spec fn Plan.cost_between(self, before: [Units], after: [Units]) -> (Int, Int, Int) {
  if not (before.size == after.size == @outcomes.size) { return (-1, -1, -1) }
  all = range_list(0, before.size)
  (
    all.sum(i => @outcomes[i].limits().breach(after[i])),
    all.sum(i => @outcomes[i].band.overshoot(after[i])),
    all.sum(i => max(before[i] - after[i], 0)),
  )
}

// Whether the amount alone could lead to the rival's units, and keep to the order as well as the
// plan does. Wherever the rival has a unit in holding j that the plan's adjustments have in i, j is
// at least as underweight without it.
pub spec fn Plan.could_adjust_to(
  self,
  holdings: [Holding],
  amount: Int,
  rate: Rate,
  rival: [Units],
) -> Bool {
  holdings.size == @adjustments.size
    and is_reachable(holdings, amount, rival)
    and (every i, holding in holdings {
      if amount > 0 { rival[i] >= holding.units } else { rival[i] <= holding.units }
    })
    and every i, denied in holdings {
      every j, kept in holdings {
        if rival[i] < denied.units + @adjustments[i] and rival[j] > kept.units + @adjustments[j] {
          excess(rate, kept, rival[j] - 1) <= excess(rate, denied, rival[i])
        }
      }
    }
}

// Whether an addition alone could lead to the rival's units, by giving some of what the plan adds
// to holdings with no weight instead.
pub spec fn Plan.could_refill_to(self, holdings: [Holding], amount: Int, rival: [Units]) -> Bool {
  holdings.size == @adjustments.size
    and is_reachable(holdings, amount, rival)
    and every i, holding in holdings {
      rival[i] >= holding.units
        and (holding.weight == 0 or rival[i] <= holding.units + @adjustments[i])
    }
}

// Wherever the other units have one in holding j that the plan has in i, it's i that's the more
// underweight without it, or else they tie and i is the earlier. But a unit that's transferred to a
// holding with no weight, beyond its reserve, comes after any that isn't.
pub spec fn Plan.is_fairer_than(self, holdings: [Holding], rate: Rate, other: [Units]) -> Bool {
  holdings.size == other.size == @outcomes.size == @adjustments.size
    and every i, kept in @outcomes {
      every j, denied in @outcomes {
        if kept.units > other[i] and denied.units < other[j] {
          refills = holdings[i].weight == 0
            and kept.units > max(holdings[i].units + @adjustments[i], holdings[i].reserve)
          would_refill = holdings[j].weight == 0
            and denied.units >= max(holdings[j].units + @adjustments[j], holdings[j].reserve)
          (refills, excess(rate, holdings[i], kept.units - 1), i)
            < (would_refill, excess(rate, holdings[j], denied.units), j)
        }
      }
    }
}

// The slivers by which these units are over the holding's target.
pub spec fn excess(rate: Rate, holding: Holding, units: Int) -> Int {
  units * rate.weight - exact_target(holding, rate)
}

// Whether each outcome's band and drift are those that the targets, tolerances and limits give.
pub spec fn Plan.reports_truly(self, holdings: [Holding], total: Int, rate: Rate) -> Bool {
  @outcomes.size == holdings.size and every i, outcome in @outcomes {
    positions.is_band(outcome.band, holdings[i], total, rate)
      and outcome.drift == excess(rate, holdings[i], outcome.units) / rate.weight
  }
}

// Whether the adjustments are those that you'd get by serving one unit at a time, in order of
// stage and then distance from target. In a tie, one that's outside its band is first, and then the
// index decides. The last unit that a holding i got, or gave, comes before the next one of any
// unlocked holding j whose limits allow one.
pub spec fn Plan.serves_furthest_first(self, holdings: [Holding], rate: Rate) -> Bool {
  holdings.size == @outcomes.size == @adjustments.size and every i, served in holdings {
    every j, other in holdings {
      band = @outcomes[i].band
      other_band = @outcomes[j].band
      units = served.units + @adjustments[i]
      other_units = other.units + @adjustments[j]
      other_excess = excess(rate, other, other_units)
      if other.is_locked {
        true
      } else if @adjustments[i] > 0 and other_units < other.limits().capacity {
        stage = fill_stage(band, served.limits(), served.weight > 0, units - 1)
        other_stage = fill_stage(other_band, other.limits(), other.weight > 0, other_units)
        (stage, excess(rate, served, units - 1), units - 1 >= band.low, i)
          < (other_stage, other_excess, other_units >= other_band.low, j)
      } else if @adjustments[i] < 0 and other_units > other.reserve {
        stage = drain_stage(band, served.limits(), units + 1)
        other_stage = drain_stage(other_band, other.limits(), other_units)
        (stage, -excess(rate, served, units + 1), units + 1 <= band.high, -i)
          < (other_stage, -other_excess, other_units <= other_band.high, -j)
      } else {
        true
      }
    }
  }
}

// If the transfers take a holding further under its band, then they give to no other beyond its
// reserve. If they take it further over, then they only take what's over another's capacity.
pub spec fn Plan.strays_only_for_limits(self, holdings: [Holding]) -> Bool {
  holdings.size == @outcomes.size == @adjustments.size and every i, strayed in @outcomes {
    every j, other in @outcomes {
      before = holdings[i].units + @adjustments[i]
      other_before = holdings[j].units + @adjustments[j]
      (strayed.units >= min(before, strayed.band.low)
          or other.units <= max(other_before, holdings[j].reserve))
        and (strayed.units <= max(before, strayed.band.high)
          or other.units >= other_before
          or is_at_capacity(holdings[j], other.units))
    }
  }
}

pub spec fn Plan.neglects_none(self, holdings: [Holding], rate: Rate) -> Bool {
  holdings.size == @adjustments.size and every i, served in holdings {
    every j, other in holdings {
      units = served.units + @adjustments[i]
      other_excess = excess(rate, other, other.units + @adjustments[j])
      if other.is_locked {
        true
      } else if @adjustments[i] > 0 and units > served.reserve and other_excess < 0 {
        excess(rate, served, units - 1) <= other_excess
      } else if @adjustments[i] < 0 and units < served.limits().capacity and other_excess > 0 {
        excess(rate, served, units + 1) >= other_excess
      } else {
        true
      }
    }
  }
}

// Whether the adjustments, and then a full plan's transfers, only take a holding with no weight
// past its reserve if they leave every unlocked one with a weight at the top of its band, or above.
pub spec fn Plan.spares_weightless(self, holdings: [Holding]) -> Bool {
  holdings.size == @outcomes.size == @adjustments.size and every i, weightless in holdings {
    every j, other in holdings {
      if weightless.weight == 0 and other.weight > 0 and not other.is_locked {
        top = @outcomes[j].band.high
        (@adjustments[i] <= max(weightless.reserve - weightless.units, 0)
            or other.units + @adjustments[j] >= top)
          and (not @leaves_nothing_out()
            or received(@transfers, i) == 0
            or @outcomes[i].units <= weightless.reserve
            or @outcomes[j].units >= top)
      }
    }
  }
}

// Whether they only take one with no tolerance past its reserve if they leave those others at
// their capacities.
pub spec fn Plan.spares_weightless_with_no_tolerance(self, holdings: [Holding]) -> Bool {
  holdings.size == @outcomes.size == @adjustments.size and every i, weightless in holdings {
    every j, other in holdings {
      is_strict = weightless.weight == 0 and weightless.tolerance is :units(0)
      if is_strict and other.weight > 0 and not other.is_locked {
        (@adjustments[i] <= max(weightless.reserve - weightless.units, 0)
            or is_at_capacity(other, other.units + @adjustments[j]))
          and (received(@transfers, i) == 0
            or @outcomes[i].units <= weightless.reserve
            or is_at_capacity(other, @outcomes[j].units))
      }
    }
  }
}

pub spec fn is_at_capacity(holding: Holding, units: Int) -> Bool {
  holding.capacity is some(capacity) and units >= capacity
}

// Whether a holding was still under its target before the last unit that it got, or still over it
// before the last unit that it gave.
pub spec fn Plan.stops_at_targets(self, holdings: [Holding], rate: Rate) -> Bool {
  holdings.size == @adjustments.size and every i, holding in holdings {
    units = holding.units + @adjustments[i]
    (@adjustments[i] <= 0 or excess(rate, holding, units - 1) < 0)
      and (@adjustments[i] >= 0 or excess(rate, holding, units + 1) > 0)
  }
}
