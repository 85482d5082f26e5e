// Compares plans with the slow model.
import sim
import steering { Holding, Plan }
import ./generators {
  LargerAmount, SmallAmount, drawn_holding, drawn_larger_holding, with_drawn_limits,
}
import ./model { Model, carry_out, is_at_capacity, up_to }

test "plans agree with the model" (amount: SmallAmount) {
  check(List.filled_by(1 + Sim.below(4), _ => drawn_holding()), amount, :exhaustive)
}

test "plans for up to 24 holdings agree with the model" (amount: LargerAmount) {
  step = sim.one_of([1, 30])
  may_lock = Sim.below(2) == 0
  holdings = List.filled_by(5 + Sim.below(20), _ => drawn_larger_holding(step, may_lock))
  check(holdings, amount, :unit_by_unit)
}

// A lock that's under its target leaves the others more than theirs, which is when a holding with
// no weight is in line for some.
test "plans that retire a holding beside a lock agree with the model" (amount: SmallAmount) {
  holdings = [
    Holding { ..drawn_holding(), units: Sim.below(3), weight: 1 + Sim.below(3), is_locked: true },
    Holding { units: Sim.below(3), weight: 0, tolerance: :units(Sim.below(6)) },
    Holding { units: Sim.below(8), weight: Sim.below(3), tolerance: :units(Sim.below(8)) },
    Holding { units: Sim.below(12), weight: 1, tolerance: :units(Sim.below(3)) },
  ]

  check(holdings, amount, :exhaustive)
  check(holdings.reversed(), 0, :exhaustive)
}

test "every small mix of three holdings agrees with the model" {
  holdings = [
    Holding { units: each(0, 1, 5), weight: 2, tolerance: :units(1), is_locked: each(false, true) },
    Holding { units: each(0, 1, 5), weight: each(0, 1), tolerance: :units(0) },
    Holding { units: each(0, 1, 5), weight: 3, tolerance: :units(2) },
  ]

  for amount in -4..=4 { check(holdings, amount, :exhaustive) }
}

test "plans with limits agree with the model" (amount: SmallAmount) {
  holdings = List.filled_by(1 + Sim.below(4), _ => with_drawn_limits(drawn_holding(), 8))
  check(holdings, amount, :exhaustive)
  for other_amount in -6..=6 { check(holdings, other_amount, :unit_by_unit) }
}

test "plans for up to 24 holdings with limits agree with the model" (amount: LargerAmount) {
  step = sim.one_of([1, 30])
  most = sim.one_of([60, 120, 240])
  may_lock = Sim.below(2) == 0
  holdings = List.filled_by(5 + Sim.below(20), _ => {
    with_drawn_limits(drawn_larger_holding(step, may_lock), most, step)
  })

  check(holdings, amount, :unit_by_unit)
}

test "every small mix of limits agrees with the model" {
  plain = Holding { units: 4, weight: 1, tolerance: :units(1) }
  holdings = [
    Holding { ..plain, units: each(0, 12), capacity: 9, is_locked: each(false, true) },
    Holding { ..plain, reserve: each(0, 3, 7), capacity: each(2, 8) },
    Holding { ..plain, weight: each(0, 2), reserve: each(0, 6), capacity: each(3, 7) },
  ]

  for amount in -4..=4 { check(holdings, amount, :exhaustive) }
}

// With `exhaustive`, the model's own answer has to be the best of every arrangement.
type Search = unit_by_unit | exhaustive

// Expects the failure that the request calls for, or else the plans that the model gives.
fn check(holdings: [Holding], amount: Int, search: Search) {
  unlocked = holdings.filter(holding => not holding.is_locked)
  available = unlocked.sum(holding => max(holding.units - holding.reserve, 0))
  is_bounded = unlocked.all(holding => holding.capacity is not none)
  room = unlocked.filter_map(it => it.capacity.map(capacity => max(capacity - it.units, 0))).sum()
  if holdings.find_where(holding => is_at_capacity(holding, holding.reserve - 1)) is some(first) {
    expect steering.plan(holdings, amount) fails :reserve_above_capacity(index) and index == first
  } else if holdings.all(holding => holding.weight == 0) {
    expect steering.plan(holdings, amount) fails :no_weight
  } else if available + amount < 0 {
    expect steering.plan(holdings, amount) fails :not_enough(most) and most == available
  } else if amount > 0 and unlocked.is_empty() {
    expect steering.plan(holdings, amount) fails :all_locked
  } else if is_bounded and amount > room {
    expect steering.plan(holdings, amount) fails :no_room(most) and most == room
  } else {
    full = steering.plan(holdings, amount)
    model = Model(holdings, amount)
    adjusted = model.adjusted(amount)
    compare_full_plan(full, model, adjusted, search)
    compare_smallest_transfers(full, model, adjusted, amount)
  }
}

// `adjusted` is what the model gives each holding before any transfer.
fn compare_full_plan(plan: Plan, model: Model, adjusted: [Int], search: Search) {
  expect plan.adjustments == up_to(adjusted.size).map(i => adjusted[i] - model.holdings[i].units)

  final = carry_out(adjusted, plan.transfers)
  expect final == model.rebalanced(adjusted)
  if search is :exhaustive {
    expect model.arrangements().min_by(units => model.cost(adjusted, units)) == final
  }

  (_, _, moved, _, _, _) = model.cost(adjusted, final)
  expect plan.transfers.sum(transfer => transfer.units) == moved and plan.units_left_out == 0
  expect model.spares_weightless(adjusted, plan.transfers)
  compare_report(plan, model, final)
  expect plan.is_within_bands()
    or model.holdings.any(holding => holding.is_locked)
    or model.targets.sum() != model.total * model.scale
}

// Makes the plan again with several smallest transfers, once the full plan is known to be right.
fn compare_smallest_transfers(full: Plan, model: Model, adjusted: [Int], amount: Int) {
  (breach, _, moved, _, _, _) = model.cost(adjusted, carry_out(adjusted, full.transfers))

  // These fall on both sides of the size of a middling transfer.
  sizes = full.transfers.map(transfer => transfer.units).sorted()
  middle = sizes.get(sizes.size / 2) else 1
  for smallest in [1, middle, middle + 1, Int.max_value()] {
    plan = steering.plan(model.holdings, amount, smallest)
    expect plan.adjustments == full.adjustments
    expect plan.transfers == model.worthwhile(adjusted, full.transfers, smallest)
    expect plan.transfers.sum(transfer => transfer.units) + plan.units_left_out == moved
    expect model.breach_after(adjusted, plan.transfers) == breach
    for small in plan.transfers.filter(transfer => transfer.units < smallest) {
      expect model.breach_after(adjusted, plan.transfers.filter(it => it != small)) > breach
    }

    compare_report(plan, model, carry_out(adjusted, plan.transfers))
  }
}

fn compare_report(plan: Plan, model: Model, final: [Int]) {
  all = up_to(final.size)
  expect plan.is_within_bands() == all.all(i => model.overshoot(i, final[i]) == 0)
  expect plan.is_within_limits() == all.all(i => model.breach(i, final[i]) == 0)
  for i, outcome in plan.outcomes {
    expect outcome.units == final[i]
    expect outcome.drift == model.excess(i, final[i]) / model.scale
    expect outcome.is_within_limits() == (model.breach(i, final[i]) == 0)
    expect outcome.band.low == model.bands[i].0 and outcome.band.high == model.bands[i].1
  }
}
