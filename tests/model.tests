// Compares plans with a slow model, which hands out one unit at a time and then moves one at a
// time. For small plans, that's checked by trying every arrangement of the units. The model uses
// only the package's data types.
import sim
import steering { Holding, Plan }

data Model { holdings: List<Holding>, total: Int, total_weight: Int, bands: List<Band> = [] }

// The least and the most units that are in a band.
type Band = (Int, Int)

// Costs are compared from the left. They're the units outside the bands, the units moved, those
// moved to a holding with no weight, the square of the drift, and last how late in the list the
// units are.
type Cost = (Int, Int, Int, Int, Int)

fn Model.new(holdings: [Holding], amount: Int) -> Model {
  model = Model {
    holdings,
    total: holdings.sum(holding => holding.units) + amount,
    total_weight: holdings.sum(holding => holding.weight),
  }

  Model { ..model, bands: up_to(holdings.size).map(i => model.find_band(i)) }
}

// How far these units are over holding i's target, multiplied by the total weight.
fn Model.excess(self, i: Int, units: Int) -> Int {
  units * @total_weight - @total * @holdings[i].weight
}

fn Model.is_in_band(self, i: Int, units: Int) -> Bool {
  distance = F64(@excess(i, units).abs())
  allowed = match @holdings[i].tolerance {
    :units(most) => F64(most * @total_weight)
    :of_total(points) => F64(points * @total * @total_weight) / 10_000.0
    :of_target(points) => F64(points * @total * @holdings[i].weight) / 10_000.0
  }

  units <= @total and (distance <= allowed or distance < F64(@total_weight))
}

fn Model.find_band(self, i: Int) -> Band {
  allowed = up_to(@total + 1).filter(units => @is_in_band(i, units))
  (allowed.first() else panic("a band is empty"), allowed[allowed.size - 1])
}

fn Model.overshoot(self, i: Int, units: Int) -> Int {
  (low, high) = @bands[i]
  (units - units.clamp(low, high)).abs()
}

fn Model.unlocked(self) -> List<Int> {
  up_to(@holdings.size).filter(i => not @holdings[i].is_locked)
}

fn Model.adjusted(self, amount: Int) -> List<Int> {
  var units: List<Int> = @holdings.map(holding => holding.units)
  unlocked = @unlocked()
  for _ in 0..amount {
    neediest = unlocked.min_by(i => {
      harm = @overshoot(i, units[i] + 1) - @overshoot(i, units[i])
      is_full = harm > 0
      (is_full, @holdings[i].weight == 0, @excess(i, units[i]), harm, i)
    })

    units[neediest else panic("every holding is locked")] += 1
  }

  for _ in 0..-amount {
    fullest = unlocked.filter(i => units[i] > 0).max_by(i => {
      relief = @overshoot(i, units[i]) - @overshoot(i, units[i] - 1)
      can_spare = relief >= 0
      (can_spare, @excess(i, units[i]), relief, i)
    })

    units[fullest else panic("there's nothing left")] -= 1
  }

  units
}

fn Model.cost(self, before: [Int], after: [Int]) -> Cost {
  all = up_to(before.size)
  (
    all.sum(i => @overshoot(i, after[i])),
    all.sum(i => max(before[i] - after[i], 0)),
    all.sum(i => if @holdings[i].weight == 0 { max(after[i] - before[i], 0) } else { 0 }),
    all.sum(i => @excess(i, after[i]).pow(2)),
    all.sum(i => i * after[i]),
  )
}

// What it costs for holding i to end with one more than these units.
fn Model.cost_of_one_more(self, before: [Int], i: Int, units: Int) -> Cost {
  (
    @overshoot(i, units + 1) - @overshoot(i, units),
    if units < before[i] { -1 } else { 0 },
    if units >= before[i] and @holdings[i].weight == 0 { 1 } else { 0 },
    @excess(i, units + 1).pow(2) - @excess(i, units).pow(2),
    i,
  )
}

// Moves the costliest unit to where it would cost the least, until that saves nothing.
fn Model.rebalanced(self, before: [Int]) -> List<Int> {
  var units = copy before
  unlocked = @unlocked()
  loop {
    givers = unlocked.filter(i => units[i] > 0)
    from = givers.max_by(i => @cost_of_one_more(before, i, units[i] - 1)) else return units
    to = unlocked.min_by(i => @cost_of_one_more(before, i, units[i])) else return units
    saved = @cost_of_one_more(before, from, units[from] - 1)
    if saved <= @cost_of_one_more(before, to, units[to]) { return units }

    units[from] -= 1
    units[to] += 1
  }
}

fn Model.arrangements(self) -> List<List<Int>> {
  var partial: List<List<Int>> = [[]]
  for holding in @holdings {
    partial = partial.flat_map(start => {
      choices = up_to(@total - start.sum() + 1)
      choices
        .filter(units => not holding.is_locked or units == holding.units)
        .map(units => start + [units])
    })
  }

  partial.filter(units => units.sum() == @total)
}

fn up_to(end: Int) -> List<Int> { List.filled_by(end, i => i) }

type Search = unit_by_unit | exhaustive

fn check(holdings: [Holding], amount: Int, search: Search) {
  unlocked = holdings.filter(holding => not holding.is_locked)
  available = unlocked.sum(holding => holding.units)
  if holdings.all(holding => holding.weight == 0) {
    expect steering.plan(holdings, amount) fails :no_weight
  } else if available + amount < 0 {
    expect steering.plan(holdings, amount) fails :not_enough(most) and most == available
  } else if amount > 0 and unlocked.is_empty() {
    expect steering.plan(holdings, amount) fails :all_locked
  } else {
    compare(steering.plan(holdings, amount), Model(holdings, amount), amount, search)
  }
}

fn compare(plan: Plan, model: Model, amount: Int, search: Search) {
  adjusted = model.adjusted(amount)
  expect plan.adjustments == up_to(adjusted.size).map(i => adjusted[i] - model.holdings[i].units)

  var final = copy adjusted
  for transfer in plan.transfers {
    final[transfer.from] -= transfer.units
    final[transfer.to] += transfer.units
    expect final[transfer.from] >= 0
  }

  expect final == model.rebalanced(adjusted)
  if search is :exhaustive {
    expect model.arrangements().min_by(units => model.cost(adjusted, units)) == final
  }

  (overshoot, moved, _, _, _) = model.cost(adjusted, final)
  expect plan.transfers.sum(transfer => transfer.units) == moved
  expect plan.is_within_bands() == (overshoot == 0)
  expect plan.is_within_bands() or model.holdings.any(holding => holding.is_locked)

  for i, outcome in plan.outcomes {
    expect outcome.units == final[i]
    expect outcome.drift == model.excess(i, final[i]) / model.total_weight
    expect outcome.band.low == model.bands[i].0 and outcome.band.high == model.bands[i].1
  }
}

// The numbers are small, since the model tries every arrangement.
fn drawn_holding() -> Holding {
  Holding {
    units: Sim.below(8),
    weight: Sim.below(6),
    tolerance: match Sim.below(3) {
      0 => :units(Sim.below(4))
      1 => :of_total(Sim.below(13) * 250)
      else => :of_target(Sim.below(21) * 500)
    },
    is_locked: Sim.below(5) == 0,
  }
}

type SmallAmount = Int where -12 <= it <= 12

test "plans agree with the model" (amount: SmallAmount) {
  check(List.filled_by(1 + Sim.below(4), _ => drawn_holding()), amount, :exhaustive)
}

// Few weights and round numbers make for ties, and bands of mixed widths for a choice of givers.
fn drawn_larger_holding(step: Int, may_lock: Bool) -> Holding {
  Holding {
    units: Sim.below(120 / step) * step,
    weight: Sim.below(4),
    tolerance: match Sim.below(3) {
      0 => :units(Sim.below(60))
      1 => :of_total(Sim.below(1000))
      else => :of_target(Sim.below(10_001))
    },
    is_locked: may_lock and Sim.below(3) == 0,
  }
}

type LargerAmount = Int where -300 <= it <= 300

test "plans for up to 24 holdings agree with the model" (amount: LargerAmount) {
  step = sim.one_of([1, 30])
  may_lock = Sim.below(2) == 0
  holdings = List.filled_by(5 + Sim.below(20), _ => drawn_larger_holding(step, may_lock))
  check(holdings, amount, :unit_by_unit)
}

// A lock that's under its target leaves the others more than theirs, which is when a holding with
// no weight is in line for some.
test "plans that retire a holding beside a lock agree with the model" (amount: SmallAmount) {
  holdings = [
    Holding { ..drawn_holding(), units: Sim.below(3), weight: 1 + Sim.below(3), is_locked: true },
    Holding { units: Sim.below(3), weight: 0, tolerance: :units(Sim.below(6)) },
    Holding { units: Sim.below(8), weight: Sim.below(3), tolerance: :units(Sim.below(8)) },
    Holding { units: Sim.below(12), weight: 1, tolerance: :units(Sim.below(3)) },
  ]

  check(holdings, amount, :exhaustive)
  check(holdings.reversed(), 0, :exhaustive)
}

test "every small mix of three holdings agrees with the model" {
  holdings = [
    Holding { units: each(0, 1, 5), weight: 2, tolerance: :units(1), is_locked: each(false, true) },
    Holding { units: each(0, 1, 5), weight: each(0, 1), tolerance: :units(0) },
    Holding { units: each(0, 1, 5), weight: 3, tolerance: :units(2) },
  ]

  for amount in -4..=4 { check(holdings, amount, :exhaustive) }
}

fn units_moved(holdings: [Holding], amount: Int) -> Int? {
  plan = steering.plan(holdings, amount) catch _ { return none }
  plan.transfers.sum(transfer => transfer.units)
}

type FewHoldings = Int where 2 <= it <= 6

test "as many units are moved if the list is reversed" (count: FewHoldings) {
  holdings = List.filled_by(count, _ => drawn_holding())
  for amount in -12..=12 {
    expect units_moved(holdings, amount) == units_moved(holdings.reversed(), amount)
  }
}

test "after a plan is carried out, there's nothing more to transfer" (
  holdings: List<Holding>,
  amount: Int,
) {
  plan = steering.plan(holdings, amount) catch _ { return }
  after = up_to(holdings.size).map(i => Holding { ..holdings[i], units: plan.outcomes[i].units })
  again = steering.plan(after, 0)
  expect again.transfers.is_empty() and again.outcomes == plan.outcomes
  expect plan.is_within_bands() or holdings.any(holding => holding.is_locked)
}
