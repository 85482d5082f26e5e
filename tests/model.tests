// Compares plans with a slow model, which hands out one unit at a time and then tries every
// arrangement of the units. It uses only the package's data types.
import sim
import steering { Holding, Plan }

data Model { holdings: List<Holding>, total: Int, total_weight: Int }

// How far these units are over holding i's target, multiplied by the total weight.
fn Model.excess(self, i: Int, units: Int) -> Int {
  units * @total_weight - @total * @holdings[i].weight
}

fn Model.is_in_band(self, i: Int, units: Int) -> Bool {
  distance = F64(@excess(i, units).abs())
  allowed = match @holdings[i].tolerance {
    :units(most) => F64(most * @total_weight)
    :of_total(points) => F64(points * @total * @total_weight) / 10_000.0
    :of_target(points) => F64(points * @total * @holdings[i].weight) / 10_000.0
  }

  units <= @total and (distance <= allowed or distance < F64(@total_weight))
}

fn Model.band(self, i: Int) -> List<Int> {
  up_to(@total + 1).filter(units => @is_in_band(i, units))
}

fn Model.overshoot(self, i: Int, units: Int) -> Int {
  @band(i).map(allowed => (allowed - units).abs()).min() else panic("a band is empty")
}

fn Model.adjusted(self, amount: Int) -> List<Int> {
  var units: List<Int> = @holdings.map(holding => holding.units)
  unlocked = up_to(units.size).filter(i => not @holdings[i].is_locked)
  for _ in 0..amount {
    neediest = unlocked.min_by(i => {
      is_full = @overshoot(i, units[i] + 1) > @overshoot(i, units[i])
      (is_full, is_full and @holdings[i].weight == 0, @excess(i, units[i]), i)
    })

    units[neediest else panic("every holding is locked")] += 1
  }

  for _ in 0..-amount {
    fullest = unlocked.filter(i => units[i] > 0).max_by(i => {
      can_spare = @overshoot(i, units[i] - 1) <= @overshoot(i, units[i])
      (can_spare, @excess(i, units[i]), i)
    })

    units[fullest else panic("there's nothing left")] -= 1
  }

  units
}

// The best arrangement is the least outside the bands, then moves the least, then drifts the least.
fn Model.cost(self, before: [Int], after: [Int]) -> (Int, Int, Int) {
  all = up_to(before.size)
  (
    all.sum(i => @overshoot(i, after[i])),
    all.sum(i => max(before[i] - after[i], 0)),
    all.sum(i => @excess(i, after[i]).pow(2)),
  )
}

fn Model.arrangements(self) -> List<List<Int>> {
  var partial: List<List<Int>> = [[]]
  for holding in @holdings {
    partial = partial.flat_map(start => {
      choices = up_to(@total - start.sum() + 1)
      choices
        .filter(units => not holding.is_locked or units == holding.units)
        .map(units => start + [units])
    })
  }

  partial.filter(units => units.sum() == @total)
}

fn up_to(end: Int) -> List<Int> { List.filled_by(end, i => i) }

fn check(holdings: [Holding], amount: Int) {
  model = Model {
    holdings,
    total: holdings.sum(holding => holding.units) + amount,
    total_weight: holdings.sum(holding => holding.weight),
  }

  unlocked = holdings.filter(holding => not holding.is_locked)
  available = unlocked.sum(holding => holding.units)
  if model.total_weight == 0 {
    expect steering.plan(holdings, amount) fails :no_weight
  } else if available + amount < 0 {
    expect steering.plan(holdings, amount) fails :not_enough(most) and most == available
  } else if amount > 0 and unlocked.is_empty() {
    expect steering.plan(holdings, amount) fails :all_locked
  } else {
    compare(steering.plan(holdings, amount), model, amount)
  }
}

fn compare(plan: Plan, model: Model, amount: Int) {
  adjusted = model.adjusted(amount)
  expect plan.adjustments == up_to(adjusted.size).map(i => adjusted[i] - model.holdings[i].units)

  var final = copy adjusted
  for transfer in plan.transfers {
    final[transfer.from] -= transfer.units
    final[transfer.to] += transfer.units
    expect final[transfer.from] >= 0
  }

  arrangements = model.arrangements()
  best = arrangements.map(units => model.cost(adjusted, units)).min() else panic("no arrangement")
  expect arrangements.has(final) and model.cost(adjusted, final) == best
  expect plan.transfers.sum(transfer => transfer.units) == best.1
  expect plan.is_within_bands() == (best.0 == 0)
  expect plan.is_within_bands() or model.holdings.any(holding => holding.is_locked)

  for i, outcome in plan.outcomes {
    expect outcome.units == final[i]
    expect outcome.drift == model.excess(i, final[i]) / model.total_weight
    expect outcome.band.low == model.band(i).first() and outcome.band.high == model.band(i).last()
  }
}

// The numbers are small, since the model tries every arrangement.
fn drawn_holding() -> Holding {
  Holding {
    units: Sim.below(8),
    weight: Sim.below(6),
    tolerance: match Sim.below(3) {
      0 => :units(Sim.below(4))
      1 => :of_total(Sim.below(13) * 250)
      else => :of_target(Sim.below(21) * 500)
    },
    is_locked: Sim.below(5) == 0,
  }
}

type SmallAmount = Int where -12 <= it <= 12

test "plans agree with the model" (amount: SmallAmount) {
  check(List.filled_by(1 + Sim.below(4), _ => drawn_holding()), amount)
}

test "every small mix of three holdings agrees with the model" {
  holdings = [
    Holding { units: each(0, 1, 5), weight: 2, tolerance: :units(1), is_locked: each(false, true) },
    Holding { units: each(0, 1, 5), weight: each(0, 1), tolerance: :units(0) },
    Holding { units: each(0, 1, 5), weight: 3, tolerance: :units(2) },
  ]

  for amount in -4..=4 { check(holdings, amount) }
}

test "after a plan is carried out, there's nothing more to transfer" (
  holdings: List<Holding>,
  amount: Int,
) {
  plan = steering.plan(holdings, amount) catch _ { return }
  after = up_to(holdings.size).map(i => Holding { ..holdings[i], units: plan.outcomes[i].units })
  again = steering.plan(after, 0)
  expect again.transfers.is_empty() and again.outcomes == plan.outcomes
  expect plan.is_within_bands() or holdings.any(holding => holding.is_locked)
}
