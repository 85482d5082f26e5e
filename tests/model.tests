// Compares plans with a slow model, which hands out one unit at a time and then moves one at a
// time. For small plans, that's checked by trying every arrangement of the units. The model uses
// only the package's data types.
import sim
import steering { Holding, Plan, Transfer }

// The targets are multiplied by the scale, to make them whole.
data Model {
  holdings: List<Holding>,
  total: Int,
  targets: List<Int>,
  scale: Int,
  bands: List<Band> = [],
}

// The least and the most units that are in a band.
type Band = (Int, Int)

// Costs are compared from the left. They're the units outside the limits, those outside the bands,
// the units moved, those moved to a holding with no weight beyond its reserve, the square of the
// drift, and last how late in the list the units are.
type Cost = (Int, Int, Int, Int, Int, Int)

fn Model.new(holdings: [Holding], amount: Int) -> Model {
  total = holdings.sum(holding => holding.units) + amount
  (targets, scale) = find_targets(holdings, total)
  model = Model { holdings, total, targets, scale }
  Model { ..model, bands: up_to(holdings.size).map(i => model.find_band(i)) }
}

// Tries each denominator that the rate could have.
fn find_targets(holdings: [Holding], total: Int) -> (List<Int>, Int) {
  reserves: List<Int> = holdings.map(holding => holding.reserve)
  if reserves.sum() > total { return (reserves, 1) }

  numerators = up_to(total + 1)
  for scale in 1..=holdings.sum(holding => holding.weight) {
    numerator =
      numerators.partition_point(it => targets_at(holdings, it, scale).sum() < total * scale)
    targets = targets_at(holdings, numerator, scale)
    if targets.sum() == total * scale { return (targets, scale) }
  }

  highest: List<Int> = holdings.map(holding => {
    if holding.weight == 0 {
      holding.reserve
    } else {
      holding.capacity else panic("there's a rate")
    }
  })

  (highest, 1)
}

fn targets_at(holdings: [Holding], numerator: Int, scale: Int) -> List<Int> {
  holdings.map(holding => limited(holding, holding.weight * numerator, scale))
}

fn limited(holding: Holding, units: Int, scale: Int = 1) -> Int {
  if holding.capacity is some(capacity) and units > capacity * scale { return capacity * scale }
  max(units, holding.reserve * scale)
}

fn is_full(holding: Holding, units: Int) -> Bool {
  holding.capacity is some(capacity) and units >= capacity
}

// How far these units are over holding i's target, multiplied by the scale.
fn Model.excess(self, i: Int, units: Int) -> Int { units * @scale - @targets[i] }

fn Model.is_in_band(self, i: Int, units: Int) -> Bool {
  distance = F64(@excess(i, units).abs())
  allowed = match @holdings[i].tolerance {
    :units(most) => F64(most * @scale)
    :of_total(points) => F64(points * @total * @scale) / 10_000.0
    :of_target(points) => F64(points * @targets[i]) / 10_000.0
  }

  distance <= allowed or distance < F64(@scale)
}

fn Model.find_band(self, i: Int) -> Band {
  holding = @holdings[i]
  allowed = up_to(max(@total, holding.reserve) + 1).filter(units => @is_in_band(i, units))
  low = allowed.first() else panic("a band is empty")
  (limited(holding, low), limited(holding, allowed[allowed.size - 1]))
}

fn Model.breach(self, i: Int, units: Int) -> Int { (units - limited(@holdings[i], units)).abs() }

fn Model.overshoot(self, i: Int, units: Int) -> Int {
  (low, high) = @bands[i]
  (units - units.clamp(low, high)).abs()
}

fn Model.unlocked(self) -> List<Int> {
  up_to(@holdings.size).filter(i => not @holdings[i].is_locked)
}

fn Model.adjusted(self, amount: Int) -> List<Int> {
  var units: List<Int> = @holdings.map(holding => holding.units)
  unlocked = @unlocked()
  for _ in 0..amount {
    neediest = unlocked.filter(i => not is_full(@holdings[i], units[i])).min_by(i => {
      harm = @overshoot(i, units[i] + 1) - @overshoot(i, units[i])
      has_reserve = units[i] >= @holdings[i].reserve
      is_band_full = harm > 0
      (
        has_reserve,
        is_band_full,
        has_reserve and @holdings[i].weight == 0,
        @excess(i, units[i]),
        harm,
        i,
      )
    })

    units[neediest else panic("there's no room")] += 1
  }

  for _ in 0..-amount {
    fullest = unlocked.filter(i => units[i] > @holdings[i].reserve).max_by(i => {
      relief = @overshoot(i, units[i]) - @overshoot(i, units[i] - 1)
      can_spare = relief >= 0
      (@breach(i, units[i]) > 0, can_spare, @excess(i, units[i]), relief, i)
    })

    units[fullest else panic("there's nothing left")] -= 1
  }

  units
}

// What holding i would be sent beyond its reserve, if it has no weight.
fn Model.refill(self, before: [Int], i: Int, units: Int) -> Int {
  if @holdings[i].weight > 0 { 0 } else { max(units - max(before[i], @holdings[i].reserve), 0) }
}

fn Model.cost(self, before: [Int], after: [Int]) -> Cost {
  all = up_to(before.size)
  (
    all.sum(i => @breach(i, after[i])),
    all.sum(i => @overshoot(i, after[i])),
    all.sum(i => max(before[i] - after[i], 0)),
    all.sum(i => @refill(before, i, after[i])),
    all.sum(i => @excess(i, after[i]).pow(2)),
    all.sum(i => i * after[i]),
  )
}

// What it costs for holding i to end with one more than these units.
fn Model.cost_of_one_more(self, before: [Int], i: Int, units: Int) -> Cost {
  (
    @breach(i, units + 1) - @breach(i, units),
    @overshoot(i, units + 1) - @overshoot(i, units),
    if units < before[i] { -1 } else { 0 },
    @refill(before, i, units + 1) - @refill(before, i, units),
    @excess(i, units + 1).pow(2) - @excess(i, units).pow(2),
    i,
  )
}

// Moves the costliest unit to where it would cost the least, until that saves nothing.
fn Model.rebalanced(self, before: [Int]) -> List<Int> {
  var units = copy before
  unlocked = @unlocked()
  loop {
    givers = unlocked.filter(i => units[i] > 0)
    from = givers.max_by(i => @cost_of_one_more(before, i, units[i] - 1)) else return units
    to = unlocked.min_by(i => @cost_of_one_more(before, i, units[i])) else return units
    saved = @cost_of_one_more(before, from, units[from] - 1)
    if saved <= @cost_of_one_more(before, to, units[to]) { return units }

    units[from] -= 1
    units[to] += 1
  }
}

fn Model.arrangements(self) -> List<List<Int>> {
  var partial: List<List<Int>> = [[]]
  for holding in @holdings {
    partial = partial.flat_map(start => {
      choices = up_to(@total - start.sum() + 1)
      choices
        .filter(units => not holding.is_locked or units == holding.units)
        .map(units => start + [units])
    })
  }

  partial.filter(units => units.sum() == @total)
}

// Where the transfers lead, if they're made in order.
fn carry_out(before: [Int], transfers: [Transfer]) -> List<Int> {
  var units = copy before
  for transfer in transfers {
    units[transfer.from] -= transfer.units
    units[transfer.to] += transfer.units
    expect units[transfer.from] >= 0
  }

  units
}

// Whether a holding with no weight only gains beyond its reserve if the others' bands end full.
fn Model.spares_weightless(self, before: [Int], transfers: [Transfer]) -> Bool {
  after = carry_out(before, transfers)
  up_to(before.size).all(i => @refill(before, i, after[i]) == 0)
    or @unlocked().all(i => @holdings[i].weight == 0 or after[i] >= @bands[i].1)
}

fn Model.breach_after(self, before: [Int], transfers: [Transfer]) -> Int {
  after = carry_out(before, transfers)
  up_to(before.size).sum(i => @breach(i, after[i]))
}

// Strikes out the small transfers one at a time, unless that leaves more units outside the limits.
// Those to a holding with no weight are first, and then the smaller. The sort is stable.
fn Model.worthwhile(self, before: [Int], full: [Transfer], smallest: Int) -> List<Transfer> {
  breach = @breach_after(before, full)
  var kept = copy full
  small = full.filter(transfer => transfer.units < smallest)
  for transfer in small.sorted_by(it => (@holdings[it.to].weight > 0, it.units)) {
    rest = kept.filter(other => other != transfer)
    if @breach_after(before, rest) == breach { kept = rest }
  }

  kept
}

fn up_to(end: Int) -> List<Int> { List.filled_by(end, i => i) }

type Search = unit_by_unit | exhaustive

fn check(holdings: [Holding], amount: Int, search: Search) {
  unlocked = holdings.filter(holding => not holding.is_locked)
  available = unlocked.sum(holding => max(holding.units - holding.reserve, 0))
  is_bounded = unlocked.all(holding => holding.capacity is not none)
  room = unlocked.filter_map(it => it.capacity.map(capacity => max(capacity - it.units, 0))).sum()
  if holdings.find_where(holding => is_full(holding, holding.reserve - 1)) is some(first) {
    expect steering.plan(holdings, amount) fails :reserve_above_capacity(index) and index == first
  } else if holdings.all(holding => holding.weight == 0) {
    expect steering.plan(holdings, amount) fails :no_weight
  } else if available + amount < 0 {
    expect steering.plan(holdings, amount) fails :not_enough(most) and most == available
  } else if amount > 0 and unlocked.is_empty() {
    expect steering.plan(holdings, amount) fails :all_locked
  } else if is_bounded and amount > room {
    expect steering.plan(holdings, amount) fails :no_room(most) and most == room
  } else {
    compare(steering.plan(holdings, amount), Model(holdings, amount), amount, search)
  }
}

fn compare(plan: Plan, model: Model, amount: Int, search: Search) {
  adjusted = model.adjusted(amount)
  expect plan.adjustments == up_to(adjusted.size).map(i => adjusted[i] - model.holdings[i].units)

  final = carry_out(adjusted, plan.transfers)
  expect final == model.rebalanced(adjusted)
  if search is :exhaustive {
    expect model.arrangements().min_by(units => model.cost(adjusted, units)) == final
  }

  (breach, _, moved, _, _, _) = model.cost(adjusted, final)
  expect plan.transfers.sum(transfer => transfer.units) == moved and plan.units_left_out == 0
  expect model.spares_weightless(adjusted, plan.transfers)
  compare_report(plan, model, final)
  expect plan.is_within_bands()
    or model.holdings.any(holding => holding.is_locked)
    or model.targets.sum() != model.total * model.scale

  // These fall on both sides of the size of a middling transfer.
  sizes = plan.transfers.map(transfer => transfer.units).sorted()
  middle = sizes.get(sizes.size / 2) else 1
  for smallest in [1, middle, middle + 1, Int.max_value()] {
    thinned = steering.plan(model.holdings, amount, smallest)
    expect thinned.adjustments == plan.adjustments
    expect thinned.transfers == model.worthwhile(adjusted, plan.transfers, smallest)
    expect thinned.transfers.sum(transfer => transfer.units) + thinned.units_left_out == moved
    expect model.breach_after(adjusted, thinned.transfers) == breach
    for small in thinned.transfers.filter(transfer => transfer.units < smallest) {
      expect model.breach_after(adjusted, thinned.transfers.filter(it => it != small)) > breach
    }

    compare_report(thinned, model, carry_out(adjusted, thinned.transfers))
  }
}

fn compare_report(plan: Plan, model: Model, final: [Int]) {
  all = up_to(final.size)
  expect plan.is_within_bands() == all.all(i => model.overshoot(i, final[i]) == 0)
  expect plan.is_within_limits() == all.all(i => model.breach(i, final[i]) == 0)
  for i, outcome in plan.outcomes {
    expect outcome.units == final[i]
    expect outcome.drift == model.excess(i, final[i]) / model.scale
    expect outcome.is_within_limits() == (model.breach(i, final[i]) == 0)
    expect outcome.band.low == model.bands[i].0 and outcome.band.high == model.bands[i].1
  }
}

// The numbers are small, since the model tries every arrangement.
fn drawn_holding() -> Holding {
  Holding {
    units: Sim.below(8),
    weight: Sim.below(6),
    tolerance: match Sim.below(3) {
      0 => :units(Sim.below(4))
      1 => :of_total(Sim.below(13) * 250)
      else => :of_target(Sim.below(21) * 500)
    },
    is_locked: Sim.below(5) == 0,
  }
}

type SmallAmount = Int where -12 <= it <= 12

test "plans agree with the model" (amount: SmallAmount) {
  check(List.filled_by(1 + Sim.below(4), _ => drawn_holding()), amount, :exhaustive)
}

// Few weights and round numbers make for ties, and bands of mixed widths for a choice of givers.
fn drawn_larger_holding(step: Int, may_lock: Bool) -> Holding {
  Holding {
    units: Sim.below(120 / step) * step,
    weight: Sim.below(4),
    tolerance: match Sim.below(3) {
      0 => :units(Sim.below(60))
      1 => :of_total(Sim.below(1000))
      else => :of_target(Sim.below(10_001))
    },
    is_locked: may_lock and Sim.below(3) == 0,
  }
}

type LargerAmount = Int where -300 <= it <= 300

test "plans for up to 24 holdings agree with the model" (amount: LargerAmount) {
  step = sim.one_of([1, 30])
  may_lock = Sim.below(2) == 0
  holdings = List.filled_by(5 + Sim.below(20), _ => drawn_larger_holding(step, may_lock))
  check(holdings, amount, :unit_by_unit)
}

// A lock that's under its target leaves the others more than theirs, which is when a holding with
// no weight is in line for some.
test "plans that retire a holding beside a lock agree with the model" (amount: SmallAmount) {
  holdings = [
    Holding { ..drawn_holding(), units: Sim.below(3), weight: 1 + Sim.below(3), is_locked: true },
    Holding { units: Sim.below(3), weight: 0, tolerance: :units(Sim.below(6)) },
    Holding { units: Sim.below(8), weight: Sim.below(3), tolerance: :units(Sim.below(8)) },
    Holding { units: Sim.below(12), weight: 1, tolerance: :units(Sim.below(3)) },
  ]

  check(holdings, amount, :exhaustive)
  check(holdings.reversed(), 0, :exhaustive)
}

test "every small mix of three holdings agrees with the model" {
  holdings = [
    Holding { units: each(0, 1, 5), weight: 2, tolerance: :units(1), is_locked: each(false, true) },
    Holding { units: each(0, 1, 5), weight: each(0, 1), tolerance: :units(0) },
    Holding { units: each(0, 1, 5), weight: 3, tolerance: :units(2) },
  ]

  for amount in -4..=4 { check(holdings, amount, :exhaustive) }
}

// Gives it a reserve, a capacity, both or neither. Each is up to `most` above the one before.
fn with_drawn_limits(holding: Holding, most: Int, step: Int = 1) -> Holding {
  reserve = Sim.below(2) * Sim.below(most / step + 1) * step
  if Sim.below(3) == 0 { return Holding { ..holding, reserve } }
  Holding { ..holding, reserve, capacity: reserve + Sim.below(most / step + 1) * step }
}

test "plans with limits agree with the model" (amount: SmallAmount) {
  holdings = List.filled_by(1 + Sim.below(4), _ => with_drawn_limits(drawn_holding(), 8))
  check(holdings, amount, :exhaustive)
  for other_amount in -6..=6 { check(holdings, other_amount, :unit_by_unit) }
}

test "plans for up to 24 holdings with limits agree with the model" (amount: LargerAmount) {
  step = sim.one_of([1, 30])
  most = sim.one_of([60, 120, 240])
  may_lock = Sim.below(2) == 0
  holdings = List.filled_by(5 + Sim.below(20), _ => {
    with_drawn_limits(drawn_larger_holding(step, may_lock), most, step)
  })

  check(holdings, amount, :unit_by_unit)
}

test "every small mix of limits agrees with the model" {
  plain = Holding { units: 4, weight: 1, tolerance: :units(1) }
  holdings = [
    Holding { ..plain, units: each(0, 12), capacity: 9, is_locked: each(false, true) },
    Holding { ..plain, reserve: each(0, 3, 7), capacity: each(2, 8) },
    Holding { ..plain, weight: each(0, 2), reserve: each(0, 6), capacity: each(3, 7) },
  ]

  for amount in -4..=4 { check(holdings, amount, :exhaustive) }
}

fn units_moved(holdings: [Holding], amount: Int) -> Int? {
  plan = steering.plan(holdings, amount) catch _ { return none }
  plan.transfers.sum(transfer => transfer.units)
}

type FewHoldings = Int where 2 <= it <= 6

test "as many units are moved if the list is reversed" (count: FewHoldings) {
  holdings = List.filled_by(count, _ => drawn_holding())
  bounded = holdings.map(holding => with_drawn_limits(holding, 8))
  for amount in -12..=12 {
    expect units_moved(holdings, amount) == units_moved(holdings.reversed(), amount)
    expect units_moved(bounded, amount) == units_moved(bounded.reversed(), amount)
  }
}

fn sent_to_weightless(holdings: [Holding], plan: Plan) -> Int {
  plan.transfers.filter(it => holdings[it.to].weight == 0).sum(it => it.units)
}

// Tries each smallest transfer that could make a difference, against each lower one.
fn expect_no_added_trips(holdings: [Holding], amount: Int) {
  full = steering.plan(holdings, amount) catch _ { return }
  sizes = full.transfers.map(transfer => transfer.units).sorted()
  plans = [full] + sizes.map(units => steering.plan(holdings, amount, units + 1))
  for at, raised in plans {
    for lower in plans[..at] {
      if sent_to_weightless(holdings, raised) >= sent_to_weightless(holdings, lower) {
        expect raised.transfers.size <= lower.transfers.size
        expect raised.transfers.all(transfer => lower.transfers.has(transfer))
      }
    }
  }
}

test "raising the smallest transfer adds no trip, unless a holding with no weight gets less" (
  amount: SmallAmount,
) {
  may_lock = Sim.below(2) == 0
  holdings = List.filled_by(3 + Sim.below(20), _ => {
    with_drawn_limits(drawn_larger_holding(1, may_lock), 60)
  })

  expect_no_added_trips(holdings, amount)
}

fn expect_settled(holdings: [Holding], plan: Plan) {
  after = up_to(holdings.size).map(i => Holding { ..holdings[i], units: plan.outcomes[i].units })
  again = steering.plan(after, 0)
  expect again.transfers.is_empty() and again.outcomes == plan.outcomes
}

test "after a plan is carried out, there's nothing more to transfer" (
  drawn: List<Holding>,
  amount: Int,
) {
  holdings = drawn.map(holding => Holding { ..holding, reserve: 0, capacity: none })
  plan = steering.plan(holdings, amount) catch _ { return }
  expect_settled(holdings, plan)
  expect plan.is_within_bands() or holdings.any(holding => holding.is_locked)
}

test "after a plan with limits of any size is carried out, there's nothing more to transfer" (
  drawn: List<Holding>,
  amount: Int,
) {
  holdings =
    drawn.map(it => Holding { ..it, reserve: min(it.reserve, it.capacity else it.reserve) })
  plan = steering.plan(holdings, amount) catch _ { return }
  expect_settled(holdings, plan)
}
