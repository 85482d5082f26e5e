// A slow model of a plan, which hands out one unit at a time and then moves one at a time.
// agreement.tests compares plans with it. It uses only the package's data types, so that it can't
// share a mistake with the code.
import steering { Holding, Transfer }

// The targets are multiplied by the scale, to make them whole.
pub data Model {
  holdings: List<Holding>,
  total: Int,
  targets: List<Int>,
  scale: Int,
  bands: List<Band> = [],
}

// The least and the most units that are in a band.
pub type Band = (Int, Int)

// Costs are compared from the left. They're the units outside the limits, those outside the bands,
// the units moved, those moved to a holding with no weight beyond its reserve, the square of the
// drift, and last how late in the list the units are.
pub type Cost = (Int, Int, Int, Int, Int, Int)

pub fn Model.new(holdings: [Holding], amount: Int) -> Model {
  total = holdings.sum(holding => holding.units) + amount
  (targets, scale) = find_targets(holdings, total)
  model = Model { holdings, total, targets, scale }
  Model { ..model, bands: up_to(holdings.size).map(i => model.find_band(i)) }
}

// Tries each denominator that the rate could have.
fn find_targets(holdings: [Holding], total: Int) -> (List<Int>, Int) {
  reserves: List<Int> = holdings.map(holding => holding.reserve)
  if reserves.sum() > total { return (reserves, 1) }

  numerators = up_to(total + 1)
  for scale in 1..=holdings.sum(holding => holding.weight) {
    numerator =
      numerators.partition_point(it => targets_at(holdings, it, scale).sum() < total * scale)
    targets = targets_at(holdings, numerator, scale)
    if targets.sum() == total * scale { return (targets, scale) }
  }

  highest: List<Int> = holdings.map(holding => {
    if holding.weight == 0 {
      holding.reserve
    } else {
      holding.capacity else panic("there's a rate")
    }
  })

  (highest, 1)
}

fn targets_at(holdings: [Holding], numerator: Int, scale: Int) -> List<Int> {
  holdings.map(holding => limited(holding, holding.weight * numerator, scale))
}

fn limited(holding: Holding, units: Int, scale: Int = 1) -> Int {
  if holding.capacity is some(capacity) and units > capacity * scale { return capacity * scale }
  max(units, holding.reserve * scale)
}

pub fn is_at_capacity(holding: Holding, units: Int) -> Bool {
  holding.capacity is some(capacity) and units >= capacity
}

// How far these units are over holding i's target, multiplied by the scale.
pub fn Model.excess(self, i: Int, units: Int) -> Int { units * @scale - @targets[i] }

fn Model.is_in_band(self, i: Int, units: Int) -> Bool {
  distance = F64(@excess(i, units).abs())
  allowed = match @holdings[i].tolerance {
    :units(most) => F64(most * @scale)
    :of_total(points) => F64(points * @total * @scale) / 10_000.0
    :of_target(points) => F64(points * @targets[i]) / 10_000.0
  }

  distance <= allowed or distance < F64(@scale)
}

fn Model.find_band(self, i: Int) -> Band {
  holding = @holdings[i]
  allowed = up_to(max(@total, holding.reserve) + 1).filter(units => @is_in_band(i, units))
  low = allowed.first() else panic("a band is empty")
  (limited(holding, low), limited(holding, allowed[allowed.size - 1]))
}

pub fn Model.breach(self, i: Int, units: Int) -> Int {
  (units - limited(@holdings[i], units)).abs()
}

pub fn Model.overshoot(self, i: Int, units: Int) -> Int {
  (low, high) = @bands[i]
  (units - units.clamp(low, high)).abs()
}

fn Model.unlocked(self) -> List<Int> {
  up_to(@holdings.size).filter(i => not @holdings[i].is_locked)
}

pub fn Model.adjusted(self, amount: Int) -> List<Int> {
  var units: List<Int> = @holdings.map(holding => holding.units)
  unlocked = @unlocked()
  for _ in 0..amount {
    neediest = unlocked.filter(i => not is_at_capacity(@holdings[i], units[i])).min_by(i => {
      harm = @overshoot(i, units[i] + 1) - @overshoot(i, units[i])
      has_reserve = units[i] >= @holdings[i].reserve
      is_at_top = harm > 0
      (
        has_reserve,
        is_at_top,
        has_reserve and @holdings[i].weight == 0,
        @excess(i, units[i]),
        harm,
        i,
      )
    })

    units[neediest else panic("there's no room")] += 1
  }

  for _ in 0..-amount {
    fullest = unlocked.filter(i => units[i] > @holdings[i].reserve).max_by(i => {
      relief = @overshoot(i, units[i]) - @overshoot(i, units[i] - 1)
      can_spare = relief >= 0
      (@breach(i, units[i]) > 0, can_spare, @excess(i, units[i]), relief, i)
    })

    units[fullest else panic("there's nothing left")] -= 1
  }

  units
}

// What holding i would be sent beyond its reserve, if it has no weight.
fn Model.refill(self, before: [Int], i: Int, units: Int) -> Int {
  if @holdings[i].weight > 0 { 0 } else { max(units - max(before[i], @holdings[i].reserve), 0) }
}

pub fn Model.cost(self, before: [Int], after: [Int]) -> Cost {
  all = up_to(before.size)
  (
    all.sum(i => @breach(i, after[i])),
    all.sum(i => @overshoot(i, after[i])),
    all.sum(i => max(before[i] - after[i], 0)),
    all.sum(i => @refill(before, i, after[i])),
    all.sum(i => @excess(i, after[i]).pow(2)),
    all.sum(i => i * after[i]),
  )
}

// What it costs for holding i to end with one more than these units.
fn Model.cost_of_one_more(self, before: [Int], i: Int, units: Int) -> Cost {
  (
    @breach(i, units + 1) - @breach(i, units),
    @overshoot(i, units + 1) - @overshoot(i, units),
    if units < before[i] { -1 } else { 0 },
    @refill(before, i, units + 1) - @refill(before, i, units),
    @excess(i, units + 1).pow(2) - @excess(i, units).pow(2),
    i,
  )
}

// Moves the costliest unit to where it would cost the least, until that saves nothing.
pub fn Model.rebalanced(self, before: [Int]) -> List<Int> {
  var units = copy before
  unlocked = @unlocked()
  loop {
    givers = unlocked.filter(i => units[i] > 0)
    from = givers.max_by(i => @cost_of_one_more(before, i, units[i] - 1)) else return units
    to = unlocked.min_by(i => @cost_of_one_more(before, i, units[i])) else return units
    saved = @cost_of_one_more(before, from, units[from] - 1)
    if saved <= @cost_of_one_more(before, to, units[to]) { return units }

    units[from] -= 1
    units[to] += 1
  }
}

pub fn Model.arrangements(self) -> List<List<Int>> {
  var partial: List<List<Int>> = [[]]
  for holding in @holdings {
    partial = partial.flat_map(start => {
      choices = up_to(@total - start.sum() + 1)
      choices
        .filter(units => not holding.is_locked or units == holding.units)
        .map(units => start + [units])
    })
  }

  partial.filter(units => units.sum() == @total)
}

// Where the transfers lead, if they're made in order.
pub fn carry_out(before: [Int], transfers: [Transfer]) -> List<Int> {
  var units = copy before
  for transfer in transfers {
    units[transfer.from] -= transfer.units
    units[transfer.to] += transfer.units
    expect units[transfer.from] >= 0
  }

  units
}

// Whether a holding with no weight only gains beyond its reserve if the others end at the top of
// their bands.
pub fn Model.spares_weightless(self, before: [Int], transfers: [Transfer]) -> Bool {
  after = carry_out(before, transfers)
  up_to(before.size).all(i => @refill(before, i, after[i]) == 0)
    or @unlocked().all(i => @holdings[i].weight == 0 or after[i] >= @bands[i].1)
}

pub fn Model.breach_after(self, before: [Int], transfers: [Transfer]) -> Int {
  after = carry_out(before, transfers)
  up_to(before.size).sum(i => @breach(i, after[i]))
}

// Strikes out the small transfers one at a time, unless that leaves more units outside the limits.
// Those to a holding with no weight are first, and then the smaller. The sort is stable.
pub fn Model.worthwhile(self, before: [Int], full: [Transfer], smallest: Int) -> List<Transfer> {
  breach = @breach_after(before, full)
  var kept = copy full
  small = full.filter(transfer => transfer.units < smallest)
  for transfer in small.sorted_by(it => (@holdings[it.to].weight > 0, it.units)) {
    rest = kept.filter(other => other != transfer)
    if @breach_after(before, rest) == breach { kept = rest }
  }

  kept
}

pub fn up_to(end: Int) -> List<Int> { List.filled_by(end, i => i) }
