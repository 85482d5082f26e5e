// Plans for holdings that have a reserve or a capacity.
import steering { Holding, Transfer, Units }
import ./helpers { bands, drifts, holding }

test "the first reserve that's above its capacity is refused" {
  crossed = holding(85, tolerance: 50, reserve: 95, capacity: 94)
  locked = holding(85, tolerance: 50, is_locked: true, reserve: 95, capacity: 94)
  holdings = [holding(60, tolerance: 50), crossed, holding(140, tolerance: 50)]
  expect steering.plan(holdings, 15) fails :reserve_above_capacity(1)
  expect steering.plan([holding(60), locked, crossed], 0) fails :reserve_above_capacity(1)
  expect steering.plan([holding(0, reserve: 5, capacity: 5)], 5).adjustments == [5]
}

test "a reserve above its capacity comes before every other failure" {
  most = Int.max_value()
  crossed = holding(
    each(0, most),
    weight: each(0, 1, most),
    is_locked: each(false, true),
    reserve: 1,
    capacity: 0,
  )
  expect steering.plan([crossed; 2], each(-1, 1)) fails :reserve_above_capacity(0)
}

test "only what the unlocked holdings have above their reserves can be withdrawn" {
  holdings = [holding(30, reserve: 10), holding(5, reserve: 50), holding(40, is_locked: true)]
  expect steering.plan(holdings, -21) fails :not_enough(20)
  expect steering.plan(holdings, -20).adjustments == [-20, 0, 0]
}

test "only what the unlocked holdings have free below their capacities can be added" {
  holdings = [holding(130, capacity: 100), holding(80, capacity: 100), holding(0, is_locked: true)]
  expect steering.plan(holdings, 21) fails :no_room(20)
  expect steering.plan(holdings, 20).adjustments == [0, 20, 0]
  expect steering.plan([holding(0, capacity: 0)], 1) fails :no_room(0)
}

test "having no room comes after every other failure" {
  expect steering.plan([holding(5, weight: 0, capacity: 5)], 1) fails :no_weight
  expect steering.plan([holding(5, is_locked: true, capacity: 5)], 1) fails :all_locked
  expect steering.plan([holding(5, capacity: 5)], Int.max_value()) fails :too_large
}

test "the plan says which holdings end within their limits" {
  holdings = [4, 5, 9, 10].map(units => holding(units, is_locked: true, reserve: 5, capacity: 9))
  plan = steering.plan(holdings, 0)
  expect plan.outcomes.map(outcome => outcome.is_within_limits()) == [false, true, true, false]
  expect not plan.is_within_limits()
  expect steering.plan(holdings[1..3], 0).is_within_limits()
}

fn warehouse(units: Units, weight: Units, reserve: Units = 0, capacity: Units? = none) -> Holding {
  Holding { units, weight, tolerance: :of_target(1000), reserve, capacity }
}

test "what a holding at its capacity can't take is shared among the others by weight" {
  holdings = [
    warehouse(380, weight: 6, capacity: 400),
    warehouse(190, weight: 3),
    warehouse(60, weight: 1),
  ]
  plan = steering.plan(holdings, 370)
  expect plan.adjustments == [20, 260, 90] and plan.transfers == []
  expect bands(plan) == [(360, 400), (405, 495), (135, 165)]
  expect drifts(plan) == [0, 0, 0]
}

test "the cost of a large reserve is shared among the others by weight" {
  holdings = [
    warehouse(600, weight: 6),
    warehouse(300, weight: 3),
    warehouse(100, weight: 1, reserve: 80),
  ]
  plan = steering.plan(holdings, -500)
  expect plan.adjustments == [-320, -160, -20] and plan.transfers == []
  expect bands(plan)[2] == (80, 88)
  expect steering.plan(holdings, -921) fails :not_enough(920)
}

test "one holding's reserve can keep another's target below its capacity" {
  plan = steering.plan([holding(300, capacity: 90), holding(0, reserve: 160), holding(0)], 0)
  expect bands(plan) == [(70, 70), (160, 160), (70, 70)]
  expect plan.transfers
    == [Transfer { from: 0, to: 1, units: 160 }, Transfer { from: 0, to: 2, units: 70 }]
}

test "an addition first brings holdings up to their reserves" {
  holdings = [
    holding(60, tolerance: 50),
    holding(85, tolerance: 50, reserve: 95),
    holding(140, tolerance: 50),
  ]
  plan = steering.plan(holdings, 15)
  expect plan.adjustments == [5, 10, 0] and plan.transfers == []
}

test "a withdrawal first brings holdings down to their capacities" {
  holdings = [
    holding(140, tolerance: 50),
    holding(115, tolerance: 50, capacity: 105),
    holding(60, tolerance: 50),
  ]
  plan = steering.plan(holdings, -15)
  expect plan.adjustments == [-5, -10, 0] and plan.transfers == []
}

test "limits are met in order of distance from the target, and not from the limit" {
  // The targets are 100 each.
  under = [holding(50, reserve: 90), holding(10, reserve: 20), holding(235)]
  expect steering.plan(under, 5).adjustments == [0, 5, 0]

  over = [holding(130, capacity: 100), holding(170, capacity: 160), holding(5)]
  expect steering.plan(over, -5).adjustments == [0, -5, 0]
}

test "a transfer takes a holding out of its band to meet another's capacity" {
  holdings = [
    holding(20, tolerance: 10, is_locked: true),
    holding(170, tolerance: 10, capacity: 120),
    holding(110, tolerance: 10),
  ]
  plan = steering.plan(holdings, 0)
  expect plan.transfers == [Transfer { from: 1, to: 2, units: 50 }]
  expect plan.is_within_limits() and not plan.outcomes.any(outcome => outcome.is_within_band())
}

test "a transfer takes a holding out of its band to meet another's reserve, and no further" {
  holdings = [
    holding(200, tolerance: 10, is_locked: true),
    holding(90, tolerance: 10),
    holding(10, tolerance: 10, reserve: 30),
  ]
  plan = steering.plan(holdings, 0)
  expect plan.transfers == [Transfer { from: 1, to: 2, units: 20 }] and plan.is_within_limits()
}

test "when the capacities can't hold everything, transfers fill what room there is" {
  holdings = [holding(130, tolerance: 10, capacity: 100), holding(80, tolerance: 10, capacity: 100)]
  plan = steering.plan(holdings, 0)
  expect plan.transfers == [Transfer { from: 0, to: 1, units: 20 }]
  expect bands(plan) == [(90, 100), (90, 100)] and drifts(plan) == [10, 0]
  expect plan.outcomes.map(outcome => outcome.is_within_limits()) == [false, true]
  expect not plan.is_within_limits()
  expect steering.plan(holdings, 21) fails :no_room(20)
}

test "when the reserves exceed the total, transfers move only what's above one" {
  holdings = [holding(50, tolerance: 10, reserve: 20), holding(10, tolerance: 10, reserve: 100)]
  plan = steering.plan(holdings, 0)
  expect plan.transfers == [Transfer { from: 0, to: 1, units: 30 }]
  expect bands(plan) == [(20, 30), (100, 100)] and drifts(plan) == [0, -60]
}

test "limits may each be as large as an Int" {
  most = Int.max_value()
  greedy = holding(0, weight: most / 3, tolerance: most, reserve: most, capacity: most)
  expect steering.plan([greedy; 3], most).adjustments == [most / 3 + 1, most / 3, most / 3]

  holdings = [holding(most, weight: most - 1, capacity: 1), holding(0, capacity: most)]
  expect steering.plan(holdings, 0).transfers == [Transfer { from: 0, to: 1, units: most - 1 }]
}
