// Checks what the README shows, through the names that a user of the package has.
import steering { Holding, Transfer }

test "the README's example gives what it says" {
  disks = [
    Holding { units: 700, weight: 2, tolerance: :of_total(500) },
    Holding { units: 50, weight: 1, tolerance: :of_total(500) },
    Holding { units: 200, weight: 1, tolerance: :of_total(500), is_locked: true },
  ]

  plan = steering.plan(disks, 50)
  expect plan.adjustments == [0, 50, 0]
  expect plan.transfers == [Transfer { from: 0, to: 1, units: 150 }]
  expect plan.outcomes.map(outcome => outcome.drift) == [50, 0, -50]
  expect plan.is_within_bands()
}

test "the README's example of limits gives what it says" {
  warehouses = [
    Holding { units: 380, weight: 6, tolerance: :of_target(1000), capacity: 400 },
    Holding { units: 190, weight: 3, tolerance: :of_target(1000), capacity: 500 },
    Holding { units: 60, weight: 1, tolerance: :of_target(1000), reserve: 80, capacity: 200 },
  ]

  plan = steering.plan(warehouses, 370)
  expect plan.adjustments == [20, 260, 90] and plan.is_within_limits()
  expect steering.plan(warehouses, 500) fails :no_room(470)
}

test "the README's example of a smallest transfer gives what it says" {
  shops = [
    Holding { units: 130, weight: 1, tolerance: :units(10) },
    Holding { units: 84, weight: 1, tolerance: :units(10) },
    Holding { units: 86, weight: 1, tolerance: :units(10) },
  ]

  plan = steering.plan(shops, 0, smallest_transfer: 10)
  expect plan.transfers.map(transfer => transfer.units) == [11]
  expect plan.outcomes.map(outcome => outcome.units) == [119, 95, 86]
  expect not plan.is_within_bands() and plan.units_left_out == 9
}

test "a number from outside can be checked before it's used" {
  expect steering.Units.of(-1) is none and steering.Units.of(0) == 0
  expect steering.BasisPoints.of(each(-1, 10_001)) is none
  expect steering.BasisPoints.of(0) == 0 and steering.BasisPoints.of(10_000) == 10_000
}
