// Plans that have a smallest transfer.
import steering { Holding, Transfer }
import ./helpers { drifts, ends, holding }

fn uneven() -> List<Holding> {
  [holding(130, tolerance: 10), holding(84, tolerance: 10), holding(86, tolerance: 10)]
}

test "a transfer of exactly the smallest size stays" {
  plan = steering.plan(uneven(), 0, smallest_transfer: 9)
  expect plan.transfers
    == [Transfer { from: 0, to: 1, units: 11 }, Transfer { from: 0, to: 2, units: 9 }]
  expect ends(plan) == [110, 95, 95] and plan.is_within_bands() and plan.units_left_out == 0
}

test "a small transfer is left out, and the outcomes say where the holdings really end" {
  plan = steering.plan(uneven(), 0, smallest_transfer: 10)
  expect plan.transfers == [Transfer { from: 0, to: 1, units: 11 }] and plan.units_left_out == 9
  expect ends(plan) == [119, 95, 86] and drifts(plan) == [19, -5, -14]
  expect plan.outcomes.map(outcome => outcome.is_within_band()) == [false, true, false]
  expect not plan.is_within_bands()
}

test "each transfer is judged by its own units" {
  plan = steering.plan(uneven(), 0, smallest_transfer: each(12, Int.max_value()))
  expect plan.transfers == [] and ends(plan) == [130, 84, 86] and plan.units_left_out == 20
}

test "adjustments are made however small they are" {
  plan = steering.plan([holding(98), holding(99), holding(100)], 3, smallest_transfer: 10)
  expect plan.adjustments == [2, 1, 0] and plan.is_within_bands() and plan.units_left_out == 0
}

test "the transfers that stay aren't paired again" {
  holdings = [holding(105), holding(103), holding(97), holding(95)]
  plan = steering.plan(holdings, 0, smallest_transfer: 3)
  expect plan.transfers
    == [Transfer { from: 0, to: 2, units: 3 }, Transfer { from: 1, to: 3, units: 3 }]
  expect ends(plan) == [102, 100, 100, 98] and plan.units_left_out == 2
}

test "a withdrawal is shared, or refused, as it is with no smallest transfer" {
  holdings = [holding(150, tolerance: 10), holding(120, tolerance: 10), holding(85, tolerance: 10)]
  plan = steering.plan(holdings, -55, smallest_transfer: 5)
  expect plan.adjustments == [-42, -13, 0] and plan.transfers == [] and plan.units_left_out == 5
  expect ends(plan) == [108, 107, 85] and drifts(plan) == [8, 7, -15]
  expect steering.plan(holdings, -356, smallest_transfer: 5) fails :not_enough(355)
}

test "a transfer beside a lock is left out once it's one unit too small" {
  holdings = [
    Holding { units: 700, weight: 2, tolerance: :of_total(500) },
    Holding { units: 50, weight: 1, tolerance: :of_total(500) },
    Holding { units: 200, weight: 1, tolerance: :of_total(500), is_locked: true },
  ]

  made = steering.plan(holdings, 50, smallest_transfer: 150)
  expect made.adjustments == [0, 50, 0] and made.units_left_out == 0
  expect made.transfers == [Transfer { from: 0, to: 1, units: 150 }]

  skipped = steering.plan(holdings, 50, smallest_transfer: 151)
  expect skipped.adjustments == [0, 50, 0] and skipped.transfers == []
  expect drifts(skipped) == [200, -150, -50] and skipped.units_left_out == 150
}

test "a smallest transfer of 0 or 1 leaves nothing out" {
  holdings = [holding(101), holding(99)]
  plan = steering.plan(holdings, 0, smallest_transfer: each(0, 1))
  expect plan == steering.plan(holdings, 0) and plan.units_left_out == 0
  expect steering.plan(holdings, 0, smallest_transfer: 2).units_left_out == 1
}

test "as many units as an Int holds can be left out" {
  most = Int.max_value()
  holdings = [holding(most, weight: 0), holding(0), holding(0)]
  plan = steering.plan(holdings, 0, smallest_transfer: most)
  expect ends(plan) == [most, 0, 0] and plan.units_left_out == most
}

test "a small transfer stays, whole, if a reserve needs it" {
  var holdings = uneven()
  holdings[2].reserve = each(87, 90)
  plan = steering.plan(holdings, 0, smallest_transfer: 12)
  expect plan.transfers == [Transfer { from: 0, to: 2, units: 9 }]
  expect plan.is_within_limits() and plan.units_left_out == 11
}

test "a small transfer stays if a capacity needs it" {
  var holdings = uneven()
  holdings[0].capacity = 118
  plan = steering.plan(holdings, 0, smallest_transfer: 10)
  expect ends(plan) == [110, 95, 95] and plan.units_left_out == 0
}

test "a small transfer is left out if the limits are met without it" {
  var holdings = uneven()
  holdings[0].capacity = 119
  holdings[2].reserve = 86
  plan = steering.plan(holdings, 0, smallest_transfer: 10)
  expect ends(plan) == [119, 95, 86] and plan.is_within_limits()

  // It makes no difference that the transfer that meets the capacity comes later.
  expect ends(steering.plan(holdings.reversed(), 0, smallest_transfer: 10)) == [86, 95, 119]
}

test "a small transfer stays even if it can only meet part of a reserve" {
  holdings = [holding(100, is_locked: true), holding(3), holding(0, reserve: 20)]

  plan = steering.plan(holdings, 0, smallest_transfer: 10)
  expect ends(plan) == [100, 0, 3] and not plan.is_within_limits()
}

test "a small transfer stays even if it can only meet part of a capacity" {
  holdings = [holding(110, capacity: 100), holding(97, capacity: 100)]
  plan = steering.plan(holdings, 0, smallest_transfer: 10)
  expect plan.transfers == [Transfer { from: 0, to: 1, units: 3 }] and plan.units_left_out == 0
  expect ends(plan) == [107, 100] and not plan.is_within_limits()
}

test "of two small transfers that could each meet a reserve, the smaller is left out" {
  holdings = [holding(105), holding(104), holding(91, reserve: 93)]
  plan = steering.plan(holdings, 0, smallest_transfer: 10)
  expect plan.transfers == [Transfer { from: 0, to: 2, units: 5 }]
  expect ends(plan) == [100, 104, 96] and plan.units_left_out == 4
}

test "of two equal small transfers that could each meet a reserve, the earlier is left out" {
  holdings = [holding(104), holding(104), holding(92, reserve: 94)]
  plan = steering.plan(holdings, 0, smallest_transfer: 10)
  expect plan.transfers == [Transfer { from: 1, to: 2, units: 4 }] and plan.units_left_out == 4
}

test "the smallest of three transfers is left out, though it alone would have met both limits" {
  holdings = [holding(105, capacity: 103), holding(103), holding(97), holding(95, reserve: 97)]
  expect steering.plan(holdings, 0).transfers.has(Transfer { from: 0, to: 3, units: 2 })

  plan = steering.plan(holdings, 0, smallest_transfer: 10)
  expect plan.transfers
    == [Transfer { from: 0, to: 2, units: 3 }, Transfer { from: 1, to: 3, units: 3 }]
  expect ends(plan) == [102, 100, 100, 98] and plan.units_left_out == 2
}

test "raising the smallest transfer doesn't swap one trip for ten smaller ones" {
  ten = List.filled(10, holding(101))
  holdings = [holding(110)] + ten + [holding(80, reserve: 90)]
  plan = steering.plan(holdings, 0, smallest_transfer: each(10, 11, 1000))
  expect plan.transfers == [Transfer { from: 0, to: 11, units: 10 }] and plan.units_left_out == 10
}
