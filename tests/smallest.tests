// Plans that have a smallest transfer.
import steering { Holding, Transfer, Units }
import ./helpers { drifts, ends, holding }

fn uneven() -> List<Holding> {
  [holding(130, tolerance: 10), holding(84, tolerance: 10), holding(86, tolerance: 10)]
}

test "a transfer of exactly the smallest size stays" {
  plan = steering.plan(uneven(), 0, smallest_transfer: 9)
  expect plan.transfers
    == [Transfer { from: 0, to: 1, units: 11 }, Transfer { from: 0, to: 2, units: 9 }]
  expect ends(plan) == [110, 95, 95] and plan.is_within_bands() and plan.units_left_out == 0
}

test "a smaller one is left out, and the outcomes say where the holdings really end" {
  plan = steering.plan(uneven(), 0, smallest_transfer: 10)
  expect plan.transfers == [Transfer { from: 0, to: 1, units: 11 }] and plan.units_left_out == 9
  expect ends(plan) == [119, 95, 86] and drifts(plan) == [19, -5, -14]
  expect plan.outcomes.map(outcome => outcome.is_within_band()) == [false, true, false]
  expect not plan.is_within_bands()
}

test "each transfer is judged by its own units" {
  plan = steering.plan(uneven(), 0, smallest_transfer: each(12, Int.max_value()))
  expect plan.transfers == [] and ends(plan) == [130, 84, 86] and plan.units_left_out == 20
}

test "adjustments are made however small they are" {
  plan = steering.plan([holding(98), holding(99), holding(100)], 3, smallest_transfer: 10)
  expect plan.adjustments == [2, 1, 0] and plan.is_within_bands() and plan.units_left_out == 0
}

test "the transfers that stay aren't paired again" {
  holdings = [holding(105), holding(103), holding(97), holding(95)]
  plan = steering.plan(holdings, 0, smallest_transfer: 3)
  expect plan.transfers
    == [Transfer { from: 0, to: 2, units: 3 }, Transfer { from: 1, to: 3, units: 3 }]
  expect ends(plan) == [102, 100, 100, 98] and plan.units_left_out == 2
}

test "a withdrawal is shared, or refused, as it is with no smallest transfer" {
  holdings = [holding(150, tolerance: 10), holding(120, tolerance: 10), holding(85, tolerance: 10)]
  plan = steering.plan(holdings, -55, smallest_transfer: 5)
  expect plan.adjustments == [-42, -13, 0] and plan.transfers == [] and plan.units_left_out == 5
  expect ends(plan) == [108, 107, 85] and drifts(plan) == [8, 7, -15]
  expect steering.plan(holdings, -356, smallest_transfer: 5) fails :not_enough(355)
}

test "a transfer beside a lock is left out once it's one unit too small" {
  holdings = [
    Holding { units: 700, weight: 2, tolerance: :of_total(500) },
    Holding { units: 50, weight: 1, tolerance: :of_total(500) },
    Holding { units: 200, weight: 1, tolerance: :of_total(500), is_locked: true },
  ]

  made = steering.plan(holdings, 50, smallest_transfer: 150)
  expect made.adjustments == [0, 50, 0] and made.units_left_out == 0
  expect made.transfers == [Transfer { from: 0, to: 1, units: 150 }]

  skipped = steering.plan(holdings, 50, smallest_transfer: 151)
  expect skipped.adjustments == [0, 50, 0] and skipped.transfers == []
  expect drifts(skipped) == [200, -150, -50] and skipped.units_left_out == 150
}

test "a smallest transfer of 0 or 1 leaves nothing out" {
  holdings = [holding(101), holding(99)]
  plan = steering.plan(holdings, 0, smallest_transfer: each(0, 1))
  expect plan == steering.plan(holdings, 0) and plan.units_left_out == 0
  expect steering.plan(holdings, 0, smallest_transfer: 2).units_left_out == 1
}

test "as many units as an Int holds can be left out" {
  most = Int.max_value()
  holdings = [holding(most, weight: 0), holding(0), holding(0)]
  plan = steering.plan(holdings, 0, smallest_transfer: most)
  expect ends(plan) == [most, 0, 0] and plan.units_left_out == most
}

test "a small transfer stays, whole, if a reserve needs it" {
  var holdings = uneven()
  holdings[2].reserve = each(87, 90)
  plan = steering.plan(holdings, 0, smallest_transfer: 12)
  expect plan.transfers == [Transfer { from: 0, to: 2, units: 9 }]
  expect plan.is_within_limits() and plan.units_left_out == 11
}

test "a small transfer stays if a capacity needs it" {
  var holdings = uneven()
  holdings[0].capacity = 118
  plan = steering.plan(holdings, 0, smallest_transfer: 10)
  expect ends(plan) == [110, 95, 95] and plan.units_left_out == 0
}

test "a small transfer is left out if the limits are met without it" {
  var holdings = uneven()
  holdings[0].capacity = 119
  holdings[2].reserve = 86
  plan = steering.plan(holdings, 0, smallest_transfer: 10)
  expect ends(plan) == [119, 95, 86] and plan.is_within_limits()

  // It makes no difference that the transfer that meets the capacity comes later.
  expect ends(steering.plan(holdings.reversed(), 0, smallest_transfer: 10)) == [86, 95, 119]
}

test "a small transfer stays even if it can only meet part of a reserve" {
  holdings = [holding(100, is_locked: true), holding(3), holding(0, reserve: 20)]

  plan = steering.plan(holdings, 0, smallest_transfer: 10)
  expect ends(plan) == [100, 0, 3] and not plan.is_within_limits()
}

test "of two small transfers that could each meet a reserve, the smaller is left out" {
  holdings = [holding(105), holding(104), holding(91, reserve: 93)]
  plan = steering.plan(holdings, 0, smallest_transfer: 10)
  expect plan.transfers == [Transfer { from: 0, to: 2, units: 5 }]
  expect ends(plan) == [100, 104, 96] and plan.units_left_out == 4
}

test "if they're the same size, the earlier is left out" {
  holdings = [holding(104), holding(104), holding(92, reserve: 94)]
  plan = steering.plan(holdings, 0, smallest_transfer: 10)
  expect plan.transfers == [Transfer { from: 1, to: 2, units: 4 }] and plan.units_left_out == 4
}

// The second holding is 30 over its band. The third takes what it has room for, and the last, which
// is being retired, takes the rest.
fn retiring(room: Units) -> List<Holding> {
  [
    holding(60, is_locked: true),
    holding(140, tolerance: 10),
    holding(100, tolerance: room),
    holding(0, weight: 0, tolerance: 50),
  ]
}

test "the full plan fills the band of a holding with a weight before one with none gains" {
  expect steering.plan(retiring(room: 5), 0).transfers
    == [Transfer { from: 1, to: 2, units: 5 }, Transfer { from: 1, to: 3, units: 25 }]
}

test "a small transfer is left out even if a holding with no weight then gains ahead of its taker" {
  plan = steering.plan(retiring(room: 5), 0, smallest_transfer: each(10, 25))
  expect plan.transfers == [Transfer { from: 1, to: 3, units: 25 }]
  expect ends(plan) == [60, 115, 100, 25] and plan.units_left_out == 5
}

test "it's left out if the transfer to the holding with no weight is too" {
  plan = steering.plan(retiring(room: 5), 0, smallest_transfer: 26)
  expect plan.transfers == [] and plan.units_left_out == 30
}

test "it's left out if the holding with no weight only gets its reserve" {
  holdings = [holding(130), holding(95), holding(0, weight: 0, reserve: 25)]
  expect ends(steering.plan(holdings, 0, smallest_transfer: each(10, 26))) == [105, 95, 25]
}

test "a small transfer to a holding with no weight is left out like any other" {
  expect ends(steering.plan(retiring(room: 25), 0, smallest_transfer: 10)) == [60, 115, 125, 0]
}

test "if a capacity needs one of two small transfers, it's the one to a holding with a weight" {
  var holdings = retiring(room: 5)
  holdings[1].capacity = 135
  plan = steering.plan(holdings, 0, smallest_transfer: 26)
  expect plan.transfers == [Transfer { from: 1, to: 2, units: 5 }]
  expect ends(plan) == [60, 135, 105, 0]
  expect ends(steering.plan(holdings.reversed(), 0, smallest_transfer: 26)) == [0, 105, 135, 60]
}

test "if a capacity needs the one to a holding with no weight, only that one stays" {
  var holdings = retiring(room: 5)
  holdings[1].capacity = 134
  plan = steering.plan(holdings, 0, smallest_transfer: 26)
  expect plan.transfers == [Transfer { from: 1, to: 3, units: 25 }]
  expect ends(plan) == [60, 115, 100, 25] and plan.units_left_out == 5
}

// The pairs would each be evened out by a transfer of one unit.
fn followed_by_pairs(first: [Holding]) -> List<Holding> {
  first + List.filled_by(2000, i => holding(if i % 2 == 0 { 101 } else { 99 }))
}

test "a transfer to a holding with no weight doesn't keep the small ones between the others" {
  first = [holding(110), holding(0, weight: 0, tolerance: 50), holding(90, is_locked: true)]
  plan = steering.plan(followed_by_pairs(first), 0, smallest_transfer: 10)
  expect plan.transfers == [Transfer { from: 0, to: 1, units: 10 }] and plan.units_left_out == 1000
}

test "the reserve of a holding with no weight keeps the larger transfer, wherever it's listed" {
  larger = each(0, 1)
  givers = if larger == 0 { [holding(105), holding(102)] } else { [holding(102), holding(105)] }
  retired = holding(0, weight: 0, tolerance: 50, reserve: 2)
  holdings = followed_by_pairs(givers + [retired, holding(95, is_locked: true)])
  plan = steering.plan(holdings, 0, smallest_transfer: 10)
  expect plan.transfers == [Transfer { from: larger, to: 2, units: 5 }]
  expect plan.units_left_out == 1002
}

test "raising the smallest transfer doesn't swap one trip for ten smaller ones" {
  ten = List.filled(10, holding(101))
  holdings = [holding(110)] + ten + [holding(80, reserve: 90)]
  plan = steering.plan(holdings, 0, smallest_transfer: each(10, 11, 1000))
  expect plan.transfers == [Transfer { from: 0, to: 11, units: 10 }] and plan.units_left_out == 10
}
