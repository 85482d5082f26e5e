// Plans that retire a holding, by giving it no weight.
import steering { Holding, Transfer, Units }
import ./helpers { bands, drifts, ends, holding }

// Additions and withdrawals

test "a holding with no weight only takes an overflow if no other can" {
  expect steering.plan(
    [holding(0, is_locked: true), holding(0), holding(0, weight: 0)],
    100,
  ).adjustments == [0, 100, 0]
  no_other = [holding(0, is_locked: true), holding(0, weight: 0), holding(0, weight: 0)]
  expect steering.plan(no_other, 100).adjustments == [0, 50, 50]
}

// The first disk is locked, and the last has no weight.
fn disks(left_to_retire: Units = 0) -> List<Holding> {
  disk = Holding { units: 400, weight: 1, tolerance: :of_total(500) }
  [
    Holding { ..disk, is_locked: true },
    disk,
    disk,
    Holding { ..disk, units: left_to_retire, weight: 0 },
  ]
}

test "an addition passes over a holding with no weight while the others have room" {
  emptied = steering.plan(disks(), 150)
  expect emptied.adjustments == [0, 75, 75, 0] and emptied.transfers == []
  expect emptied.is_within_bands()

  emptying = steering.plan(disks(left_to_retire: 10), 300)
  expect emptying.adjustments == [0, 150, 150, 0] and emptying.transfers == []
}

test "a holding with no weight gets what the others' bands have no room for" {
  // The others' bands end at 690.
  plan = steering.plan(disks(), 600)
  expect plan.adjustments == [0, 290, 290, 20] and plan.transfers == []
}

test "a holding with no weight is filled to the top of its band before any goes past its own" {
  // Its band ends at 120, and the others' at 920.
  plan = steering.plan(disks(), 1200)
  expect plan.adjustments == [0, 540, 540, 120] and plan.transfers == []
}

test "holdings with no weight share an addition if the rest are locked" {
  holdings = [
    holding(100, tolerance: 50, is_locked: true),
    holding(0, weight: 0, tolerance: 50),
    holding(0, weight: 0, tolerance: 50),
  ]
  plan = steering.plan(holdings, 51)
  expect plan.adjustments == [0, 26, 25] and plan.transfers == []
}

test "a withdrawal drains a holding with no weight only in its turn" {
  holdings = [
    holding(500, tolerance: 50),
    holding(460, tolerance: 50),
    holding(40, weight: 0, tolerance: 50),
  ]
  plan = steering.plan(holdings, -40)
  expect plan.adjustments == [-10, 0, -30] and plan.transfers == []
}

test "a withdrawal drains a holding with no weight first if its capacity is 0" {
  others = [holding(180, tolerance: 100), holding(100, tolerance: 100)]
  first = steering.plan([holding(20, weight: 0, capacity: 0)] + others, -30)
  expect first.adjustments == [-20, -10, 0] and first.transfers == []

  in_turn = steering.plan([holding(20, weight: 0)] + others, -30)
  expect in_turn.adjustments == [-3, -27, 0]
  expect in_turn.transfers == [Transfer { from: 0, to: 2, units: 17 }]
}

test "a holding with no weight gets its reserve first, and then what no other can hold" {
  near_capacity = holding(90, capacity: 100)
  holdings = [near_capacity, near_capacity, holding(0, weight: 0, reserve: 10)]
  small = steering.plan(holdings, 15)
  expect small.adjustments == [3, 2, 10] and small.transfers == []

  large = steering.plan(holdings, 50)
  expect large.adjustments == [10, 10, 30] and large.transfers == []
  expect drifts(large) == [0, 0, 20] and large.is_within_limits()
  expect bands(large)[2] == (10, 10) and not large.outcomes[2].is_within_band()
}

// Transfers

test "a holding with no weight is emptied" {
  expect steering.plan([holding(9, weight: 0), holding(1)], 0).transfers
    == [Transfer { from: 0, to: 1, units: 9 }]
}

test "transfers pass over a holding with no weight while another has room" {
  holdings = [
    holding(60, tolerance: 50, is_locked: true),
    holding(140, tolerance: 10),
    holding(100, tolerance: 50),
    holding(0, weight: 0, tolerance: 50),
  ]
  expect steering.plan(holdings, 0).transfers == [Transfer { from: 1, to: 2, units: 30 }]
}

test "transfers give a holding with no weight what the others' bands have no room for" {
  holdings = [
    holding(60, tolerance: 50, is_locked: true),
    holding(140, tolerance: 10),
    holding(100, tolerance: 20),
    holding(0, weight: 0, tolerance: 50),
  ]
  expect steering.plan(holdings, 0).transfers
    == [Transfer { from: 1, to: 2, units: 20 }, Transfer { from: 1, to: 3, units: 10 }]
}

test "transfers spare a holding with no weight only once it has its reserve" {
  weightless = holding(0, weight: 0, reserve: 30)
  expect steering.plan([holding(20), holding(0, reserve: 20), weightless], 0).transfers
    == [Transfer { from: 0, to: 1, units: 5 }, Transfer { from: 0, to: 2, units: 15 }]

  crowded = [
    holding(0, is_locked: true),
    holding(150, capacity: 50),
    holding(0, capacity: 60),
    weightless,
  ]
  expect steering.plan(crowded, 0).transfers
    == [Transfer { from: 1, to: 2, units: 60 }, Transfer { from: 1, to: 3, units: 40 }]
}

test "a lock can leave a holding with no weight far over its band, unless its capacity is 0" {
  var holdings = [
    holding(0, tolerance: 10, is_locked: true),
    holding(190, tolerance: 10),
    holding(190, tolerance: 10),
    holding(220, weight: 0),
  ]

  expect ends(steering.plan(holdings, 0)) == [0, 210, 210, 180]

  holdings[3].capacity = 0
  expect ends(steering.plan(holdings, 0)) == [0, 300, 300, 0]
}

test "a capacity of 0 empties a holding with no weight only as far as the others have room" {
  holdings = [
    holding(100, weight: 0, capacity: 0),
    holding(40, capacity: 70),
    holding(60, capacity: 80),
  ]
  plan = steering.plan(holdings, 0)
  expect plan.transfers
    == [Transfer { from: 0, to: 1, units: 30 }, Transfer { from: 0, to: 2, units: 20 }]
  expect ends(plan) == [50, 70, 80]
  expect plan.outcomes.map(outcome => outcome.is_within_limits()) == [false, true, true]
  expect steering.plan(holdings, 51) fails :no_room(50)
}

test "a capacity of 0 doesn't empty a holding with no weight that's locked or has a reserve" {
  others = [holding(40), holding(50)]
  plan = steering.plan([holding(30, weight: 0, is_locked: true, capacity: 0)] + others, 0)
  expect plan.transfers == [] and drifts(plan) == [30, -20, -10]
  expect not plan.is_within_bands() and not plan.is_within_limits()

  reserved = holding(30, weight: 0, reserve: 5, capacity: 0)
  expect steering.plan([reserved] + others, 0) fails :reserve_above_capacity(0)
}

// With a smallest transfer

// The second holding is 30 over its band. The third takes what it has room for, and the last, which
// has no weight, takes the rest.
fn retiring(room: Units) -> List<Holding> {
  [
    holding(60, is_locked: true),
    holding(140, tolerance: 10),
    holding(100, tolerance: room),
    holding(0, weight: 0, tolerance: 50),
  ]
}

test "the full plan fills the band of a holding with a weight before one with none gains" {
  expect steering.plan(retiring(room: 5), 0).transfers
    == [Transfer { from: 1, to: 2, units: 5 }, Transfer { from: 1, to: 3, units: 25 }]
}

test "a small transfer is left out even if a holding with no weight then gains ahead of its taker" {
  plan = steering.plan(retiring(room: 5), 0, smallest_transfer: each(10, 25))
  expect plan.transfers == [Transfer { from: 1, to: 3, units: 25 }]
  expect ends(plan) == [60, 115, 100, 25] and plan.units_left_out == 5
}

test "small transfers to a holding with a weight and to one with none are both left out" {
  plan = steering.plan(retiring(room: 5), 0, smallest_transfer: 26)
  expect plan.transfers == [] and plan.units_left_out == 30
}

test "a small transfer is left out while a holding with no weight is sent its reserve" {
  holdings = [holding(130), holding(95), holding(0, weight: 0, reserve: 25)]
  expect ends(steering.plan(holdings, 0, smallest_transfer: each(10, 26))) == [105, 95, 25]
}

test "a small transfer to a holding with no weight is left out like any other" {
  expect ends(steering.plan(retiring(room: 25), 0, smallest_transfer: 10)) == [60, 115, 125, 0]
}

test "if either of two small transfers meets a capacity, the one to a holding with a weight stays" {
  var holdings = retiring(room: 5)
  holdings[1].capacity = 135
  plan = steering.plan(holdings, 0, smallest_transfer: 26)
  expect plan.transfers == [Transfer { from: 1, to: 2, units: 5 }]
  expect ends(plan) == [60, 135, 105, 0]
  expect ends(steering.plan(holdings.reversed(), 0, smallest_transfer: 26)) == [0, 105, 135, 60]
}

test "if a capacity needs the small transfer to a holding with no weight, only that one stays" {
  var holdings = retiring(room: 5)
  holdings[1].capacity = 134
  plan = steering.plan(holdings, 0, smallest_transfer: 26)
  expect plan.transfers == [Transfer { from: 1, to: 3, units: 25 }]
  expect ends(plan) == [60, 115, 100, 25] and plan.units_left_out == 5
}

test "raising the smallest transfer can add a trip, if a holding with no weight is then sent less" {
  holdings = [
    holding(60, is_locked: true),
    holding(140, tolerance: 10, capacity: 135),
    holding(100, tolerance: 3),
    holding(100, tolerance: 3),
    holding(0, weight: 0, tolerance: 50),
  ]

  lower = steering.plan(holdings, 0, smallest_transfer: 24)
  expect lower.transfers == [Transfer { from: 1, to: 4, units: 24 }] and lower.units_left_out == 6

  raised = steering.plan(holdings, 0, smallest_transfer: 25)
  expect raised.transfers
    == [Transfer { from: 1, to: 2, units: 3 }, Transfer { from: 1, to: 3, units: 3 }]
  expect raised.units_left_out == 24
}

// The pairs would each be evened out by a transfer of one unit.
fn followed_by_pairs(first: [Holding]) -> List<Holding> {
  first + List.filled_by(2000, i => holding(if i % 2 == 0 { 101 } else { 99 }))
}

test "a transfer to a holding with no weight doesn't keep the small ones between the others" {
  first = [holding(110), holding(0, weight: 0, tolerance: 50), holding(90, is_locked: true)]
  plan = steering.plan(followed_by_pairs(first), 0, smallest_transfer: 10)
  expect plan.transfers == [Transfer { from: 0, to: 1, units: 10 }] and plan.units_left_out == 1000
}

test "the reserve of a holding with no weight keeps the larger transfer, wherever it's listed" {
  larger = each(0, 1)
  givers = if larger == 0 { [holding(105), holding(102)] } else { [holding(102), holding(105)] }
  weightless = holding(0, weight: 0, tolerance: 50, reserve: 2)
  holdings = followed_by_pairs(givers + [weightless, holding(95, is_locked: true)])
  plan = steering.plan(holdings, 0, smallest_transfer: 10)
  expect plan.transfers == [Transfer { from: larger, to: 2, units: 5 }]
  expect plan.units_left_out == 1002
}

test "a smallest transfer can leave a holding with no weight as it is, unless its capacity is 0" {
  weightless = holding(900, weight: 0)
  others = List.filled(100, holding(1000, tolerance: 1000))
  stuck = steering.plan([weightless] + others, 0, smallest_transfer: 10)
  expect stuck.transfers == [] and stuck.units_left_out == 900

  emptied =
    steering.plan([Holding { ..weightless, capacity: 0 }] + others, 0, smallest_transfer: 10)
  expect emptied.transfers == List.filled_by(100, i => Transfer { from: 0, to: i + 1, units: 9 })
  expect emptied.outcomes[0].units == 0 and emptied.units_left_out == 0
}
