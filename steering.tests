import ./tests/helpers { bands, drifts, holding }

test "an addition fills the most underweight holdings first" {
  holdings = [holding(10), holding(40), holding(100)]
  expect plan(holdings, 20).adjustments == [20, 0, 0]
  expect plan(holdings, 50).adjustments == [40, 10, 0]
  expect plan(holdings, 180).adjustments == [100, 70, 10]
}

test "a withdrawal drains the most overweight holdings first" {
  holdings = [holding(10), holding(40), holding(100)]
  expect plan(holdings, -20).adjustments == [0, 0, -20]
  expect plan(holdings, -80).adjustments == [0, -10, -70]
  expect plan(holdings, -150).adjustments == [-10, -40, -100]
}

test "underweight is measured in units, and not as a fraction of the target" {
  // The targets are 900, 10 and 90.
  expect plan([holding(880, weight: 90), holding(0), holding(110, weight: 9)], 10).adjustments
    == [10, 0, 0]
}

test "a narrow band isn't filled out of turn, even to save a transfer" {
  holdings = [holding(70, tolerance: 50), holding(80, tolerance: 10), holding(140, tolerance: 50)]
  result = plan(holdings, 10)
  expect result.adjustments == [10, 0, 0]
  expect result.transfers == [Transfer { from: 2, to: 1, units: 10 }]
}

test "targets are shares of the total after the change" {
  holdings = [holding(0, weight: 60), holding(0, weight: 30), holding(0, weight: 10)]
  expect plan(holdings, 1000).adjustments == [600, 300, 100]
  expect plan([holding(60, weight: 3), holding(40, weight: 2)], -50).adjustments == [-30, -20]
}

test "of two equal holdings, the earlier ends with the odd unit" {
  expect plan([holding(5), holding(5)], 1).adjustments == [1, 0]
  expect plan([holding(5), holding(5)], -1).adjustments == [0, -1]
}

test "of two equally underweight holdings, one that's under its band is filled first" {
  // The targets are 5 each.
  result = plan([holding(4, tolerance: 1), holding(4), holding(6, tolerance: 1)], 1)
  expect result.transfers == [] and result.adjustments == [0, 1, 0]
}

test "of two equally overweight holdings, one that's over its band is drained first" {
  // The targets are 5 each.
  result = plan([holding(6), holding(6, tolerance: 1), holding(4, tolerance: 1)], -1)
  expect result.transfers == [] and result.adjustments == [-1, 0, 0]
}

test "the plan gives the drift that remains" {
  result = plan([holding(10, tolerance: 30), holding(70, tolerance: 30)], 20)
  band = Band { low: 20, high: 80 }
  expect result.outcomes
    == [Outcome { units: 30, drift: -20, band }, Outcome { units: 70, drift: 20, band }]

  expect result.is_within_bands()
}

test "the three kinds of tolerance can be mixed, and only the ratios of the weights matter" {
  holdings = [
    Holding { units: 500, weight: 3, tolerance: :units(20) },
    Holding { units: 300, weight: 2, tolerance: :of_total(500) },
    Holding { units: 200, weight: 2, tolerance: :of_target(1000) },
  ]

  result = plan(holdings, 10)
  expect result.adjustments == [0, 0, 10]
  expect result.transfers == [Transfer { from: 0, to: 2, units: 50 }]
  expect bands(result) == [(413, 452), (239, 339), (260, 317)] and drifts(result) == [17, 11, -28]
  expect plan(holdings.map(it => Holding { ..it, weight: it.weight * 100 }), 10) == result
}

test "a locked holding is passed over" {
  expect plan([holding(0, is_locked: true), holding(40), holding(50)], 30).adjustments
    == [0, 20, 10]
  expect plan([holding(90, is_locked: true), holding(40), holding(50)], -30).adjustments
    == [0, -10, -20]
}

test "nothing is pushed out of its band while another holding has room" {
  empty = [holding(0, is_locked: true), holding(0, tolerance: 2), holding(0, tolerance: 50)]
  expect plan(empty, 90).adjustments == [0, 32, 58]
  stocked = [holding(50, is_locked: true), holding(50, tolerance: 2), holding(50, tolerance: 50)]
  expect plan(stocked, -60).adjustments == [0, -22, -38]
}

test "once every band is filled, the rest goes to those that are least over their targets" {
  // The targets are 100 each, and the bands end at 102, 110 and 100.
  holdings = [
    holding(0, is_locked: true),
    holding(50, tolerance: 2),
    holding(50, tolerance: 10),
    holding(160),
  ]
  expect plan(holdings, 140).adjustments == [0, 70, 70, 0]
  expect plan([holding(0, is_locked: true), holding(0), holding(0)], 9).adjustments == [0, 5, 4]
}

test "once no band can spare a unit, the rest comes from those that are least under target" {
  // The targets are 100 each, and the bands start at 98, 90 and 100.
  holdings = [
    holding(220, is_locked: true),
    holding(150, tolerance: 2),
    holding(150, tolerance: 10),
    holding(20),
  ]
  expect plan(holdings, -140).adjustments == [0, -70, -70, 0]
  expect plan([holding(90, is_locked: true), holding(9), holding(9)], -3).adjustments == [0, -1, -2]
}

test "no transfer is proposed if the addition or withdrawal is enough" {
  holdings = [holding(30, tolerance: 5), holding(70, tolerance: 5)]
  expect plan(holdings, each(30, -30)).transfers.is_empty()
  expect plan(holdings, each(29, -29)).transfers == [Transfer { from: 1, to: 0, units: 1 }]
}

test "transfers stop at the edge of the band" {
  result = plan([holding(30, tolerance: 5), holding(70, tolerance: 5)], 0)
  expect result.transfers == [Transfer { from: 1, to: 0, units: 15 }]
  expect drifts(result) == [-5, 5]
  expect result.is_within_bands()
}

test "the most overweight supply a holding that's under its band" {
  holdings = [holding(70, tolerance: 20), holding(112, tolerance: 20), holding(118, tolerance: 20)]
  result = plan(holdings, 0)
  expect result.transfers
    == [Transfer { from: 1, to: 0, units: 2 }, Transfer { from: 2, to: 0, units: 8 }]
}

test "the most underweight relieve a holding that's over its band" {
  holdings = [holding(130, tolerance: 20), holding(88, tolerance: 20), holding(82, tolerance: 20)]
  result = plan(holdings, 0)
  expect result.transfers
    == [Transfer { from: 0, to: 1, units: 2 }, Transfer { from: 0, to: 2, units: 8 }]
}

test "of two equal holdings that could give or take a unit, the earlier ends with it" {
  two_givers = [holding(11, tolerance: 5), holding(11, tolerance: 5), holding(8, tolerance: 1)]
  expect plan(two_givers, 0).transfers == [Transfer { from: 1, to: 2, units: 1 }]

  two_takers = [holding(9, tolerance: 5), holding(9, tolerance: 5), holding(12, tolerance: 1)]
  expect plan(two_takers, 0).transfers == [Transfer { from: 2, to: 0, units: 1 }]
}

test "an odd unit isn't moved for the sake of rounding" {
  expect plan([holding(33), holding(33), holding(34)], 0).transfers.is_empty()
}

test "when a lock holds too much, the others give what they can spare" {
  holdings = [holding(200, is_locked: true), holding(95, tolerance: 10), holding(5, tolerance: 10)]
  result = plan(holdings, 0)
  expect result.transfers == [Transfer { from: 1, to: 2, units: 5 }]
  expect result.outcomes.map(outcome => outcome.is_within_band()) == [false, true, false]
  expect not result.is_within_bands()
}

test "a shortage that a lock causes isn't spread" {
  holdings = [
    holding(200, tolerance: 10, is_locked: true),
    holding(90, tolerance: 10),
    holding(10, tolerance: 10),
  ]
  expect plan(holdings, 0).transfers.is_empty()
}

test "when a lock holds too little, the others take what they have room for" {
  holdings = [holding(0, is_locked: true), holding(105, tolerance: 10), holding(195, tolerance: 10)]
  result = plan(holdings, 0)
  expect result.transfers == [Transfer { from: 2, to: 1, units: 5 }]
  expect drifts(result) == [-100, 10, 90]
}

test "a lock that's outside its band doesn't set off transfers among the rest" {
  holdings = [
    holding(80, is_locked: true),
    holding(101, tolerance: 20),
    holding(119, tolerance: 20),
  ]
  expect plan(holdings, 0).transfers.is_empty()
}

test "what can't be done is refused" {
  expect plan([], 0) fails :no_weight
  expect plan([holding(5, weight: 0)], each(1, -5)) fails :no_weight
  expect plan([holding(5, is_locked: true)], 1) fails :all_locked
  expect plan([holding(5, is_locked: true)], -1) fails :not_enough(0)
  partly_locked = [holding(5, is_locked: true), holding(7)]
  expect plan(partly_locked, each(-8, Int.min_value())) fails :not_enough(7)
  expect plan([holding(5, is_locked: true)], 0).adjustments == [0]
}

test "a refused withdrawal can be tried again with the number that it gives" {
  holdings = [holding(50, is_locked: true), holding(7, weight: 0), holding(5)]
  expect plan(holdings, -13) fails :not_enough(12)
  expect plan(holdings, -12).adjustments == [0, -7, -5]
}

test "of two things that are wrong, the one with the holdings themselves is reported" {
  most = Int.max_value()
  expect plan([holding(5, weight: 0, is_locked: true)], each(1, -1)) fails :no_weight
  expect plan([holding(most, weight: 0), holding(1, weight: 0)], 0) fails :no_weight
  too_many_units = [holding(most, is_locked: true), holding(1, is_locked: true)]
  expect plan(too_many_units, each(1, -1)) fails :too_large
  too_much_weight = [holding(1, weight: most, is_locked: true), holding(1, is_locked: true)]
  expect plan(too_much_weight, each(1, -1)) fails :too_large
  expect plan([holding(most, is_locked: true)], 1) fails :all_locked
}

test "each refusal explains itself" {
  expect "{Problem.no_weight}" == "no holding has a weight, so there are no targets"
  expect "{Problem.all_locked}" == "nothing can be added, since every holding is locked"
  expect "{Problem.not_enough(7)}" == "the unlocked holdings only have 7 to withdraw"
  expect "{Problem.too_large}" == "the units or the weights add up to more than 9223372036854775807"
  expect "{Problem.reserve_above_capacity(2)}" == "holding 2 has a reserve above its capacity"
  expect "{Problem.no_room(7)}" == "the unlocked holdings only have room for 7 more"
}

test "totals may be as large as an Int, and no larger" {
  most = Int.max_value()
  expect plan([holding(0, weight: most - 1), holding(0)], most).adjustments == [most - 1, 1]
  expect plan([holding(most - 1), holding(1, weight: most - 1)], -most).adjustments
    == [1 - most, -1]
  expect plan([holding(most, weight: 0), holding(0, weight: most)], 0).transfers
    == [Transfer { from: 0, to: 1, units: most }]

  expect plan([holding(most)], 1) fails :too_large
  expect plan([holding(most), holding(1)], -1) fails :too_large
  expect plan([holding(1, weight: most), holding(1)], 0) fails :too_large
}
