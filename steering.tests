fn holding(units: Units, weight: Units, tolerance: Units = 0) -> Holding {
  Holding { units, weight, tolerance: :units(tolerance) }
}

fn locked(units: Units, weight: Units, tolerance: Units = 0) -> Holding {
  Holding { ..holding(units, weight, tolerance), is_locked: true }
}

test "an addition fills the most underweight holdings first" {
  holdings = [holding(10, 1), holding(40, 1), holding(100, 1)]
  expect plan(holdings, 20).adjustments == [20, 0, 0]
  expect plan(holdings, 50).adjustments == [40, 10, 0]
  expect plan(holdings, 180).adjustments == [100, 70, 10]
}

test "a withdrawal drains the most overweight holdings first" {
  holdings = [holding(10, 1), holding(40, 1), holding(100, 1)]
  expect plan(holdings, -20).adjustments == [0, 0, -20]
  expect plan(holdings, -80).adjustments == [0, -10, -70]
  expect plan(holdings, -150).adjustments == [-10, -40, -100]
}

test "underweight is measured in units, and not as a fraction of the target" {
  // The targets are 900, 10 and 90.
  expect plan([holding(880, 90), holding(0, 1), holding(110, 9)], 10).adjustments == [10, 0, 0]
}

test "a narrow band isn't filled out of turn, even to save a transfer" {
  result = plan([holding(70, 1, 50), holding(80, 1, 10), holding(140, 1, 50)], 10)
  expect result.adjustments == [10, 0, 0]
  expect result.transfers == [Transfer { from: 2, to: 1, units: 10 }]
}

test "targets are shares of the total after the change" {
  expect plan([holding(0, 60), holding(0, 30), holding(0, 10)], 1000).adjustments == [600, 300, 100]
  expect plan([holding(60, 3), holding(40, 2)], -50).adjustments == [-30, -20]
}

test "of two equal holdings, the earlier ends with the odd unit" {
  expect plan([holding(5, 1), holding(5, 1)], 1).adjustments == [1, 0]
  expect plan([holding(5, 1), holding(5, 1)], -1).adjustments == [0, -1]
}

test "of two equally underweight holdings, one that's under its band is filled first" {
  // The targets are 5 each.
  result = plan([holding(4, 1, 1), holding(4, 1), holding(6, 1, 1)], 1)
  expect result.transfers == [] and result.adjustments == [0, 1, 0]
}

test "of two equally overweight holdings, one that's over its band is drained first" {
  // The targets are 5 each.
  result = plan([holding(6, 1), holding(6, 1, 1), holding(4, 1, 1)], -1)
  expect result.transfers == [] and result.adjustments == [-1, 0, 0]
}

test "the plan gives the drift that remains" {
  result = plan([holding(10, 1, 30), holding(70, 1, 30)], 20)
  band = Band { low: 20, high: 80 }
  expect result.outcomes
    == [Outcome { units: 30, drift: -20, band }, Outcome { units: 70, drift: 20, band }]

  expect result.is_within_bands()
}

test "a locked holding is passed over" {
  expect plan([locked(0, 1), holding(40, 1), holding(50, 1)], 30).adjustments == [0, 20, 10]
  expect plan([locked(90, 1), holding(40, 1), holding(50, 1)], -30).adjustments == [0, -10, -20]
}

test "nothing is pushed out of its band while another holding has room" {
  expect plan([locked(0, 1), holding(0, 1, 2), holding(0, 1, 50)], 90).adjustments == [0, 32, 58]
  expect plan([locked(50, 1), holding(50, 1, 2), holding(50, 1, 50)], -60).adjustments
    == [0, -22, -38]
}

test "once every band is full, the rest goes to those that are least over their targets" {
  // The targets are 100 each, and the bands end at 102, 110 and 100.
  holdings = [locked(0, 1), holding(50, 1, 2), holding(50, 1, 10), holding(160, 1)]
  expect plan(holdings, 140).adjustments == [0, 70, 70, 0]
  expect plan([locked(0, 1), holding(0, 1), holding(0, 1)], 9).adjustments == [0, 5, 4]
}

test "once no band can spare a unit, the rest comes from those that are least under target" {
  // The targets are 100 each, and the bands start at 98, 90 and 100.
  holdings = [locked(220, 1), holding(150, 1, 2), holding(150, 1, 10), holding(20, 1)]
  expect plan(holdings, -140).adjustments == [0, -70, -70, 0]
  expect plan([locked(90, 1), holding(9, 1), holding(9, 1)], -3).adjustments == [0, -1, -2]
}

test "a holding with no weight only takes an overflow if no other can" {
  expect plan([locked(0, 1), holding(0, 1), holding(0, 0)], 100).adjustments == [0, 100, 0]
  expect plan([locked(0, 1), holding(0, 0), holding(0, 0)], 100).adjustments == [0, 50, 50]
}

// The first disk is locked, and the last is being retired.
fn disks(left_to_retire: Units = 0) -> List<Holding> {
  disk = Holding { units: 400, weight: 1, tolerance: :of_total(500) }
  [
    Holding { ..disk, is_locked: true },
    disk,
    disk,
    Holding { ..disk, units: left_to_retire, weight: 0 },
  ]
}

test "an addition passes over a holding with no weight while the others have room" {
  emptied = plan(disks(), 150)
  expect emptied.adjustments == [0, 75, 75, 0] and emptied.transfers == []
  expect emptied.is_within_bands()

  emptying = plan(disks(left_to_retire: 10), 300)
  expect emptying.adjustments == [0, 150, 150, 0] and emptying.transfers == []
}

test "a holding with no weight gets what the others' bands have no room for" {
  // The others' bands end at 690.
  result = plan(disks(), 600)
  expect result.adjustments == [0, 290, 290, 20] and result.transfers == []
}

test "a holding with no weight is filled to the top of its band before any goes past its own" {
  // Its band ends at 120, and the others' at 920.
  result = plan(disks(), 1200)
  expect result.adjustments == [0, 540, 540, 120] and result.transfers == []
}

test "holdings with no weight share an addition if the rest are locked" {
  result = plan([locked(100, 1, 50), holding(0, 0, 50), holding(0, 0, 50)], 51)
  expect result.adjustments == [0, 26, 25] and result.transfers == []
}

test "a withdrawal drains a holding with no weight only in its turn" {
  result = plan([holding(500, 1, 50), holding(460, 1, 50), holding(40, 0, 50)], -40)
  expect result.adjustments == [-10, 0, -30] and result.transfers == []
}

test "no transfer is proposed if the addition or withdrawal is enough" {
  holdings = [holding(30, 1, 5), holding(70, 1, 5)]
  expect plan(holdings, each(30, -30)).transfers.is_empty()
  expect plan(holdings, each(29, -29)).transfers == [Transfer { from: 1, to: 0, units: 1 }]
}

test "transfers stop at the edge of the band" {
  result = plan([holding(30, 1, 5), holding(70, 1, 5)], 0)
  expect result.transfers == [Transfer { from: 1, to: 0, units: 15 }]
  expect result.outcomes.map(outcome => outcome.drift) == [-5, 5]
  expect result.is_within_bands()
}

test "the most overweight supply a holding that's under its band" {
  result = plan([holding(70, 1, 20), holding(112, 1, 20), holding(118, 1, 20)], 0)
  expect result.transfers
    == [Transfer { from: 1, to: 0, units: 2 }, Transfer { from: 2, to: 0, units: 8 }]
}

test "the most underweight relieve a holding that's over its band" {
  result = plan([holding(130, 1, 20), holding(88, 1, 20), holding(82, 1, 20)], 0)
  expect result.transfers
    == [Transfer { from: 0, to: 1, units: 2 }, Transfer { from: 0, to: 2, units: 8 }]
}

test "of two equal holdings that could give or take a unit, the earlier ends with it" {
  expect plan([holding(11, 1, 5), holding(11, 1, 5), holding(8, 1, 1)], 0).transfers
    == [Transfer { from: 1, to: 2, units: 1 }]

  expect plan([holding(9, 1, 5), holding(9, 1, 5), holding(12, 1, 1)], 0).transfers
    == [Transfer { from: 2, to: 0, units: 1 }]
}

test "an odd unit isn't moved for the sake of rounding" {
  expect plan([holding(33, 1), holding(33, 1), holding(34, 1)], 0).transfers.is_empty()
}

test "a holding with no weight is emptied" {
  expect plan([holding(9, 0), holding(1, 1)], 0).transfers
    == [Transfer { from: 0, to: 1, units: 9 }]
}

test "transfers pass over a holding with no weight while another has room" {
  holdings = [locked(60, 1, 50), holding(140, 1, 10), holding(100, 1, 50), holding(0, 0, 50)]
  expect plan(holdings, 0).transfers == [Transfer { from: 1, to: 2, units: 30 }]
}

test "transfers give a holding with no weight what the others' bands have no room for" {
  holdings = [locked(60, 1, 50), holding(140, 1, 10), holding(100, 1, 20), holding(0, 0, 50)]
  expect plan(holdings, 0).transfers
    == [Transfer { from: 1, to: 2, units: 20 }, Transfer { from: 1, to: 3, units: 10 }]
}

test "when a lock holds too much, the others give what they can spare" {
  result = plan([locked(200, 1), holding(95, 1, 10), holding(5, 1, 10)], 0)
  expect result.transfers == [Transfer { from: 1, to: 2, units: 5 }]
  expect result.outcomes.map(outcome => outcome.is_within_band()) == [false, true, false]
  expect not result.is_within_bands()
}

test "a shortage that a lock causes isn't spread" {
  expect plan([locked(200, 1, 10), holding(90, 1, 10), holding(10, 1, 10)], 0).transfers.is_empty()
}

test "when a lock holds too little, the others take what they have room for" {
  result = plan([locked(0, 1), holding(105, 1, 10), holding(195, 1, 10)], 0)
  expect result.transfers == [Transfer { from: 2, to: 1, units: 5 }]
  expect result.outcomes.map(outcome => outcome.drift) == [-100, 10, 90]
}

test "a lock that's outside its band doesn't set off transfers among the rest" {
  expect plan([locked(80, 1), holding(101, 1, 20), holding(119, 1, 20)], 0).transfers.is_empty()
}

test "what can't be done is refused" {
  expect plan([], 0) fails :no_weight
  expect plan([holding(5, 0)], each(1, -5)) fails :no_weight
  expect plan([locked(5, 1)], 1) fails :all_locked
  expect plan([locked(5, 1)], -1) fails :not_enough(0)
  expect plan([locked(5, 1), holding(7, 1)], each(-8, Int.min_value())) fails :not_enough(7)
  expect plan([locked(5, 1)], 0).adjustments == [0]
}

test "a refused withdrawal can be tried again with the number that it gives" {
  holdings = [locked(50, 1), holding(7, 0), holding(5, 1)]
  expect plan(holdings, -13) fails :not_enough(12)
  expect plan(holdings, -12).adjustments == [0, -7, -5]
}

test "of two things that are wrong, the one with the holdings themselves is reported" {
  most = Int.max_value()
  expect plan([locked(5, 0)], each(1, -1)) fails :no_weight
  expect plan([holding(most, 0), holding(1, 0)], 0) fails :no_weight
  expect plan([locked(most, 1), locked(1, 1)], each(1, -1)) fails :too_large
  expect plan([locked(1, most), locked(1, 1)], each(1, -1)) fails :too_large
  expect plan([locked(most, 1)], 1) fails :all_locked
}

test "each refusal explains itself" {
  expect "{Problem.no_weight}" == "no holding has a weight, so there are no targets"
  expect "{Problem.all_locked}" == "nothing can be added, since every holding is locked"
  expect "{Problem.not_enough(7)}" == "the unlocked holdings only have 7 to withdraw"
  expect "{Problem.too_large}" == "the units or the weights add up to more than 9223372036854775807"
  expect "{Problem.reserve_above_capacity(2)}" == "holding 2 has a reserve above its capacity"
  expect "{Problem.no_room(7)}" == "the unlocked holdings only have room for 7 more"
}

test "totals may be as large as an Int, and no larger" {
  most = Int.max_value()
  expect plan([holding(0, most - 1), holding(0, 1)], most).adjustments == [most - 1, 1]
  expect plan([holding(most - 1, 1), holding(1, most - 1)], -most).adjustments == [1 - most, -1]
  expect plan([holding(most, 0), holding(0, most)], 0).transfers
    == [Transfer { from: 0, to: 1, units: most }]

  expect plan([holding(most, 1)], 1) fails :too_large
  expect plan([holding(most, 1), holding(1, 1)], -1) fails :too_large
  expect plan([holding(1, most), holding(1, 1)], 0) fails :too_large
}
