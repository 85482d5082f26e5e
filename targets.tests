const fifth = Share { total: 1000, weight: 1, rate: Rate { units: 1000, weight: 5 } }
const third = Share { total: 100, weight: 1, rate: Rate { units: 100, weight: 3 } }

test "each kind of tolerance gives its band" {
  expect fifth.band(:units(7)) == Band { low: 193, high: 207 }
  expect fifth.band(:of_total(500)) == Band { low: 150, high: 250 }
  expect fifth.band(:of_target(500)) == Band { low: 190, high: 210 }
  expect fifth.band(:units(0)) == Band { low: 200, high: 200 }
}

test "a band is measured from the exact target" {
  expect third.target() == Target { whole: 33, slivers: 1 }
  expect third.band(:units(2)) == Band { low: 32, high: 35 }
  expect third.band(:of_target(500)) == Band { low: 32, high: 35 }
  expect third.band(:of_target(499)) == Band { low: 32, high: 34 }
}

test "the whole numbers on both sides of a target are in its band" {
  expect third.band(:units(0)) == Band { low: 33, high: 34 }
}

test "a band stops at nothing and at everything" {
  expect fifth.band(:of_total(10_000)) == Band { low: 0, high: 1000 }
}

test "a band is measured from the limited target, and brought within the limits" {
  cut = Share { ..fifth, limits: Limits { capacity: 100 } }
  expect cut.band(:of_target(1000)) == Band { low: 90, high: 100 }

  raised = Share { ..fifth, limits: Limits { reserve: 300 } }
  expect raised.band(:of_target(1000)) == Band { low: 300, high: 330 }

  between = Share { ..fifth, limits: Limits { reserve: 195, capacity: 202 } }
  expect between.band(:units(7)) == Band { low: 195, high: 202 }
}

test "a reserve above the total is both ends of the band" {
  share = Share { ..fifth, limits: Limits { reserve: 1005 } }
  expect share.band(:units(each(0, 50))) == Band { low: 1005, high: 1005 }
}

test "drift drops the fraction of a unit" {
  expect [31, 32, 33, 34, 35].map(units => third.target().drift(units)) == [-2, -1, 0, 0, 1]
  expect [199, 200, 201].map(units => fifth.target().drift(units)) == [-1, 0, 1]
}

test "the largest numbers don't overflow" {
  most = Int.max_value()
  share = Share { total: most, weight: most, rate: Rate { units: most, weight: most } }
  expect share.target() == Target { whole: most, slivers: 0 }
  tolerance = each(Tolerance.units(most), :of_total(10_000), :of_target(10_000))
  expect share.band(tolerance) == Band { low: 0, high: most }
}
