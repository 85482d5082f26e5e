fn holding(weight: Units, reserve: Units = 0, capacity: Units? = none) -> Holding {
  Holding { units: 0, weight, tolerance: :units(0), reserve, capacity }
}

test "with no limit in the way, the rate is the total over the weights" {
  expect common_rate([holding(2), holding(1, 33, 34)], 100) == Rate { units: 100, weight: 3 }
}

test "the others share what a capacity turns away, and the cost of a reserve" {
  expect common_rate([holding(6, capacity: 400), holding(3), holding(1)], 1001)
    == Rate { units: 601, weight: 4 }
  expect common_rate([holding(6), holding(3), holding(1, 80)], 500)
    == Rate { units: 420, weight: 9 }
}

test "one limit can keep another from being reached" {
  expect common_rate([holding(1, capacity: 90), holding(1, 160), holding(1)], 300)
    == Rate { units: 140, weight: 2 }
  expect common_rate([holding(1, capacity: 40), holding(1, 110), holding(1)], 300)
    == Rate { units: 260, weight: 2 }
}

test "if no rate gives the total, it's the nearer extreme" {
  holdings = [holding(1, 10, 20), holding(0, 5)]
  expect common_rate(holdings, 14) == lowest
  expect common_rate(holdings, 26) == highest
}

test "the largest numbers don't overflow, and the closest rates are told apart" {
  most = Int.max_value()
  half = most / 2
  expect common_rate([holding(most - 1), holding(1, most)], most).units == 0
  expect common_rate([holding(half, capacity: half - 1), holding(half + 1, half)], most)
    == Rate { units: half + 2, weight: half + 1 }
}

type Small = Int where 0 <= it <= 6
data SmallHolding { weight: Small, reserve: Small, room: Small }

test "every total between the extremes is met exactly" (drawn: [SmallHolding; 5]) {
  holdings = drawn.map(it => holding(it.weight, it.reserve, it.reserve + it.room))
  if drawn.all(it => it.weight == 0) { return }
  least = drawn.sum(it => it.reserve)
  for total in least..=least + drawn.filter(it => it.weight > 0).sum(it => it.room) {
    expect surplus(holdings, total, common_rate(holdings, total)) == 0
  }
}
