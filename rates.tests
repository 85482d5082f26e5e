// A rate depends on the total that it's given, so the holdings' own units are all 0.
import ./tests/helpers { holding }

test "with no limit in the way, the rate is the total over the weights" {
  holdings = [holding(0, weight: 2), holding(0, reserve: 33, capacity: 34)]
  expect common_rate(holdings, 100) == Rate { units: 100, weight: 3 }
}

test "the others share what a capacity turns away, and the cost of a reserve" {
  capped = [holding(0, weight: 6, capacity: 400), holding(0, weight: 3), holding(0)]
  expect common_rate(capped, 1001) == Rate { units: 601, weight: 4 }

  reserved = [holding(0, weight: 6), holding(0, weight: 3), holding(0, reserve: 80)]
  expect common_rate(reserved, 500) == Rate { units: 420, weight: 9 }
}

test "one limit can keep another from being reached" {
  at_reserve = [holding(0, capacity: 90), holding(0, reserve: 160), holding(0)]
  expect common_rate(at_reserve, 300) == Rate { units: 140, weight: 2 }

  at_capacity = [holding(0, capacity: 40), holding(0, reserve: 110), holding(0)]
  expect common_rate(at_capacity, 300) == Rate { units: 260, weight: 2 }
}

test "if no rate gives the total, it's the nearer extreme" {
  holdings = [holding(0, reserve: 10, capacity: 20), holding(0, weight: 0, reserve: 5)]
  expect common_rate(holdings, 14) == lowest
  expect common_rate(holdings, 26) == highest
}

test "the largest numbers don't overflow, and the closest rates are told apart" {
  most = Int.max_value()
  half = most / 2
  all_reserved = [holding(0, weight: most - 1), holding(0, reserve: most)]
  expect common_rate(all_reserved, most).units == 0

  close = [
    holding(0, weight: half, capacity: half - 1),
    holding(0, weight: half + 1, reserve: half),
  ]
  expect common_rate(close, most) == Rate { units: half + 2, weight: half + 1 }
}

type Small = Int where 0 <= it <= 6
data SmallHolding { weight: Small, reserve: Small, room: Small }

test "every total between the extremes is met exactly" (drawn: [SmallHolding; 5]) {
  holdings = drawn.map(
    it => holding(0, weight: it.weight, reserve: it.reserve, capacity: it.reserve + it.room)
  )
  if drawn.all(it => it.weight == 0) { return }
  least = drawn.sum(it => it.reserve)
  for total in least..=least + drawn.filter(it => it.weight > 0).sum(it => it.room) {
    expect surplus(holdings, total, common_rate(holdings, total)) == 0
  }
}
