// Compares drawn plans with each other, which needs no model.
import sim
import steering { Holding, Plan }
import ./generators { SmallAmount, drawn_holding, drawn_larger_holding, with_drawn_limits }

fn units_moved(holdings: [Holding], amount: Int) -> Int? {
  plan = steering.plan(holdings, amount) catch _ { return none }
  plan.transfers.sum(transfer => transfer.units)
}

type FewHoldings = Int where 2 <= it <= 6

test "as many units are moved if the list is reversed" (count: FewHoldings) {
  holdings = List.filled_by(count, _ => drawn_holding())
  bounded = holdings.map(holding => with_drawn_limits(holding, 8))
  for amount in -12..=12 {
    expect units_moved(holdings, amount) == units_moved(holdings.reversed(), amount)
    expect units_moved(bounded, amount) == units_moved(bounded.reversed(), amount)
  }
}

fn sent_to_weightless(holdings: [Holding], plan: Plan) -> Int {
  plan.transfers.filter(it => holdings[it.to].weight == 0).sum(it => it.units)
}

// Tries each smallest transfer that could make a difference, against each lower one.
fn expect_no_added_trips(holdings: [Holding], amount: Int) {
  full = steering.plan(holdings, amount) catch _ { return }
  sizes = full.transfers.map(transfer => transfer.units).sorted()
  plans = [full] + sizes.map(units => steering.plan(holdings, amount, units + 1))
  for at, raised in plans {
    for lower in plans[..at] {
      if sent_to_weightless(holdings, raised) >= sent_to_weightless(holdings, lower) {
        expect raised.transfers.size <= lower.transfers.size
        expect raised.transfers.all(transfer => lower.transfers.has(transfer))
      }
    }
  }
}

test "raising the smallest transfer adds no trip, unless a holding with no weight gets less" (
  amount: SmallAmount,
) {
  may_lock = Sim.below(2) == 0
  holdings = List.filled_by(3 + Sim.below(20), _ => {
    with_drawn_limits(drawn_larger_holding(1, may_lock), 60)
  })

  expect_no_added_trips(holdings, amount)
}

fn expect_settled(holdings: [Holding], plan: Plan) {
  after =
    List.filled_by(holdings.size, i => Holding { ..holdings[i], units: plan.outcomes[i].units })
  again = steering.plan(after, 0)
  expect again.transfers.is_empty() and again.outcomes == plan.outcomes
}

test "after a plan is carried out, there's nothing more to transfer" (
  drawn: List<Holding>,
  amount: Int,
) {
  holdings = drawn.map(holding => Holding { ..holding, reserve: 0, capacity: none })
  plan = steering.plan(holdings, amount) catch _ { return }
  expect_settled(holdings, plan)
  expect plan.is_within_bands() or holdings.any(holding => holding.is_locked)
}

test "after a plan with limits of any size is carried out, there's nothing more to transfer" (
  drawn: List<Holding>,
  amount: Int,
) {
  holdings =
    drawn.map(it => Holding { ..it, reserve: min(it.reserve, it.capacity else it.reserve) })
  plan = steering.plan(holdings, amount) catch _ { return }
  expect_settled(holdings, plan)
}
