// Plans for a million holdings, whose units come to nearly the most that an Int can hold. They have
// no limits at first, and then each has a reserve and a capacity. Each plan is made again with a
// smallest transfer.
import random
import steering { Holding, Plan }

const count = 1_000_000
const smallest_transfer = 2_000_000_000_000

fn can_plan(name: Str, holdings: [Holding]) -> Bool {
  for amount in [1_000_000_000_000_000_000, -1_000_000_000_000_000_000] {
    started = Clock.monotonic()
    plan = steering.plan(holdings, amount)
    elapsed = Clock.monotonic() - started
    Console.print("{amount}, {name}: {plan.transfers.size} transfers in {elapsed}")
    if plan.adjustments.sum() != amount { return false }
    if not (plan.is_within_bands() and plan.is_within_limits()) { return false }
    if not can_leave_out(holdings, amount, plan) { return false }
  }

  true
}

fn can_leave_out(holdings: [Holding], amount: Int, full: Plan) -> Bool {
  started = Clock.monotonic()
  plan = steering.plan(holdings, amount, smallest_transfer)
  elapsed = Clock.monotonic() - started
  Console.print("  with a smallest transfer: {plan.transfers.size} transfers in {elapsed}")
  plan.units_left_out > 0
    and plan.units_left_out == units_moved(full) - units_moved(plan)
    and plan.is_within_limits()
}

fn units_moved(plan: Plan) -> Int { plan.transfers.sum(transfer => transfer.units) }

fn main() -> u8 {
  var rng = random.new(1)
  var holdings = List.filled_by(count, _ => Holding {
    units: rng.below(16_000_000_000_000),
    weight: rng.below(9_000_000_000_000),
    tolerance: :of_target(rng.below(2000)),
  })

  if not can_plan("no limits", holdings) { return 1 }

  for edit holding in holdings {
    holding.reserve = rng.below(8_000_000_000_000)
    holding.capacity = holding.reserve + rng.below(16_000_000_000_000)
  }

  if can_plan("limits", holdings) { 0 } else { 1 }
}
