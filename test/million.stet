// Plans for a million holdings, whose units come to nearly the most that an Int can hold.
import random
import steering { Holding }

const count = 1_000_000

fn main() -> u8 {
  var rng = random.new(1)
  holdings = List.filled_by(count, _ => Holding {
    units: rng.below(16_000_000_000_000),
    weight: rng.below(9_000_000_000_000),
    tolerance: :of_target(rng.below(2000)),
  })

  for amount in [1_000_000_000_000_000_000, -1_000_000_000_000_000_000] {
    started = Clock.monotonic()
    plan = steering.plan(holdings, amount)
    Console.print("{amount}: {plan.transfers.size} transfers in {Clock.monotonic() - started}")
    if plan.adjustments.sum() != amount or not plan.is_within_bands() { return 1 }
  }

  0
}
