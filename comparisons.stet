// The claims that compare two calls of `plan`. Those about one call are on `plan` itself.

part of steering

// A caller who's told that there's not enough can withdraw that many units, and not one more.
pub proof fn smaller_withdrawal_succeeds(holdings: [Holding], amount: Int, retry: Int) {
  require Int.min_value() <= retry <= 0
  claim if plan(holdings, amount) fails :not_enough(most) {
    (plan(holdings, retry) succeeds) == (-retry <= most)
  }
}

// A caller who's told that there's no room can add that many units, and not one more.
pub proof fn smaller_addition_succeeds(holdings: [Holding], amount: Int, retry: Int) {
  require 0 <= retry <= Int.max_value()
  claim if plan(holdings, amount) fails :no_room(most) {
    (plan(holdings, retry) succeeds) == (retry <= most)
  }
}

// A smallest transfer only takes smaller ones out of the full plan, and accounts for their units.
// Both lists are in the one order that `are_in_order` allows, so the rest keep their places.
pub proof fn only_small_transfers_go(holdings: [Holding], amount: Int, smallest: Units) {
  claim (plan(holdings, amount, smallest) succeeds) == (plan(holdings, amount) succeeds)
  claim if plan(holdings, amount) fails problem {
    plan(holdings, amount, smallest) fails other and other == problem
  }

  claim if (plan(holdings, amount) succeeds) and (plan(holdings, amount, smallest) succeeds) {
    plan(holdings, amount, smallest).is_part_of(plan(holdings, amount), holdings, smallest)
  }
}

// Raising the smallest transfer never adds a trip, unless the holdings with no weight are then sent
// fewer units.
pub proof fn raising_adds_no_trip(holdings: [Holding], amount: Int, lower: Units, higher: Units) {
  require lower <= higher

  spec before = plan(holdings, amount, lower)
  spec after = plan(holdings, amount, higher)

  claim if (plan(holdings, amount) succeeds)
      and after.sent_to_weightless(holdings) >= before.sent_to_weightless(holdings) {
    after.transfers.size <= before.transfers.size
      and every transfer in after.transfers { before.transfers.has(transfer) }
  } by {
    // The plan with the lower size is taken from the full plan.
    only_small_transfers_go(holdings, amount, lower)

    // The one with the higher size is taken from the same full plan.
    only_small_transfers_go(holdings, amount, higher)
    higher_keeps_fewer(holdings, plan(holdings, amount), lower, higher, before, after)
  }
}
