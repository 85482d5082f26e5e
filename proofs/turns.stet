part of trips

// Whether these are the indexes of all the small transfers, in the order of their turns.
spec fn are_the_turns(
  holdings: [AdjustedHolding],
  full: [Transfer],
  smallest: Int,
  turns: [Size],
) -> Bool {
  (every at in turns { at < full.size and full[at].units < smallest })
    and (every at, transfer in full { transfer.units >= smallest or turns.has(at) })
    and every j in 0..turns.size {
      every i in 0..j { goes_before(holdings, full[turns[i]], full[turns[j]]) }
    }
}

// Whether the transfer has been struck out if, and only if, no limit needed it in its turn.
spec fn has_had_turn(
  holdings: [AdjustedHolding],
  full: [Transfer],
  marked: [Transfer],
  at: Int,
) -> Bool {
  0 <= at < full.size == marked.size
    and (marked[at].units > 0) == is_needed_in_turn(holdings, full, marked, full[at])
}

// Whether the first `count` turns have been taken by the rule, and the later ones not at all. A
// transfer that stayed is still needed.
spec fn are_settled_up_to(
  count: Int,
  turns: [Size],
  positions: [Position],
  full: [Transfer],
  kept: Trips,
) -> Bool {
  kept.units.size == positions.size and kept.transfers.size == full.size and every i, at in turns {
    at < full.size
      and full[at].from < positions.size
      and full[at].to < positions.size
      and if i < count {
        has_had_turn(as_adjusted(positions), full, kept.transfers, at)
          and (kept.transfers[at].units == 0 or is_needed(positions, kept.units, full[at]))
      } else {
        kept.transfers[at].units > 0
      }
  }
}

spec fn only_earlier_are_struck_out(
  holdings: [AdjustedHolding],
  full: [Transfer],
  marked: [Transfer],
  at: Int,
) -> Bool {
  0 <= at < full.size == marked.size and every i, other in full {
    if marked[i].units == 0 { goes_before(holdings, other, full[at]) }
  }
}

proof fn order_is_strict(transfers: [Transfer]) {
  require are_in_order(transfers)
  decreases transfers.size
  claim every j in 0..transfers.size {
    every i in 0..j { precedes(transfers[i], transfers[j]) }
  }

  if transfers.size > 0 { order_is_strict(transfers[..transfers.size - 1]) }
}

// No two transfers are alike, so one that's been struck out is no longer in the list.
proof fn struck_out_are_gone(full: [Transfer], smallest: Int, marked: [Transfer]) {
  require are_nonzero_and_in_order(full)
  require has_small_struck_out(marked, full, smallest)
  claim every at, transfer in full { marked.has(transfer) == (marked[at].units > 0) }
}

proof fn only_earlier_turns_matter(
  holdings: [AdjustedHolding],
  full: [Transfer],
  kept: [Transfer],
  other: [Transfer],
  transfer: Transfer,
) {
  require every earlier in full {
    if goes_before(holdings, earlier, transfer) { kept.has(earlier) == other.has(earlier) }
  }

  claim is_needed_in_turn(holdings, full, kept, transfer)
    == is_needed_in_turn(holdings, full, other, transfer)
}

// The units that the loop keeps are those that the transfers so far lead to.
proof fn units_are_current(
  positions: [Position],
  full: [Transfer],
  smallest: Int,
  trips: Trips,
  at: Int,
) {
  spec holdings = as_adjusted(positions)

  require are_nonzero_and_in_order(full)
  require trips.lead_from(positions), has_small_struck_out(trips.transfers, full, smallest)
  require 0 <= at < full.size, trips.transfers[at].units > 0
  require only_earlier_are_struck_out(holdings, full, trips.transfers, at)

  claim is_needed(positions, trips.units, full[at])
    == is_needed_in_turn(holdings, full, trips.transfers, full[at])

  transfer = full[at]
  so_far = full.filter(it => trips.transfers.has(it) or not goes_before(holdings, it, transfer))
  struck_out_are_gone(full, smallest, trips.transfers)
  prove received(so_far, transfer.to) == received(trips.transfers, transfer.to)
  prove sent(so_far, transfer.from) == sent(trips.transfers, transfer.from)
  one_can_be_struck_out(positions, trips, at)
}

proof fn same_rest(full: [Transfer], marked: [Transfer], stays: fn(Transfer) -> Bool) {
  require full.size == marked.size
  require every at, transfer in marked {
    if stays(full[at]) { transfer == full[at] and transfer.units > 0 } else { transfer.units == 0 }
  }

  decreases full.size
  claim full.filter(stays) == marked.filter(transfer => transfer.units > 0)

  if full.size > 0 {
    same_rest(full[..full.size - 1], marked[..full.size - 1], stays)
  }
}

proof fn turn_is_taken(
  positions: [Position],
  full: [Transfer],
  smallest: Int,
  before: Trips,
  at: Int,
  after: [Transfer],
) {
  spec holdings = as_adjusted(positions)

  require are_nonzero_and_in_order(full)
  require before.lead_from(positions), has_small_struck_out(before.transfers, full, smallest)
  require 0 <= at < full.size, before.transfers[at].units > 0, full[at].units < smallest
  require only_earlier_are_struck_out(holdings, full, before.transfers, at)
  require if is_needed(positions, before.units, full[at]) {
    after == before.transfers
  } else {
    after == before.transfers.with_item_at(at, Transfer { ..full[at], units: 0 })
  }

  claim has_had_turn(holdings, full, after, at)
  claim every i, earlier in full {
    if goes_before(holdings, earlier, full[at])
        and has_had_turn(holdings, full, before.transfers, i) {
      has_had_turn(holdings, full, after, i)
    }
  }

  units_are_current(positions, full, smallest, before, at)
  prove every earlier in full {
    if goes_before(holdings, earlier, full[at]) {
      is_needed_in_turn(holdings, full, before.transfers, earlier)
        == is_needed_in_turn(holdings, full, after, earlier)
    }
  } by {
    only_earlier_turns_matter(holdings, full, before.transfers, after, earlier)
  }
}

// Striking out a transfer leaves its giver with more and its taker with less, and no holding is
// both. So those that stayed before it are still needed.
proof fn one_more_is_settled(
  positions: [Position],
  full: [Transfer],
  smallest: Int,
  turns: [Size],
  turn: Int,
  before: Trips,
  after: Trips,
) {
  spec holdings = as_adjusted(positions)

  require are_nonzero_and_in_order(full), are_the_turns(holdings, full, smallest, turns)
  require before.lead_from(positions), has_small_struck_out(before.transfers, full, smallest)
  require 0 <= turn < turns.size, are_settled_up_to(turn, turns, positions, full, before)
  require if is_needed(positions, before.units, full[turns[turn]]) {
    after == before
  } else {
    after.have_one_struck_out(before, turns[turn])
  }

  claim are_settled_up_to(turn + 1, turns, positions, full, after)

  at = turns[turn]
  turn_is_taken(positions, full, smallest, before, at, after.transfers)
  prove every i in 0..turn + 1 {
    after.transfers[turns[i]].units == 0 or is_needed(positions, after.units, full[turns[i]])
  } by {
    one_can_be_struck_out(positions, before, at)
    if before.transfers[turns[i]].units > 0 { one_can_be_struck_out(positions, before, turns[i]) }
  }
}

proof fn turns_survive(
  holdings: [AdjustedHolding],
  full: [Transfer],
  smallest: Int,
  marked: [Transfer],
) {
  require has_small_struck_out(marked, full, smallest),
    every transfer in full { transfer.units > 0 }
  require every at, transfer in full {
    if transfer.units < smallest { has_had_turn(holdings, full, marked, at) }
  }

  spec kept = marked.filter(transfer => transfer.units > 0)

  claim are_kept_by_turns(holdings, full, smallest, kept)

  prove every transfer in full {
    is_needed_in_turn(holdings, full, kept, transfer)
      == is_needed_in_turn(holdings, full, marked, transfer)
  } by {
    only_earlier_turns_matter(holdings, full, kept, marked, transfer)
  }

  same_rest(full, marked, it => it.units >= smallest or is_needed_in_turn(holdings, full, kept, it))
}

pub spec fn sent_to_weightless(holdings: [AdjustedHolding], transfers: [Transfer]) -> Int {
  transfers.sum(it => if is_to_weightless(holdings, it) { it.units } else { 0 })
}

// The transfers to holdings with no weight go first, so the higher size keeps no new one of those.
// If it keeps as many units then it keeps them all, and the other turns start from the same place.
pub proof fn higher_keeps_fewer(
  holdings: [AdjustedHolding],
  full: [Transfer],
  lower: Int,
  higher: Int,
  before: [Transfer],
  after: [Transfer],
) {
  require lower <= higher, every transfer in full { transfer.units > 0 }
  require are_kept_by_turns(holdings, full, lower, before),
    are_kept_by_turns(holdings, full, higher, after)
  require sent_to_weightless(holdings, after) >= sent_to_weightless(holdings, before)

  claim after.size <= before.size and every transfer in after { before.has(transfer) }

  are_decided_by_turns(holdings, full, lower, before)
  are_decided_by_turns(holdings, full, higher, after)
  prove every it in full {
    if is_to_weightless(holdings, it) and it.units < lower { before.has(it) == after.has(it) }
  } by {
    turns_agree(holdings, full, lower, higher, before, after, it)
  }

  prove sent_to_weightless(holdings, after)
    == full.sum(it => if is_to_weightless(holdings, it) and after.has(it) { it.units } else { 0 })

  // Each has some units, so to lose any of them would be to send fewer.
  prove every it in full {
    if is_to_weightless(holdings, it) { before.has(it) == after.has(it) }
  }

  prove every it in full {
    if it.units < lower { before.has(it) == after.has(it) }
  } by {
    turns_agree(holdings, full, lower, higher, before, after, it)
  }

  prove full.count(it => after.has(it)) <= full.count(it => before.has(it))
}

spec fn are_decided(
  holdings: [AdjustedHolding],
  full: [Transfer],
  smallest: Int,
  kept: [Transfer],
) -> Bool {
  every it in full {
    kept.has(it) == (it.units >= smallest or is_needed_in_turn(holdings, full, kept, it))
  }
}

proof fn are_decided_by_turns(
  holdings: [AdjustedHolding],
  full: [Transfer],
  smallest: Int,
  kept: [Transfer],
) {
  require are_kept_by_turns(holdings, full, smallest, kept)
  claim are_decided(holdings, full, smallest, kept)
  claim kept == full.filter(it => kept.has(it))
}

// A transfer that's under both sizes has the same fate with each, since all before it have.
proof fn turns_agree(
  holdings: [AdjustedHolding],
  full: [Transfer],
  lower: Int,
  higher: Int,
  before: [Transfer],
  after: [Transfer],
  transfer: Transfer,
) {
  require are_decided(holdings, full, lower, before), are_decided(holdings, full, higher, after)
  require full.has(transfer), transfer.units < lower <= higher
  require is_to_weightless(holdings, transfer) or every it in full {
    if is_to_weightless(holdings, it) { before.has(it) == after.has(it) }
  }

  decreases (transfer.units, transfer.from, transfer.to)
  claim before.has(transfer) == after.has(transfer)

  prove every it in full {
    if goes_before(holdings, it, transfer)
        and is_to_weightless(holdings, it) == is_to_weightless(holdings, transfer) {
      before.has(it) == after.has(it)
    }
  } by {
    turns_agree(holdings, full, lower, higher, before, after, it)
  }

  only_earlier_turns_matter(holdings, full, before, after, transfer)
}
