part of trips

// Whether the transfer has been emptied if, and only if, no limit needed it in its turn.
spec fn has_had_turn(
  positions: [Position],
  full: [Transfer],
  emptied: [Transfer],
  at: Int,
) -> Bool {
  0 <= at < full.size == emptied.size
    and (emptied[at].units > 0) == is_needed_in_turn(positions, full, emptied, full[at])
}

proof fn order_is_strict(transfers: [Transfer]) {
  require are_in_order(transfers)
  decreases transfers.size
  claim every j in 0..transfers.size {
    every i in 0..j { precedes(transfers[i], transfers[j]) }
  }

  if transfers.size > 0 { order_is_strict(transfers[..transfers.size - 1]) }
}

// No two transfers are alike, so one that's been emptied is no longer in the list.
proof fn emptied_are_gone(full: [Transfer], smallest: Int, emptied: [Transfer]) {
  require are_in_order(full), every transfer in full { transfer.units > 0 }
  require has_small_emptied(emptied, full, smallest)
  claim every at, transfer in full { emptied.has(transfer) == (emptied[at].units > 0) }

  order_is_strict(full)
}

proof fn only_earlier_turns_matter(
  positions: [Position],
  full: [Transfer],
  kept: [Transfer],
  other: [Transfer],
  transfer: Transfer,
) {
  require every earlier in full {
    if goes_before(positions, earlier, transfer) { kept.has(earlier) == other.has(earlier) }
  }

  claim is_needed_in_turn(positions, full, kept, transfer)
    == is_needed_in_turn(positions, full, other, transfer)

  unfold is_needed_in_turn(positions, full, kept, transfer)
  unfold is_needed_in_turn(positions, full, other, transfer)
  filter_same(
    full,
    it => kept.has(it) or not goes_before(positions, it, transfer),
    it => other.has(it) or not goes_before(positions, it, transfer),
  )
}

// The units that the loop keeps are those that the transfers so far lead to.
proof fn units_are_current(
  positions: [Position],
  full: [Transfer],
  smallest: Int,
  trips: Trips,
  at: Int,
) {
  require are_in_order(full), every transfer in full { transfer.units > 0 }
  require trips.balance(positions), has_small_emptied(trips.transfers, full, smallest)
  require 0 <= at < full.size, trips.transfers[at].units > 0
  require every i, other in full {
    if trips.transfers[i].units == 0 { goes_before(positions, other, full[at]) }
  }

  claim is_needed(positions, trips.units, full[at])
    == is_needed_in_turn(positions, full, trips.transfers, full[at])

  transfer = full[at]
  so_far = full.filter(it => trips.transfers.has(it) or not goes_before(positions, it, transfer))
  emptied_are_gone(full, smallest, trips.transfers)
  same_rest(
    full,
    trips.transfers,
    it => trips.transfers.has(it) or not goes_before(positions, it, transfer),
  )
  prove received(so_far, transfer.to) == received(trips.transfers, transfer.to)
  prove sent(so_far, transfer.from) == sent(trips.transfers, transfer.from)
  one_can_be_emptied(positions, trips, at)
  unfold is_needed_in_turn(positions, full, trips.transfers, transfer)
}

proof fn same_rest(full: [Transfer], emptied: [Transfer], stays: fn(Transfer) -> Bool) {
  require full.size == emptied.size
  require every at, transfer in emptied {
    if stays(full[at]) { transfer == full[at] and transfer.units > 0 } else { transfer.units == 0 }
  }

  decreases full.size
  claim full.filter(stays) == emptied.filter(transfer => transfer.units > 0)

  if full.size > 0 {
    same_rest(full[..full.size - 1], emptied[..full.size - 1], stays)
  }
}

proof fn turn_is_taken(
  positions: [Position],
  full: [Transfer],
  smallest: Int,
  before: Trips,
  at: Int,
  after: [Transfer],
) {
  require are_in_order(full), every transfer in full { transfer.units > 0 }
  require before.balance(positions), has_small_emptied(before.transfers, full, smallest)
  require 0 <= at < full.size, before.transfers[at].units > 0, full[at].units < smallest
  require every i, other in full {
    if before.transfers[i].units == 0 { goes_before(positions, other, full[at]) }
  }

  require if is_needed(positions, before.units, full[at]) {
    after == before.transfers
  } else {
    after == before.transfers.with_item_at(at, Transfer { ..full[at], units: 0 })
  }

  claim has_had_turn(positions, full, after, at)
  claim every i, earlier in full {
    if goes_before(positions, earlier, full[at])
        and has_had_turn(positions, full, before.transfers, i) {
      has_had_turn(positions, full, after, i)
    }
  }

  units_are_current(positions, full, smallest, before, at)
  emptied_are_gone(full, smallest, before.transfers)
  emptied_are_gone(full, smallest, after)
  only_earlier_turns_matter(positions, full, before.transfers, after, full[at])
  prove every earlier in full {
    if goes_before(positions, earlier, full[at]) {
      is_needed_in_turn(positions, full, before.transfers, earlier)
        == is_needed_in_turn(positions, full, after, earlier)
    }
  } by {
    only_earlier_turns_matter(positions, full, before.transfers, after, earlier)
  }
}

proof fn turns_survive(
  positions: [Position],
  full: [Transfer],
  smallest: Int,
  emptied: [Transfer],
) {
  require has_small_emptied(emptied, full, smallest), every transfer in full { transfer.units > 0 }
  require every at, transfer in full {
    if transfer.units < smallest { has_had_turn(positions, full, emptied, at) }
  }

  spec kept = emptied.filter(transfer => transfer.units > 0)

  claim stay_by_turns(positions, full, smallest, kept)

  prove every transfer in full { kept.has(transfer) == emptied.has(transfer) }
  prove every transfer in full {
    is_needed_in_turn(positions, full, kept, transfer)
      == is_needed_in_turn(positions, full, emptied, transfer)
  } by {
    only_earlier_turns_matter(positions, full, kept, emptied, transfer)
  }

  same_rest(
    full,
    emptied,
    it => it.units >= smallest or is_needed_in_turn(positions, full, kept, it),
  )
  unfold stay_by_turns(positions, full, smallest, kept)
}

proof fn none_is_small(positions: [Position], full: [Transfer], smallest: Int) {
  require every transfer in full { transfer.units > 0 }
  claim if smallest <= 1 { stay_by_turns(positions, full, smallest, full) }

  unfold stay_by_turns(positions, full, smallest, full)
}
