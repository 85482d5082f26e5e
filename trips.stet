// Leaves out the transfers that are too small to be worth a trip.
//
// That may leave a holding outside its band, but a small transfer stays if a limit needs it. Where
// a limit needs only some of them, the order matters, so each takes a turn:
// 1. Those to a holding with no weight come before the others.
// 2. Within each of those two groups, the smaller comes first.
// 3. Of two of the same size, the earlier comes first.
//
// In its turn, a transfer is struck out unless its taker would then end under its reserve, or its
// giver over its capacity, counting all those that haven't been struck out so far.

part proofs/trips, proofs/turns

import ./positions { Position }
import ./rebalancing { breach, strays_only_for_limits }
import ./targets { Limits, Units }
import ./transfers { Transfer, are_in_order, precedes, received, sent }

pub data Trips {
  transfers: List<Transfer>,
  // What each holding has once they've been made.
  units: List<Units>,
  units_left_out: Units = 0,
}

pub fn leave_out_small(positions: [Position], take full: Trips, smallest: Units) -> Trips {
  proved require full.start_from(positions)
  claim result.start_from(positions) and result.are_part_of(full, positions, smallest)
  claim if smallest <= 1 { result.units_left_out == full.units_left_out }
  claim result.are_all_needed(positions, smallest)
  claim are_kept_by_turns(as_adjusted(positions), full.transfers, smallest, result.transfers)

  proof none_is_small(as_adjusted(positions), full.transfers, smallest)

  // Every transfer moves at least one unit.
  if smallest <= 1 { return full }

  var kept = strike_out_needless(positions, full, smallest)
  spec marked = kept
  kept.transfers.retain(transfer => transfer.units > 0)
  proof struck_out_can_go(positions, full, smallest, marked, kept)
  proof turns_survive(as_adjusted(positions), full.transfers, smallest, marked.transfers)
  kept
}

// Gives each small transfer its turn. One that's struck out stays in the list with 0 units, since
// removing it there and then would change the indexes in the later turns, and take quadratic time.
fn strike_out_needless(positions: [Position], full: Trips, smallest: Units) -> Trips {
  spec holdings = as_adjusted(positions)

  proved require full.start_from(positions)
  claim result.balance(positions) and result.account_for(full, positions)
  claim has_small_struck_out(result.transfers, full.transfers, smallest)
  claim every transfer in result.transfers {
    if 0 < transfer.units < smallest { is_needed(positions, result.units, transfer) }
  }

  claim every at, transfer in full.transfers {
    if transfer.units < smallest { has_had_turn(holdings, full.transfers, result.transfers, at) }
  }

  proof givers_never_take(positions, full)
  turns = small_in_turn(positions, full.transfers, smallest)
  var kept = full
  for turn, at in turns {
    invariant kept.balance(positions) and kept.account_for(full, positions)
    invariant has_small_struck_out(kept.transfers, full.transfers, smallest)
    invariant every i in turn..turns.size { kept.transfers[turns[i]].units > 0 }
    invariant every i in 0..turn {
      kept.transfers[turns[i]].units == 0
        or is_needed(positions, kept.units, full.transfers[turns[i]])
    }

    invariant every i in 0..turn {
      has_had_turn(holdings, full.transfers, kept.transfers, turns[i])
    }

    transfer = full.transfers[at]
    spec before = kept
    prove every i, other in full.transfers {
      if kept.transfers[i].units == 0 { goes_before(holdings, other, transfer) }
    }

    if not is_needed(positions, kept.units, transfer) {
      proof one_can_be_struck_out(positions, kept, at)
      kept.transfers[at].units = 0
      kept.units[transfer.from] += transfer.units
      kept.units[transfer.to] -= transfer.units
      kept.units_left_out += transfer.units
      proof still_balances(positions, before, at, kept)
    }

    proof turn_is_taken(positions, full.transfers, smallest, before, at, kept.transfers)
  }

  kept
}

// The place of the transfer at index `at` in the order. Turns are compared a field at a time.
data Turn { group: Int, units: Units, at: Size }

Turn is Ordered

fn group_for(taker: Position) -> Int {
  if taker.has_weight { 2 } else { 1 }
}

// Returns the indexes of the small transfers, in the order of their turns.
fn small_in_turn(positions: [Position], transfers: [Transfer], smallest: Units) -> List<Size> {
  spec holdings = as_adjusted(positions)

  proved require are_in_order(transfers)
  proved require every transfer in transfers { transfer.to < positions.size }
  claim every at in result { at < transfers.size and transfers[at].units < smallest }
  claim every at, transfer in transfers { transfer.units >= smallest or result.has(at) }
  claim every j in 0..result.size {
    every i in 0..j {
      goes_before(holdings, transfers[result[i]], transfers[result[j]])
    }
  }

  var turns = List<Turn>()
  for at, transfer in transfers {
    invariant every turn in turns { turn.at < at and transfers[turn.at].units < smallest }
    invariant every i in 0..at {
      transfers[i].units >= smallest or turns.any(turn => turn.at == i)
    }

    invariant turns.all_distinct(turn => turn.at)
    invariant every turn in turns {
      turn.group == group_for(positions[transfers[turn.at].to])
        and turn.units == transfers[turn.at].units
    }

    if transfer.units < smallest {
      turns.push(Turn { group: group_for(positions[transfer.to]), units: transfer.units, at })
    }
  }

  turns.sort()
  proof order_is_strict(transfers)
  turns.map(turn => turn.at)
}

// Whether, without the transfer, its taker would end with too little or its giver with too much.
fn is_needed(positions: [Position], units: [Units], transfer: Transfer) -> Bool {
  transfer.units > units[transfer.to] - positions[transfer.to].limits.reserve
    or transfer.units > positions[transfer.from].limits.capacity - units[transfer.from]
}

pub spec fn Trips.units_in_all(self) -> Int {
  @transfers.sum(transfer => transfer.units) + @units_left_out
}

pub spec fn Trips.start_from(self, positions: [Position]) -> Bool {
  @balance(positions)
    and are_in_order(@transfers)
    and every transfer in @transfers { transfer.units > 0 }
}

// Whether the transfers lead from the positions to the units, and no holding sends and receives.
pub spec fn Trips.balance(self, positions: [Position]) -> Bool {
  @units.size == positions.size
    and @units_in_all() <= Int.max_value()
    and (every transfer in @transfers {
      transfer.from < positions.size and transfer.to < positions.size
    })
    and every i, position in positions {
      sent(@transfers, i) == max(position.units - @units[i], 0)
        and received(@transfers, i) == max(@units[i] - position.units, 0)
    }
}

// Whether these are the full trips, less some small ones that no limit needs.
pub spec fn Trips.are_part_of(self, full: Trips, positions: [Position], smallest: Int) -> Bool {
  @account_for(full, positions)
    and (every transfer in @transfers { full.transfers.has(transfer) })
    and (every transfer in full.transfers { transfer.units < smallest or @transfers.has(transfer) })
}

// Whether these do as much for the limits as the full trips, and count the units that they don't
// move.
pub spec fn Trips.account_for(self, full: Trips, positions: [Position]) -> Bool {
  @units.sum() == full.units.sum()
    and @units_in_all() == full.units_in_all()
    and @units_left_out >= full.units_left_out
    and meet_limits_as(positions, @units, full.units)
    and if @units_left_out == full.units_left_out {
      @transfers == full.transfers and @units == full.units
    }
}

pub spec fn Trips.are_all_needed(self, positions: [Position], smallest: Int) -> Bool {
  @units.size == positions.size and every transfer in @transfers {
    transfer.from < positions.size
      and transfer.to < positions.size
      and (transfer.units >= smallest or is_needed(positions, @units, transfer))
  }
}

// Whether each holding goes part of the way to its full units, and far enough for its limits.
pub spec fn meet_limits_as(positions: [Position], units: [Units], full: [Units]) -> Bool {
  positions.size == units.size == full.size and every i, position in positions {
    min(full[i], max(position.units, position.limits.reserve))
      <= units[i]
      <= max(full[i], min(position.units, position.limits.capacity))
  }
}

// A holding after its adjustment and before any transfer, with just what the turns depend on.
pub spec data AdjustedHolding { units: Int, limits: Limits, has_weight: Bool }

pub spec fn as_adjusted(positions: [Position]) -> [AdjustedHolding] {
  positions.map(it => AdjustedHolding {
    units: it.units,
    limits: it.limits,
    has_weight: it.has_weight,
  })
}

// Whether the transfers that stay are the large ones, and the small ones that a limit needs when
// their turns come.
pub spec fn are_kept_by_turns(
  holdings: [AdjustedHolding],
  full: [Transfer],
  smallest: Int,
  kept: [Transfer],
) -> Bool {
  opaque
  kept == full.filter(it => it.units >= smallest or is_needed_in_turn(holdings, full, kept, it))
}

// Whether, without the transfer, its taker would end under its reserve or its giver over its
// capacity, counting all those that haven't been left out before it.
pub spec fn is_needed_in_turn(
  holdings: [AdjustedHolding],
  full: [Transfer],
  kept: [Transfer],
  transfer: Transfer,
) -> Bool {
  opaque
  giver = holdings.get(transfer.from) else return false
  taker = holdings.get(transfer.to) else return false
  so_far = full.filter(other => kept.has(other) or not goes_before(holdings, other, transfer))
  taker.units + received(so_far, transfer.to) - transfer.units < taker.limits.reserve
    or giver.units - sent(so_far, transfer.from) + transfer.units > giver.limits.capacity
}

// The transfers are listed by giver and then by taker, so those say which of two is the earlier.
pub spec fn goes_before(holdings: [AdjustedHolding], first: Transfer, second: Transfer) -> Bool {
  if is_to_weightless(holdings, first) != is_to_weightless(holdings, second) {
    return is_to_weightless(holdings, first)
  }

  (first.units, first.from, first.to) < (second.units, second.from, second.to)
}

pub spec fn is_to_weightless(holdings: [AdjustedHolding], transfer: Transfer) -> Bool {
  transfer.to < holdings.size and not holdings[transfer.to].has_weight
}
