// Leaves out the transfers that are too small to be worth a trip.
//
// That may leave a holding outside its band, but a small transfer stays if a limit needs it. Where
// a limit needs only some of them, the order matters, so each takes a turn:
// 1. Those to a holding with no weight come before the others.
// 2. Within each of those two groups, the smaller comes first.
// 3. Of two of the same size, the earlier comes first.
//
// In its turn, a transfer is struck out unless its taker would then end under its reserve, or its
// giver over its capacity, counting all those that haven't been struck out so far.

part proofs/trips, proofs/turns

import ./positions { Position }
import ./rebalancing { breach, strays_only_for_limits }
import ./targets { Limits, Units }
import ./transfers { Transfer, are_in_order, precedes, received, sent }

pub data Trips {
  transfers: List<Transfer>,
  // What each holding has once they've been made.
  units: List<Units>,
  units_left_out: Units = 0,
}

pub fn leave_out_small(positions: [Position], take full: Trips, smallest: Units) -> Trips {
  proved require full.lead_from(positions) and are_nonzero_and_in_order(full.transfers)
  claim result.lead_from(positions) and are_nonzero_and_in_order(result.transfers)
  claim result.lack_only_small(full, smallest) and result.count_what_is_left_out(full)
  claim meet_limits_as(positions, result.units, full.units)
  claim if smallest <= 1 { result.units_left_out == full.units_left_out }
  claim result.need_each_small(positions, smallest)
  claim are_kept_by_turns(as_adjusted(positions), full.transfers, smallest, result.transfers)

  // Every transfer moves at least one unit.
  if smallest <= 1 { return full }

  var kept = strike_out_needless(positions, full, smallest)
  spec marked = kept  // These still have the ones that are struck out.
  kept.transfers.retain(transfer => transfer.units > 0)
  proof struck_out_can_go(positions, full, smallest, marked, kept)
  proof turns_survive(as_adjusted(positions), full.transfers, smallest, marked.transfers)
  kept
}

// Gives each small transfer its turn. One that's struck out stays in the list with 0 units, since
// removing it there and then would change the indexes in the later turns, and take quadratic time.
fn strike_out_needless(positions: [Position], full: Trips, smallest: Units) -> Trips {
  spec holdings = as_adjusted(positions)

  proved require full.lead_from(positions) and are_nonzero_and_in_order(full.transfers)
  claim result.are_marked_from(full, positions, smallest)
  claim every transfer in result.transfers {
    if 0 < transfer.units < smallest { is_needed(positions, result.units, transfer) }
  }

  claim every at, transfer in full.transfers {
    if transfer.units < smallest { has_had_turn(holdings, full.transfers, result.transfers, at) }
  }

  turns = small_in_turn(positions, full.transfers, smallest)
  var kept = full
  for turn, at in turns {
    invariant kept.are_marked_from(full, positions, smallest)
    invariant are_settled_up_to(turn, turns, positions, full.transfers, kept)

    spec before = kept
    transfer = full.transfers[at]
    if not is_needed(positions, kept.units, transfer) {
      // Its units are part of what its giver sends and its taker receives, so nothing overflows.
      proof one_can_be_struck_out(positions, kept, at)
      kept.transfers[at].units = 0
      kept.units[transfer.from] += transfer.units
      kept.units[transfer.to] -= transfer.units
      kept.units_left_out += transfer.units
      proof still_marked(positions, full, smallest, before, at, kept)
    }

    proof one_more_is_settled(positions, full.transfers, smallest, turns, turn, before, kept)
  }

  kept
}

// Whether, without the transfer, its taker would end with too little or its giver with too much.
fn is_needed(positions: [Position], units: [Units], transfer: Transfer) -> Bool {
  transfer.units > units[transfer.to] - positions[transfer.to].limits.reserve
    or transfer.units > positions[transfer.from].limits.capacity - units[transfer.from]
}

// The place of the transfer at index `at` in the order. Turns are compared a field at a time.
data Turn { group: Int, units: Units, at: Size }

Turn is Ordered

fn group_for(taker: Position) -> Int {
  if taker.has_weight { 2 } else { 1 }
}

// Returns the indexes of the small transfers, in the order of their turns.
fn small_in_turn(positions: [Position], transfers: [Transfer], smallest: Units) -> List<Size> {
  proved require are_in_order(transfers)
  proved require every transfer in transfers { transfer.to < positions.size }
  claim are_the_turns(as_adjusted(positions), transfers, smallest, result)

  var turns = List<Turn>()
  for at, transfer in transfers {
    invariant every turn in turns { turn.at < at and transfers[turn.at].units < smallest }
    invariant every i in 0..at {
      transfers[i].units >= smallest or turns.any(turn => turn.at == i)
    }

    invariant turns.all_distinct(turn => turn.at)
    invariant every turn in turns {
      turn.group == group_for(positions[transfers[turn.at].to])
        and turn.units == transfers[turn.at].units
    }

    if transfer.units < smallest {
      turns.push(Turn { group: group_for(positions[transfer.to]), units: transfer.units, at })
    }
  }

  turns.sort()
  proof order_is_strict(transfers)
  turns.map(turn => turn.at)
}

// The claims above are written in terms of these definitions.

pub spec fn are_nonzero_and_in_order(transfers: [Transfer]) -> Bool {
  are_in_order(transfers) and every transfer in transfers { transfer.units > 0 }
}

// The units that are moved, and those that were left out.
pub spec fn Trips.units_in_all(self) -> Int {
  @transfers.sum(transfer => transfer.units) + @units_left_out
}

// Whether the transfers lead from the positions to the units, and no holding sends and receives.
pub spec fn Trips.lead_from(self, positions: [Position]) -> Bool {
  @units.size == positions.size
    and @units_in_all() <= Int.max_value()
    and (every transfer in @transfers {
      transfer.from < positions.size and transfer.to < positions.size
    })
    and every i, position in positions {
      sent(@transfers, i) == max(position.units - @units[i], 0)
        and received(@transfers, i) == max(@units[i] - position.units, 0)
    }
}

// Whether the units that these don't move, and the full trips do, are counted as left out.
pub spec fn Trips.count_what_is_left_out(self, full: Trips) -> Bool {
  @units.sum() == full.units.sum()
    and @units_in_all() == full.units_in_all()
    and @units_left_out >= full.units_left_out
    and if @units_left_out == full.units_left_out {
      @transfers == full.transfers and @units == full.units
    }
}

// Whether these have every one of the full trips that's large enough, and no new one.
pub spec fn Trips.lack_only_small(self, full: Trips, smallest: Int) -> Bool {
  (every transfer in @transfers { full.transfers.has(transfer) })
    and every transfer in full.transfers { transfer.units < smallest or @transfers.has(transfer) }
}

// Whether a limit needs each of the small ones that these still have.
pub spec fn Trips.need_each_small(self, positions: [Position], smallest: Int) -> Bool {
  @units.size == positions.size and every transfer in @transfers {
    transfer.from < positions.size
      and transfer.to < positions.size
      and (transfer.units >= smallest or is_needed(positions, @units, transfer))
  }
}

// Whether each holding goes part of the way to its full units, and far enough for its limits.
pub spec fn meet_limits_as(positions: [Position], units: [Units], full: [Units]) -> Bool {
  positions.size == units.size == full.size and every i, position in positions {
    min(full[i], max(position.units, position.limits.reserve))
      <= units[i]
      <= max(full[i], min(position.units, position.limits.capacity))
  }
}

// A holding after its adjustment and before any transfer, with just what the turns depend on.
pub spec data AdjustedHolding { units: Int, limits: Limits, has_weight: Bool }

pub spec fn as_adjusted(positions: [Position]) -> [AdjustedHolding] {
  positions.map(it => AdjustedHolding {
    units: it.units,
    limits: it.limits,
    has_weight: it.has_weight,
  })
}

// Whether the transfers that stay are the large ones, and the small ones that a limit needs when
// their turns come.
pub spec fn are_kept_by_turns(
  holdings: [AdjustedHolding],
  full: [Transfer],
  smallest: Int,
  kept: [Transfer],
) -> Bool {
  opaque
  kept == full.filter(it => it.units >= smallest or is_needed_in_turn(holdings, full, kept, it))
}

// Whether, without the transfer, its taker would end under its reserve or its giver over its
// capacity, counting all those that haven't been left out before it.
pub spec fn is_needed_in_turn(
  holdings: [AdjustedHolding],
  full: [Transfer],
  kept: [Transfer],
  transfer: Transfer,
) -> Bool {
  opaque
  giver = holdings.get(transfer.from) else return false
  taker = holdings.get(transfer.to) else return false
  so_far = full.filter(other => kept.has(other) or not goes_before(holdings, other, transfer))
  taker.units + received(so_far, transfer.to) - transfer.units < taker.limits.reserve
    or giver.units - sent(so_far, transfer.from) + transfer.units > giver.limits.capacity
}

// The transfers are listed by giver and then by taker, so those say which of two is the earlier.
pub spec fn goes_before(holdings: [AdjustedHolding], first: Transfer, second: Transfer) -> Bool {
  if is_to_weightless(holdings, first) != is_to_weightless(holdings, second) {
    return is_to_weightless(holdings, first)
  }

  (first.units, first.from, first.to) < (second.units, second.from, second.to)
}

pub spec fn is_to_weightless(holdings: [AdjustedHolding], transfer: Transfer) -> Bool {
  transfer.to < holdings.size and not holdings[transfer.to].has_weight
}
