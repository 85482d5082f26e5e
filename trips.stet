// Leaves out the transfers that are too small to be worth a trip.
//
// That may leave a holding outside its band. But a small transfer stays if a limit needs it.

part proofs/trips

import ./positions { Position }
import ./rebalancing { breach, strays_only_for_limits }
import ./targets { Units }
import ./transfers { Transfer, are_in_order, precedes, received, sent }

pub data Trips {
  transfers: List<Transfer>,
  // What each holding has once they've been made.
  units: List<Units>,
  units_left_out: Units = 0,
}

pub fn leave_out_small(positions: [Position], take full: Trips, smallest: Units) -> Trips {
  proved require full.start_from(positions)
  claim result.start_from(positions) and result.are_part_of(full, positions, smallest)
  claim if smallest <= 1 { result.units_left_out == full.units_left_out }
  claim result.are_all_needed(positions, smallest)

  // Every transfer moves at least one unit.
  if smallest <= 1 { return full }

  var kept = empty_needless(positions, full, smallest)
  kept.transfers.retain(transfer => transfer.units > 0)
  kept
}

// Takes each small transfer in its turn, and sets its units to 0 unless a limit needs it by then.
fn empty_needless(positions: [Position], full: Trips, smallest: Units) -> Trips {
  proved require full.start_from(positions)

  var kept = full
  for at in small_in_turn(positions, full.transfers, smallest) {
    transfer = full.transfers[at]
    if not is_needed(positions, kept.units, transfer) {
      kept.transfers[at].units = 0
      kept.units[transfer.from] += transfer.units
      kept.units[transfer.to] -= transfer.units
      kept.units_left_out += transfer.units
    }
  }

  kept
}

// Returns the indexes of the small transfers. Those to a holding with no weight are first, and
// within each group the smaller are, and then the earlier.
fn small_in_turn(positions: [Position], transfers: [Transfer], smallest: Units) -> List<Size> {
  var turns = List<(Bool, Units, Size)>()
  for at, transfer in transfers {
    if transfer.units < smallest {
      turns.push((positions[transfer.to].has_weight, transfer.units, at))
    }
  }

  turns.sort()
  turns.map(((_, _, at)) => at)
}

// Whether, without the transfer, its taker would end with too little or its giver with too much.
fn is_needed(positions: [Position], units: [Units], transfer: Transfer) -> Bool {
  transfer.units > units[transfer.to] - positions[transfer.to].limits.reserve
    or transfer.units > positions[transfer.from].limits.capacity - units[transfer.from]
}

pub spec fn Trips.units_in_all(self) -> Int {
  @transfers.sum(transfer => transfer.units) + @units_left_out
}

// Whether the transfers lead from the positions to the units, and no holding sends and receives.
pub spec fn Trips.start_from(self, positions: [Position]) -> Bool {
  @units.size == positions.size
    and @units_in_all() <= Int.max_value()
    and are_in_order(@transfers)
    and (every transfer in @transfers {
      transfer.units > 0 and transfer.from < positions.size and transfer.to < positions.size
    })
    and every i, position in positions {
      sent(@transfers, i) == max(position.units - @units[i], 0)
        and received(@transfers, i) == max(@units[i] - position.units, 0)
    }
}

// Whether these are the full trips, less some small ones that no limit needs.
pub spec fn Trips.are_part_of(self, full: Trips, positions: [Position], smallest: Int) -> Bool {
  @units.sum() == full.units.sum()
    and @units_in_all() == full.units_in_all()
    and @units_left_out >= full.units_left_out
    and meet_limits_as(positions, @units, full.units)
    and (every transfer in @transfers { full.transfers.has(transfer) })
    and (every transfer in full.transfers { transfer.units < smallest or @transfers.has(transfer) })
    and if @units_left_out == full.units_left_out {
      @transfers == full.transfers and @units == full.units
    }
}

pub spec fn Trips.are_all_needed(self, positions: [Position], smallest: Int) -> Bool {
  @units.size == positions.size and every transfer in @transfers {
    transfer.from < positions.size
      and transfer.to < positions.size
      and (transfer.units >= smallest or is_needed(positions, @units, transfer))
  }
}

// Whether each holding goes part of the way to its full units, and far enough for its limits.
pub spec fn meet_limits_as(positions: [Position], units: [Units], full: [Units]) -> Bool {
  positions.size == units.size == full.size and every i, position in positions {
    min(full[i], max(position.units, position.limits.reserve))
      <= units[i]
      <= max(full[i], min(position.units, position.limits.capacity))
  }
}
