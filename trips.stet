// Leaves out the transfers that are too small to be worth a trip.

import ./positions { Position }
import ./targets { Units }
import ./transfers { Transfer }

pub data Trips {
  transfers: List<Transfer>,
  // What each holding has once they've been made.
  units: List<Units>,
  units_left_out: Units = 0,
}

pub fn leave_out_small(positions: [Position], take full: Trips, smallest: Units) -> Trips {
  // Every transfer moves at least one unit.
  if smallest <= 1 { return full }

  var kept = Trips { transfers: [], units: take full.units, units_left_out: full.units_left_out }
  for transfer in full.transfers {
    if transfer.units >= smallest or meets_limit(positions, kept.units, transfer) {
      kept.transfers.push(transfer)
    } else {
      kept.units[transfer.from] += transfer.units
      kept.units[transfer.to] -= transfer.units
      kept.units_left_out += transfer.units
    }
  }

  kept
}

// Whether the holdings would end further outside their limits without the transfer.
fn meets_limit(positions: [Position], units: [Units], transfer: Transfer) -> Bool {
  Transfer { from, to, .. } = transfer
  units[to] - transfer.units < positions[to].limits.reserve
    or transfer.units > positions[from].limits.capacity - units[from]
}
