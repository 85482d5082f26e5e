// Leaves out the transfers that are too small to be worth a trip.
//
// That may leave a holding outside its band. But a small transfer stays if a limit needs it, or if
// it fills the band of a holding with a weight while one with no weight gains beyond its reserve.

import ./positions { Position }
import ./targets { Units }
import ./transfers { Transfer }

pub data Trips {
  transfers: List<Transfer>,
  // What each holding has once they've been made.
  units: List<Units>,
  units_left_out: Units = 0,
}

pub fn leave_out_small(positions: [Position], take full: Trips, smallest: Units) -> Trips {
  // Every transfer moves at least one unit.
  if smallest <= 1 { return full }

  // The first pass settles what the holdings with no weight get, and so whether the others' bands
  // have to stay full.
  cautious = thin_out(positions, full, smallest, fills_bands: true)
  if has_refill(positions, cautious.units) { return cautious }
  thin_out(positions, cautious, smallest, fills_bands: false)
}

// Goes through the transfers in order, and leaves out each small one that isn't needed by then.
fn thin_out(positions: [Position], trips: Trips, smallest: Units, fills_bands: Bool) -> Trips {
  var kept = Trips { transfers: [], units: trips.units, units_left_out: trips.units_left_out }
  for transfer in trips.transfers {
    if transfer.units >= smallest or is_needed(positions, kept.units, transfer, fills_bands) {
      kept.transfers.push(transfer)
    } else {
      kept.units[transfer.from] += transfer.units
      kept.units[transfer.to] -= transfer.units
      kept.units_left_out += transfer.units
    }
  }

  kept
}

// Whether, without the transfer, its taker would end with too little or its giver with too much.
fn is_needed(positions: [Position], units: [Units], transfer: Transfer, fills_bands: Bool) -> Bool {
  taker = positions[transfer.to]
  least = if fills_bands and taker.has_weight { taker.band.high } else { taker.limits.reserve }
  transfer.units > units[transfer.to] - least
    or transfer.units > positions[transfer.from].limits.capacity - units[transfer.from]
}

// Whether a holding with no weight gains beyond its reserve.
fn has_refill(positions: [Position], units: [Units]) -> Bool {
  for i, position in positions {
    if not position.has_weight and units[i] > max(position.units, position.limits.reserve) {
      return true
    }
  }

  false
}
