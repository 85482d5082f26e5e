// Leaves out the transfers that are too small to be worth a trip.
//
// That may leave a holding outside its band. But a small transfer stays if a limit needs it, or if
// it fills the band of a holding with a weight while one with no weight gains beyond its reserve.

part proofs/trips

import ./positions { Position }
import ./rebalancing { breach, refills_last, strays_only_for_limits }
import ./retiring { is_refill }
import ./targets { Units }
import ./transfers { Transfer, are_in_order, precedes, received, sent }

pub data Trips {
  transfers: List<Transfer>,
  // What each holding has once they've been made.
  units: List<Units>,
  units_left_out: Units = 0,
}

pub fn leave_out_small(positions: [Position], take full: Trips, smallest: Units) -> Trips {
  proved require full.start_from(positions)
  claim result.start_from(positions) and result.are_part_of(full, positions, smallest)
  claim if smallest <= 1 { result.units_left_out == full.units_left_out }
  claim if refills(positions, result.units) { fill_bands_as(positions, result.units, full.units) }

  claim result.are_all_needed(positions, smallest, refills(positions, result.units))

  // Every transfer moves at least one unit.
  if smallest <= 1 { return full }

  // The first pass settles what the holdings with no weight get, and so whether the others' bands
  // have to stay full.
  cautious = thin_out(positions, full, smallest, fills_bands: true)
  if has_refill(positions, cautious.units) { return cautious }
  thin_out(positions, cautious, smallest, fills_bands: false)
}

// Goes through the transfers in order, and leaves out each small one that isn't needed by then.
fn thin_out(positions: [Position], trips: Trips, smallest: Units, fills_bands: Bool) -> Trips {
  proved require trips.start_from(positions)
  claim result.start_from(positions) and result.are_part_of(trips, positions, smallest)
  claim if fills_bands { fill_bands_as(positions, result.units, trips.units) }
  claim result.are_all_needed(positions, smallest, fills_bands)

  proof givers_never_take(positions, trips)
  var kept = Trips { transfers: [], units: trips.units, units_left_out: trips.units_left_out }
  for at, transfer in trips.transfers {
    invariant kept.units.size == positions.size and kept.units.sum() == trips.units.sum()
    invariant kept.units_in_all()
      == trips.units_left_out + trips.transfers[..at].sum(it => it.units)
    invariant kept.units_left_out >= trips.units_left_out
    invariant meet_limits_as(positions, kept.units, trips.units)
    invariant if fills_bands { fill_bands_as(positions, kept.units, trips.units) }
    invariant every i, position in positions {
      sent(kept.transfers, i) + sent(trips.transfers[at..], i)
        == max(position.units - kept.units[i], 0)
    }

    invariant every i, position in positions {
      received(kept.transfers, i) + received(trips.transfers[at..], i)
        == max(kept.units[i] - position.units, 0)
    }

    invariant every made in kept.transfers { trips.transfers.has(made) }
    invariant every seen in trips.transfers[..at] {
      seen.units < smallest or kept.transfers.has(seen)
    }

    invariant are_in_order(kept.transfers)
    invariant if at < trips.transfers.size {
      every made in kept.transfers { precedes(made, trips.transfers[at]) }
    }

    invariant kept.are_all_needed(positions, smallest, fills_bands)
    invariant if kept.units_left_out == trips.units_left_out {
      kept.transfers == trips.transfers[..at] and kept.units == trips.units
    }

    prove kept.units[transfer.from] + transfer.units <= positions[transfer.from].units
    prove kept.units[transfer.to] - transfer.units >= positions[transfer.to].units
    if transfer.units >= smallest or is_needed(positions, kept.units, transfer, fills_bands) {
      kept.transfers.push(transfer)
    } else {
      // So leaving this one out can't make an earlier one needless.
      prove every made in kept.transfers { made.to != transfer.from and made.from != transfer.to }
      kept.units[transfer.from] += transfer.units
      kept.units[transfer.to] -= transfer.units
      kept.units_left_out += transfer.units
    }
  }

  kept
}

// Whether, without the transfer, its taker would end with too little or its giver with too much.
fn is_needed(positions: [Position], units: [Units], transfer: Transfer, fills_bands: Bool) -> Bool {
  taker = positions[transfer.to]
  least = if fills_bands and taker.has_weight { taker.band.high } else { taker.limits.reserve }
  transfer.units > units[transfer.to] - least
    or transfer.units > positions[transfer.from].limits.capacity - units[transfer.from]
}

// Whether a holding with no weight gains beyond its reserve.
fn has_refill(positions: [Position], units: [Units]) -> Bool {
  require units.size == positions.size
  claim result == refills(positions, units)

  for i, position in positions {
    if not position.has_weight and units[i] > max(position.units, position.limits.reserve) {
      return true
    }
  }

  false
}

pub spec fn refills(positions: [Position], units: [Units]) -> Bool {
  positions.size == units.size
    and any i, position in positions { is_refill(position, units[i] - 1) }
}

pub spec fn Trips.units_in_all(self) -> Int {
  @transfers.sum(transfer => transfer.units) + @units_left_out
}

// Whether the transfers lead from the positions to the units, and no holding sends and receives.
pub spec fn Trips.start_from(self, positions: [Position]) -> Bool {
  @units.size == positions.size
    and @units_in_all() <= Int.max_value()
    and are_in_order(@transfers)
    and (every transfer in @transfers {
      transfer.units > 0 and transfer.from < positions.size and transfer.to < positions.size
    })
    and every i, position in positions {
      sent(@transfers, i) == max(position.units - @units[i], 0)
        and received(@transfers, i) == max(@units[i] - position.units, 0)
    }
}

// Whether these are the full trips, less some small ones that no limit needs.
pub spec fn Trips.are_part_of(self, full: Trips, positions: [Position], smallest: Int) -> Bool {
  @units.sum() == full.units.sum()
    and @units_in_all() == full.units_in_all()
    and @units_left_out >= full.units_left_out
    and meet_limits_as(positions, @units, full.units)
    and (every transfer in @transfers { full.transfers.has(transfer) })
    and (every transfer in full.transfers { transfer.units < smallest or @transfers.has(transfer) })
    and if @units_left_out == full.units_left_out {
      @transfers == full.transfers and @units == full.units
    }
}

pub spec fn Trips.are_all_needed(
  self,
  positions: [Position],
  smallest: Int,
  fills_bands: Bool,
) -> Bool {
  @units.size == positions.size and every transfer in @transfers {
    transfer.from < positions.size
      and transfer.to < positions.size
      and (transfer.units >= smallest or is_needed(positions, @units, transfer, fills_bands))
  }
}

// Whether each holding goes part of the way to its full units, and far enough for its limits.
pub spec fn meet_limits_as(positions: [Position], units: [Units], full: [Units]) -> Bool {
  positions.size == units.size == full.size and every i, position in positions {
    min(full[i], max(position.units, position.limits.reserve))
      <= units[i]
      <= max(full[i], min(position.units, position.limits.capacity))
  }
}

// Whether each holding with a weight has as much of its band filled as with its full units.
pub spec fn fill_bands_as(positions: [Position], units: [Units], full: [Units]) -> Bool {
  positions.size == units.size == full.size and every i, position in positions {
    if position.has_weight { units[i] >= min(full[i], position.band.high) }
  }
}
