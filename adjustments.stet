// Directs an addition or a withdrawal, without moving anything between holdings.

import ./leveling { Slot, is_ahead, share_out }
import ./positions { Position }
import ./retiring { share_out_sparing }
import ./targets { Band, Units }

// Returns each holding's units once they've been raised to this total.
pub fn add(positions: [Position], total: Units) -> List<Units> {
  proved require total >= positions.sum(position => position.units)
  proved require positions.any(position => not position.is_locked)
  claim result.size == positions.size and result.sum() == total
  claim every i, position in positions {
    if position.is_locked { result[i] == position.units } else { result[i] >= position.units }
  }

  claim fills_in_order(positions, result)

  within_bands = positions.map(fill_to_band)
  if within_bands.sum(slot => i128(slot.most)) >= total {
    return share_out_sparing(positions, within_bands, total)
  }

  share_out_sparing(positions, positions.map(overfill), total)
}

// Returns each holding's units once they've been lowered to this total.
pub fn withdraw(positions: [Position], total: Units) -> List<Units> {
  proved require total <= positions.sum(position => position.units)
  proved require total
    >= positions.sum(position => if position.is_locked { position.units } else { 0 })
  claim result.size == positions.size and result.sum() == total
  claim every i, position in positions {
    if position.is_locked { result[i] == position.units } else { result[i] <= position.units }
  }

  claim drains_in_order(positions, result)

  within_bands = positions.map(drain_to_band)
  if within_bands.sum(slot => i128(slot.least)) <= total { return share_out(within_bands, total) }
  share_out(positions.map(overdrain), total)
}

// In a tie, a holding that's under its band is filled first, since that can save a transfer.
fn fill_to_band(position: Position) -> Slot {
  slot = position.slot(position.units, max(position.units, position.band.high))
  Slot { ..slot, enough: position.band.low }
}

fn overfill(position: Position) -> Slot {
  position.slot(max(position.units, position.band.high), Int.max_value())
}

// In a tie, a holding that's over its band is drained first, since that can save a transfer.
fn drain_to_band(position: Position) -> Slot {
  slot = position.slot(min(position.units, position.band.low), position.units)
  Slot { ..slot, enough: position.band.high }
}

fn overdrain(position: Position) -> Slot {
  position.slot(0, min(position.units, position.band.low))
}

// An addition fills the bands and then goes past them. Each time, those with a weight are first.
pub spec fn fill_stage(band: Band, has_weight: Bool, units: Int) -> Int {
  (if units < band.high { 0 } else { 2 }) + (if has_weight { 0 } else { 1 })
}

// A withdrawal takes what the bands can spare, and then the rest.
pub spec fn drain_stage(band: Band, units: Int) -> Int {
  if units > band.low { 0 } else { 1 }
}

// The last unit that any holding got was due before the next one of any other.
pub spec fn fills_in_order(positions: [Position], units: [Units]) -> Bool {
  units.size == positions.size and every i, filled in positions {
    every j, other in positions {
      if units[i] > filled.units and not other.is_locked {
        lead = fill_stage(other.band, other.has_weight, units[j])
          - fill_stage(filled.band, filled.has_weight, units[i] - 1)
        wins_tie = (units[i] - 1 >= filled.band.low, i) < (units[j] >= other.band.low, j)
        lead > 0
          or (lead == 0 and is_ahead(units[i] - 1, filled.target, units[j], other.target, wins_tie))
      }
    }
  }
}

// The last unit that any holding gave was due before the next one of any other.
pub spec fn drains_in_order(positions: [Position], units: [Units]) -> Bool {
  units.size == positions.size and every i, drained in positions {
    every j, other in positions {
      if units[i] < drained.units and not other.is_locked and units[j] > 0 {
        lead = drain_stage(other.band, units[j]) - drain_stage(drained.band, units[i] + 1)
        wins_tie = (units[j] > other.band.high, j) < (units[i] + 1 > drained.band.high, i)
        lead > 0
          or (lead == 0
            and is_ahead(units[j] - 1, other.target, units[i], drained.target, wins_tie))
      }
    }
  }
}
