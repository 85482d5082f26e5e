// Directs an addition or a withdrawal, without moving anything between holdings.

import ./leveling { Slot, is_as_underweight, share_out }
import ./positions { Position }
import ./targets { Units }

// Returns each holding's units once they've been raised to this total.
pub fn add(positions: [Position], total: Units) -> List<Units> {
  proved require total >= positions.sum(position => position.units)
  proved require positions.any(position => not position.is_locked)
  claim result.size == positions.size and result.sum() == total
  claim every i, position in positions {
    if position.is_locked { result[i] == position.units } else { result[i] >= position.units }
  }

  claim fills_in_order(positions, result)

  within_bands = positions.map(fill_to_band)
  if within_bands.sum(slot => i128(slot.most)) >= total { return share_out(within_bands, total) }

  // A holding with no weight is meant to be emptied, so it's the last resort for an overflow.
  spares_weightless = positions.any(position => position.has_weight and not position.is_locked)
  share_out(positions.map(position => overfill(position, spares_weightless)), total)
}

// Returns each holding's units once they've been lowered to this total.
pub fn withdraw(positions: [Position], total: Units) -> List<Units> {
  proved require total <= positions.sum(position => position.units)
  proved require total
    >= positions.sum(position => if position.is_locked { position.units } else { 0 })
  claim result.size == positions.size and result.sum() == total
  claim every i, position in positions {
    if position.is_locked { result[i] == position.units } else { result[i] <= position.units }
  }

  claim drains_in_order(positions, result)

  within_bands = positions.map(drain_to_band)
  if within_bands.sum(slot => i128(slot.least)) <= total { return share_out(within_bands, total) }
  share_out(positions.map(overdrain), total)
}

fn fill_to_band(position: Position) -> Slot {
  position.slot(position.units, max(position.units, position.band.high))
}

fn overfill(position: Position, spares_weightless: Bool) -> Slot {
  full = max(position.units, position.band.high)
  is_spared = spares_weightless and not position.has_weight
  position.slot(full, if is_spared { full } else { Int.max_value() })
}

fn drain_to_band(position: Position) -> Slot {
  position.slot(min(position.units, position.band.low), position.units)
}

fn overdrain(position: Position) -> Slot {
  position.slot(0, min(position.units, position.band.low))
}

// While one holding has room in its band, no other is filled past its own, or out of turn.
pub spec fn fills_in_order(positions: [Position], units: [Units]) -> Bool {
  units.size == positions.size and every i, filled in positions {
    every j, other in positions {
      if units[i] > filled.units and not other.is_locked and units[j] < other.band.high {
        units[i] <= filled.band.high
          and is_as_underweight(units[i] - 1, filled.target, units[j], other.target)
      }
    }
  }
}

// While one holding has units to spare in its band, no other is drained past its own, or out of
// turn.
pub spec fn drains_in_order(positions: [Position], units: [Units]) -> Bool {
  units.size == positions.size and every i, drained in positions {
    every j, other in positions {
      if units[i] < drained.units and not other.is_locked and units[j] > other.band.low {
        units[i] >= drained.band.low
          and is_as_underweight(units[j] - 1, other.target, units[i], drained.target)
      }
    }
  }
}
