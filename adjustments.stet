// Directs an addition or a withdrawal, without moving anything between holdings.

import ./leveling { Slot, is_ahead, share_out }
import ./positions { Position }
import ./retiring { share_out_sparing }
import ./targets { Band, Limits, Units }

// Returns each holding's units once they've been raised to this total.
pub fn add(positions: [Position], total: Units) -> List<Units> {
  proved require total >= positions.sum(position => position.units)
  proved require total <= positions.sum(position => position.fullest())
  claim result.size == positions.size and result.sum() == total
  claim every i, position in positions { position.units <= result[i] <= position.fullest() }
  claim fills_in_order(positions, result)

  if positions.sum(position => i128(fill_to_reserve(position).most)) >= total {
    return share_out(positions.map(fill_to_reserve), total)
  }

  if positions.sum(position => i128(fill_to_band(position).most)) >= total {
    return share_out_sparing(positions, positions.map(fill_to_band), total)
  }

  share_out_sparing(positions, positions.map(overfill), total)
}

// Returns each holding's units once they've been lowered to this total.
pub fn withdraw(positions: [Position], total: Units) -> List<Units> {
  proved require total <= positions.sum(position => position.units)
  proved require total >= positions.sum(position => position.emptiest())
  claim result.size == positions.size and result.sum() == total
  claim every i, position in positions { position.emptiest() <= result[i] <= position.units }
  claim drains_in_order(positions, result)

  if positions.sum(position => i128(drain_to_capacity(position).least)) <= total {
    return share_out(positions.map(drain_to_capacity), total)
  }

  if positions.sum(position => i128(drain_to_band(position).least)) <= total {
    return share_out(positions.map(drain_to_band), total)
  }

  share_out(positions.map(overdrain), total)
}

fn fill_to_reserve(position: Position) -> Slot { fill(position, 0, position.limits.reserve) }

// In a tie, a holding that's under its band is filled first, since that can save a transfer.
fn fill_to_band(position: Position) -> Slot {
  Slot { ..fill(position, position.limits.reserve, position.band.high), enough: position.band.low }
}

fn overfill(position: Position) -> Slot {
  fill(position, position.band.high, position.limits.capacity)
}

fn fill(position: Position, from: Units, to: Units) -> Slot {
  require from <= to

  position.slot(max(position.units, from), max(position.units, to))
}

fn drain_to_capacity(position: Position) -> Slot {
  drain(position, Int.max_value(), position.limits.capacity)
}

// In a tie, a holding that's over its band is drained first, since that can save a transfer.
fn drain_to_band(position: Position) -> Slot {
  slot = drain(position, position.limits.capacity, position.band.low)
  Slot { ..slot, enough: position.band.high }
}

fn overdrain(position: Position) -> Slot {
  drain(position, position.band.low, position.limits.reserve)
}

fn drain(position: Position, from: Units, to: Units) -> Slot {
  require from >= to

  position.slot(min(position.units, to), min(position.units, from))
}

// An addition fills the reserves, then the bands, and then goes past them. After the reserves,
// those with a weight are first each time.
pub spec fn fill_stage(band: Band, limits: Limits, has_weight: Bool, units: Int) -> Int {
  if units < limits.reserve { return 0 }
  (if units < band.high { 1 } else { 3 }) + (if has_weight { 0 } else { 1 })
}

// A withdrawal takes what's over the capacities, then what the bands can spare, and then the rest.
pub spec fn drain_stage(band: Band, limits: Limits, units: Int) -> Int {
  if units > limits.capacity { 0 } else if units > band.low { 1 } else { 2 }
}

// The last unit that any holding got was due before the next one of any other.
pub spec fn fills_in_order(positions: [Position], units: [Units]) -> Bool {
  units.size == positions.size and every i, filled in positions {
    every j, other in positions {
      if units[i] > filled.units and not other.is_locked and units[j] < other.limits.capacity {
        lead = fill_stage(other.band, other.limits, other.has_weight, units[j])
          - fill_stage(filled.band, filled.limits, filled.has_weight, units[i] - 1)
        wins_tie = (units[i] - 1 >= filled.band.low, i) < (units[j] >= other.band.low, j)
        lead > 0
          or (lead == 0 and is_ahead(units[i] - 1, filled.target, units[j], other.target, wins_tie))
      }
    }
  }
}

// The last unit that any holding gave was due before the next one of any other.
pub spec fn drains_in_order(positions: [Position], units: [Units]) -> Bool {
  units.size == positions.size and every i, drained in positions {
    every j, other in positions {
      if units[i] < drained.units and not other.is_locked and units[j] > other.limits.reserve {
        lead = drain_stage(other.band, other.limits, units[j])
          - drain_stage(drained.band, drained.limits, units[i] + 1)
        wins_tie = (units[j] > other.band.high, j) < (units[i] + 1 > drained.band.high, i)
        lead > 0
          or (lead == 0
            and is_ahead(units[j] - 1, other.target, units[i], drained.target, wins_tie))
      }
    }
  }
}
