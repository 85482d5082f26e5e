// Decides where holdings should be after transfers.
//
// Each holding that's outside its band has to move to the nearer edge. That usually frees more
// units than it needs, or fewer, and the difference is made up by the holdings that are furthest
// from their targets, though one with no weight is the last to take any. Nothing else moves.

part proofs/rebalancing

import ./leveling { Slot, is_ahead }
import ./positions { Position }
import ./retiring { is_refill, share_out_sparing }
import ./targets { Units }

// Returns each holding's units after the smallest move that brings them all within their bands, or
// as near as the locks allow.
pub fn rebalance(positions: [Position], total: Units) -> List<Units> {
  proved require total == positions.sum(position => position.units)
  claim result.size == positions.size and result.sum() == total
  claim every i, position in positions {
    if position.is_locked { result[i] == position.units }
  }

  claim every i, position in positions {
    position.band.overshoot(result[i]) <= position.band.overshoot(position.units)
  }

  claim if positions.all(position => position.band.has(position.units)) {
    every i, position in positions { result[i] == position.units }
  }

  claim if positions.all(position => not position.is_locked) and has_room(positions, total) {
    every i, position in positions { position.band.has(result[i]) }
  }

  claim every other: List<Units> {
    if is_arrangement(positions, other) { is_as_good(positions, result, other) }
  }

  claim every other: List<Units> {
    if is_arrangement(positions, other) and is_as_good(positions, other, result) {
      is_fairer(positions, result, other)
    }
  }

  claim refills_last(positions, result)
  claim overshoot(positions, result) + moved(positions, result)
    <= max(total_burden(positions, :under), total_burden(positions, :over))

  supply = supply_of(positions, total)
  after = share_out_sparing(positions, positions.map(position => slot_for(position, supply)), total)
  prove every other: List<Units> {
    if is_arrangement(positions, other) { is_as_good(positions, after, other) }
  } by {
    slots_are_best(positions, supply, after, other)
  }

  proof only_the_burden_moves(positions, supply, after, positions.size)
  after
}

// How the units of the unlocked holdings compare with what their bands call for.
type Supply =
  // There aren't enough for every holding to reach its band.
  | scarce
  // Those under their bands need more than those over can give, so others have to give too.
  | short
  // Those over their bands give at least what those under need, and others take the rest.
  | ample
  // There are too many for every holding to come down to its band.
  | overflowing

fn supply_of(positions: [Position], total: Units) -> Supply {
  proved require total == positions.sum(position => position.units)
  claim positions.sum(position => slot_for(position, result).least) <= total
  claim positions.sum(position => slot_for(position, result).most) >= total
  claim if positions.all(position => not position.is_locked) and has_room(positions, total) {
    result is :short | :ample
  }

  if positions.sum(position => i128(slot_for(position, :short).least)) > total { return :scarce }
  if positions.sum(position => i128(slot_for(position, :ample).least)) > total { return :short }
  if positions.sum(position => i128(slot_for(position, :ample).most)) >= total { return :ample }
  :overflowing
}

fn slot_for(position: Position, supply: Supply) -> Slot {
  band = position.band
  nearest = position.units.clamp(band.low, band.high)
  match supply {
    :scarce => position.slot(min(position.units, band.low), band.low)
    :short => position.slot(band.low, nearest)
    :ample => position.slot(nearest, band.high)
    :overflowing => position.slot(band.high, max(position.units, band.high))
  }
}

// Whether the bands can hold this total between them.
pub spec fn has_room(positions: [Position], total: Int) -> Bool {
  positions.sum(position => position.band.low) <= total
    and positions.sum(position => position.band.high) >= total
}

// Whether transfers could leave the holdings with these units.
pub spec fn is_arrangement(positions: [Position], units: [Units]) -> Bool {
  units.size == positions.size
    and units.sum() == positions.sum(position => position.units)
    and every i, position in positions {
      if position.is_locked { units[i] == position.units }
    }
}

// The other arrangement is no nearer to the bands, and if it's as near, it moves no fewer units.
pub spec fn is_as_good(positions: [Position], units: [Units], other: [Units]) -> Bool {
  overshoot(positions, units) < overshoot(positions, other)
    or (overshoot(positions, units) == overshoot(positions, other)
      and moved(positions, units) <= moved(positions, other))
}

// Wherever the other arrangement has a unit in holding j and not in i, it's i that needs it more.
// A unit that refills a holding with no weight is needed less than any that doesn't.
pub spec fn is_fairer(positions: [Position], units: [Units], other: [Units]) -> Bool {
  positions.size == units.size == other.size and every i in 0..units.size {
    every j in 0..units.size {
      if units[i] > other[i] and units[j] < other[j] {
        refills = is_refill(positions[i], units[i] - 1)
        if refills == is_refill(positions[j], units[j]) {
          is_ahead(units[i] - 1, positions[i].target, units[j], positions[j].target, i < j)
        } else {
          not refills
        }
      }
    }
  }
}

// A holding with no weight only gains if every unlocked one with a weight ends with a full band.
pub spec fn refills_last(positions: [Position], units: [Units]) -> Bool {
  positions.size == units.size and every i, retired in positions {
    every j, other in positions {
      if is_refill(retired, units[i] - 1) and other.has_weight and not other.is_locked {
        units[j] >= other.band.high
      }
    }
  }
}

pub spec fn overshoot(positions: [Position], units: [Units]) -> Int {
  range_list(0, min(positions.size, units.size)).sum(i => positions[i].band.overshoot(units[i]))
}

pub spec fn moved(positions: [Position], units: [Units]) -> Int {
  range_list(0, min(positions.size, units.size)).sum(i => max(positions[i].units - units[i], 0))
}

pub type Side = under | over

// The units that have to be moved or left outside the band, to deal with one side of it.
pub spec fn burden(position: Position, units: Int, side: Side) -> Int {
  if position.is_locked { return position.band.overshoot(units) }
  match side {
    :under => max(position.band.low - units, 0)
    :over => max(units - position.band.high, 0)
  }
}

pub spec fn total_burden(positions: [Position], side: Side) -> Int {
  positions.sum(position => burden(position, position.units, side))
}
