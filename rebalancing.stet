// Decides where holdings should be after transfers.
//
// A holding's limits and band divide its units into five zones. The fewest units are outside the
// limits, and then the bands, when every unlocked holding is in the same zone. The total decides
// which, and it's the band unless a lock or a limit is in the way.
//
// Each holding that's outside that zone has to move to the nearer edge. That usually frees more
// units than it needs, or fewer, and the difference is made up by the holdings that are furthest
// from their targets, though one with no weight is the last to take any. Nothing else moves.

part proofs/rebalancing

import ./leveling { Slot, is_ahead }
import ./positions { Position }
import ./retiring { is_refill, share_out_sparing }
import ./targets { Units }
import ./transfers { units_moved }

// Returns each holding's units after the smallest move that brings them all within their limits and
// then their bands, or as near as they can come.
pub fn rebalance(positions: [Position], total: Units) -> List<Units> {
  proved require total == positions.sum(position => position.units)
  claim result.size == positions.size and result.sum() == total
  claim every i, position in positions { position.emptiest() <= result[i] <= position.fullest() }
  claim strays_only_for_limits(positions, result)
  claim if positions.all(position => position.band.has(position.units)) {
    every i, position in positions { result[i] == position.units }
  }

  claim if positions.all(position => not position.is_locked) and bands_can_hold(positions, total) {
    every i, position in positions { position.band.has(result[i]) }
  }

  claim is_best(positions, result)
  claim is_fairest(positions, result)
  claim refills_last(positions, result)
  claim beats_rivals(positions, result)

  supply = supply_of(positions, total)
  after = share_out_sparing(positions, positions.map(position => slot_for(position, supply)), total)
  prove every other: List<Units> {
    if is_arrangement(positions, other) {
      is_as_good(positions, after, other)
        and if is_as_good(positions, other, after) { is_fairer(positions, after, other) }
    }
  } by {
    slots_are_best(positions, supply, after, other)
  }

  proof slots_beat_rivals(positions, supply, after)
  after
}

type Zone = under_reserve | under_band | in_band | over_band | over_capacity

// How the units of the unlocked holdings compare with what their limits and bands call for.
data Supply {
  // Where there are enough units for them all to end, and not too many.
  zone: Zone,
  // Whether those under the zone need more than those over can give, so others have to give too.
  // If not, others take what's left.
  is_short: Bool,
}

fn supply_of(positions: [Position], total: Units) -> Supply {
  proved require total == positions.sum(position => position.units)
  claim positions.sum(position => slot_for(position, result).least) <= total
  claim positions.sum(position => slot_for(position, result).most) >= total
  claim if positions.all(position => not position.is_locked) and bands_can_hold(positions, total) {
    result.zone is :in_band
  }

  zone = zone_of(positions, total)
  Supply { zone, is_short: positions.sum(position => i128(nearest(position, zone))) > total }
}

fn zone_of(positions: [Position], total: Units) -> Zone {
  if positions.sum(position => i128(span(position, :in_band).least)) > total {
    reserves = positions.sum(position => i128(span(position, :under_band).least))
    return if reserves > total { :under_reserve } else { :under_band }
  }

  if positions.sum(position => i128(span(position, :in_band).most)) < total {
    capacities = positions.sum(position => i128(span(position, :over_band).most))
    return if capacities < total { :over_capacity } else { :over_band }
  }

  :in_band
}

fn span(position: Position, zone: Zone) -> Slot {
  Position { band, limits, .. } = position
  match zone {
    :under_reserve => position.slot(0, limits.reserve)
    :under_band => position.slot(limits.reserve, band.low)
    :in_band => position.slot(band.low, band.high)
    :over_band => position.slot(band.high, limits.capacity)
    :over_capacity => position.slot(limits.capacity, Int.max_value())
  }
}

fn nearest(position: Position, zone: Zone) -> Units {
  whole = span(position, zone)
  position.units.clamp(whole.least, whole.most)
}

fn slot_for(position: Position, supply: Supply) -> Slot {
  whole = span(position, supply.zone)
  start = nearest(position, supply.zone)
  if supply.is_short { Slot { ..whole, most: start } } else { Slot { ..whole, least: start } }
}

// Whether the bands can hold this total between them.
pub spec fn bands_can_hold(positions: [Position], total: Int) -> Bool {
  positions.sum(position => position.band.low) <= total
    and positions.sum(position => position.band.high) >= total
}

// Whether transfers could leave the holdings with these units.
pub spec fn is_arrangement(positions: [Position], units: [Units]) -> Bool {
  units.size == positions.size
    and units.sum() == positions.sum(position => position.units)
    and every i, position in positions {
      if position.is_locked { units[i] == position.units }
    }
}

pub spec fn is_best(positions: [Position], units: [Units]) -> Bool {
  every other: List<Units> {
    if is_arrangement(positions, other) { is_as_good(positions, units, other) }
  }
}

// The other arrangement is no nearer to the limits. If it's as near, it's no nearer to the bands,
// and if it's as near to those too, it moves no fewer units.
pub spec fn is_as_good(positions: [Position], units: [Units], other: [Units]) -> Bool {
  (breach(positions, units), overshoot(positions, units), moved(positions, units))
    <= (breach(positions, other), overshoot(positions, other), moved(positions, other))
}

// Nor would any be better if the holdings had started from a rival's units, that gain nothing.
pub spec fn beats_rivals(positions: [Position], units: [Units]) -> Bool {
  every rival: List<Units> {
    every other: List<Units> {
      if gains_nothing(positions, rival) and is_arrangement(positions, other) {
        (breach(positions, units), overshoot(positions, units), moved(positions, units))
          <= (breach(positions, other), overshoot(positions, other), units_moved(rival, other))
      }
    }
  }
}

// No unit that the rival has in holding j and not in i does more for the limits or the bands there.
pub spec fn gains_nothing(positions: [Position], rival: [Units]) -> Bool {
  is_arrangement(positions, rival) and every i, from in positions {
    every j, to in positions {
      if rival[i] < from.units and rival[j] > to.units {
        (to.units >= to.limits.reserve or from.units <= from.limits.reserve)
          and (to.units >= to.band.low or from.units <= from.band.low)
          and (to.units >= to.band.high or from.units <= from.band.high)
          and (to.units >= to.limits.capacity or from.units <= from.limits.capacity)
      }
    }
  }
}

// If a holding is taken further under its band, then no other gains a unit beyond its reserve. If
// it's taken further over, then no other gives up a unit that it has the capacity for.
pub spec fn strays_only_for_limits(positions: [Position], units: [Units]) -> Bool {
  positions.size == units.size and every i, strayed in positions {
    every j, other in positions {
      (units[i] >= min(strayed.units, strayed.band.low)
          or units[j] <= max(other.units, other.limits.reserve))
        and (units[i] <= max(strayed.units, strayed.band.high)
          or units[j] >= min(other.units, other.limits.capacity))
    }
  }
}

// Whether it's fairer than every other arrangement that's as good.
pub spec fn is_fairest(positions: [Position], units: [Units]) -> Bool {
  every other: List<Units> {
    if is_arrangement(positions, other) and is_as_good(positions, other, units) {
      is_fairer(positions, units, other)
    }
  }
}

// Wherever the other arrangement has a unit in holding j and not in i, it's i that needs it more.
// A unit that refills a holding with no weight is needed less than any that doesn't.
pub spec fn is_fairer(positions: [Position], units: [Units], other: [Units]) -> Bool {
  positions.size == units.size == other.size and every i in 0..units.size {
    every j in 0..units.size {
      if units[i] > other[i] and units[j] < other[j] {
        refills = is_refill(positions[i], units[i] - 1)
        if refills == is_refill(positions[j], units[j]) {
          is_ahead(units[i] - 1, positions[i].target, units[j], positions[j].target, i < j)
        } else {
          not refills
        }
      }
    }
  }
}

// A holding with no weight only gains past its reserve if every unlocked one with a weight ends
// at the top of its band, and only past its own band if they all end at their capacities.
pub spec fn refills_last(positions: [Position], units: [Units]) -> Bool {
  positions.size == units.size and every i, weightless in positions {
    every j, other in positions {
      if is_refill(weightless, units[i] - 1) and other.has_weight and not other.is_locked {
        units[j]
          >= if units[i] > weightless.band.high { other.limits.capacity } else { other.band.high }
      }
    }
  }
}

pub spec fn breach(positions: [Position], units: [Units]) -> Int {
  range_list(0, min(positions.size, units.size)).sum(i => positions[i].limits.breach(units[i]))
}

pub spec fn overshoot(positions: [Position], units: [Units]) -> Int {
  range_list(0, min(positions.size, units.size)).sum(i => positions[i].band.overshoot(units[i]))
}

pub spec fn moved(positions: [Position], units: [Units]) -> Int {
  range_list(0, min(positions.size, units.size)).sum(i => max(positions[i].units - units[i], 0))
}
