part of rebalancing

spec fn fits(slot: Slot, units: Int) -> Bool { slot.least <= units <= slot.most }

spec fn is_in_slots(positions: [Position], supply: Supply, units: [Units]) -> Bool {
  is_arrangement(positions, units)
    and every i, position in positions { fits(slot_for(position, supply), units[i]) }
}

// Why any arrangement within the slots is a best one, and no other is.
//
// Across one zone, each extra unit changes a holding's breach and its overshoot by the same
// amounts, and outside the zone it does worse. Across the slots, the same goes for the units that
// it gives away. Two arrangements have the same total, so those slopes cancel out of the sums.
proof fn slots_are_best(positions: [Position], supply: Supply, units: [Units], other: [Units]) {
  require is_in_slots(positions, supply, units), is_arrangement(positions, other)
  claim is_as_good(positions, units, other)
  claim if is_as_good(positions, other, units) { is_in_slots(positions, supply, other) }
  claim if breach(positions, other) == breach(positions, units)
      and overshoot(positions, other) == overshoot(positions, units) {
    every i, position in positions { fits(span(position, supply.zone), other[i]) }
  }

  compare_first(positions, supply, units, other, positions.size)
}

proof fn compare_first(
  positions: [Position],
  supply: Supply,
  units: [Units],
  other: [Units],
  count: Int,
) {
  require is_in_slots(positions, supply, units), is_arrangement(positions, other)
  require 0 <= count <= positions.size
  decreases count

  spec more_units = other[..count].sum() - units[..count].sum()
  spec more_breach = range_list(0, count).sum(i => positions[i].limits.breach(other[i]))
    - range_list(0, count).sum(i => positions[i].limits.breach(units[i]))
    - breach_along(supply.zone, more_units)
  spec more_overshoot = range_list(0, count).sum(i => positions[i].band.overshoot(other[i]))
    - range_list(0, count).sum(i => positions[i].band.overshoot(units[i]))
    - overshoot_along(supply.zone, more_units)
  spec more_moved = range_list(0, count).sum(i => max(positions[i].units - other[i], 0))
    - range_list(0, count).sum(i => max(positions[i].units - units[i], 0))
    - moved_along(supply, more_units)

  claim (more_breach, more_overshoot, more_moved) >= (0, 0, 0)
  claim if more_breach == 0 and more_overshoot == 0 {
    every i in 0..count {
      fits(span(positions[i], supply.zone), other[i])
        and (more_moved > 0 or fits(slot_for(positions[i], supply), other[i]))
    }
  }

  if count > 0 {
    compare_first(positions, supply, units, other, count - 1)
    compare_one(positions[count - 1], supply, units[count - 1], other[count - 1])
  }
}

proof fn compare_one(position: Position, supply: Supply, units: Units, other: Units) {
  require fits(slot_for(position, supply), units)
  require if position.is_locked { other == position.units }

  spec more_breach = position.limits.breach(other)
    - position.limits.breach(units)
    - breach_along(supply.zone, other - units)
  spec more_overshoot = position.band.overshoot(other)
    - position.band.overshoot(units)
    - overshoot_along(supply.zone, other - units)
  spec more_moved = max(position.units - other, 0)
    - max(position.units - units, 0)
    - moved_along(supply, other - units)

  claim (more_breach, more_overshoot, more_moved) >= (0, 0, 0)
  claim if more_breach == 0 and more_overshoot == 0 {
    fits(span(position, supply.zone), other)
      and (more_moved > 0 or fits(slot_for(position, supply), other))
  }
}

spec fn breach_along(zone: Zone, more_units: Int) -> Int {
  match zone {
    :under_reserve => -more_units
    :under_band | :in_band | :over_band => 0
    :over_capacity => more_units
  }
}

spec fn overshoot_along(zone: Zone, more_units: Int) -> Int {
  match zone {
    :under_reserve | :under_band => -more_units
    :in_band => 0
    :over_band | :over_capacity => more_units
  }
}

spec fn moved_along(supply: Supply, more_units: Int) -> Int {
  if supply.is_short { -more_units } else { 0 }
}

// The slots only move the units that lie past one edge of the zone. A rival has as many past that
// edge, and has to move them all if it's to end as near to the limits and the bands.
proof fn slots_beat_rivals(positions: [Position], supply: Supply, units: [Units]) {
  require is_in_slots(positions, supply, units)
  claim beats_rivals(positions, units)

  prove every rival: List<Units> {
    every other: List<Units> {
      if gains_nothing(positions, rival) and is_arrangement(positions, other) {
        (breach(positions, units), overshoot(positions, units), moved(positions, units))
          <= (breach(positions, other), overshoot(positions, other), units_moved(rival, other))
      }
    }
  } by {
    slots_are_best(positions, supply, units, other)
    rival_moves_as_many(positions, supply, units, rival, other)
  }
}

proof fn rival_moves_as_many(
  positions: [Position],
  supply: Supply,
  units: [Units],
  rival: [Units],
  other: [Units],
) {
  require is_in_slots(positions, supply, units), gains_nothing(positions, rival)
  require is_arrangement(positions, other)

  spec is_in_zone = every i, position in positions { fits(span(position, supply.zone), other[i]) }

  claim if is_in_zone { moved(positions, units) <= units_moved(rival, other) }

  if is_in_zone {
    is_below = any j, to in positions { rival[j] > to.units and to.units < edge(to, supply) }
    moves_for_first(positions, supply, units, rival, other, is_below, positions.size)
  }
}

spec fn edge(position: Position, supply: Supply) -> Int {
  whole = span(position, supply.zone)
  if supply.is_short { whole.least } else { whole.most }
}

// Either every unit that the rival lacks was below the edge, or every one that it has instead is
// above. So each changes what has to move by one slope at best, which cancels out of the sums.
proof fn moves_for_first(
  positions: [Position],
  supply: Supply,
  units: [Units],
  rival: [Units],
  other: [Units],
  is_below: Bool,
  count: Int,
) {
  require is_in_slots(positions, supply, units), positions.size == rival.size == other.size
  require every i, position in positions {
    fits(span(position, supply.zone), other[i])
      and if is_below {
        rival[i] >= position.units or position.units <= edge(position, supply)
      } else {
        rival[i] <= position.units or position.units >= edge(position, supply)
      }
  }

  require 0 <= count <= positions.size
  decreases count

  spec more_at_start = rival[..count].sum() - positions[..count].sum(position => position.units)
  spec more_at_end = other[..count].sum() - units[..count].sum()
  spec more_moved = range_list(0, count).sum(i => max(rival[i] - other[i], 0))
    - range_list(0, count).sum(i => max(positions[i].units - units[i], 0))

  claim more_moved >= (if is_below { 0 } else { more_at_start }) + moved_along(supply, more_at_end)

  if count > 0 {
    moves_for_first(positions, supply, units, rival, other, is_below, count - 1)
  }
}
