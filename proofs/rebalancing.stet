part of rebalancing

// Why any arrangement within the slots is a best one, and no other is.
//
// Across all the slots of one supply, each extra unit changes a holding's overshoot by the same
// amount, and outside them it does no better. The same goes for its overshoot plus the units that
// it gives away, and outside the slots one of the two does worse. Two arrangements have the same
// total, so those slopes cancel out of the sums.
proof fn slots_are_best(positions: [Position], supply: Supply, units: [Units], other: [Units]) {
  require is_arrangement(positions, units), is_arrangement(positions, other)
  require every i, position in positions {
    slot_for(position, supply).least <= units[i] <= slot_for(position, supply).most
  }

  claim is_as_good(positions, units, other)
  claim if is_as_good(positions, other, units) {
    every i, position in positions {
      slot_for(position, supply).least <= other[i] <= slot_for(position, supply).most
    }
  }

  compare_first(positions, supply, units, other, positions.size)
}

proof fn compare_first(
  positions: [Position],
  supply: Supply,
  units: [Units],
  other: [Units],
  count: Int,
) {
  require is_arrangement(positions, units), is_arrangement(positions, other)
  require every i, position in positions {
    slot_for(position, supply).least <= units[i] <= slot_for(position, supply).most
  }

  require 0 <= count <= positions.size
  decreases count

  spec more_units = other[..count].sum() - units[..count].sum()
  spec more_overshoot = range_list(0, count).sum(i => positions[i].band.overshoot(other[i]))
    - range_list(0, count).sum(i => positions[i].band.overshoot(units[i]))
  spec more_moved = range_list(0, count).sum(i => max(positions[i].units - other[i], 0))
    - range_list(0, count).sum(i => max(positions[i].units - units[i], 0))

  claim is_above_slopes(supply, more_units, more_overshoot, more_moved)
  claim if is_on_slopes(supply, more_units, more_overshoot, more_moved) {
    every i in 0..count {
      slot_for(positions[i], supply).least <= other[i] <= slot_for(positions[i], supply).most
    }
  }

  if count > 0 {
    compare_first(positions, supply, units, other, count - 1)
    compare_one(positions[count - 1], supply, units[count - 1], other[count - 1])
  }
}

proof fn compare_one(position: Position, supply: Supply, units: Units, other: Units) {
  require slot_for(position, supply).least <= units <= slot_for(position, supply).most
  require if position.is_locked { other == position.units }

  spec more_overshoot = position.band.overshoot(other) - position.band.overshoot(units)
  spec more_moved = max(position.units - other, 0) - max(position.units - units, 0)

  claim is_above_slopes(supply, other - units, more_overshoot, more_moved)
  claim if is_on_slopes(supply, other - units, more_overshoot, more_moved) {
    slot_for(position, supply).least <= other <= slot_for(position, supply).most
  }
}

spec fn is_above_slopes(
  supply: Supply,
  more_units: Int,
  more_overshoot: Int,
  more_moved: Int,
) -> Bool {
  match supply {
    :scarce => more_overshoot >= -more_units and more_overshoot + more_moved >= -more_units
    :short => more_overshoot >= 0 and more_overshoot + more_moved >= -more_units
    :ample => more_overshoot >= 0 and more_overshoot + more_moved >= 0
    :overflowing => more_overshoot >= more_units and more_overshoot + more_moved >= 0
  }
}

spec fn is_on_slopes(
  supply: Supply,
  more_units: Int,
  more_overshoot: Int,
  more_moved: Int,
) -> Bool {
  is_above_slopes(supply, more_units, more_overshoot, more_moved)
    and is_above_slopes(supply, -more_units, -more_overshoot, -more_moved)
}

proof fn only_the_burden_moves(positions: [Position], supply: Supply, units: [Units], count: Int) {
  require 0 <= count <= positions.size == units.size
  require every i, position in positions {
    slot_for(position, supply).least <= units[i] <= slot_for(position, supply).most
  }

  decreases count

  spec gained = units[..count].sum() - positions[..count].sum(position => position.units)
  spec spent = range_list(0, count).sum(i => positions[i].band.overshoot(units[i]))
    + range_list(0, count).sum(i => max(positions[i].units - units[i], 0))

  claim if supply is :scarce | :short {
    spent + gained == total_burden(positions[..count], :under)
  } else {
    spent == total_burden(positions[..count], :over)
  }

  if count > 0 { only_the_burden_moves(positions, supply, units, count - 1) }
}
