part of rebalancing

// Why any arrangement within the slots is a best one.
//
// Across all the slots of one supply, each extra unit changes a holding's overshoot by the same
// amount, and outside them it does no better. The same goes for its overshoot plus the units that
// it gives away. Two arrangements have the same total, so those slopes cancel out of the sums.
proof fn slots_are_best(positions: [Position], supply: Supply, units: [Units], other: [Units]) {
  require is_arrangement(positions, units), is_arrangement(positions, other)
  require every i, position in positions {
    slot_for(position, supply).least <= units[i] <= slot_for(position, supply).most
  }

  claim is_as_good(positions, units, other)

  compare_first(positions, supply, units, other, positions.size)
}

proof fn compare_first(
  positions: [Position],
  supply: Supply,
  units: [Units],
  other: [Units],
  count: Int,
) {
  require is_arrangement(positions, units), is_arrangement(positions, other)
  require every i, position in positions {
    slot_for(position, supply).least <= units[i] <= slot_for(position, supply).most
  }

  require 0 <= count <= positions.size
  decreases count
  claim is_above_slopes(
    supply,
    other[..count].sum() - units[..count].sum(),
    range_list(0, count).sum(i => positions[i].band.overshoot(other[i]))
      - range_list(0, count).sum(i => positions[i].band.overshoot(units[i])),
    range_list(0, count).sum(i => max(positions[i].units - other[i], 0))
      - range_list(0, count).sum(i => max(positions[i].units - units[i], 0)),
  )

  if count > 0 {
    compare_first(positions, supply, units, other, count - 1)
    compare_one(positions[count - 1], supply, units[count - 1], other[count - 1])
  }
}

proof fn compare_one(position: Position, supply: Supply, units: Units, other: Units) {
  require slot_for(position, supply).least <= units <= slot_for(position, supply).most
  require if position.is_locked { other == position.units }
  claim is_above_slopes(
    supply,
    other - units,
    position.band.overshoot(other) - position.band.overshoot(units),
    max(position.units - other, 0) - max(position.units - units, 0),
  )
}

spec fn is_above_slopes(
  supply: Supply,
  more_units: Int,
  more_overshoot: Int,
  more_moved: Int,
) -> Bool {
  match supply {
    :scarce => more_overshoot >= -more_units and more_overshoot + more_moved >= -more_units
    :short => more_overshoot >= 0 and more_overshoot + more_moved >= -more_units
    :ample => more_overshoot >= 0 and more_overshoot + more_moved >= 0
    :overflowing => more_overshoot >= more_units and more_overshoot + more_moved >= 0
  }
}
