part of trips

// What rebalancing promises about limits is still true once the small transfers are left out.
pub proof fn rules_survive(positions: [Position], units: [Units], full: [Units]) {
  require meet_limits_as(positions, units, full), units.sum() == full.sum()
  require every i, position in positions { position.emptiest() <= full[i] <= position.fullest() }
  require strays_only_for_limits(positions, full)
  claim every i, position in positions { position.emptiest() <= units[i] <= position.fullest() }
  claim strays_only_for_limits(positions, units)
  claim breach(positions, units) == breach(positions, full)

  // If a holding is taken over its band, a capacity needs every unit, so none is left out.
  claim if (any i, position in positions { units[i] > max(position.units, position.band.high) }) {
    units == full
  }
}

proof fn givers_never_take(positions: [Position], trips: Trips) {
  require trips.start_from(positions)
  claim every transfer in trips.transfers {
    trips.units[transfer.from] < positions[transfer.from].units
      and trips.units[transfer.to] > positions[transfer.to].units
  } by {
    // Its units are part of what its giver sends, and of what its taker receives.
    prove sent(trips.transfers, transfer.from) >= transfer.units
    prove received(trips.transfers, transfer.to) >= transfer.units
  }
}

// Each transfer has a giver or a taker that's in no earlier one, and the first has both.
pub proof fn fewer_than_changed(positions: [Position], trips: Trips) {
  require trips.start_from(positions)
  claim trips.transfers.is_empty()
    or trips.transfers.size
      < range_list(0, positions.size).count(i => trips.units[i] != positions[i].units)

  if trips.transfers.size > 0 {
    last = trips.transfers[trips.transfers.size - 1]
    givers_never_take(positions, trips)
    each_brings_a_holding(positions, trips.units, trips.transfers, trips.transfers.size - 1)
    ends_grow(positions, trips.units, last.from + 1, positions.size)
    ends_grow(positions, trips.units, last.to + 1, positions.size)
    prove givers(positions, trips.units, positions.size)
        + takers(positions, trips.units, positions.size)
      == range_list(0, positions.size).count(i => trips.units[i] != positions[i].units)
  }
}

proof fn each_brings_a_holding(
  positions: [Position],
  units: [Units],
  transfers: [Transfer],
  at: Int,
) {
  require units.size == positions.size, 0 <= at < transfers.size, are_in_order(transfers)
  require every transfer in transfers {
    transfer.from < positions.size
      and transfer.to < positions.size
      and units[transfer.from] < positions[transfer.from].units
      and units[transfer.to] > positions[transfer.to].units
  }

  decreases at
  claim givers(positions, units, transfers[at].from + 1)
      + takers(positions, units, transfers[at].to + 1)
    >= at + 2

  if at > 0 {
    each_brings_a_holding(positions, units, transfers, at - 1)
    ends_grow(positions, units, transfers[at - 1].from + 1, transfers[at].from + 1)
    ends_grow(positions, units, transfers[at - 1].to + 1, transfers[at].to + 1)
  }
}

proof fn ends_grow(positions: [Position], units: [Units], fewer: Int, more: Int) {
  require 0 <= fewer <= more <= positions.size == units.size
  decreases more

  spec change = if fewer < more { units[more - 1] - positions[more - 1].units } else { 0 }

  claim givers(positions, units, more)
    >= givers(positions, units, fewer) + (if change < 0 { 1 } else { 0 })
  claim takers(positions, units, more)
    >= takers(positions, units, fewer) + (if change > 0 { 1 } else { 0 })

  if fewer < more { ends_grow(positions, units, fewer, more - 1) }
}

// How many of the first `count` holdings give units, and then how many take some.
spec fn givers(positions: [Position], units: [Units], count: Int) -> Int {
  range_list(0, min(count, min(positions.size, units.size)))
    .count(i => units[i] < positions[i].units)
}

spec fn takers(positions: [Position], units: [Units], count: Int) -> Int {
  range_list(0, min(count, min(positions.size, units.size)))
    .count(i => units[i] > positions[i].units)
}
