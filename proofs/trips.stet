part of trips

// What rebalancing promises about limits is still true once the small transfers are left out.
pub proof fn rules_survive(positions: [Position], units: [Units], full: [Units]) {
  require meet_limits_as(positions, units, full), units.sum() == full.sum()
  require every i, position in positions { position.emptiest() <= full[i] <= position.fullest() }
  require strays_only_for_limits(positions, full)
  claim every i, position in positions { position.emptiest() <= units[i] <= position.fullest() }
  claim strays_only_for_limits(positions, units)
  claim breach(positions, units) == breach(positions, full)

  // If a holding is taken over its band, a capacity needs every unit, so none is left out.
  claim if (any i, position in positions { units[i] > max(position.units, position.band.high) }) {
    units == full
  }
}

// What holds from turn to turn, while the transfers that are struck out are still in the list.
spec fn Trips.are_marked_from(self, full: Trips, positions: [Position], smallest: Int) -> Bool {
  has_small_struck_out(@transfers, full.transfers, smallest)
    and @lead_from(positions)
    and @count_what_is_left_out(full)
    and meet_limits_as(positions, @units, full.units)
}

// Whether these are the full transfers, with the units of some small ones set to 0.
spec fn has_small_struck_out(transfers: [Transfer], full: [Transfer], smallest: Int) -> Bool {
  transfers.size == full.size and every at, transfer in transfers {
    transfer == full[at]
      or (transfer == Transfer { ..full[at], units: 0 } and full[at].units < smallest)
  }
}

// Its units are part of what its giver sends, and of what its taker receives.
proof fn one_can_be_struck_out(positions: [Position], trips: Trips, at: Int) {
  require trips.lead_from(positions), 0 <= at < trips.transfers.size, trips.transfers[at].units > 0

  spec transfer = trips.transfers[at]

  claim trips.units[transfer.from] + transfer.units <= positions[transfer.from].units
  claim trips.units[transfer.to] - transfer.units >= positions[transfer.to].units
  claim trips.units_left_out + transfer.units <= Int.max_value()
}

// Whether these are the trips from before, with the transfer at this index struck out.
spec fn Trips.have_one_struck_out(self, before: Trips, at: Int) -> Bool {
  transfer = before.transfers.get(at) else return false
  @transfers == before.transfers.with_item_at(at, Transfer { ..transfer, units: 0 })
    and @units_left_out == before.units_left_out + transfer.units
    and @units.size == before.units.size
    and @units.sum() == before.units.sum()
    and every i, units in before.units {
      @units[i]
        == units
          + (if i == transfer.from { transfer.units } else { 0 })
          - (if i == transfer.to { transfer.units } else { 0 })
    }
}

proof fn still_marked(
  positions: [Position],
  full: Trips,
  smallest: Int,
  before: Trips,
  at: Int,
  after: Trips,
) {
  require before.are_marked_from(full, positions, smallest), after.have_one_struck_out(before, at)
  require 0 < before.transfers[at].units < smallest,
    not is_needed(positions, before.units, before.transfers[at])
  claim after.are_marked_from(full, positions, smallest)

  one_can_be_struck_out(positions, before, at)
}

proof fn struck_out_can_go(
  positions: [Position],
  full: Trips,
  smallest: Int,
  marked: Trips,
  kept: Trips,
) {
  require are_nonzero_and_in_order(full.transfers),
    marked.are_marked_from(full, positions, smallest)
  require kept.transfers == marked.transfers.filter(transfer => transfer.units > 0)
  require kept.units == marked.units, kept.units_left_out == marked.units_left_out
  claim kept.lead_from(positions) and are_nonzero_and_in_order(kept.transfers)
  claim kept.lack_only_small(full, smallest) and kept.count_what_is_left_out(full)

  prove kept.units_in_all() == marked.units_in_all()

  rest_are_in_order(marked.transfers)
}

proof fn rest_are_in_order(transfers: [Transfer]) {
  require are_in_order(transfers)
  decreases transfers.size

  spec rest = transfers.filter(transfer => transfer.units > 0)

  claim are_in_order(rest)
  claim every transfer in rest {
    transfer == transfers[transfers.size - 1] or precedes(transfer, transfers[transfers.size - 1])
  }

  if transfers.size > 0 { rest_are_in_order(transfers[..transfers.size - 1]) }
}

proof fn givers_never_take(positions: [Position], trips: Trips) {
  require trips.lead_from(positions), are_nonzero_and_in_order(trips.transfers)
  claim every transfer in trips.transfers {
    trips.units[transfer.from] < positions[transfer.from].units
      and trips.units[transfer.to] > positions[transfer.to].units
  } by {
    // Its units are part of what its giver sends, and of what its taker receives.
    prove sent(trips.transfers, transfer.from) >= transfer.units
      and received(trips.transfers, transfer.to) >= transfer.units
  }
}

// Each transfer has a giver or a taker that's in no earlier one, and the first has both.
pub proof fn fewer_than_changed(positions: [Position], trips: Trips) {
  require trips.lead_from(positions), are_nonzero_and_in_order(trips.transfers)
  claim trips.transfers.is_empty()
    or trips.transfers.size
      < range_list(0, positions.size).count(i => trips.units[i] != positions[i].units)

  if trips.transfers.size > 0 {
    last = trips.transfers[trips.transfers.size - 1]
    givers_never_take(positions, trips)
    each_brings_a_holding(positions, trips.units, trips.transfers, trips.transfers.size - 1)
    ends_grow(positions, trips.units, last.from + 1, positions.size)
    ends_grow(positions, trips.units, last.to + 1, positions.size)
    prove givers(positions, trips.units, positions.size)
        + takers(positions, trips.units, positions.size)
      == range_list(0, positions.size).count(i => trips.units[i] != positions[i].units)
  }
}

proof fn each_brings_a_holding(
  positions: [Position],
  units: [Units],
  transfers: [Transfer],
  at: Int,
) {
  require units.size == positions.size, 0 <= at < transfers.size, are_in_order(transfers)
  require every transfer in transfers {
    transfer.from < positions.size
      and transfer.to < positions.size
      and units[transfer.from] < positions[transfer.from].units
      and units[transfer.to] > positions[transfer.to].units
  }

  decreases at
  claim givers(positions, units, transfers[at].from + 1)
      + takers(positions, units, transfers[at].to + 1)
    >= at + 2

  if at > 0 {
    each_brings_a_holding(positions, units, transfers, at - 1)
    ends_grow(positions, units, transfers[at - 1].from + 1, transfers[at].from + 1)
    ends_grow(positions, units, transfers[at - 1].to + 1, transfers[at].to + 1)
  }
}

proof fn ends_grow(positions: [Position], units: [Units], fewer: Int, more: Int) {
  require 0 <= fewer <= more <= positions.size == units.size
  decreases more

  spec change = if fewer < more { units[more - 1] - positions[more - 1].units } else { 0 }

  claim givers(positions, units, more)
    >= givers(positions, units, fewer) + (if change < 0 { 1 } else { 0 })
  claim takers(positions, units, more)
    >= takers(positions, units, fewer) + (if change > 0 { 1 } else { 0 })

  if fewer < more { ends_grow(positions, units, fewer, more - 1) }
}

// How many of the first `count` holdings give units, and then how many take some.
spec fn givers(positions: [Position], units: [Units], count: Int) -> Int {
  range_list(0, min(count, min(positions.size, units.size)))
    .count(i => units[i] < positions[i].units)
}

spec fn takers(positions: [Position], units: [Units], count: Int) -> Int {
  range_list(0, min(count, min(positions.size, units.size)))
    .count(i => units[i] > positions[i].units)
}
