// Sets each holding beside its target and its band.

import ./leveling { Slot }
import ./targets { Band, Limits, Rate, Share, Target, Tolerance, Units, surrounds, tolerates }

// Only the ratios between weights matter, so 3 and 2 are the same as 60 and 40. A weight of 0
// means that the holding is being retired.
pub data Holding {
  units: Units,
  weight: Units,
  tolerance: Tolerance,
  // A locked holding never changes, but still counts toward the total.
  is_locked: Bool = false,
  // Its limits are the least that it should keep, and the most that it can hold. It may start
  // outside them.
  reserve: Units = 0,
  capacity: Units? = none,
}

internal fn Holding.limits(self) -> Limits {
  claim result.reserve == @reserve and result.capacity == (@capacity else Int.max_value())

  Limits.new(@reserve, @capacity)
}

// The most that could be withdrawn from it.
internal fn Holding.available(self) -> Units {
  if @is_locked { 0 } else { max(@units - @reserve, 0) }
}

// The most that could be added to it.
internal fn Holding.room(self) -> Units {
  if @is_locked { 0 } else { max(@limits().capacity - @units, 0) }
}

// With no weight the target is the reserve, so the band starts there.
pub data Position {
  units: Units,
  target: Target,
  band: Band,
  limits: Limits,
  has_weight: Bool,
  is_locked: Bool,
}
  where limits.reserve <= band.low
    and band.high <= limits.capacity
    and (has_weight or band.low == limits.reserve)

pub fn locate(holdings: [Holding], total: Units, rate: Rate) -> List<Position> {
  proved require every holding in holdings {
    holding.reserve <= holding.limits().capacity
      and exact_target(holding, rate) <= max(total, holding.reserve) * rate.weight
  }

  claim result.size == holdings.size
  claim result.sum(position => position.units) == holdings.sum(holding => holding.units)
  claim result.sum(position => position.emptiest())
    == holdings.sum(holding => holding.units - holding.available())
  claim result.sum(position => position.fullest())
    == holdings.sum(holding => holding.units + holding.room())
  claim every i, holding in holdings {
    result[i].units == holding.units
      and result[i].limits == holding.limits()
      and result[i].is_locked == holding.is_locked
      and result[i].has_weight == (holding.weight > 0)
  }

  claim every i, holding in holdings {
    is_target(result[i].target, holding, rate)
      and is_band(result[i].band, holding, total, rate)
      and surrounds(result[i].band, result[i].target)
  }

  holdings.map(holding => {
    share = Share { total, weight: holding.weight, rate, limits: holding.limits() }
    Position {
      units: holding.units,
      target: share.target(),
      band: share.band(holding.tolerance),
      limits: share.limits,
      has_weight: holding.weight > 0,
      is_locked: holding.is_locked,
    }
  })
}

pub fn with_units(positions: [Position], units: [Units]) -> List<Position> {
  require units.size == positions.size
  claim result.size == positions.size and result.sum(position => position.units) == units.sum()
  claim result.map(position => position.units) == units
  claim every i, position in positions { result[i] == Position { ..position, units: units[i] } }

  List.filled_by(positions.size, i => Position { ..positions[i], units: units[i] })
}

// Lets the holding end anywhere from least to most, unless it's locked.
pub fn Position.slot(self, least: Units, most: Units) -> Slot {
  require least <= most

  if @is_locked {
    Slot { least: @units, most: @units, target: @target }
  } else {
    Slot { least, most, target: @target }
  }
}

// The most that it may be taken to, and then the least.
pub spec fn Position.fullest(self) -> Int {
  if @is_locked { @units } else { max(@units, @limits.capacity) }
}

pub spec fn Position.emptiest(self) -> Int {
  if @is_locked { @units } else { min(@units, @limits.reserve) }
}

// Its weight times the rate, raised to its reserve or cut to its capacity. This is in slivers.
pub spec fn exact_target(holding: Holding, rate: Rate) -> Int {
  cut = min(holding.weight * rate.units, holding.limits().capacity * rate.weight)
  max(cut, holding.reserve * rate.weight)
}

pub spec fn is_target(target: Target, holding: Holding, rate: Rate) -> Bool {
  target.whole * rate.weight + target.slivers == exact_target(holding, rate)
    and target.slivers < rate.weight
}

// Whether the holding's limits and its tolerance both allow these units.
pub spec fn is_tolerated(holding: Holding, total: Int, rate: Rate, units: Int) -> Bool {
  holding.reserve <= units <= holding.limits().capacity
    and tolerates(holding.tolerance, units, total, exact_target(holding, rate), rate.weight)
}

// Whether the band has just the units that are tolerated, up to the total or a larger reserve.
pub spec fn is_band(band: Band, holding: Holding, total: Int, rate: Rate) -> Bool {
  band.high <= max(total, holding.reserve) and every units in 0..=max(total, holding.reserve) {
    (band.low <= units <= band.high) == is_tolerated(holding, total, rate, units)
  }
}
