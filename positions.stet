// Sets each holding beside its target and its band.

import ./leveling { Slot }
import ./targets { Band, Limits, Rate, Share, Target, Tolerance, Units, surrounds, tolerates }

// Only the ratios between weights matter, so 3 and 2 are the same as 60 and 40. A weight of 0
// means that the holding is being retired.
pub data Holding {
  units: Units,
  weight: Units,
  tolerance: Tolerance,
  // A locked holding never changes, but still counts toward the total.
  is_locked: Bool = false,
  // Its limits are the least that it should keep, and the most that it can hold. It may start
  // outside them.
  reserve: Units = 0,
  capacity: Units? = none,
}

internal fn Holding.limits(self) -> Limits {
  Limits { reserve: @reserve, capacity: @capacity else Int.max_value() }
}

// The most that could be withdrawn from it.
internal fn Holding.available(self) -> Units {
  if @is_locked { 0 } else { max(@units - @reserve, 0) }
}

// The most that could be added to it.
internal fn Holding.room(self) -> Units {
  if @is_locked { 0 } else { max(@limits().capacity - @units, 0) }
}

// With no weight the target is 0, so the band starts there.
pub data Position { units: Units, target: Target, band: Band, has_weight: Bool, is_locked: Bool }
  where has_weight or band.low == 0

pub fn locate(holdings: [Holding], total: Units, total_weight: Units) -> List<Position> {
  proved require total_weight == holdings.sum(holding => holding.weight) and total_weight > 0
  claim result.size == holdings.size
  claim result.sum(position => position.units) == holdings.sum(holding => holding.units)
  claim every i, holding in holdings {
    result[i].units == holding.units
      and result[i].is_locked == holding.is_locked
      and result[i].has_weight == (holding.weight > 0)
  }

  claim every i, holding in holdings {
    is_target(result[i].target, holding, total, total_weight)
      and is_band(result[i].band, holding, total, total_weight)
      and surrounds(result[i].band, result[i].target)
  }

  holdings.map(holding => {
    share = Share { total, weight: holding.weight, total_weight }
    Position {
      units: holding.units,
      target: share.target(),
      band: share.band(holding.tolerance),
      has_weight: holding.weight > 0,
      is_locked: holding.is_locked,
    }
  })
}

pub fn with_units(positions: [Position], units: [Units]) -> List<Position> {
  require units.size == positions.size
  claim result.size == positions.size and result.sum(position => position.units) == units.sum()
  claim every i, position in positions { result[i] == Position { ..position, units: units[i] } }

  List.filled_by(positions.size, i => Position { ..positions[i], units: units[i] })
}

// Lets the holding end anywhere from least to most, unless it's locked.
pub fn Position.slot(self, least: Units, most: Units) -> Slot {
  require least <= most

  if @is_locked {
    Slot { least: @units, most: @units, target: @target }
  } else {
    Slot { least, most, target: @target }
  }
}

// Its weight times the rate, raised to its reserve or cut to its capacity. This is in slivers.
pub spec fn exact_target(holding: Holding, rate: Rate) -> Int {
  cut = min(holding.weight * rate.units, holding.limits().capacity * rate.weight)
  max(cut, holding.reserve * rate.weight)
}

pub spec fn is_target(target: Target, holding: Holding, total: Int, total_weight: Int) -> Bool {
  target.whole * total_weight + target.slivers == total * holding.weight
    and target.slivers < total_weight
}

// Whether the band has just the units that the holding's tolerance allows, up to the total.
pub spec fn is_band(band: Band, holding: Holding, total: Int, total_weight: Int) -> Bool {
  band.high <= total and every units in 0..=total {
    (band.low <= units <= band.high)
      == tolerates(holding.tolerance, units, total, holding.weight, total_weight)
  }
}
