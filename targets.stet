// Works out a holding's target and its band. A target is seldom a whole number, so the arithmetic
// is done in slivers, which are units divided by the total weight. That keeps it exact.

pub type Units = Int where it >= 0

// Hundredths of a percent, so 250 is 2.5%.
pub type BasisPoints = Int where 0 <= it <= 10_000

// How far a holding may stray from its target, either way. For a target of 20%, of_total(500)
// allows 15% to 25%, and of_target(500) allows 19% to 21%.
pub type Tolerance = units(Units) | of_total(BasisPoints) | of_target(BasisPoints)

// The least and the most that a holding may have without needing a transfer.
pub data Band { low: Units, high: Units } where low <= high

// No holding can have more than an Int holds, so that stands for having no capacity.
pub data Limits { reserve: Units = 0, capacity: Units = Int.max_value() }

// So many units for so much weight. A sliver is a unit divided by that weight.
pub data Rate { units: Units, weight: Units } where weight > 0

// The whole units in a target, and the slivers that are left over.
pub data Target { whole: Units, slivers: Units }

// A holding's share of everything: weight / total_weight of total.
pub data Share { total: Units, weight: Units, total_weight: Units }
  where weight <= total_weight and total_weight > 0

// The target for this weight, in slivers.
pub fn Rate.slivers_for(self, weight: Units, limits: Limits) -> i128 {
  cut = min(i128(weight) * @units, i128(limits.capacity) * @weight)
  max(cut, i128(limits.reserve) * @weight)
}

pub fn Share.target(self) -> Target {
  claim result.whole * @total_weight + result.slivers == @total * @weight
  claim result.slivers < @total_weight

  exact = @in_slivers()
  Target { whole: Int(exact / @total_weight), slivers: Int(exact % @total_weight) }
}

pub fn Share.band(self, tolerance: Tolerance) -> Band {
  claim result.high <= @total
  claim surrounds(result, @target())
  claim every units in 0..=@total {
    result.has(units) == tolerates(tolerance, units, @total, @weight, @total_weight)
  }

  // Units can't be split, so a holding that's less than one from its target is always in its band.
  // Otherwise a narrow band could have no whole number in it.
  reach = max(@tolerated_slivers(tolerance), i128(@total_weight) - 1)
  lowest = max(@in_slivers() - reach, 0)
  highest = @in_slivers() + reach

  Band {
    low: Int((lowest + @total_weight - 1) / @total_weight),
    high: Int(min(highest / @total_weight, i128(@total))),
  }
}

fn Share.in_slivers(self) -> i128 { i128(@total) * @weight }

fn Share.tolerated_slivers(self, tolerance: Tolerance) -> i128 {
  match tolerance {
    :units(units) => i128(units) * @total_weight
    :of_total(points) => portion(i128(@total) * @total_weight, points)
    :of_target(points) => portion(@in_slivers(), points)
  }
}

fn portion(slivers: i128, points: BasisPoints) -> i128 {
  require slivers >= 0

  slivers.mul_div(points, 10_000, :floor) else never
}

// How many whole units a holding is over its target. It's negative for one that's under.
pub fn Target.drift(self, units: Units) -> Int {
  if units > @whole and @slivers > 0 { units - @whole - 1 } else { units - @whole }
}

pub fn Band.has(self, units: Int) -> Bool { @low <= units <= @high }

pub fn Limits.has(self, units: Int) -> Bool { @reserve <= units <= @capacity }

pub fn Limits.are_crossed(self) -> Bool { @reserve > @capacity }

// Whether the band has the whole numbers on both sides of the target.
pub spec fn surrounds(band: Band, target: Target) -> Bool {
  band.low <= target.whole and target.whole + min(target.slivers, 1) <= band.high
}

// How many units a holding is outside the band, on either side.
pub spec fn Band.overshoot(self, units: Int) -> Int { max(@low - units, 0) + max(units - @high, 0) }

// Whether a holding of this many units is within its tolerance, or less than a unit off target.
pub spec fn tolerates(
  tolerance: Tolerance,
  units: Int,
  total: Int,
  weight: Int,
  total_weight: Int,
) -> Bool {
  excess = units * total_weight - total * weight
  distance = max(excess, -excess)
  distance < total_weight or match tolerance {
    :units(allowed) => distance <= allowed * total_weight
    :of_total(points) => distance * 10_000 <= points * total * total_weight
    :of_target(points) => distance * 10_000 <= points * total * weight
  }
}
