// Works out a holding's target and its band. A target is seldom a whole number, so the arithmetic
// is done in slivers, which are units divided by the rate's weight. That keeps it exact.

pub type Units = Int where it >= 0

// Hundredths of a percent, so 250 is 2.5%.
pub type BasisPoints = Int where 0 <= it <= 10_000

// How far a holding may stray from its target, either way. For a target of 20%, of_total(500)
// allows 15% to 25%, and of_target(500) allows 19% to 21%.
pub type Tolerance = units(Units) | of_total(BasisPoints) | of_target(BasisPoints)

// The least and the most that a holding may have without needing a transfer.
pub data Band { low: Units, high: Units } where low <= high

// No holding can have more than an Int holds, so that stands for having no capacity.
pub data Limits { reserve: Units = 0, capacity: Units = Int.max_value() }

// So many units for so much weight. With no limits, it's the total over the total weight.
pub data Rate { units: Units, weight: Units } where weight > 0

// The whole units in a target, and the slivers that are left over.
pub data Target { whole: Units, slivers: Units }

// A holding's share of the total.
pub data Share { total: Units, weight: Units, rate: Rate, limits: Limits = Limits {} }
  where limits.reserve <= limits.capacity

// The target for this weight, in slivers.
internal fn Rate.slivers_for(self, weight: Units, limits: Limits) -> i128 {
  cut = min(i128(weight) * @units, i128(limits.capacity) * @weight)
  max(cut, i128(limits.reserve) * @weight)
}

pub fn Share.target(self) -> Target {
  claim result.whole * @rate.weight + result.slivers == @in_slivers()
  claim result.slivers < @rate.weight

  exact = @in_slivers()
  Target { whole: Int(exact / @rate.weight), slivers: Int(exact % @rate.weight) }
}

pub fn Share.band(self, tolerance: Tolerance) -> Band {
  proved require @in_slivers() <= max(@total, @limits.reserve) * @rate.weight
  claim result.high <= max(@total, @limits.reserve)
  claim @limits.has(result.low) and @limits.has(result.high)
  claim surrounds(result, @target())
  claim every units in 0..=max(@total, @limits.reserve) {
    result.has(units)
      == (@limits.has(units) and tolerates(tolerance, units, @total, @in_slivers(), @rate.weight))
  }

  // Units can't be split, so a holding that's less than one from its target is always in its band.
  // Otherwise a narrow band could have no whole number in it.
  reach = max(@tolerated_slivers(tolerance), i128(@rate.weight) - 1)
  lowest = max(@in_slivers() - reach, 0)
  highest = @in_slivers() + reach

  Band {
    low: @confine((lowest + @rate.weight - 1) / @rate.weight),
    high: @confine(highest / @rate.weight),
  }
}

// Brings an end of the band down to the total, and then within the limits.
fn Share.confine(self, units: i128) -> Units {
  Int(min(units, i128(@total)).clamp(@limits.reserve, @limits.capacity))
}

pub fn Share.in_slivers(self) -> i128 { @rate.slivers_for(@weight, @limits) }

fn Share.tolerated_slivers(self, tolerance: Tolerance) -> i128 {
  match tolerance {
    :units(units) => i128(units) * @rate.weight
    :of_total(points) => portion(i128(@total) * @rate.weight, points)
    :of_target(points) => portion(@in_slivers(), points)
  }
}

fn portion(slivers: i128, points: BasisPoints) -> i128 {
  require slivers >= 0

  slivers.mul_div(points, 10_000, :floor) else never
}

// How many whole units a holding is over its target. It's negative for one that's under.
pub fn Target.drift(self, units: Units) -> Int {
  if units > @whole and @slivers > 0 { units - @whole - 1 } else { units - @whole }
}

pub fn Band.has(self, units: Int) -> Bool { @low <= units <= @high }

pub fn Limits.new(reserve: Units, capacity: Units?) -> Limits {
  Limits { reserve, capacity: capacity else Int.max_value() }
}

pub fn Limits.has(self, units: Int) -> Bool { @reserve <= units <= @capacity }

pub fn Limits.are_crossed(self) -> Bool { @reserve > @capacity }

// Whether the band has the whole numbers on both sides of the target.
pub spec fn surrounds(band: Band, target: Target) -> Bool {
  band.low <= target.whole and target.whole + min(target.slivers, 1) <= band.high
}

// How many units a holding is outside the band, on either side.
pub spec fn Band.overshoot(self, units: Int) -> Int { max(@low - units, 0) + max(units - @high, 0) }

// How many units a holding is outside the limits, on either side.
pub spec fn Limits.breach(self, units: Int) -> Int {
  max(@reserve - units, 0) + max(units - @capacity, 0)
}

// Whether a holding of this many units is within its tolerance, or less than a unit off target.
// The target is in slivers, of which there are `scale` to a unit.
pub spec fn tolerates(
  tolerance: Tolerance,
  units: Int,
  total: Int,
  target: Int,
  scale: Int,
) -> Bool {
  excess = units * scale - target
  distance = max(excess, -excess)
  distance < scale or match tolerance {
    :units(allowed) => distance <= allowed * scale
    :of_total(points) => distance * 10_000 <= points * total * scale
    :of_target(points) => distance * 10_000 <= points * target
  }
}
