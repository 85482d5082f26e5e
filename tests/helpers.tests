// What the tests share.
import steering { Holding, Plan, Units }

// The tolerance is in units. Tests label every argument after the first.
pub fn holding(
  units: Units,
  weight: Units = 1,
  tolerance: Units = 0,
  is_locked: Bool = false,
  reserve: Units = 0,
  capacity: Units? = none,
) -> Holding {
  Holding { units, weight, tolerance: :units(tolerance), is_locked, reserve, capacity }
}

// The units that each holding ends with.
pub fn ends(plan: Plan) -> List<Int> { plan.outcomes.map(outcome => outcome.units) }

pub fn drifts(plan: Plan) -> List<Int> { plan.outcomes.map(outcome => outcome.drift) }

// Each band's low and high ends.
pub fn bands(plan: Plan) -> List<(Int, Int)> {
  plan.outcomes.map(outcome => (Int(outcome.band.low), Int(outcome.band.high)))
}
