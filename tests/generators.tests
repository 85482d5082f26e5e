// Draws holdings and amounts at random.
import sim
import steering { Holding }

pub type SmallAmount = Int where -12 <= it <= 12
pub type LargerAmount = Int where -300 <= it <= 300

// The numbers are small, since the model tries every arrangement.
pub fn drawn_holding() -> Holding {
  Holding {
    units: Sim.below(8),
    weight: Sim.below(6),
    tolerance: match Sim.below(3) {
      0 => :units(Sim.below(4))
      1 => :of_total(Sim.below(13) * 250)
      else => :of_target(Sim.below(21) * 500)
    },
    is_locked: Sim.below(5) == 0,
  }
}

// Few weights and round numbers make for ties, and bands of mixed widths for a choice of givers.
pub fn drawn_larger_holding(step: Int, may_lock: Bool) -> Holding {
  Holding {
    units: Sim.below(120 / step) * step,
    weight: Sim.below(4),
    tolerance: match Sim.below(3) {
      0 => :units(Sim.below(60))
      1 => :of_total(Sim.below(1000))
      else => :of_target(Sim.below(10_001))
    },
    is_locked: may_lock and Sim.below(3) == 0,
  }
}

// Gives it a reserve, a capacity, both or neither. Each is up to `most` above the one before.
pub fn with_drawn_limits(holding: Holding, most: Int, step: Int = 1) -> Holding {
  reserve = Sim.below(2) * Sim.below(most / step + 1) * step
  if Sim.below(3) == 0 { return Holding { ..holding, reserve } }
  Holding { ..holding, reserve, capacity: reserve + Sim.below(most / step + 1) * step }
}
