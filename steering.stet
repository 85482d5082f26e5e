// Steers holdings toward target shares.

pub module

import ./targets

pub type Units = targets.Units
pub type BasisPoints = targets.BasisPoints
pub type Tolerance = targets.Tolerance
pub type Band = targets.Band
