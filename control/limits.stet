// What a block tells the block that feeds it, against the flow of the signals.
import ./range { Range }

// A ceiling says that raising a signal would move no output, and a floor says the same of lowering
// it. Each holds the level at which the signal would begin to matter again.
pub data Limits { ceiling: F64? = none, floor: F64? = none }

pub fn Limits.can_rise(self) -> Bool { @ceiling is none }
pub fn Limits.can_fall(self) -> Bool { @floor is none }

// Adds a ceiling, unless there's a lower one already.
pub fn Limits.with_ceiling(self, level: F64) -> Limits {
  Limits { ..self, ceiling: min(@ceiling else level, level) }
}

// Adds a floor, unless there's a higher one already.
pub fn Limits.with_floor(self, level: F64) -> Limits {
  Limits { ..self, floor: max(@floor else level, level) }
}

// The limits on a signal that's cut to a range before it meets these.
pub fn Limits.through_range(self, range: Range, value: F64) -> Limits {
  claim result.can_rise() == (@can_rise() and not value >= range.high)
  claim result.can_fall() == (@can_fall() and not value <= range.low)

  if value >= range.high { return @with_ceiling(range.high) }
  if value <= range.low { return @with_floor(range.low) }
  self
}
