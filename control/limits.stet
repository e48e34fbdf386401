// Which moves of a signal are blocked downstream, and where that leaves the integrals behind it.
import ./range { Range }

// A ceiling says that raising a signal would move no output, and a floor says the same of lowering
// it. Each holds the level at which the signal would begin to matter again, which an integral
// drains to. A ceiling of infinity, or a floor of minus infinity, blocks without draining anything.
pub data Limits { ceiling: F64? = none, floor: F64? = none }

pub fn Limits.can_rise(self) -> Bool { @ceiling is none }
pub fn Limits.can_fall(self) -> Bool { @floor is none }

pub type Direction = up | down

pub spec fn Limits.allows(self, direction: Direction) -> Bool {
  if direction == :up { @can_rise() } else { @can_fall() }
}

// Adds a ceiling, unless there's a lower one already.
pub fn Limits.with_ceiling(self, level: F64) -> Limits {
  claim is_lower_of(result.ceiling, @ceiling, level)

  Limits { ..self, ceiling: min(@ceiling else level, level) }
}

// Adds a floor, unless there's a higher one already.
pub fn Limits.with_floor(self, level: F64) -> Limits {
  claim is_higher_of(result.floor, @floor, level)

  Limits { ..self, floor: max(@floor else level, level) }
}

pub spec fn is_lower_of(chosen: F64?, earlier: F64?, level: F64) -> Bool {
  value = chosen else return false
  other = earlier else level
  other.is_nan() or level.is_nan() or value == if other < level { other } else { level }
}

pub spec fn is_higher_of(chosen: F64?, earlier: F64?, level: F64) -> Bool {
  value = chosen else return false
  other = earlier else level
  other.is_nan() or level.is_nan() or value == if other > level { other } else { level }
}

// The limits on a signal that's cut to a range before it meets these.
pub fn Limits.through_range(self, range: Range, value: F64) -> Limits {
  claim result.can_rise() == (@can_rise() and not value >= range.high)
  claim result.can_fall() == (@can_fall() and not value <= range.low)

  if value >= range.high { return @with_ceiling(range.high) }
  if value <= range.low { return @with_floor(range.low) }
  self
}

// The same limits at another point in the wiring, where convert translates a level.
pub fn Limits.mapped(self, is_reversed: Bool, convert: fn(F64) -> F64) -> Limits {
  limits = Limits { ceiling: @ceiling.map(convert), floor: @floor.map(convert) }
  if is_reversed { limits.reversed() } else { limits }
}

// For a signal that moves the opposite way, a ceiling becomes a floor.
pub fn Limits.reversed(self) -> Limits { Limits { ceiling: @floor, floor: @ceiling } }

// Limits that block the same moves, but only hold an integral where it is.
pub fn Limits.only_holding(self) -> Limits {
  Limits {
    ..self,
    ceiling: @ceiling.map(_ => F64.infinity()),
    floor: @floor.map(_ => -F64.infinity()),
  }
}

// Whether these limits only hold, or are a dead end, where nothing moves either way.
pub spec fn Limits.never_drains(self) -> Bool {
  ceiling = @ceiling else F64.infinity()
  floor = @floor else -F64.infinity()
  ceiling == F64.infinity() and floor == -F64.infinity()
    or ceiling == -F64.infinity() and floor == F64.infinity()
}

// The limits on a signal that goes two ways. It's free in a direction if either way is.
pub fn Limits.merged(self, other: Limits) -> Limits {
  claim result.can_rise() == (@can_rise() or other.can_rise())
  claim result.can_fall() == (@can_fall() or other.can_fall())
  claim if @never_drains() and other.never_drains() { result.never_drains() }

  Limits {
    ceiling: combined(@ceiling, other.ceiling, max),
    floor: combined(@floor, other.floor, min),
  }
}

fn combined(first: F64?, second: F64?, choose: fn(F64, F64) -> F64) -> F64? {
  choose(try first, try second)
}

// The limits on a signal that has no effect at any level.
pub const dead_end = Limits { ceiling: -F64.infinity(), floor: F64.infinity() }

pub fn Limits.is_dead_end(self) -> Bool { self == dead_end }
