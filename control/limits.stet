// Which moves of a signal are blocked downstream, and where that leaves the integrals behind it.
import ./range { Range }

// What a move in one direction would meet. The cases go from the loosest to the tightest, and all
// but the first block the move.
pub type Limit =
  | free
  | holds           // An integral stays where it is, since there's no lasting level to drain to.
  | drains_to(F64)  // This is the level at which the signal would begin to matter again.
  | dead_end        // The signal wouldn't matter at any level.

// Of two ways, the looser counts, since a signal is of use while it matters to either. So a way
// that only holds prevents a drain, and a dead end leaves it to the other. `choose` picks between
// levels.
fn Limit.looser(self, other: Limit, choose: fn(F64, F64) -> F64) -> Limit {
  match (self, other) {
    (:free, _) | (_, :free) => :free
    (:holds, _) | (_, :holds) => :holds
    (:drains_to(first), :drains_to(second)) => :drains_to(choose(first, second))
    (:drains_to(level), _) | (_, :drains_to(level)) => :drains_to(level)
    (:dead_end, :dead_end) => :dead_end
  }
}

// Of a limit and a level that are in a row, the tighter counts. `choose` picks between levels.
fn Limit.tighter(self, level: F64, choose: fn(F64, F64) -> F64) -> Limit {
  match self {
    :free | :holds => :drains_to(level)
    :drains_to(other) => :drains_to(choose(other, level))
    :dead_end => :dead_end
  }
}

fn Limit.divided(self, factor: F64) -> Limit {
  if self is :drains_to(level) { :drains_to(level / factor) } else { self }
}

// The ceiling is what raising a signal would meet, and the floor is what lowering it would.
pub data Limits { ceiling: Limit = :free, floor: Limit = :free }

pub const dead_end = Limits { ceiling: :dead_end, floor: :dead_end }

// Dividing by a tiny factor can overflow both levels, which leaves none at which the signal
// matters.
const overflowed = Limits {
  ceiling: :drains_to(-F64.infinity()),
  floor: :drains_to(F64.infinity()),
}

pub fn Limits.is_dead_end(self) -> Bool { self == dead_end or self == overflowed }

pub fn Limits.can_rise(self) -> Bool { @ceiling is :free }
pub fn Limits.can_fall(self) -> Bool { @floor is :free }

pub type Direction = up | down

pub spec fn Limits.allows(self, direction: Direction) -> Bool {
  if direction == :up { @can_rise() } else { @can_fall() }
}

pub spec fn Limits.never_drains(self) -> Bool {
  @ceiling is not :drains_to(_) and @floor is not :drains_to(_)
}

// Adds a ceiling, unless there's a lower one already.
pub fn Limits.with_ceiling(self, level: F64) -> Limits {
  claim is_lower_of(result.ceiling, @ceiling, level)

  Limits { ..self, ceiling: @ceiling.tighter(level, min) }
}

// Adds a floor, unless there's a higher one already.
pub fn Limits.with_floor(self, level: F64) -> Limits {
  claim is_higher_of(result.floor, @floor, level)

  Limits { ..self, floor: @floor.tighter(level, max) }
}

pub spec fn is_lower_of(chosen: Limit, earlier: Limit, level: F64) -> Bool {
  if earlier is :dead_end { return chosen is :dead_end }
  :drains_to(value) = chosen else return false
  other = if earlier is :drains_to(given) { given } else { level }
  other.is_nan() or level.is_nan() or value == if other < level { other } else { level }
}

pub spec fn is_higher_of(chosen: Limit, earlier: Limit, level: F64) -> Bool {
  if earlier is :dead_end { return chosen is :dead_end }
  :drains_to(value) = chosen else return false
  other = if earlier is :drains_to(given) { given } else { level }
  other.is_nan() or level.is_nan() or value == if other > level { other } else { level }
}

// The limits on a signal that's cut to a range before it meets these.
pub fn Limits.through_range(self, range: Range, value: F64) -> Limits {
  claim result.can_rise() == (@can_rise() and not value >= range.high)
  claim result.can_fall() == (@can_fall() and not value <= range.low)

  if value >= range.high { return @with_ceiling(range.high) }
  if value <= range.low { return @with_floor(range.low) }
  self
}

// The limits on a signal that goes two ways. It's free in a direction if either way is.
pub fn Limits.merged(self, other: Limits) -> Limits {
  claim result.can_rise() == (@can_rise() or other.can_rise())
  claim result.can_fall() == (@can_fall() or other.can_fall())
  claim if @never_drains() and other.never_drains() { result.never_drains() }

  Limits { ceiling: @ceiling.looser(other.ceiling, max), floor: @floor.looser(other.floor, min) }
}

// For a signal that moves the opposite way, a ceiling becomes a floor.
pub fn Limits.reversed(self) -> Limits { Limits { ceiling: @floor, floor: @ceiling } }

// The limits on a signal that's multiplied by a factor other than zero before it meets these.
pub fn Limits.divided(self, factor: F64) -> Limits {
  limits = Limits { ceiling: @ceiling.divided(factor), floor: @floor.divided(factor) }
  if factor < 0.0 { limits.reversed() } else { limits }
}

// Limits that block the same moves as these, but each with the given limit.
pub fn Limits.blocking_with(self, limit: Limit) -> Limits {
  Limits {
    ceiling: if @can_rise() { :free } else { limit },
    floor: if @can_fall() { :free } else { limit },
  }
}
