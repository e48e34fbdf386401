// The numbers that travel along wires, and the ranges that they're kept within.

pub type Finite = F64 where it.is_finite()

pub data Range { low: Finite, high: Finite } where low < high

// Returns none unless both ends are finite, and low is below high.
pub fn Range.between(low: F64, high: F64) -> Range? {
  if low.is_finite() and high.is_finite() and low < high { Range { low, high } } else { none }
}

pub fn Range.has(self, value: F64) -> Bool { @low <= value <= @high }

// The number in the range that's nearest to value.
pub fn Range.nearest(self, value: F64) -> Finite {
  claim @low <= result <= @high
  claim if @low <= value <= @high { result == value }
  claim if value > @high { result == @high }
  claim if value < @low { result == @low }

  if value > @high { @high } else if value >= @low { value } else { @low }
}
