// How far the loops in automatic could move a value, if each went to either end of its range.
// Measurements, fixed numbers and loops that are in manual or frozen count as staying where they
// are.
import ./range { Range }

pub data Span { least: F64, most: F64 }

pub fn Span.only(value: F64) -> Span { Span { least: value, most: value } }

pub fn Span.across(range: Range) -> Span { Span { least: range.low, most: range.high } }

pub fn Span.within(self, range: Range) -> Span {
  Span { least: range.nearest(@least), most: range.nearest(@most) }
}

// The span of the lower of two values.
pub fn Span.lower(self, other: Span) -> Span {
  Span { least: min(@least, other.least), most: min(@most, other.most) }
}

// The span of the higher of two values.
pub fn Span.higher(self, other: Span) -> Span {
  Span { least: max(@least, other.least), most: max(@most, other.most) }
}

pub fn Span.times(self, other: Span) -> Span {
  first = other.scaled(@least)
  second = other.scaled(@most)
  Span { least: min(first.least, second.least), most: max(first.most, second.most) }
}

// The ends are kept finite, since infinity times a later factor of zero would be NaN.
fn Span.scaled(self, factor: F64) -> Span {
  (first, second) = (@least * factor, @most * factor)
  Span { least: min(first, second), most: max(first, second) }.within(finite_numbers)
}

const finite_numbers = Range { low: -F64.max_value(), high: F64.max_value() }
