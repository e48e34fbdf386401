// Ratio blocks, which multiply an input by a factor. A loop may drive either of the two.
import ./limits { Limits, dead_end }
import ./range { Finite }
import ./request { Request }
import ./signal { Signal }
import ./span { Span }

pub data Product { input: Signal, factor: Signal, value: Finite }

// Returns none if the product is too large for an F64.
pub fn multiply(input: Signal, factor: Signal) -> Product? {
  Product { input, factor, value: try Finite.of(input.value * factor.value) }
}

// A loop that only trims the factor is in command when no loop drives the input.
pub fn Product.signal(self) -> Signal {
  Signal {
    value: @value,
    span: @input.span.times(@factor.span),
    commander: @input.commander else @factor.commander,
    has_loop: @input.has_loop or @factor.has_loop,
  }
}

// The input is at position 0, and the factor at 1.
pub fn Product.input_limits(self, position: Size, downstream: Limits) -> Limits {
  if position != 0 { return operand_limits(@input, downstream) }
  if @input.value == 0.0 and @factor.value == 0.0 and not @factor.is_fixed {
    return limits_at_zero(@factor.span, downstream)
  }

  operand_limits(@factor, downstream)
}

// The limits on one operand, given the other.
fn operand_limits(other: Signal, downstream: Limits) -> Limits {
  claim result.can_rise()
    == (other.value > 0.0 and downstream.can_rise() or other.value < 0.0 and downstream.can_fall())
  claim result.can_fall()
    == (other.value > 0.0 and downstream.can_fall() or other.value < 0.0 and downstream.can_rise())
  claim other.is_fixed or result.never_drains()

  // Nothing that this operand does can move a product of zero.
  if other.value == 0.0 { return dead_end }
  limits = downstream.divided(other.value)

  // A level is only right for the value that it was divided by. An integral that had drained to it
  // would be far off once that value had changed, as when a flow returns from a trickle.
  if other.is_fixed { limits } else { limits.blocking_with(:holds) }
}

// When both operands are zero, one has to be left free, or each would wait for the other forever.
// So the input may leave zero in any way that would be of use once the factor had followed.
fn limits_at_zero(factor: Span, downstream: Limits) -> Limits {
  holding = downstream.blocking_with(:holds)
  if_positive = if factor.most > 0.0 { holding } else { dead_end }
  if_negative = if factor.least < 0.0 { holding.reversed() } else { dead_end }
  if_positive.merged(if_negative)
}

// Only one operand tracks: the input if it has a loop behind it, and otherwise the factor.
pub fn Product.input_request(self, position: Size, downstream: Request) -> Request {
  if position == 0 { return operand_request(@factor, downstream) }
  operand_request(@input, if @input.has_loop { downstream.withholding() } else { downstream })
}

// The request on one operand, given the other.
fn operand_request(other: Signal, downstream: Request) -> Request {
  if other.value != 0.0 { return downstream.mapped(value => value / other.value) }
  if other.is_fixed { :zeroed } else { downstream.silenced() }
}
