// Ratio blocks, which multiply an input by a factor. A loop may drive either of the two.
import ./limits { Limits }
import ./range { Finite }
import ./signal { Signal }

pub data Product { input: Signal, factor: Signal, value: Finite }

// Returns none if the product is too large for an F64.
pub fn multiply(input: Signal, factor: Signal) -> Product? {
  Product { input, factor, value: try Finite.of(input.value * factor.value) }
}

// A loop that only trims the factor is in command when no loop drives the input.
pub fn Product.signal(self) -> Signal {
  Signal { value: @value, commander: @input.commander else @factor.commander }
}

pub fn Product.input_limits(self, downstream: Limits) -> Limits {
  operand_limits(@input.value, @factor.value, downstream)
}

pub fn Product.factor_limits(self, downstream: Limits) -> Limits {
  operand_limits(@factor.value, @input.value, downstream)
}

fn operand_limits(operand: Finite, other: Finite, downstream: Limits) -> Limits {
  claim result.can_rise()
    == (other > 0.0 and downstream.can_rise() or other < 0.0 and downstream.can_fall())
  claim result.can_fall()
    == (other > 0.0 and downstream.can_fall() or other < 0.0 and downstream.can_rise())

  // Nothing that this operand does can move a product of zero.
  if other == 0.0 { return Limits { ceiling: operand, floor: operand } }
  downstream.mapped(is_reversed: other < 0.0, level => level / other)
}
