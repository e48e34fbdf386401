// What travels forward along a wire.
import ./range { Finite }
import ./span { Span }

// `span` says how far loops in automatic could move the value, which settles ties and zeros.
//
// `commander` names the loop whose target this value serves. It's none for a value that no loop
// drives, such as a fixed limit.
//
// `has_loop` says that a loop is wired somewhere upstream, even if it's overridden just now.
//
// `is_fixed` says that the wire is a :fixed input. No block's value is, whatever feeds the block.
pub data Signal {
  value: Finite,
  span: Span,
  commander: Text? = none,
  has_loop: Bool = false,
  is_fixed: Bool = false,
}

pub fn Signal.measured(value: Finite) -> Signal { Signal { value, span: Span.only(value) } }

pub fn Signal.fixed(value: Finite) -> Signal { Signal { ..Signal.measured(value), is_fixed: true } }
