// What travels forward along a wire.
import ./range { Finite }
import ./span { Span }

// `span` says how far loops in automatic could move the value, which settles ties and zeros.
//
// `commander` names the loop whose target this value serves. It's none for a value that no loop
// drives, such as a fixed limit.
//
// `has_loop` says that a loop is wired somewhere upstream, even if it's overridden just now.
pub data Signal { value: Finite, span: Span, commander: Text? = none, has_loop: Bool = false }

// A fixed or measured value.
pub fn Signal.plain(value: Finite) -> Signal { Signal { value, span: Span.only(value) } }
