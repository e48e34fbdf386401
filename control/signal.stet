// What travels forward along a wire.
import ./range { Finite }

// `commander` names the loop whose target this value serves. It's none for a value that no loop
// drives, such as a fixed limit.
//
// `has_loop` says that a loop is wired somewhere upstream, even if it's overridden just now.
pub data Signal { value: Finite, commander: Text? = none, has_loop: Bool = false }
