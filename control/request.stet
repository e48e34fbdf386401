// What the ways from a signal ask of the loops behind it. A way ends at its first output.

// The value that would match what the plant is doing, so that closing the cascade would leave the
// plant undisturbed. A loop takes it as its output. One that stands off takes it as its integral,
// so its proportional term still says how far it is from its limit.
pub data Target { value: F64, stands_off: Bool = false }

// A loop only tracks on :follow. In every case but :live, loops in manual or fixed zeros cut it off
// from every output.
pub type Request =
  | live            // Some way isn't cut off.
  | withheld        // Some way enters a ratio by its factor, and the value goes to the input.
  | follow(Target)  // Some way brings a value back, and none prevents tracking.
  | silent          // No way brings a value back, or prevents tracking.
  | zeroed          // Every way meets a fixed zero.
  | unread          // No reader has replied yet.

// The request on a signal that goes two ways. Of two cases, the one that's listed first wins.
pub fn Request.merged(self, other: Request) -> Request {
  match (self, other) {
    (:live, _) | (_, :live) => :live
    (:withheld, _) | (_, :withheld) => :withheld
    (:follow(first), :follow(second)) => :follow(lower_target(first, second))
    (:follow(target), _) | (_, :follow(target)) => :follow(target)
    (:silent, _) | (_, :silent) => :silent
    (:zeroed, _) | (_, :zeroed) => :zeroed
    (:unread, :unread) => :unread
  }
}

fn lower_target(first: Target, second: Target) -> Target {
  Target {
    value: min(first.value, second.value),
    stands_off: first.stands_off and second.stands_off,
  }
}

// The same request at another point in the wiring, where convert translates the value to follow.
pub fn Request.mapped(self, convert: fn(F64) -> F64) -> Request {
  :follow(target) = self else return self
  :follow(Target { ..target, value: convert(target.value) })
}

// The request on an input of a selector that isn't its main one. The loops behind it are to take
// the value as their integral, since an idle override that took it as its output would lose its
// margin.
pub fn Request.standing_off(self) -> Request {
  :follow(target) = self else return self
  :follow(Target { ..target, stands_off: true })
}

// The request on a ratio's factor when the value goes to its input. If both operands tracked, each
// would make the whole correction, and they'd never settle.
pub fn Request.withholding(self) -> Request {
  if self is :follow(_) { :withheld } else { self }
}

// The request behind a frozen loop or a zero that isn't fixed, which let no value back. Either may
// end in any tick, so it doesn't cut a live way off.
pub fn Request.silenced(self) -> Request {
  if self is :live | :zeroed { self } else { :silent }
}
