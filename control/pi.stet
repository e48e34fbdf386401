// One proportional-integral loop, which knows nothing of how it's wired.
//
// A tick has two halves. `respond` works out the output, and `advanced` accumulates the error once
// the blocks downstream have said what became of that output. So a limit holds the integral on the
// very tick that it's met.
import ./limits { Limits, dead_end }
import ./range { Finite, Range }
import ./reply { Reply }
import ./request { Request, Target }

pub data Tuning { gain: Finite, integral_time: Duration, range: Range, safe_output: Finite? = none }
  where gain != 0.0 and integral_time > 0s,
    if safe_output is some(safe) { range.has(safe) } else { true }

// What a loop brings to its next tick.
pub type State =
  | manual
  | handed_back        // It has left manual since the last tick.
  | running(Finite)    // This holds its integral.
  | following(Finite)  // This holds a tracked value, which is due as its next output.
  | frozen(Finite?)    // This holds its old integral, if it still has one.

fn State.integral(self) -> Finite? {
  match self {
    :running(integral) => integral
    :frozen(kept) => kept
    :manual | :handed_back | :following(_) => none
  }
}

// `measurement` names the one that the loop controls. `output` is the latest, whether it came from
// a tick or from the operator.
pub data Loop { measurement: Text, tuning: Tuning, state: State, output: Finite }
  where tuning.range.has(output),
    if state is :following(next) { tuning.range.has(next) } else { true }

pub fn Loop.in_manual(self) -> Loop { Loop { ..self, state: :manual } }

pub fn Loop.in_automatic(self) -> Loop {
  if @state is :manual { Loop { ..self, state: :handed_back } } else { self }
}

// The output of a loop that isn't working one out: its latest, unless a tracked value is due.
fn Loop.held_output(self) -> Finite {
  if @state is :following(next) { next } else { @output }
}

// A loop's output for one tick, and how it came by it.
pub data Response { output: Finite, action: Action }

pub type Action = manual | frozen(Fallback) | controlling(Terms)

// What a frozen loop does. It fails safe if it has a safe output, and only tracks if it holds.
pub type Fallback = hold | fail_safe

pub data Terms { proportional: Finite, integral: Finite }

pub spec fn Response.terms(self) -> Terms? {
  if @action is :controlling(terms) { terms } else { none }
}

// Whatever the error, the output is in range, and it doesn't move while the loop is in manual or
// frozen, or has just stopped being so. The exception is a frozen loop that goes to its safe
// output.
pub spec fn Loop.allows(self, response: Response) -> Bool {
  if response.action is :frozen(fallback) {
    if (fallback is :fail_safe) != (@tuning.safe_output is not none) { return false }
    if @state is not (:manual | :handed_back) and @tuning.safe_output is some(safe) {
      return response.output == safe
    }
  }

  @tuning.range.has(response.output) and match @state {
    :manual => response.output == @output and response.action is :manual
    :handed_back | :frozen(none) => response.output == @output
      and if response.terms() is some(terms) { terms.integral == @output - terms.proportional }
    :following(output) => response.output == output
      and if response.terms() is some(terms) { terms.integral == output - terms.proportional }
    :running(integral) => if response.terms() is some(terms) {
      terms.integral == integral
    } else {
      response.output == @output
    }
    :frozen(some(integral)) => response.output == @output
      and if response.terms() is some(terms) {
        still_fits =
          (integral + terms.proportional).clamp(@tuning.range.low, @tuning.range.high) == @output
        terms.integral == if still_fits { integral } else { @output - terms.proportional }
      }
  }
}

// With no measurement, a loop that isn't in manual is frozen. Returns none if a term is too large
// for an F64.
pub fn Loop.respond(self, setpoint: Finite, measurement: Finite?) -> Response? {
  claim if result is some(response) {
    @allows(response)
      and (response.action is :manual) == (@state is :manual)
      and (response.action is :frozen(_)) == (@state is not :manual and measurement is none)
  }

  if @state is :manual { return Response { output: @output, action: :manual } }
  actual = measurement else return @frozen_response()
  @controlling_response(try Finite.of(@tuning.gain * (setpoint - actual)))
}

fn Loop.frozen_response(self) -> Response {
  safe = @tuning.safe_output else return Response { output: @held_output(), action: :frozen(:hold) }

  // A return from manual never makes an output jump, so a safe output waits for the tick after it.
  output = if @state is :handed_back { @output } else { safe }
  Response { output, action: :frozen(:fail_safe) }
}

// A running loop works out its output from its integral. Any other starts from the output that it
// holds, and picks an integral that leads there.
fn Loop.controlling_response(self, proportional: Finite) -> Response? {
  held = @held_output()
  if @state.integral() is some(integral) {
    output = @tuning.range.nearest(integral + proportional)

    // Many integrals give an end of the range. The old one keeps an idle override's margin.
    if @state is :running(_) or output == held {
      return Response { output, action: :controlling(Terms { proportional, integral }) }
    }
  }

  terms = Terms { proportional, integral: try Finite.of(held - proportional) }
  Response { output: held, action: :controlling(terms) }
}

// The limits on a loop's setpoint, given those on its output. While the output is stuck, the
// measurement is as far as the setpoint can usefully go. The setpoint has no effect at all if the
// loop is in manual, frozen or tracking, or if no output would have any.
pub fn Loop.setpoint_limits(
  self,
  limits: Limits,
  measurement: Finite?,
  is_tracking: Bool,
) -> Limits {
  claim if @state is :manual or measurement is none or is_tracking {
    not result.can_rise() and not result.can_fall()
  } else if @tuning.gain > 0.0 {
    result.can_rise() == limits.can_rise() and result.can_fall() == limits.can_fall()
  } else {
    result.can_rise() == limits.can_fall() and result.can_fall() == limits.can_rise()
  }

  if @state is :manual or is_tracking or limits.is_dead_end() { return dead_end }
  actual = measurement else return dead_end
  stuck = limits.blocking_with(:drains_to(actual))
  if @tuning.gain < 0.0 { stuck.reversed() } else { stuck }
}

// The request on a loop's setpoint, given that on its output. A loop that's in manual or tracking
// asks for its own measurement, unless it has none, or only drives fixed zeros.
pub fn Loop.setpoint_request(self, request: Request, measurement: Finite?) -> Request {
  if request is :zeroed { return :zeroed }
  match (@state, measurement) {
    (:manual, some(actual)) => :follow(Target { value: actual })
    (:manual, none) => :silent
    (_, some(actual)) => request.mapped(_ => actual)
    (_, none) => request.silenced()
  }
}

// The loop as it is after a tick, where the reply's limits include those of its own range.
pub fn Loop.advanced(self, response: Response, reply: Reply, elapsed: Duration) -> Loop {
  require @tuning.range.has(response.output)

  claim if reply.request is not :follow(_)
      and response.action is :controlling(terms)
      and result.state is :running(integral) {
    (reply.limits.can_rise() or integral <= terms.integral)
      and (reply.limits.can_fall() or integral >= terms.integral)
  }

  state: State = match (response.action, reply.request) {
    (:manual, _) => return self
    (:controlling(_), :follow(target)) if target.stands_off =>
      :running(@tuning.range.nearest(target.value))
    (:controlling(_) | :frozen(:hold), :follow(target)) =>
      :following(@tuning.range.nearest(target.value))
    (:controlling(terms), _) => :running(next_integral(@tuning, terms, reply.limits, elapsed))
    (:frozen(_), _) => :frozen(@state.integral())
  }

  Loop { ..self, state, output: response.output }
}

// The integral of a loop that nothing blocks. It grows by the proportional term in each integral
// time, but not past the ends of the range.
pub spec fn accumulated(tuning: Tuning, terms: Terms, elapsed: Duration) -> F64 {
  repeats = elapsed.float_seconds() / tuning.integral_time.float_seconds()
  (terms.integral + terms.proportional * repeats).clamp(
    min(terms.integral, tuning.range.low),
    max(terms.integral, tuning.range.high),
  )
}

fn next_integral(tuning: Tuning, terms: Terms, limits: Limits, elapsed: Duration) -> Finite {
  claim if not limits.can_rise() { result <= terms.integral }
  claim if not limits.can_fall() { result >= terms.integral }

  spec due = accumulated(tuning, terms, elapsed)
  claim if limits.can_rise() and limits.can_fall() { result == due }
  claim if limits.can_rise() { due <= terms.integral or result >= due }
  claim if limits.can_fall() { due >= terms.integral or result <= due }

  // An integral that's within its limits doesn't drain.
  spec least = if limits.floor is :drains_to(level) { level } else { terms.integral }
  spec most = if limits.ceiling is :drains_to(level) { level } else { terms.integral }
  claim if least <= terms.integral <= most { result == terms.integral or result == due }

  // However long the tick, the integral is never carried further out of the output's range.
  claim min(terms.integral, tuning.range.low) <= result
  claim result <= max(terms.integral, tuning.range.high)

  integral = terms.integral
  share = elapsed.float_seconds() / tuning.integral_time.float_seconds()
  wanted = drained(integral + terms.proportional * share, integral, limits, share)
  bounded = tuning.range.nearest(wanted)
  if wanted > integral and bounded > integral and limits.can_rise() { return min(wanted, bounded) }
  if wanted < integral and bounded < integral and limits.can_fall() { return max(wanted, bounded) }
  integral
}

// An integral that's stranded beyond a limit would delay the loop when it's next needed, just as
// one that had wound up would. So it drains back to the limit, at the pace of the integral time.
fn drained(wanted: F64, integral: Finite, limits: Limits, share: F64) -> F64 {
  pace = min(share, 1.0)
  if limits.ceiling is :drains_to(ceiling) and integral > ceiling {
    return min(wanted, integral + (ceiling - integral) * pace)
  }

  if limits.floor is :drains_to(floor) and integral < floor {
    return max(wanted, integral + (floor - integral) * pace)
  }

  wanted
}
