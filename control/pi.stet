// One proportional-integral loop, which knows nothing of how it's wired.
//
// A tick has two halves. `respond` works out the output, and `advanced` accumulates the error once
// the blocks downstream have said what became of that output. So a limit holds the integral on the
// very tick that it's met.
import ./limits { Limits, Target, dead_end }
import ./problem { Problem }
import ./range { Finite, Range }

pub data Tuning { gain: Finite, integral_time: Duration, range: Range }
  where gain != 0.0 and integral_time > 0s

pub type State =
  | manual
  | starting(Finite)  // The next tick gives this output, and picks the integral that leads to it.
  | running(Finite)   // This holds the integral.

// `measurement` names the one that the loop controls. `output` is the latest, whether it came from
// a tick or from the operator.
pub data Loop { measurement: Text, tuning: Tuning, state: State, output: Finite }
  where tuning.range.has(output),
    if state is :starting(next) { tuning.range.has(next) } else { true }

pub fn Loop.in_manual(self) -> Loop { Loop { ..self, state: :manual } }

pub fn Loop.in_automatic(self) -> Loop {
  if @state is :manual { Loop { ..self, state: :starting(@output) } } else { self }
}

pub data Terms { proportional: Finite, integral: Finite }

// A loop's output for one tick. In manual, it has no terms.
pub data Response { output: Finite, terms: Terms? }

// Whatever the error, the output is in range, and it doesn't move in or just out of manual.
pub spec fn Loop.allows(self, response: Response) -> Bool {
  @tuning.range.has(response.output) and match @state {
    :manual => response.output == @output and response.terms is none
    :starting(output) => response.output == output
      and response.terms is some(terms)
      and terms.integral == output - terms.proportional
    :running(integral) => response.terms is some(terms) and terms.integral == integral
  }
}

// Fails if it needs the measurement and has none, and returns none if a term is too large for an
// F64. A loop in manual needs no measurement, since a failed sensor is a reason to go there.
pub fn Loop.respond(self, setpoint: Finite, measurement: Finite?) -> Response? {
  claim if succeeds and result is some(response) { @allows(response) }

  match @state {
    :manual => Response { output: @output, terms: none }
    :starting(output) => {
      proportional = try @proportional_term(setpoint, measurement)
      integral = try Finite.of(output - proportional)
      Response { output, terms: Terms { proportional, integral } }
    }
    :running(integral) => {
      proportional = try @proportional_term(setpoint, measurement)
      output = @tuning.range.nearest(integral + proportional)
      Response { output, terms: Terms { proportional, integral } }
    }
  }
}

fn Loop.proportional_term(self, setpoint: Finite, measurement: Finite?) -> Finite? {
  actual = measurement else fail Problem.bad_measurement(@measurement)
  Finite.of(@tuning.gain * (setpoint - actual))
}

// The limits on a loop's setpoint, given those on its output. While the output is stuck, the
// measurement is as far as the setpoint can usefully go.
pub fn Loop.setpoint_limits(self, limits: Limits, measurement: Finite?) -> Limits {
  claim if @state is :manual or measurement is none or limits.tracking is not none {
    not result.can_rise() and not result.can_fall()
  } else if @tuning.gain > 0.0 {
    result.can_rise() == limits.can_rise() and result.can_fall() == limits.can_fall()
  } else {
    result.can_rise() == limits.can_fall() and result.can_fall() == limits.can_rise()
  }

  actual = measurement else return dead_end
  if @state is :manual or limits.tracking is not none {
    return Limits { ..dead_end, tracking: Target { value: actual } }
  }

  limits.mapped(is_reversed: @tuning.gain < 0.0, _ => actual)
}

// The loop as it is after a tick, where limits includes those of its own range.
pub fn Loop.advanced(self, response: Response, limits: Limits, elapsed: Duration) -> Loop {
  require @tuning.range.has(response.output)

  claim if limits.tracking is none
      and response.terms is some(terms)
      and result.state is :running(integral) {
    (limits.can_rise() or integral <= terms.integral)
      and (limits.can_fall() or integral >= terms.integral)
  }

  terms = response.terms else return self
  state: State = match limits.tracking {
    some(target) if target.stands_off => :running(@tuning.range.nearest(target.value))
    some(target) => :starting(@tuning.range.nearest(target.value))
    none => :running(next_integral(@tuning, terms, limits, elapsed))
  }

  Loop { ..self, state, output: response.output }
}

// The integral of a loop that nothing blocks. It grows by the proportional term in each integral
// time, but not past the ends of the range.
pub spec fn accumulated(tuning: Tuning, terms: Terms, elapsed: Duration) -> F64 {
  repeats = elapsed.float_seconds() / tuning.integral_time.float_seconds()
  (terms.integral + terms.proportional * repeats).clamp(
    min(terms.integral, tuning.range.low),
    max(terms.integral, tuning.range.high),
  )
}

fn next_integral(tuning: Tuning, terms: Terms, limits: Limits, elapsed: Duration) -> Finite {
  claim if not limits.can_rise() { result <= terms.integral }
  claim if not limits.can_fall() { result >= terms.integral }

  spec due = accumulated(tuning, terms, elapsed)
  claim if limits.can_rise() and limits.can_fall() { result == due }
  claim if limits.can_rise() { due <= terms.integral or result >= due }
  claim if limits.can_fall() { due >= terms.integral or result <= due }

  // An integral that's within its limits doesn't drain.
  claim if (limits.floor else terms.integral)
      <= terms.integral
      <= (limits.ceiling else terms.integral) {
    result == terms.integral or result == due
  }

  // However long the tick, the integral is never carried further out of the output's range.
  claim min(terms.integral, tuning.range.low) <= result
  claim result <= max(terms.integral, tuning.range.high)

  integral = terms.integral
  share = elapsed.float_seconds() / tuning.integral_time.float_seconds()
  wanted = unwound(integral + terms.proportional * share, integral, limits, share)
  bounded = tuning.range.nearest(wanted)
  if wanted > integral and bounded > integral and limits.can_rise() { return min(wanted, bounded) }
  if wanted < integral and bounded < integral and limits.can_fall() { return max(wanted, bounded) }
  integral
}

// An integral that's stranded beyond a limit would delay the loop when it's next needed, just as
// one that had wound up would. So it drains back to the limit, at the pace of the integral time.
fn unwound(wanted: F64, integral: Finite, limits: Limits, share: F64) -> F64 {
  pace = min(share, 1.0)
  if limits.ceiling is some(ceiling) and integral > ceiling {
    return min(wanted, integral + (ceiling - integral) * pace)
  }

  if limits.floor is some(floor) and integral < floor {
    return max(wanted, integral + (floor - integral) * pace)
  }

  wanted
}
