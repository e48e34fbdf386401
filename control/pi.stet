// One proportional-integral loop, which knows nothing of how it's wired.
//
// A tick has two halves. `respond` works out the output, and `advance` accumulates the error once
// the blocks downstream have said what became of that output. So a limit holds the integral on the
// very tick that it's met.
import ./limits { Limits }
import ./range { Finite, Range }

pub data Tuning { gain: Finite, integral_time: Duration, range: Range }
  where gain != 0.0 and integral_time > 0s

// `measurement` names the one that the loop controls.
pub data Loop { measurement: Text, tuning: Tuning, integral: Finite }

// A loop's output for one tick, and the two terms that it came from.
pub data Response { output: Finite, proportional: Finite, integral: Finite }

// Returns none if a term is too large for an F64.
pub fn Loop.respond(self, setpoint: Finite, measurement: Finite) -> Response? {
  claim if result is some(response) { @tuning.range.has(response.output) }
  claim if result is some(response) { response.integral == @integral }

  proportional = try Finite.of(@tuning.gain * (setpoint - measurement))
  output = @tuning.range.nearest(@integral + proportional)
  Response { output, proportional, integral: @integral }
}

// The limits on a loop's setpoint, given those on its output. While the output is stuck, the
// measurement is as far as the setpoint can usefully go.
pub fn Loop.setpoint_limits(self, limits: Limits, measurement: Finite) -> Limits {
  claim result.can_rise() == if @tuning.gain > 0.0 { limits.can_rise() } else { limits.can_fall() }
  claim result.can_fall() == if @tuning.gain > 0.0 { limits.can_fall() } else { limits.can_rise() }

  limits.mapped(is_reversed: @tuning.gain < 0.0, _ => measurement)
}

// The loop as it is after a tick, where limits includes those of its own range.
pub fn Loop.advanced(self, response: Response, limits: Limits, elapsed: Duration) -> Loop {
  claim if not limits.can_rise() { result.integral <= response.integral }
  claim if not limits.can_fall() { result.integral >= response.integral }

  Loop { ..self, integral: next_integral(@tuning, response, limits, elapsed) }
}

fn next_integral(tuning: Tuning, response: Response, limits: Limits, elapsed: Duration) -> Finite {
  claim if not limits.can_rise() { result <= response.integral }
  claim if not limits.can_fall() { result >= response.integral }

  // However long the tick, the integral is never carried further out of the output's range.
  claim min(response.integral, tuning.range.low) <= result
  claim result <= max(response.integral, tuning.range.high)

  integral = response.integral
  share = elapsed.float_seconds() / tuning.integral_time.float_seconds()
  wanted = unwound(integral + response.proportional * share, integral, limits, share)
  bounded = tuning.range.nearest(wanted)
  if wanted > integral and bounded > integral and limits.can_rise() { return min(wanted, bounded) }
  if wanted < integral and bounded < integral and limits.can_fall() { return max(wanted, bounded) }
  integral
}

// An integral that's stranded beyond a limit would delay the loop when it's next needed, just as
// one that had wound up would. So it drains back to the limit, at the pace of the integral time.
fn unwound(wanted: F64, integral: Finite, limits: Limits, share: F64) -> F64 {
  pace = min(share, 1.0)
  if limits.ceiling is some(ceiling) and integral > ceiling {
    return min(wanted, integral + (ceiling - integral) * pace)
  }

  if limits.floor is some(floor) and integral < floor {
    return max(wanted, integral + (floor - integral) * pace)
  }

  wanted
}
