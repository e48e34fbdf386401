// Compares the package's reports with what the model says of the same ticks.
import cascade { LoopStatus }
import ./generator { Part, loop_limit }
import ./tick { Kept, Tick }

pub fn check_values(tick: Tick) {
  for part in tick.parts {
    if part.shape is :output {
      expect tick.report.outputs[part.name].value == tick.value(:from(part.name))
      expect tick.report.outputs[part.name].in_command == tick.commander(:from(part.name))
    }

    :regulator(gain) = part.shape else continue
    status = tick.report.loops[part.name]
    expect status.setpoint == tick.value(part.sources[0])
    expect (status.mode == :manual) == tick.manual.has(part.name)
    expect status.can_rise == tick.gets_through(part, 1.0)
    expect status.can_fall == tick.gets_through(part, -1.0)
    if status.mode == :tracking { expect tick.is_cut_off(part) }
    expect (status.mode == :frozen) == tick.is_frozen(part.name)
    expect (status.mode == :automatic)
      == (not tick.is_held(part.name) and tick.target(part) is none)
    expect (status.mode == :automatic) == (status.integral is not none)
    if status.integral is some(integral) {
      unlimited = integral + tick.proportional(part, gain)
      expect status.output.is_near(unlimited.clamp(-loop_limit, loop_limit), 1e-6)
    }
  }
}

// What a loop accumulated in one tick shows in its status after the next.
pub fn check_integral(tick: Tick, part: Part, next: LoopStatus) {
  :regulator(gain) = part.shape else return
  before = tick.report.loops[part.name].integral else return
  after = next.integral else return
  can_rise = tick.gets_through(part, 1.0)
  can_fall = tick.gets_through(part, -1.0)
  if not can_rise { expect after <= before }
  if not can_fall { expect after >= before }
  expect after.is_near(tick.next_integral(part, gain, before), 1e-6)
}

// A loop that tracked in one tick starts the next from what it was asked to follow. That's its
// integral if it stood off, and otherwise its output. A frozen loop doesn't stand off.
pub fn check_tracking(tick: Tick, part: Part, next: Tick) {
  :regulator(gain) = part.shape else return
  if tick.manual.has(part.name) or tick.fails_safe(part) or next.fails_safe(part) { return }
  followed = (tick.target(part) else return).clamp(-loop_limit, loop_limit)
  status = next.report.loops[part.name]
  if not tick.stands_off(part) or tick.is_frozen(part.name) {
    expect status.output == followed
    return
  }

  if next.is_frozen(part.name) { return }
  proportional = gain * (status.setpoint - next.measurements[part.measurement])
  expect status.output == (followed + proportional).clamp(-loop_limit, loop_limit)
  if status.mode == :automatic { expect status.integral == followed }
}

pub fn check_freezing(tick: Tick, part: Part, gain: F64, kept: Kept, was_frozen: Bool) {
  status = tick.report.loops[part.name]
  if was_frozen or tick.is_frozen(part.name) { expect status.output == kept.output }
  if not was_frozen { return }

  integral = status.integral else return
  proportional = tick.proportional(part, gain)
  if kept.integral is some(earlier)
      and (earlier + proportional).clamp(-loop_limit, loop_limit) == kept.output {
    expect integral.is_near(earlier, 1e-6)
  } else {
    expect integral.is_near(kept.output - proportional, 1e-6)
  }
}
