// Says what each block's value is in a tick, by following the wires back from it. Only claims use
// these definitions, and the forward pass is proved to agree with them.
import ../control/block { Run }
import ../control/measurements { Measurements }
import ../control/pi { Loop }
import ../control/report { Report }
import ../control/selector { Side }
import ../control/wiring { Node }

// A measurement as a block's input. One that's missing is NaN here, and so is anything else that
// has no value.
pub spec fn input_reading(measurements: Measurements, name: Str) -> F64 {
  match measurements.sensors.get(name) {
    some(sensor) => sensor.last_good else F64.nan()
    none => measurements.readings.get(name) else F64.nan()
  }
}

// A measurement as a loop controls it.
pub spec fn reading(measurements: Measurements, name: Str) -> F64 {
  if has_failed(measurements, name) { F64.nan() } else { input_reading(measurements, name) }
}

pub spec fn has_failed(measurements: Measurements, name: Str) -> Bool {
  measurements.sensors.get(name) is some(sensor) and sensor.status is :failed
}

pub spec fn value_of(nodes: [Node], measurements: Measurements, at: Int) -> F64 {
  decreases (at, 2, 0)

  if not 0 <= at < nodes.size { return F64.nan() }
  first = input_of(nodes, measurements, at, 0)
  match nodes[at].kind {
    :pi(control) => output_of(control, first, measurements)
    :ratio => first * input_of(nodes, measurements, at, 1)
    :selector(side) => best_of(nodes, measurements, at, side, nodes[at].wires.size)
    :output(range) => first.clamp(range.low, range.high)
  }
}

pub spec fn input_of(nodes: [Node], measurements: Measurements, at: Int, position: Int) -> F64 {
  decreases (at, 0, 0)

  if not (0 <= at < nodes.size and 0 <= position < nodes[at].wires.size) { return F64.nan() }
  match nodes[at].wires[position] {
    :fixed(value) => value
    :measured(name) => input_reading(measurements, name)
    :from(feeder) => if feeder < at { value_of(nodes, measurements, feeder) } else { F64.nan() }
  }
}

// The lowest or the highest of a block's first few inputs.
pub spec fn best_of(
  nodes: [Node],
  measurements: Measurements,
  at: Int,
  side: Side,
  count: Int,
) -> F64 {
  decreases (at, 1, count)

  last = input_of(nodes, measurements, at, count - 1)
  if count <= 1 { return last }
  others = best_of(nodes, measurements, at, side, count - 1)
  if side == :lowest { min(others, last) } else { max(others, last) }
}

pub spec fn output_of(control: Loop, setpoint: F64, measurements: Measurements) -> F64 {
  range = control.tuning.range
  is_lost = has_failed(measurements, control.measurement)
  match control.state {
    :manual | :handed_back => control.output
    _ if is_lost and control.tuning.safe_output is some(safe) => safe
    :frozen(_) => control.output
    :following(held) => held
    :running(_) if is_lost => control.output
    :running(integral) =>
      (integral + proportional_of(control, setpoint, measurements)).clamp(range.low, range.high)
  }
}

pub spec fn proportional_of(control: Loop, setpoint: F64, measurements: Measurements) -> F64 {
  control.tuning.gain * (setpoint - reading(measurements, control.measurement))
}

// A block has all the measurements that it needs, and none of its numbers overflows.
pub spec fn can_run(nodes: [Node], measurements: Measurements, at: Int) -> Bool {
  if not 0 <= at < nodes.size { return false }
  has_inputs = every position in 0..nodes[at].wires.size {
    input_of(nodes, measurements, at, position).is_finite()
  }

  has_inputs and match nodes[at].kind {
    :pi(control) => can_respond(control, input_of(nodes, measurements, at, 0), measurements)
    :ratio => value_of(nodes, measurements, at).is_finite()
    :selector(_) | :output(_) => true
  }
}

pub spec fn can_respond(control: Loop, setpoint: F64, measurements: Measurements) -> Bool {
  if has_failed(measurements, control.measurement) { return true }
  range = control.tuning.range
  proportional = proportional_of(control, setpoint, measurements)
  has_term = reading(measurements, control.measurement).is_finite() and proportional.is_finite()
  match control.state {
    :manual => true
    :handed_back | :frozen(none) => has_term and (control.output - proportional).is_finite()
    :following(held) => has_term and (held - proportional).is_finite()
    :running(_) => has_term
    :frozen(some(integral)) => has_term
      and ((integral + proportional).clamp(range.low, range.high) == control.output
        or (control.output - proportional).is_finite())
  }
}

pub spec fn has_true_values(report: Report, nodes: [Node], measurements: Measurements) -> Bool {
  every at, node in nodes {
    match node.kind {
      :pi(_) => report.loops.get(node.name) is some(status)
        and status.setpoint == input_of(nodes, measurements, at, 0)
        and status.output == value_of(nodes, measurements, at)
      :ratio | :selector(_) => true
      :output(_) => report.outputs.get(node.name) is some(sent)
        and sent.value == value_of(nodes, measurements, at)
    }
  }
}

// A run records its block's true inputs and value. The definitions of "blocked" and of tracking
// read these records.
pub spec fn is_true_run(nodes: [Node], measurements: Measurements, at: Int, run: Run) -> Bool {
  if not 0 <= at < nodes.size { return false }
  first = input_of(nodes, measurements, at, 0)
  value = value_of(nodes, measurements, at)
  run.is_of(nodes[at].kind) and run.signal().value == value and match run {
    :pi(loop_run) => {
      actual = reading(measurements, loop_run.control.measurement)
      loop_run.setpoint == first
        and loop_run.response.output == value
        and match loop_run.measurement {
          some(used) => used == actual
          none => not actual.is_finite()
        }
        and if loop_run.response.terms() is some(terms) {
          terms.proportional == proportional_of(loop_run.control, first, measurements)
        } else {
          true
        }
    }
    :ratio(product) =>
      product.input.value == first and product.factor.value == input_of(nodes, measurements, at, 1)
    :selector(selection) => selection.signal.value == value
      and input_of(nodes, measurements, at, selection.winner) == value
    :output(output) => output.demand.value == first
  }
}

// An input that no other beats is the best.
pub proof fn unbeaten_is_best(
  nodes: [Node],
  measurements: Measurements,
  at: Int,
  side: Side,
  count: Int,
  winner: Int,
) {
  require count > 0
  require every position in 0..count {
    if side == :lowest {
      input_of(nodes, measurements, at, winner) <= input_of(nodes, measurements, at, position)
    } else {
      input_of(nodes, measurements, at, winner) >= input_of(nodes, measurements, at, position)
    }
  }

  decreases count

  spec best = best_of(nodes, measurements, at, side, count)
  spec value = input_of(nodes, measurements, at, winner)
  claim if side == :lowest { value <= best } else { value >= best }
  claim if 0 <= winner < count { best == value }

  if count > 1 {
    unbeaten_is_best(nodes, measurements, at, side, count - 1, winner)
  }
}

// 0 and -0 are equal but not identical, and a selector may pass on either. These two lemmas say
// that it makes no difference to the blocks after it.
pub proof fn equal_products(input: F64, factor: F64, same_input: F64, same_factor: F64) {
  require input == same_input and factor == same_factor

  claim (input * factor).is_finite() == (same_input * same_factor).is_finite()
  claim if (input * factor).is_finite() { input * factor == same_input * same_factor }
}

pub proof fn equal_responses(control: Loop, setpoint: F64, same: F64, measurements: Measurements) {
  require setpoint == same

  claim can_respond(control, setpoint, measurements) == can_respond(control, same, measurements)
  claim if proportional_of(control, setpoint, measurements).is_finite() {
    proportional_of(control, setpoint, measurements) == proportional_of(control, same, measurements)
      and output_of(control, setpoint, measurements) == output_of(control, same, measurements)
  }
}
