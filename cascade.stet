// Wires proportional-integral loops into cascades, ratios and override selectors. Limits are passed
// backward through the wiring, so a loop that's out of command doesn't wind up.
//
// List the blocks in any order, give them to `Controller.new` with any sensors, and call `tick`
// with each new set of measurements.

pub module

// A panic would leave a plant without control, so every index and conversion has to be proved.
must only panic explicitly

import ./claims/changes {
  changes_only_input, changes_only_loop, has_fixed_input, keeps_settings, loop_named, node_named,
}
import ./claims/draining { is_not_drained_through_ratio }
import ./claims/freedom { accumulates_error, does_not_wind_up }
import ./claims/judging { are_judged }
import ./claims/tracking { tracks_its_target }
import ./claims/values { can_run, has_failed, has_true_values, is_true_run }
import ./control/measurements {
  Measurements, Sensors, refuse_missing_sensors, refuse_unread, safe_outputs_have_sensors,
  sensors_after,
}
import ./control/passes { advance, reply_backward, run_forward }
import ./control/pi { Loop, Tuning }
import ./control/problem
import ./control/range { Range }
import ./control/report { has_true_status, names_only, shows_sensors }
import ./control/selector { Side }
import ./control/sensor as sensing
import ./control/wiring { Node, has_distinct_names, is_in_order, is_wired_as }

pub type Source = wiring.Source
pub type Problem = problem.Problem
pub type Report = report.Report
pub type Output = report.Output
pub type Mode = report.Mode
pub type LoopStatus = report.LoopStatus
pub type SensorStatus = sensing.SensorStatus

// One part of a controller. The functions below make each kind.
pub type Block { definition: wiring.Block }

// A loop that steers the named measurement toward its setpoint. Its output is `gain` times the
// error, plus an integral that adds as much again in each `integral_time`, kept within low..=high.
//
// The gain is positive if more output raises the measurement, and negative if it lowers it. The
// integral begins at `bias`, or else at the number in the range that's nearest to 0.
//
// While its measurement's sensor has failed, the loop goes to `safe_output`. Without one it holds
// still.
pub fn pi_loop(
  name: Str,
  measurement: Str,
  setpoint: Source,
  gain: F64,
  integral_time: Duration,
  low: F64,
  high: F64,
  bias: F64? = none,
  safe_output: F64? = none,
) -> Block fails Problem {
  if not gain.is_finite() or gain == 0.0 { fail Problem.bad_gain(name) }
  if integral_time <= 0s { fail Problem.bad_integral_time(name) }
  range = Range.between(low, high) else fail Problem.bad_range(name)
  integral = bias else range.nearest(0.0)
  if not range.has(integral) { fail Problem.out_of_range(name) }
  if safe_output is some(safe) and not range.has(safe) { fail Problem.out_of_range(name) }

  tuning = Tuning { gain, integral_time, range, safe_output }
  control = Loop { measurement, tuning, state: :running(integral), output: integral }
  Block { definition: wiring.Block { name, kind: :pi(control), sources: [setpoint] } }
}

// Multiplies `input` by `factor`, as when one flow's setpoint is kept in proportion to another
// flow.
pub fn ratio(name: Str, input: Source, factor: Source) -> Block {
  Block { definition: wiring.Block { name, kind: :ratio, sources: [input, factor] } }
}

// A selector that passes on the lowest of its inputs. The others can't wind up while they lose.
pub fn lowest(name: Str, inputs: [Source]) -> Block fails Problem {
  selector(name, :lowest, inputs)
}

// A selector that passes on the highest of its inputs. The others can't wind down while they lose.
pub fn highest(name: Str, inputs: [Source]) -> Block fails Problem {
  selector(name, :highest, inputs)
}

fn selector(name: Str, side: Side, inputs: [Source]) -> Block {
  if inputs.is_empty() { fail Problem.no_inputs(name) }
  Block { definition: wiring.Block { name, kind: :selector(side), sources: inputs } }
}

// A valve, a heater or anything else that the controller drives, with the limits of its travel.
pub fn output(name: Str, input: Source, low: F64, high: F64) -> Block fails Problem {
  range = Range.between(low, high) else fail Problem.bad_range(name)
  Block { definition: wiring.Block { name, kind: :output(range), sources: [input] } }
}

// Says which readings of one measurement to believe. The function below makes one.
pub type Sensor { measurement: Text, definition: sensing.Sensor }

// A sensor whose readings are bad if they're missing or outside low..=high. Its last good reading
// stands in until they've been bad for longer than `grace`. It has then failed, and the loops that
// control it are frozen. It recovers at a valid reading, once it has been reading again for
// `recovery` with no gap longer than `grace`.
pub fn sensor(
  measurement: Str,
  low: F64,
  high: F64,
  grace: Duration = 0s,
  recovery: Duration = 0s,
) -> Sensor fails Problem {
  range = Range.between(low, high) else fail Problem.bad_sensor_range(measurement)
  if grace < 0s or recovery < 0s { fail Problem.bad_sensor_time(measurement) }
  Sensor { measurement, definition: sensing.Sensor { range, grace, recovery } }
}

pub type Controller { nodes: List<Node>, sensors: Sensors }
  claim is_in_order(@nodes) and has_distinct_names(@nodes)

// These let proved.stet state rules that depend on the wiring and the sensors.
internal spec fn Controller.wiring(self) -> [Node] { @nodes }
internal spec fn Controller.declared(self) -> Sensors { @sensors }

// What the blocks saw in the latest tick, if it had these readings.
internal spec fn Controller.seen(self, readings: Map<Text, F64>) -> Measurements {
  Measurements { readings, sensors: @sensors }
}

// Fails if the wiring is circular, if a name is unknown or repeated, if a block leads to no output,
// if a measurement has two sensors, if nothing reads a sensor, or if a loop has a safe output and
// its measurement has no sensor.
pub fn Controller.new(blocks: [Block], sensors: [Sensor] = []) -> Controller fails Problem {
  claim if succeeds {
    result.nodes.size == blocks.size and every block in blocks {
      any node in result.nodes { is_wired_as(node, block.definition, result.nodes) }
    }
  }

  claim if succeeds { are_declared(result.sensors, sensors) }
  claim if succeeds { safe_outputs_have_sensors(result.sensors, result.nodes) }

  nodes = wiring.connect(blocks.map(block => block.definition))
  declared = by_measurement(sensors)
  refuse_missing_sensors(declared, nodes)
  refuse_unread(declared, nodes)
  Controller { nodes, sensors: declared }
}

spec fn are_declared(declared: Sensors, sensors: [Sensor]) -> Bool {
  declared.size == sensors.size and every given in sensors {
    declared.get(given.measurement) is some(kept) and identical(kept, given.definition)
  }
}

fn by_measurement(sensors: [Sensor]) -> Sensors {
  claim if succeeds { are_declared(result, sensors) }

  var declared = Sensors()
  for given in sensors {
    if declared.has(given.measurement) { fail Problem.duplicate_sensor(given.measurement) }
    declared[given.measurement] = given.definition
  }

  declared
}

// Runs every block once. `elapsed` is the time that this tick stands for, which is usually the
// sampling period. It fails, and changes nothing, if a measurement that has no sensor is missing or
// isn't finite, or if one that's a block's input has never been good.
pub fn Controller.tick(edit self, elapsed: Duration, measurements: Map<Text, F64>) -> Report
    fails Problem {
  spec seen = Measurements {
    readings: measurements,
    sensors: sensors_after(old @sensors, measurements, elapsed),
  }

  claim if fails { identical(self, old self) }
  claim keeps_settings(old @nodes, @nodes)
  claim succeeds == (elapsed >= 0s and every at in 0..@nodes.size { can_run(old @nodes, seen, at) })
  claim if succeeds { has_true_values(result, old @nodes, seen) }
  claim if succeeds {
    identical(@sensors, seen.sensors)
      and are_judged(old @sensors, measurements, elapsed, @sensors)
      and shows_sensors(result.sensors, @sensors)
  }

  claim if succeeds {
    run_forward(old @nodes, seen) returns ran
      and names_only(result, old @nodes, ran)
      and every at, node in @nodes {
        is_true_run(old @nodes, seen, at, ran[at])
          and does_not_wind_up(old @nodes, ran, at, node.kind)
          and accumulates_error(old @nodes, ran, at, elapsed, node.kind)
          and is_not_drained_through_ratio(old @nodes, ran, at, elapsed, node.kind)
          and tracks_its_target(old @nodes, ran, at, node.kind)
          and has_true_status(result, old @nodes, ran, at)
      }
  }

  claim if succeeds {
    every at, node in @nodes { is_reported_truly((old @nodes)[at], node, seen, result) }
  }

  if elapsed < 0s { fail Problem.negative_time }
  sensors = sensors_after(@sensors, measurements, elapsed)
  runs = run_forward(@nodes, Measurements { readings: measurements, sensors })
  replies = reply_backward(@nodes, runs)
  advance(edit @nodes, runs, replies, elapsed)
  @sensors = sensors
  report.summary(@nodes, runs, replies, @sensors)
}

// An output is reported within its range. A loop that's in manual or frozen, or has just stopped
// being so, is reported with the output that it was holding, unless it's frozen and goes to its
// safe output. Every loop remembers the output that was reported.
spec fn is_reported_truly(before: Node, after: Node, seen: Measurements, shown: Report) -> Bool {
  after.name == before.name and match before.kind {
    :output(range) => after.kind is :output(_)
      and shown.outputs.get(before.name) is some(sent)
      and range.has(sent.value)
    :ratio | :selector(_) => after.kind is not :pi(_)
    :pi(control) => after.kind is :pi(next)
      and shown.loops.get(before.name) is some(status)
      and status.output == next.output
      and (status.mode == :manual) == (next.state is :manual)
      and (status.mode == :frozen)
        == (control.state is not :manual and has_failed(seen, control.measurement))
      and match control.state {
        :manual => next.state is :manual and status.output == control.output
        :handed_back => next.state is not :manual and status.output == control.output
        _ if status.mode == :frozen and control.tuning.safe_output is some(safe) =>
          next.state is not :manual and status.output == safe
        :following(held) => next.state is not :manual and status.output == held
        :running(_) =>
          next.state is not :manual and (status.mode != :frozen or status.output == control.output)
        :frozen(_) => next.state is not :manual and status.output == control.output
      }
  }
}

// Holds a loop's output where it is. It still has to pass any selectors and limits downstream.
pub fn Controller.set_manual(edit self, name: Str) fails Problem {
  claim if fails { identical(self, old self) }
  claim identical(@sensors, old @sensors)
  claim succeeds == (loop_named(old @nodes, name) is not none)
  claim if loop_named(old @nodes, name) is some(before) {
    changes_only_loop(old @nodes, @nodes, name, Loop { ..before, state: :manual })
  }

  (at, control) = @find_loop(name)
  @nodes[at].kind = :pi(control.in_manual())
}

// Moves the output of a loop that's in manual.
pub fn Controller.set_output(edit self, name: Str, value: F64) fails Problem {
  claim if fails { identical(self, old self) }
  claim identical(@sensors, old @sensors)
  claim if loop_named(old @nodes, name) is some(before)
      and before.state is :manual
      and before.tuning.range.low <= value <= before.tuning.range.high {
    succeeds and changes_only_loop(old @nodes, @nodes, name, Loop { ..before, output: value })
  } else {
    fails
  }

  (at, control) = @find_loop(name)
  if control.state is not :manual { fail Problem.not_in_manual(name) }
  if not control.tuning.range.has(value) { fail Problem.out_of_range(name) }
  @nodes[at].kind = :pi(Loop { ..control, output: value })
}

// Hands a loop back. Its next output is the one it has now, whatever its error, and it carries on
// from there.
pub fn Controller.set_automatic(edit self, name: Str) fails Problem {
  claim if fails { identical(self, old self) }
  claim identical(@sensors, old @sensors)
  claim succeeds == (loop_named(old @nodes, name) is not none)
  claim if loop_named(old @nodes, name) is some(before) and before.state is :manual {
    changes_only_loop(old @nodes, @nodes, name, Loop { ..before, state: :handed_back })
  } else {
    identical(self, old self)
  }

  (at, control) = @find_loop(name)
  @nodes[at].kind = :pi(control.in_automatic())
}

// Changes a loop's :fixed setpoint.
pub fn Controller.set_setpoint(edit self, name: Str, value: F64) fails Problem {
  claim if fails { identical(self, old self) }
  claim identical(@sensors, old @sensors)
  claim if succeeds { changes_only_input(old @nodes, @nodes, name, 0, value) }
  claim succeeds
    == (node_named(old @nodes, name) is some(node)
      and node.kind is :pi(_)
      and has_fixed_input(node, 0)
      and value.is_finite())

  (at, _) = @find_loop(name)
  @nodes[at].set_fixed(0, value)
}

// Changes a ratio block's :fixed factor.
pub fn Controller.set_factor(edit self, name: Str, value: F64) fails Problem {
  claim if fails { identical(self, old self) }
  claim identical(@sensors, old @sensors)
  claim if succeeds { changes_only_input(old @nodes, @nodes, name, 1, value) }
  claim succeeds
    == (node_named(old @nodes, name) is some(node)
      and node.kind is :ratio
      and has_fixed_input(node, 1)
      and value.is_finite())

  at = @find(name)
  if @nodes[at].kind is not :ratio { fail Problem.not_a_ratio(name) }
  @nodes[at].set_fixed(1, value)
}

fn Controller.find(self, name: Str) -> Size {
  @nodes.find_where(node => node.name == name) else fail Problem.unknown_block(name)
}

fn Controller.find_loop(self, name: Str) -> (Size, Loop) {
  at = @find(name)
  :pi(control) = @nodes[at].kind else fail Problem.not_a_loop(name)
  (at, control)
}
