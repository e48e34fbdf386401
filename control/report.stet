// What a tick tells its caller.
import ../claims/freedom { can_move, is_free, is_frozen }
import ../claims/tracking { target_of }
import ./block { LoopRun, Run }
import ./measurements { Sensors }
import ./reply { Reply }
import ./sensor { SensorStatus }
import ./wiring { Node, has_distinct_names }

// Outputs and loops are keyed by the names of their blocks, and sensors by those of their
// measurements.
pub data Report {
  outputs: Map<Text, Output>,
  loops: Map<Text, LoopStatus>,
  sensors: Map<Text, SensorStatus> = Map(),
}

// `in_command` names the loop whose target the output is serving: the winner at each selector, and
// the outermost loop of a cascade, as far as any that's in manual or frozen. It's none if a fixed
// or measured value drives the output alone.
pub data Output { value: F64, in_command: Text? }

// A loop is tracking while a loop that it feeds is in manual. Its output then follows that loop's
// measurement, so that the cascade can be closed again with no error to work off. If it stands
// off, behind an input of a selector that isn't the main one, its integral follows instead.
//
// A loop that isn't in manual is frozen while its measurement's sensor has failed, even if it's
// following another loop's measurement.
pub type Mode = manual | automatic | tracking | frozen

pub data LoopStatus {
  mode: Mode,
  setpoint: F64,
  output: F64,
  integral: F64?,  // This is the accumulated part of `output`. Only :automatic has one.
  can_rise: Bool,  // This is false if a higher output would be overridden or meet a limit.
  can_fall: Bool,
}

pub fn summary(nodes: [Node], runs: [Run], replies: [Reply], sensors: Sensors) -> Report {
  proved require runs.size == nodes.size == replies.size and has_distinct_names(nodes)

  claim every at, node in nodes { shows(result, node.name, runs[at], replies[at]) }
  claim names_only(result, nodes, runs)
  claim shows_sensors(result.sensors, sensors)

  var report = Report { outputs: Map(), loops: Map(), sensors: statuses(sensors) }
  for at, node in nodes {
    invariant every done in 0..at { shows(report, nodes[done].name, runs[done], replies[done]) }
    invariant names_only(report, nodes, runs)

    match runs[at] {
      :pi(run) => report.loops[node.name] = status(run, replies[at])
      :ratio(_) | :selector(_) => {}
      :output(_) => {
        signal = runs[at].signal()
        report.outputs[node.name] = Output { value: signal.value, in_command: signal.commander }
      }
    }
  }

  report
}

fn statuses(sensors: Sensors) -> Map<Text, SensorStatus> {
  claim shows_sensors(result, sensors)

  var shown = Map<Text, SensorStatus>()
  for name, sensor in sensors { shown[name] = sensor.status }
  shown
}

pub spec fn shows_sensors(shown: Map<Text, SensorStatus>, sensors: Sensors) -> Bool {
  every name: Text { shown.get(name) == sensors.get(name)?.status }
}

pub spec fn shows(report: Report, name: Str, run: Run, reply: Reply) -> Bool {
  match run {
    :pi(loop_run) => report.loops.get(name) is some(shown)
      and shown.setpoint == loop_run.setpoint
      and shown.output == loop_run.response.output
      and (shown.mode == :manual) == (loop_run.control.state is :manual)
      and (shown.mode == :frozen) == is_frozen(loop_run)
      and (shown.mode == :automatic)
        == (loop_run.control.state is not :manual
          and not is_frozen(loop_run)
          and reply.request is not :follow(_))
      and shown.can_rise == (reply.limits.can_rise() and can_move(loop_run, :up))
      and shown.can_fall == (reply.limits.can_fall() and can_move(loop_run, :down))
      and shown.integral
        == if shown.mode == :automatic { loop_run.response.terms()?.integral } else { none }
    :ratio(_) | :selector(_) => true
    :output(output) => report.outputs.get(name) is some(shown)
      and shown.value == output.range.nearest(output.demand.value)
  }
}

// The report has no loop or output that the controller doesn't have.
pub spec fn names_only(report: Report, nodes: [Node], runs: [Run]) -> Bool {
  nodes.size == runs.size
    and (every name, _ in report.loops {
      any at, node in nodes { node.name == name and runs[at] is :pi(_) }
    })
    and every name, _ in report.outputs {
      any at, node in nodes { node.name == name and runs[at] is :output(_) }
    }
}

// A loop's status gives its real mode and integral, and the ways in which it's really free.
pub spec fn has_true_status(report: Report, nodes: [Node], runs: [Run], at: Int) -> Bool {
  if not 0 <= at < min(nodes.size, runs.size) { return false }
  :pi(run) = runs[at] else return true
  shown = report.loops.get(nodes[at].name) else return false
  is_automatic =
    run.control.state is not :manual and not is_frozen(run) and target_of(nodes, runs, at) is none
  (shown.mode == :manual) == (run.control.state is :manual)
    and (shown.mode == :frozen) == is_frozen(run)
    and (shown.mode == :automatic) == is_automatic
    and shown.integral == (if is_automatic { run.response.terms()?.integral } else { none })
    and shown.can_rise == (is_free(nodes, runs, at, :up) and can_move(run, :up))
    and shown.can_fall == (is_free(nodes, runs, at, :down) and can_move(run, :down))
}

fn status(run: LoopRun, reply: Reply) -> LoopStatus {
  limits = run.limits(reply.limits)
  (mode, integral): (Mode, F64?) = match run.response.action {
    :manual => (:manual, none)
    :frozen(_) => (:frozen, none)
    :controlling(_) if reply.request is :follow(_) => (:tracking, none)
    :controlling(terms) => (:automatic, terms.integral)
  }

  LoopStatus {
    mode,
    setpoint: run.setpoint,
    output: run.response.output,
    integral,
    can_rise: limits.can_rise(),
    can_fall: limits.can_fall(),
  }
}
