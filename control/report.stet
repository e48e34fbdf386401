// What a tick tells its caller.
import ./block { LoopRun, Run }
import ./limits { Limits }
import ./pi { State }
import ./wiring { Node, has_distinct_names }

// Each map is keyed by the names of the blocks.
pub data Report { outputs: Map<Text, Output>, loops: Map<Text, LoopStatus> }

// `in_command` names the loop whose target the output is serving: the winner at each selector, and
// the outermost loop of a cascade, as far as any that's in manual. It's none if a fixed or measured
// value drives the output alone.
pub data Output { value: F64, in_command: Text? }

// A loop is tracking while a loop that it feeds is in manual. Its output then follows that loop's
// measurement, so that the cascade can be closed again with no error to work off.
pub type Mode = manual | automatic | tracking

pub data LoopStatus {
  mode: Mode,
  setpoint: F64,
  output: F64,
  integral: F64?,  // This is the accumulated part of `output`. Only :automatic has one.
  can_rise: Bool,  // This is false if a higher output would be overridden or meet a limit.
  can_fall: Bool,
}

pub fn summary(nodes: [Node], runs: [Run], limits: [Limits]) -> Report {
  proved require runs.size == nodes.size == limits.size and has_distinct_names(nodes)

  claim every at, node in nodes { shows(result, node.name, runs[at]) }

  var report = Report { outputs: Map(), loops: Map() }
  for at, node in nodes {
    invariant every done in 0..at { shows(report, nodes[done].name, runs[done]) }

    match runs[at] {
      :pi(run) => report.loops[node.name] = status(run, limits[at])
      :ratio(_) | :selector(_) => {}
      :output(_) => {
        signal = runs[at].signal()
        report.outputs[node.name] = Output { value: signal.value, in_command: signal.commander }
      }
    }
  }

  report
}

pub spec fn shows(report: Report, name: Str, run: Run) -> Bool {
  match run {
    :pi(loop_run) => report.loops.get(name) is some(shown)
      and shown.setpoint == loop_run.setpoint
      and shown.output == loop_run.response.output
      and (shown.mode == :manual) == (loop_run.control.state is :manual)
    :ratio(_) | :selector(_) => true
    :output(output) => report.outputs.get(name) is some(shown)
      and shown.value == output.range.nearest(output.demand.value)
  }
}

fn status(run: LoopRun, downstream: Limits) -> LoopStatus {
  limits = run.limits(downstream)
  mode = mode_of(run.control.state, limits)
  LoopStatus {
    mode,
    setpoint: run.setpoint,
    output: run.response.output,
    integral: if mode == :automatic { run.response.terms?.integral } else { none },
    can_rise: limits.can_rise(),
    can_fall: limits.can_fall(),
  }
}

fn mode_of(state: State, limits: Limits) -> Mode {
  if state is :manual { :manual } else if limits.tracking is none { :automatic } else { :tracking }
}
