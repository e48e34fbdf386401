// Says when a plain cascade is ready to be closed smoothly. Only claims use these definitions.
import ../control/block { Kind, Run }
import ../control/measurements { Measurements }
import ../control/report { Mode, Report, has_true_status }
import ../control/wiring { Node }
import ./draining { knows_fixed_operands }
import ./tracking {
  inner_loop_sets_target, is_cascade, is_zeroed, target_of, tracks_its_target,
  zeroing_takes_fixed_zeros,
}
import ./values { is_true_run, reading }

// One tick of a controller, in which the loop at `outer` feeds only the loop at `inner`.
pub spec data CascadeTick {
  nodes: [Node],
  outer: Size,
  inner: Size,
  seen: Measurements,
  runs: [Run],
  report: Report,
}

// The inner loop isn't in automatic, and asks to be tracked. For that it needs a measurement, and
// has to drive more than fixed zeros.
pub spec fn CascadeTick.is_open(self) -> Bool {
  @mode(@inner) != :automatic and @inner_reading().is_finite() and not is_zeroed(@nodes, @inner)
}

// The outer loop takes what it's asked for as its output.
pub spec fn CascadeTick.outer_follows(self) -> Bool {
  @mode(@outer) != :manual and not @outer_stands_off() and not fails_safe(@nodes[@outer], @report)
}

// The outer loop stands off with the inner one, as in an override that's itself a cascade.
spec fn CascadeTick.outer_stands_off(self) -> Bool {
  @mode(@outer) == :tracking
    and @mode(@inner) == :tracking
    and target_of(@nodes, @runs, @inner)?.stands_off == true
}

// What the inner loop measured, or as near as the outer loop's range allows.
pub spec fn CascadeTick.matching_setpoint(self) -> F64 {
  :pi(control) = @nodes[@outer].kind else return F64.nan()
  control.tuning.range.nearest(@inner_reading())
}

spec fn CascadeTick.inner_reading(self) -> F64 {
  :pi(control) = @nodes[@inner].kind else return F64.nan()
  reading(@seen, control.measurement)
}

spec fn CascadeTick.mode(self, at: Int) -> Mode { @report.loops[@nodes[at].name].mode }

// Whether a block is a loop that has a safe output, and is reported as frozen.
pub spec fn fails_safe(node: Node, report: Report) -> Bool {
  node.kind is :pi(control)
    and control.tuning.safe_output is not none
    and report.loops.get(node.name)?.mode == :frozen
}

// An outer loop that follows an open cascade ends the tick, as `after`, with the matching setpoint
// due as its next output.
pub proof fn matching_setpoint_is_due(tick: CascadeTick, after: Kind) {
  spec nodes = tick.nodes
  spec runs = tick.runs

  require is_cascade(nodes, tick.outer, tick.inner), runs.size == nodes.size
  require every at, node in nodes {
    runs[at].is_of(node.kind) and knows_fixed_operands(node, runs[at])
  }

  require is_true_run(nodes, tick.seen, tick.inner, runs[tick.inner])
  require has_true_status(tick.report, nodes, runs, tick.inner)
  require has_true_status(tick.report, nodes, runs, tick.outer)
  require tracks_its_target(nodes, runs, tick.outer, after)

  claim if tick.is_open() and tick.outer_follows() {
    after is :pi(next) and next.state is :following(output) and output == tick.matching_setpoint()
  }

  inner_loop_sets_target(nodes, runs, tick.outer, tick.inner, tick.outer + 1)
  zeroing_takes_fixed_zeros(nodes, runs, tick.inner)
}
