// Says which outputs a change of mode must leave still. Only claims use these definitions.
import ../control/block { Run }
import ../control/measurements { Measurements }
import ../control/report { Report, names_only }
import ../control/selector { Side }
import ../control/wiring { Node }
import ./changes { keeps_settings }
import ./values { best_of, can_run, equal_products, has_true_values, input_of, value_of }

// What one tick starts from.
pub spec data Start { nodes: [Node], measurements: Measurements }

spec fn Start.value(self, at: Int) -> F64 { value_of(@nodes, @measurements, at) }

spec fn Start.input(self, at: Int, position: Int) -> F64 {
  input_of(@nodes, @measurements, at, position)
}

// Whether the named loop is the only thing that could move a block between two ticks. Its signal
// may pass ratios whose other operand hasn't changed, and selectors that it wins both times.
spec fn rests_on(name: Str, before: Start, after: Start, at: Int) -> Bool {
  decreases (at, 1)

  if not 0 <= at < before.nodes.size { return false }
  node = before.nodes[at]
  match node.kind {
    :pi(_) => node.name == name
    :ratio =>
      input_rests_on(name, before, after, at, 0) and input_rests_on(name, before, after, at, 1)
    :selector(_) => any position in 0..node.wires.size {
      input_rests_on(name, before, after, at, position)
        and before.input(at, position) == before.value(at)
        and after.input(at, position) == after.value(at)
    }
    :output(_) => input_rests_on(name, before, after, at, 0)
  }
}

spec fn input_rests_on(name: Str, before: Start, after: Start, at: Int, position: Int) -> Bool {
  decreases (at, 0)

  if not (0 <= at < before.nodes.size and 0 <= position < before.nodes[at].wires.size) {
    return false
  }

  before.input(at, position) == after.input(at, position)
    or before.nodes[at].wires[position] is :from(feeder)
      and feeder < at
      and rests_on(name, before, after, feeder)
}

pub spec fn resting_outputs_stay(
  name: Str,
  before: Start,
  after: Start,
  first: Report,
  second: Report,
) -> Bool {
  every at, node in before.nodes {
    if node.kind is :output(_) and rests_on(name, before, after, at) {
      first.outputs.get(node.name) is some(was)
        and second.outputs.get(node.name) is some(now)
        and now.value == was.value
    }
  }
}

pub proof fn outputs_stay_with_their_loop(
  name: Str,
  before: Start,
  after: Start,
  first: Report,
  second: Report,
) {
  require keeps_settings(before.nodes, after.nodes)
  require every index in 0..before.nodes.size { can_run(before.nodes, before.measurements, index) }
  require has_true_values(first, before.nodes, before.measurements)
  require has_true_values(second, after.nodes, after.measurements)
  require first.loops.get(name)?.output == second.loops.get(name)?.output

  claim resting_outputs_stay(name, before, after, first, second)

  prove every at in 0..before.nodes.size {
    not rests_on(name, before, after, at) or before.value(at) == after.value(at)
  } by {
    stays_with_its_loop(name, before, after, at)
  }
}

// If a loop's output doesn't move, nor does any block that rests on it.
proof fn stays_with_its_loop(name: Str, before: Start, after: Start, at: Int) {
  require 0 <= at < before.nodes.size, keeps_settings(before.nodes, after.nodes)
  require every index in 0..before.nodes.size { can_run(before.nodes, before.measurements, index) }
  require every index, node in before.nodes {
    if node.name == name and node.kind is :pi(_) { before.value(index) == after.value(index) }
  }

  decreases at

  claim if rests_on(name, before, after, at) { before.value(at) == after.value(at) }

  prove every position, wire in before.nodes[at].wires {
    if input_rests_on(name, before, after, at, position) {
      before.input(at, position) == after.input(at, position)
    }
  } by {
    if wire is :from(feeder) and feeder < at { stays_with_its_loop(name, before, after, feeder) }
  }

  if before.nodes[at].kind is :ratio and rests_on(name, before, after, at) {
    equal_products(before.input(at, 0), before.input(at, 1), after.input(at, 0), after.input(at, 1))
  }
}

pub spec fn has_same_outputs(actual: Report, expected: Report) -> Bool {
  valves_agree = every name, sent in actual.outputs {
    expected.outputs.get(name)?.value == sent.value
  }

  loops_agree = every name, status in actual.loops {
    expected.loops.get(name)?.output == status.output
  }

  valves_agree and loops_agree
}

// Two controllers are alike, except that loops in manual in the first may have been handed back in
// the second.
pub spec fn is_handed_back(kept: [Node], returned: [Node]) -> Bool {
  keeps_settings(kept, returned) and every at, node in kept {
    identical(returned[at].kind, node.kind)
      or node.kind is :pi(held)
        and held.state is :manual
        and returned[at].kind is :pi(resumed)
        and resumed.state is :handed_back
        and identical(resumed.output, held.output)
  }
}

pub proof fn handing_back_changes_no_output(
  kept: [Node],
  returned: [Node],
  measurements: Measurements,
  runs: [Run],
  expected: Report,
  actual: Report,
) {
  require is_handed_back(kept, returned), names_only(actual, returned, runs)
  require every at, node in returned { runs[at].is_of(node.kind) }
  require has_true_values(expected, kept, measurements)
  require has_true_values(actual, returned, measurements)

  claim has_same_outputs(actual, expected)

  prove every at in 0..kept.size {
    identical(value_of(kept, measurements, at), value_of(returned, measurements, at))
  } by {
    handing_back_changes_no_value(kept, returned, measurements, at)
  }
}

pub proof fn handing_back_changes_no_value(
  kept: [Node],
  returned: [Node],
  measurements: Measurements,
  at: Int,
) {
  require is_handed_back(kept, returned), 0 <= at < kept.size
  decreases at

  claim identical(value_of(kept, measurements, at), value_of(returned, measurements, at))

  prove every position, wire in kept[at].wires {
    identical(
      input_of(kept, measurements, at, position),
      input_of(returned, measurements, at, position),
    )
  } by {
    if wire is :from(feeder) and feeder < at {
      handing_back_changes_no_value(kept, returned, measurements, feeder)
    }
  }

  if kept[at].kind is :selector(side) {
    same_best(kept, returned, measurements, at, side, kept[at].wires.size)
  }
}

proof fn same_best(
  first: [Node],
  second: [Node],
  measurements: Measurements,
  at: Int,
  side: Side,
  count: Int,
) {
  require count > 0,
    every position in 0..count {
      identical(
        input_of(first, measurements, at, position),
        input_of(second, measurements, at, position),
      )
    }

  decreases count

  claim identical(
    best_of(first, measurements, at, side, count),
    best_of(second, measurements, at, side, count),
  )

  if count > 1 { same_best(first, second, measurements, at, side, count - 1) }
}
