// Says when a loop tracks and what it follows, without using Limits. Only claims use these
// definitions, and the backward pass is proved to agree with them.
import ./block { Kind, Run }
import ./freedom { is_frozen }
import ./limits { Target }
import ./wiring { Node, is_in_order }

// Whether every way from a block to an output goes through a loop that's in manual.
pub spec fn is_cut_off(nodes: [Node], at: Int) -> Bool {
  decreases nodes.size - at

  if at < 0 { return false }
  every reader in at + 1..nodes.size {
    if reads(nodes[reader], at) {
      is_in_manual(nodes[reader])
        or nodes[reader].kind is not :output(_) and is_cut_off(nodes, reader)
    }
  }
}

pub spec fn reads(node: Node, at: Int) -> Bool {
  any wire in node.wires { wire is :from(feeder) and feeder == at }
}

pub spec fn is_in_manual(node: Node) -> Bool {
  node.kind is :pi(control) and control.state is :manual
}

// Whether `inner` is a loop whose setpoint comes from `outer`, and nothing else reads `outer`.
pub spec fn is_cascade(nodes: [Node], outer: Int, inner: Int) -> Bool {
  0 <= outer < inner < nodes.size
    and nodes[outer].kind is :pi(_)
    and nodes[inner].kind is :pi(_)
    and every reader, node in nodes { reads(node, outer) == (reader == inner) }
}

// The target of a block that has no readers, which gives way to that of any reader.
const unasked = Target { value: F64.infinity(), stands_off: true }

// The lowest value that a block's readers ask it to follow, or none unless they all ask. It stands
// off only if they all ask for that.
pub spec fn target_of(nodes: [Node], runs: [Run], at: Int) -> Target? {
  decreases (nodes.size - at, 2, 0)

  target_from(nodes, runs, at, at + 1)
}

// The same, counting only the readers from `first` on.
pub spec fn target_from(nodes: [Node], runs: [Run], at: Int, first: Int) -> Target? {
  decreases (nodes.size - first + 1, 1, 0)

  if not 0 <= first < nodes.size { return unasked }
  target_through(nodes, runs, at, first, nodes[first].wires.size)
}

// The same, counting the first few wires of one reader, and all the readers after it.
pub spec fn target_through(
  nodes: [Node],
  runs: [Run],
  at: Int,
  reader: Int,
  count: Int,
) -> Target? {
  decreases (nodes.size - reader + 1, 0, count)

  if not 0 <= reader < min(nodes.size, runs.size) { return none }
  if not 0 < count <= nodes[reader].wires.size { return target_from(nodes, runs, at, reader + 1) }
  position = count - 1
  others = target_through(nodes, runs, at, reader, position)
  if not (nodes[reader].wires[position] is :from(feeder) and feeder == at) { return others }
  rest = try others
  asked = try asked_by(runs[reader], position, target_of(nodes, runs, reader))
  Target { value: min(rest.value, asked.value), stands_off: rest.stands_off and asked.stands_off }
}

// What a block asks one of its inputs to follow, given what it's asked to follow itself.
pub spec fn asked_by(run: Run, position: Int, target: Target?) -> Target? {
  match run {
    :pi(loop_run) => {
      if loop_run.control.state is not :manual and target is none { return none }
      Target { value: try loop_run.measurement, stands_off: false }
    }
    :ratio(product) => {
      other = if position == 0 { product.factor.value } else { product.input.value }
      if other == 0.0 or position != 0 and product.input.has_loop { return none }
      asked = try target
      Target { value: asked.value / other, stands_off: asked.stands_off }
    }
    :selector(selection) => {
      asked = try target
      is_main = selection.main is some(main) and main == position
      Target { value: asked.value, stands_off: asked.stands_off or not is_main }
    }
    :output(_) => none
  }
}

// A loop that isn't in manual keeps an integral, unless it has a target. Then it starts the next
// tick with that target, or as near as its range allows, as its output. If it stands off, that's
// its integral instead, unless it's frozen. A frozen loop that has a safe output takes no target.
pub spec fn tracks_its_target(nodes: [Node], runs: [Run], at: Int, after: Kind) -> Bool {
  if not 0 <= at < runs.size { return false }
  :pi(run) = runs[at] else return true
  :pi(control) = after else return false
  if run.control.state is :manual { return control.state is :manual }
  can_follow = not is_frozen(run) or run.control.tuning.safe_output is none
  target = (if can_follow { target_of(nodes, runs, at) } else { none }) else {
    if not is_frozen(run) { return control.state is :running(_) }
    return match run.control.state {
      :running(integral) | :frozen(integral) => control.state is :frozen(kept) and kept == integral
      else => control.state is :starting(output) and output == run.response.output
    }
  }

  wanted = run.control.tuning.range.nearest(target.value)
  if target.stands_off and not is_frozen(run) {
    return control.state is :running(integral) and integral == wanted
  }

  control.state is :starting(output) and output == wanted
}

// Only the blocks after a block can read it.
pub proof fn earlier_blocks_ask_nothing(nodes: [Node], runs: [Run], at: Int, first: Int) {
  require is_in_order(nodes), runs.size == nodes.size, 0 <= first <= at + 1 <= nodes.size
  decreases at + 1 - first

  claim identical(target_from(nodes, runs, at, first), target_of(nodes, runs, at))

  if first <= at { earlier_blocks_ask_nothing(nodes, runs, at, first + 1) }
}

// A block only has a target if every one of its readers asks.
proof fn every_reader_asks(
  nodes: [Node],
  runs: [Run],
  at: Int,
  first: Int,
  reader: Int,
  position: Int,
) {
  require 0 <= first <= reader < nodes.size == runs.size, 0 <= position < nodes[reader].wires.size
  require nodes[reader].wires[position] is :from(feeder) and feeder == at
  require target_from(nodes, runs, at, first) is not none
  decreases reader - first

  claim asked_by(runs[reader], position, target_of(nodes, runs, reader)) is not none

  fewer_wires_ask(
    nodes,
    runs,
    at,
    first,
    nodes[first].wires.size,
    if first == reader { position + 1 } else { 0 },
  )
  if first < reader {
    every_reader_asks(nodes, runs, at, first + 1, reader, position)
  }
}

proof fn fewer_wires_ask(nodes: [Node], runs: [Run], at: Int, reader: Int, count: Int, fewer: Int) {
  require 0 <= reader < nodes.size == runs.size, 0 <= fewer <= count <= nodes[reader].wires.size
  require target_through(nodes, runs, at, reader, count) is not none
  decreases count

  claim target_through(nodes, runs, at, reader, fewer) is not none

  if fewer < count { fewer_wires_ask(nodes, runs, at, reader, count - 1, fewer) }
}

pub proof fn only_cut_off_blocks_track(nodes: [Node], runs: [Run], at: Int) {
  require 0 <= at < nodes.size == runs.size
  require every index, node in nodes { runs[index].is_of(node.kind) }
  decreases nodes.size - at

  claim if target_of(nodes, runs, at) is not none { is_cut_off(nodes, at) }

  if target_of(nodes, runs, at) is not none {
    prove every reader in at + 1..nodes.size {
      every position, wire in nodes[reader].wires {
        if wire is :from(feeder) and feeder == at {
          is_in_manual(nodes[reader])
            or nodes[reader].kind is not :output(_) and is_cut_off(nodes, reader)
        }
      }
    } by {
      every_reader_asks(nodes, runs, at, at + 1, reader, position)
      only_cut_off_blocks_track(nodes, runs, reader)
    }
  }
}

// In a plain cascade, the inner loop alone decides the outer loop's target.
pub proof fn inner_loop_sets_target(
  nodes: [Node],
  runs: [Run],
  outer: Int,
  inner: Int,
  first: Int,
) {
  require is_cascade(nodes, outer, inner), runs.size == nodes.size, 0 <= first <= nodes.size
  decreases nodes.size - first

  claim identical(
    target_from(nodes, runs, outer, first),
    if first <= inner {
      asked_by(runs[inner], 0, target_of(nodes, runs, inner))
    } else {
      some(unasked)
    },
  )

  if first < nodes.size { inner_loop_sets_target(nodes, runs, outer, inner, first + 1) }
}
