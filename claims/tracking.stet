// Says when a loop tracks and what it follows, by following the wires on from it. Only claims use
// these definitions, and the backward pass is proved to agree with them.
import ../control/block { Kind, Run }
import ../control/request { Request, Target }
import ../control/wiring { Node, is_in_order }
import ./draining { knows_fixed_operands }
import ./freedom { is_frozen }

// Whether every way from a block meets a loop in manual, or a fixed zero, before any output.
pub spec fn is_cut_off(nodes: [Node], at: Int) -> Bool {
  decreases nodes.size - at

  if at < 0 { return false }
  every reader in at + 1..nodes.size {
    if reads(nodes[reader], at) {
      is_in_manual(nodes[reader])
        or has_fixed_zero(nodes[reader])
        or nodes[reader].kind is not :output(_) and is_cut_off(nodes, reader)
    }
  }
}

// Whether every way from a block meets a fixed zero before any output.
pub spec fn is_zeroed(nodes: [Node], at: Int) -> Bool {
  decreases nodes.size - at

  if at < 0 { return false }
  every reader in at + 1..nodes.size {
    if reads(nodes[reader], at) {
      has_fixed_zero(nodes[reader])
        or nodes[reader].kind is not :output(_) and is_zeroed(nodes, reader)
    }
  }
}

spec fn has_fixed_zero(node: Node) -> Bool {
  node.kind is :ratio and any wire in node.wires { wire is :fixed(value) and value == 0.0 }
}

pub spec fn reads(node: Node, at: Int) -> Bool {
  any wire in node.wires { wire is :from(feeder) and feeder == at }
}

pub spec fn is_in_manual(node: Node) -> Bool {
  node.kind is :pi(control) and control.state is :manual
}

// Whether `inner` is a loop whose setpoint comes from `outer`, and nothing else reads `outer`.
pub spec fn is_cascade(nodes: [Node], outer: Int, inner: Int) -> Bool {
  0 <= outer < inner < nodes.size
    and nodes[outer].kind is :pi(_)
    and nodes[inner].kind is :pi(_)
    and every reader, node in nodes { reads(node, outer) == (reader == inner) }
}

// The value that a block should follow, if any.
pub spec fn target_of(nodes: [Node], runs: [Run], at: Int) -> Target? {
  if request_of(nodes, runs, at) is :follow(target) { target } else { none }
}

// What all of a block's readers ask of it.
pub spec fn request_of(nodes: [Node], runs: [Run], at: Int) -> Request {
  decreases (nodes.size - at, 2, 0)

  request_from(nodes, runs, at, at + 1)
}

// The same, counting only the readers from `first` on.
pub spec fn request_from(nodes: [Node], runs: [Run], at: Int, first: Int) -> Request {
  decreases (nodes.size - first + 1, 1, 0)

  if not 0 <= first < nodes.size { return :unread }
  request_through(nodes, runs, at, first, nodes[first].wires.size)
}

// The same, counting the first few wires of one reader, and all the readers after it.
pub spec fn request_through(
  nodes: [Node],
  runs: [Run],
  at: Int,
  reader: Int,
  count: Int,
) -> Request {
  decreases (nodes.size - reader + 1, 0, count)

  if not 0 <= reader < min(nodes.size, runs.size) { return :live }
  if not 0 < count <= nodes[reader].wires.size { return request_from(nodes, runs, at, reader + 1) }
  position = count - 1
  others = request_through(nodes, runs, at, reader, position)
  if not (nodes[reader].wires[position] is :from(feeder) and feeder == at) { return others }
  asked_by_both(others, asked_by(runs[reader], position, request_of(nodes, runs, reader)))
}

// Either reader can prevent tracking, and one that's zeroed or silent leaves it to the other. Of
// two values the lower counts, and the block stands off only if both ask for that.
spec fn asked_by_both(first: Request, second: Request) -> Request {
  if first is :unread { return second }
  if second is :unread { return first }
  if first is :live or second is :live { return :live }
  if first is :withheld or second is :withheld { return :withheld }
  if first is :zeroed and second is :zeroed { return :zeroed }
  :follow(one) = first else return if second is :follow(_) { second } else { :silent }
  :follow(other) = second else return first
  stands_off = one.stands_off and other.stands_off
  :follow(Target { value: min(one.value, other.value), stands_off })
}

// What a block asks of one of its inputs, given what's asked of the block itself.
pub spec fn asked_by(run: Run, position: Int, request: Request) -> Request {
  match run {
    :output(_) => :live
    _ if request is :zeroed => :zeroed
    :pi(loop_run) => {
      is_manual = loop_run.control.state is :manual
      if not is_manual and request is :live { return :live }
      value = loop_run.measurement else return :silent
      if is_manual { return :follow(Target { value, stands_off: false }) }
      :follow(asked) = request else return request
      :follow(Target { value, stands_off: asked.stands_off })
    }
    :ratio(product) => {
      other = if position == 0 { product.factor } else { product.input }
      if other.value == 0.0 and other.is_fixed { return :zeroed }
      if other.value == 0.0 and request is not :live { return :silent }
      :follow(asked) = request else return request
      if position != 0 and product.input.has_loop { return :withheld }
      :follow(Target { value: asked.value / other.value, stands_off: asked.stands_off })
    }
    :selector(selection) => {
      :follow(asked) = request else return request
      is_main = selection.main is some(main) and main == position
      :follow(Target { value: asked.value, stands_off: asked.stands_off or not is_main })
    }
  }
}

// A loop that isn't in manual keeps an integral, unless it has a target. Then it starts the next
// tick with that target, or as near as its range allows, as its output. If it stands off, that's
// its integral instead, unless it's frozen. A frozen loop that has a safe output takes no target.
pub spec fn tracks_its_target(nodes: [Node], runs: [Run], at: Int, after: Kind) -> Bool {
  if not 0 <= at < runs.size { return false }
  :pi(run) = runs[at] else return true
  :pi(control) = after else return false
  if run.control.state is :manual { return control.state is :manual }
  can_follow = not is_frozen(run) or run.control.tuning.safe_output is none
  target = (if can_follow { target_of(nodes, runs, at) } else { none }) else {
    if not is_frozen(run) { return control.state is :running(_) }
    return match run.control.state {
      :running(integral) | :frozen(some(integral)) =>
        control.state is :frozen(some(kept)) and kept == integral
      else => control.state is :frozen(none) and control.output == run.response.output
    }
  }

  wanted = run.control.tuning.range.nearest(target.value)
  if target.stands_off and not is_frozen(run) {
    return control.state is :running(integral) and integral == wanted
  }

  control.state is :following(output) and output == wanted
}

// Only the blocks after a block can read it.
pub proof fn earlier_blocks_ask_nothing(nodes: [Node], runs: [Run], at: Int, first: Int) {
  require is_in_order(nodes), runs.size == nodes.size, 0 <= first <= at + 1 <= nodes.size
  decreases at + 1 - first

  claim identical(request_from(nodes, runs, at, first), request_of(nodes, runs, at))

  if first <= at { earlier_blocks_ask_nothing(nodes, runs, at, first + 1) }
}

// Whether a request is live if one that went into it is, and zeroed or unread only if that one is.
spec fn heeds(whole: Request, part: Request) -> Bool {
  (whole is :live or part is not :live)
    and (whole is not (:zeroed | :unread) or part is :zeroed | :unread)
}

proof fn every_reader_is_heeded(
  nodes: [Node],
  runs: [Run],
  at: Int,
  first: Int,
  reader: Int,
  position: Int,
) {
  require 0 <= first <= reader < nodes.size == runs.size, 0 <= position < nodes[reader].wires.size
  require nodes[reader].wires[position] is :from(feeder) and feeder == at
  decreases reader - first

  claim heeds(
    request_from(nodes, runs, at, first),
    asked_by(runs[reader], position, request_of(nodes, runs, reader)),
  )

  fewer_wires_are_heeded(
    nodes,
    runs,
    at,
    first,
    nodes[first].wires.size,
    if first == reader { position + 1 } else { 0 },
  )
  if first < reader {
    every_reader_is_heeded(nodes, runs, at, first + 1, reader, position)
  }
}

proof fn fewer_wires_are_heeded(
  nodes: [Node],
  runs: [Run],
  at: Int,
  reader: Int,
  count: Int,
  fewer: Int,
) {
  require 0 <= reader < nodes.size == runs.size, 0 <= fewer <= count <= nodes[reader].wires.size
  decreases count

  claim heeds(
    request_through(nodes, runs, at, reader, count),
    request_through(nodes, runs, at, reader, fewer),
  )

  if fewer < count {
    fewer_wires_are_heeded(nodes, runs, at, reader, count - 1, fewer)
  }
}

pub proof fn only_cut_off_blocks_track(nodes: [Node], runs: [Run], at: Int) {
  require 0 <= at < nodes.size == runs.size
  require every index, node in nodes {
    runs[index].is_of(node.kind) and knows_fixed_operands(node, runs[index])
  }

  decreases nodes.size - at

  claim if request_of(nodes, runs, at) is not :live { is_cut_off(nodes, at) }

  if request_of(nodes, runs, at) is not :live {
    prove every reader in at + 1..nodes.size {
      every position, wire in nodes[reader].wires {
        if wire is :from(feeder) and feeder == at {
          is_in_manual(nodes[reader])
            or has_fixed_zero(nodes[reader])
            or nodes[reader].kind is not :output(_) and is_cut_off(nodes, reader)
        }
      }
    } by {
      every_reader_is_heeded(nodes, runs, at, at + 1, reader, position)
      only_cut_off_blocks_track(nodes, runs, reader)
    }
  }
}

pub proof fn zeroing_takes_fixed_zeros(nodes: [Node], runs: [Run], at: Int) {
  require 0 <= at < nodes.size == runs.size
  require every index, node in nodes {
    runs[index].is_of(node.kind) and knows_fixed_operands(node, runs[index])
  }

  decreases nodes.size - at

  claim if request_of(nodes, runs, at) is :zeroed | :unread { is_zeroed(nodes, at) }

  if request_of(nodes, runs, at) is :zeroed | :unread {
    prove every reader in at + 1..nodes.size {
      every position, wire in nodes[reader].wires {
        if wire is :from(feeder) and feeder == at {
          has_fixed_zero(nodes[reader])
            or nodes[reader].kind is not :output(_) and is_zeroed(nodes, reader)
        }
      }
    } by {
      every_reader_is_heeded(nodes, runs, at, at + 1, reader, position)
      zeroing_takes_fixed_zeros(nodes, runs, reader)
    }
  }
}

// In a plain cascade, the inner loop alone decides the outer loop's target.
pub proof fn inner_loop_sets_target(
  nodes: [Node],
  runs: [Run],
  outer: Int,
  inner: Int,
  first: Int,
) {
  require is_cascade(nodes, outer, inner), runs.size == nodes.size, 0 <= first <= nodes.size
  decreases nodes.size - first

  claim identical(
    request_from(nodes, runs, outer, first),
    if first <= inner {
      asked_by(runs[inner], 0, request_of(nodes, runs, inner))
    } else {
      Request.unread
    },
  )

  if first < nodes.size { inner_loop_sets_target(nodes, runs, outer, inner, first + 1) }
}
