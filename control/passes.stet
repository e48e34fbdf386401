// The two passes of a tick. Values flow forward through the blocks, and then replies flow backward.
// Neither pass changes anything, and what follows them can't fail, so a refused tick has no effect.
import ../claims/draining { drives_only_unfixed_ratios, knows_fixed_operands }
import ../claims/freedom { earlier_blocks_free_nothing, is_free, is_free_from, is_free_through }
import ../claims/tracking {
  earlier_blocks_ask_nothing, is_cut_off, only_cut_off_blocks_track, request_from, request_of,
  request_through,
}
import ../claims/values {
  can_run, equal_products, equal_responses, input_of, is_true_run, unbeaten_is_best, value_of,
}
import ./block { Run }
import ./limits { Direction }
import ./measurements { Measurements }
import ./problem { Problem }
import ./reply { Reply, unread }
import ./signal { Signal }
import ./wiring { Node, Wire, is_in_order }

pub fn run_forward(nodes: [Node], measurements: Measurements) -> List<Run> {
  proved require is_in_order(nodes)

  claim succeeds == every at in 0..nodes.size { can_run(nodes, measurements, at) }

  // Each block has one run, which is made from this tick's runs of the blocks before it.
  claim if succeeds {
    result.size == nodes.size and every at in 0..nodes.size {
      identical(result[at], run_node(nodes, at, result[..at], measurements))
    }
  }

  claim if succeeds {
    every at, node in nodes {
      result[at].is_of(node.kind) and knows_fixed_operands(node, result[at])
    }
  }

  claim if succeeds {
    every at, run in result { is_true_run(nodes, measurements, at, run) }
  }

  var runs = List<Run>()
  for at in 0..nodes.size {
    invariant every done in 0..at {
      identical(runs[done], run_node(nodes, done, runs[..done], measurements))
    }

    invariant every done, run in runs { is_true_run(nodes, measurements, done, run) }
    invariant every done in 0..at { can_run(nodes, measurements, done) }

    runs.push(run_node(nodes, at, runs, measurements))
  }

  runs
}

pub fn run_node(nodes: [Node], at: Size, earlier: [Run], measurements: Measurements) -> Run {
  proved require is_in_order(nodes) and earlier.size == at < nodes.size

  // If the earlier runs have their blocks' true values, so does this one.
  spec is_true_so_far = every done, run in earlier {
    run.signal().value == value_of(nodes, measurements, done)
  }

  claim if succeeds {
    result.is_of(nodes[at].kind) and knows_fixed_operands(nodes[at], result)
  }

  claim if is_true_so_far { succeeds == can_run(nodes, measurements, at) }
  claim if succeeds and is_true_so_far { is_true_run(nodes, measurements, at, result) }

  node = nodes[at]
  inputs = node.wires.map(wire => carried(wire, earlier, measurements))
  prove if is_true_so_far {
    every position, input in inputs { input.value == input_of(nodes, measurements, at, position) }
  }

  spec first = input_of(nodes, measurements, at, 0)
  spec second = input_of(nodes, measurements, at, 1)
  proof if is_true_so_far and node.kind is :pi(control) {
    equal_responses(control, inputs[0].value, first, measurements)
  }

  proof if is_true_so_far and node.kind is :ratio {
    equal_products(inputs[0].value, inputs[1].value, first, second)
  }

  run = node.kind.run(node.name, inputs, measurements)
  proof if is_true_so_far and run is :selector(selection) {
    unbeaten_is_best(nodes, measurements, at, selection.side, inputs.size, selection.winner)
  }

  run
}

fn carried(wire: Wire, runs: [Run], measurements: Measurements) -> Signal {
  proved require if wire is :from(feeder) { feeder < runs.size }

  match wire {
    :fixed(value) => Signal.fixed(value)
    :measured(name) =>
      Signal.measured(measurements.for_input(name) else fail Problem.bad_measurement(name))
    :from(feeder) => Signal { ..runs[feeder].signal(), is_fixed: false }
  }
}

// Returns the merged reply of each block's readers. They all come after it, so they've all had
// their say by the time that it's reached.
pub fn reply_backward(nodes: [Node], runs: [Run]) -> List<Reply> {
  proved require is_in_order(nodes) and runs.size == nodes.size
  proved require every at, node in nodes { runs[at].is_of(node.kind) }
  proved require every at, node in nodes { knows_fixed_operands(node, runs[at]) }

  claim result.size == nodes.size
  claim every at in 0..nodes.size {
    every direction: Direction {
      result[at].limits.allows(direction) == is_free(nodes, runs, at, direction)
    }
  }

  claim every at in 0..nodes.size { identical(result[at].request, request_of(nodes, runs, at)) }
  claim every at in 0..nodes.size { result[at].request is :live or is_cut_off(nodes, at) } by {
    only_cut_off_blocks_track(nodes, runs, at)
  }

  claim holds_through_ratios(nodes, result)

  var replies = List.filled(nodes.size, unread)
  for reader, node in reverse nodes {
    // Each block's reply is that of the readers that have been visited so far.
    invariant every at in 0..nodes.size {
      every direction: Direction {
        replies[at].limits.allows(direction) == is_free_from(nodes, runs, at, direction, reader)
      }
    }

    invariant every at in 0..nodes.size {
      identical(replies[at].request, request_from(nodes, runs, at, reader))
    }

    downstream = replies[reader]
    for position, wire in node.wires {
      invariant every at in 0..nodes.size {
        every direction: Direction {
          replies[at].limits.allows(direction)
            == (is_free_from(nodes, runs, at, direction, reader + 1)
              or is_free_through(nodes, runs, at, direction, reader, position))
        }
      }

      invariant every at in 0..nodes.size {
        identical(replies[at].request, request_through(nodes, runs, at, reader, position))
      }

      :from(feeder) = wire else continue
      replies[feeder] = replies[feeder].merged(runs[reader].reply_to(position, downstream))
    }
  }

  prove every at in 0..nodes.size {
    is_free_from(nodes, runs, at, :up, 0) == is_free(nodes, runs, at, :up)
      and is_free_from(nodes, runs, at, :down, 0) == is_free(nodes, runs, at, :down)
  } by {
    earlier_blocks_free_nothing(nodes, runs, at, :up, 0)
    earlier_blocks_free_nothing(nodes, runs, at, :down, 0)  // Both directions go the same way.
  }

  // The same goes for the requests.
  prove every at in 0..nodes.size {
    identical(request_from(nodes, runs, at, 0), request_of(nodes, runs, at))
  } by {
    earlier_blocks_ask_nothing(nodes, runs, at, 0)
  }

  replies
}

spec fn holds_through_ratios(nodes: [Node], replies: [Reply]) -> Bool {
  every at, reply in replies {
    if drives_only_unfixed_ratios(nodes, at) { reply.limits.never_drains() }
  }
}

// Lets each loop accumulate its error, now that its limits are known.
pub fn advance(edit nodes: List<Node>, runs: [Run], replies: [Reply], elapsed: Duration) {
  proved require runs.size == nodes.size == replies.size
  proved require every at, node in nodes { runs[at].is_of(node.kind) }

  claim nodes.size == (old nodes).size
  claim every at, node in nodes {
    is_advanced(node, (old nodes)[at], runs[at], replies[at], elapsed)
  }

  for at, run in runs {
    if run is :pi(loop_run) {
      nodes[at].kind = :pi(loop_run.advanced(replies[at], elapsed))
    }
  }
}

pub spec fn is_advanced(
  after: Node,
  before: Node,
  run: Run,
  reply: Reply,
  elapsed: Duration,
) -> Bool {
  :pi(loop_run) = run else return identical(after, before)
  after.name == before.name
    and identical(after.wires, before.wires)
    and after.kind is :pi(control)
    and identical(control, loop_run.advanced(reply, elapsed))
}
