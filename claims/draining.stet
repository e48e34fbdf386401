// Says which loops no limit downstream may drain, from the wiring alone. Only claims use these
// definitions.
import ../control/block { Kind, Run }
import ../control/pi { accumulated }
import ../control/signal { Signal }
import ../control/wiring { Node, Wire }
import ./tracking { target_of }

// Whether every block that reads this one is a ratio whose other operand isn't fixed.
pub spec fn drives_only_unfixed_ratios(nodes: [Node], at: Int) -> Bool {
  every node in nodes {
    every position, wire in node.wires {
      if wire is :from(feeder) and feeder == at {
        node.kind is :ratio and node.wires[1 - position] is not :fixed(_)
      }
    }
  }
}

// Such a loop's integral is either held, or moved by exactly the tick's error. This leaves out a
// loop that tracks, and an integral that's outside the loop's own range, which may drain back to
// it.
pub spec fn is_not_drained_through_ratio(
  nodes: [Node],
  runs: [Run],
  at: Int,
  elapsed: Duration,
  after: Kind,
) -> Bool {
  if not (0 <= at < runs.size and drives_only_unfixed_ratios(nodes, at)) { return true }
  :pi(run) = runs[at] else return true
  terms = run.response.terms() else return true
  tuning = run.control.tuning
  if target_of(nodes, runs, at) is not none or not tuning.range.has(terms.integral) { return true }
  :pi(control) = after else return false
  :running(integral) = control.state else return false
  integral == terms.integral or integral == accumulated(tuning, terms, elapsed)
}

// A ratio's run knows which of its operands are fixed, and at what.
pub spec fn knows_fixed_operands(node: Node, run: Run) -> Bool {
  :ratio(product) = run else return true
  node.wires.size == 2
    and is_fixed_as(product.input, node.wires[0])
    and is_fixed_as(product.factor, node.wires[1])
}

spec fn is_fixed_as(operand: Signal, wire: Wire) -> Bool {
  if wire is :fixed(value) {
    operand.is_fixed and operand.value == value
  } else {
    not operand.is_fixed
  }
}
