// The two passes of a tick. Values flow forward through the blocks, and then limits flow backward.
// Neither pass changes anything, so a tick that fails has no effect.
import ./block { Measurements, Run, measured }
import ./limits { Limits, unread }
import ./problem { Problem }
import ./signal { Signal }
import ./wiring { Node, Wire }

pub fn run_forward(nodes: [Node], measurements: Measurements) -> List<Run> {
  var runs = List<Run>()
  for node in nodes {
    inputs = node.wires.map(wire => carried(wire, runs, measurements))
    runs.push(node.kind.run(node.name, inputs, measurements))
  }

  runs
}

fn carried(wire: Wire, runs: [Run], measurements: Measurements) -> Signal {
  match wire {
    :fixed(value) => Signal { value }
    :measured(name) => Signal {
      value: measured(measurements, name) else fail Problem.bad_measurement(name),
    }
    :from(feeder) => runs[feeder].signal()
  }
}

// Returns the limits that each block's readers put on it. Its readers all come after it, so they've
// all had their say by the time that it's reached.
pub fn limits_backward(nodes: [Node], runs: [Run]) -> List<Limits> {
  var limits = List.filled(nodes.size, unread)
  for reader, node in reverse nodes {
    for position, wire in node.wires {
      :from(feeder) = wire else continue
      limits[feeder] = limits[feeder].merged(runs[reader].input_limits(position, limits[reader]))
    }
  }

  limits
}
