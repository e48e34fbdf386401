// Says that the value of a bad or ignored reading makes no difference. Only claims use these
// definitions.
import ../control/block { Run }
import ../control/measurements { Measurements, Sensors, sensors_after }
import ../control/passes { run_node }
import ../control/wiring { Node, is_in_order }
import ./judging { is_bad, status_of }

// Wherever the two sets of readings differ, both are bad, or both are valid but ignored.
pub spec fn differ_only_in_unused(
  sensors: Sensors,
  elapsed: Duration,
  first: Map<Text, F64>,
  second: Map<Text, F64>,
) -> Bool {
  every name: Text {
    identical(first.get(name), second.get(name))
      or sensors.get(name) is some(sensor)
        and is_bad(sensor, first.get(name)) == is_bad(sensor, second.get(name))
        and status_of(sensor, first.get(name), elapsed) is not :good
  }
}

pub proof fn sensors_end_alike(
  sensors: Sensors,
  elapsed: Duration,
  first: Map<Text, F64>,
  second: Map<Text, F64>,
) {
  require differ_only_in_unused(sensors, elapsed, first, second)

  claim identical(sensors_after(sensors, first, elapsed), sensors_after(sensors, second, elapsed))

  maps_go_by_entries()
  spec a = sensors_after(sensors, first, elapsed)
  spec b = sensors_after(sensors, second, elapsed)
  prove every name: Text { identical(a.get(name), b.get(name)) }
}

// No block could tell the two apart.
pub spec fn look_alike(first: Measurements, second: Measurements) -> Bool {
  every name: Text {
    identical(first.for_input(name), second.for_input(name))
      and first.has_failed(name) == second.has_failed(name)
  }
}

proof fn same_run(
  nodes: [Node],
  at: Size,
  earlier: [Run],
  first: Measurements,
  second: Measurements,
) {
  require is_in_order(nodes), earlier.size == at < nodes.size, look_alike(first, second)

  claim if run_node(nodes, at, earlier, first) returns a
      and run_node(nodes, at, earlier, second) returns b {
    identical(a, b)
  }
}

// Each run is made from the earlier ones, so they're the same all the way along.
pub proof fn same_runs(
  nodes: [Node],
  first: Measurements,
  second: Measurements,
  a: [Run],
  b: [Run],
  count: Size,
) {
  require is_in_order(nodes),
    look_alike(first, second),
    count <= nodes.size,
    nodes.size == a.size == b.size
  require every at in 0..nodes.size {
    run_node(nodes, at, a[..at], first) returns run and identical(a[at], run)
  }

  require every at in 0..nodes.size {
    run_node(nodes, at, b[..at], second) returns run and identical(b[at], run)
  }

  decreases count

  claim identical(a[..count], b[..count])

  if count > 0 {
    same_runs(nodes, first, second, a, b, count - 1)
    same_run(nodes, count - 1, a[..count - 1], first, second)
  }
}
