// The measurements of one tick, as the blocks may see them.
import ../claims/judging { are_judged }
import ./problem { Problem }
import ./range { Finite }
import ./sensor { Sensor }
import ./wiring { Node }

// Each is keyed by the name of its measurement.
pub type Sensors = Map<Text, Sensor>

// `sensors` have already seen this tick's `readings`. A measurement that has a sensor only comes
// from that sensor, so no block sees a reading that's bad or ignored.
pub data Measurements { readings: read Map<Text, F64>, sensors: read Sensors }

// A measurement as a block's input, where the last good reading stands in however old it is.
// Returns none if it has no sensor and is missing or isn't finite, or has never been good.
pub fn Measurements.for_input(self, name: Str) -> Finite? {
  if @sensors.get(name) is some(sensor) { return sensor.last_good }
  Finite.of(try @readings.get(name))
}

// A measurement as a loop controls it, which is none while its sensor has failed.
pub fn Measurements.for_loop(self, name: Str) -> Finite? {
  if @has_failed(name) { none } else { @for_input(name) }
}

pub fn Measurements.has_failed(self, name: Str) -> Bool { @sensors.get(name)?.status == :failed }

// The sensors as they are once they've seen a tick's readings.
pub fn sensors_after(sensors: Sensors, readings: Map<Text, F64>, elapsed: Duration) -> Sensors {
  claim are_judged(sensors, readings, elapsed, result)
  claim result.keys() == sensors.keys()

  var after = copy sensors
  for name, sensor in sensors { after[name] = sensor.after(readings.get(name), elapsed) }
  after
}

pub spec fn safe_outputs_have_sensors(sensors: Sensors, nodes: [Node]) -> Bool {
  every node in nodes {
    if node.kind is :pi(control) and control.tuning.safe_output is not none {
      sensors.has(control.measurement)
    }
  }
}

// Only a sensor can freeze a loop, so without one a safe output would never act.
pub fn refuse_missing_sensors(sensors: Sensors, nodes: [Node]) {
  claim succeeds == safe_outputs_have_sensors(sensors, nodes)

  for node in nodes {
    :pi(control) = node.kind else continue
    if control.tuning.safe_output is not none and not sensors.has(control.measurement) {
      fail Problem.needs_sensor(node.name)
    }
  }
}

// A sensor whose name was misspelled would otherwise seem to work, and guard nothing.
pub fn refuse_unread(sensors: Sensors, nodes: [Node]) {
  var unread = Set.of(sensors.keys())
  for node in nodes {
    if node.kind is :pi(control) { _ = unread.swap_remove(control.measurement) }
    for wire in node.wires {
      if wire is :measured(name) { _ = unread.swap_remove(name) }
    }
  }

  for name in unread { fail Problem.unused_sensor(name) }
}
