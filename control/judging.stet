// Says what a tick does to each sensor. Only claims use these definitions.
import ./measurements { Sensors }
import ./sensor { Sensor, SensorStatus }

pub spec fn is_bad(sensor: Sensor, reading: F64?) -> Bool {
  value = reading else return true
  not value.is_finite() or value < sensor.range.low or value > sensor.range.high
}

// A sensor's status in a tick, where `lasted` is how long the run of bad or valid readings is by
// then.
pub spec fn status_of(before: Sensor, reading: F64?, lasted: Duration) -> SensorStatus {
  if before.status is :failed {
    return if not is_bad(before, reading) and lasted >= before.recovery { :good } else { :failed }
  }

  if not is_bad(before, reading) { return :good }
  if lasted > before.grace or before.last_good is none { :failed } else { :stale }
}

// The sensor has the right status, and keeps the reading only if that's good. It goes on timing a
// run that may yet change its status. Its settings are as they were.
pub spec fn is_judged(before: Sensor, reading: F64?, elapsed: Duration, after: Sensor) -> Bool {
  lasted = before.run + elapsed
  is_timing = after.status is :stale or after.status is :failed and not is_bad(before, reading)
  after.status == status_of(before, reading, lasted)
    and identical(after.last_good, if after.status is :good { reading } else { before.last_good })
    and after.run == (if is_timing { lasted } else { 0s })
    and identical(after.range, before.range)
    and after.grace == before.grace
    and after.recovery == before.recovery
}

pub spec fn are_judged(
  before: Sensors,
  readings: Map<Text, F64>,
  elapsed: Duration,
  after: Sensors,
) -> Bool {
  every name: Text {
    match before.get(name) {
      some(sensor) =>
        after.get(name) is some(next) and is_judged(sensor, readings.get(name), elapsed, next)
      none => not after.has(name)
    }
  }
}
