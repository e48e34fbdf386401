// Says what a tick does to each sensor. Only claims use these definitions.
import ../control/measurements { Sensors }
import ../control/sensor { Sensor, SensorStatus }

pub spec fn is_bad(sensor: Sensor, reading: F64?) -> Bool {
  value = reading else return true
  not value.is_finite() or value < sensor.range.low or value > sensor.range.high
}

// How long the readings have been bad by the end of a tick.
spec fn gap_of(before: Sensor, reading: F64?, elapsed: Duration) -> Duration {
  if is_bad(before, reading) { before.gap + elapsed } else { 0s }
}

// How long a failed sensor has been recovering by then. A valid reading begins a recovery, and only
// a gap that outlasts the grace time breaks one.
spec fn recovery_of(before: Sensor, reading: F64?, elapsed: Duration) -> Duration? {
  lasted = (before.recovering else 0s) + elapsed
  goes_on = before.recovering is not none and gap_of(before, reading, elapsed) <= before.grace
  if goes_on or not is_bad(before, reading) { lasted } else { none }
}

// A sensor's status in a tick.
pub spec fn status_of(before: Sensor, reading: F64?, elapsed: Duration) -> SensorStatus {
  if before.status is :failed {
    is_due = recovery_of(before, reading, elapsed) is some(lasted) and lasted >= before.recovery
    return if is_due and not is_bad(before, reading) { :good } else { :failed }
  }

  if not is_bad(before, reading) { return :good }
  is_too_long = gap_of(before, reading, elapsed) > before.grace
  if is_too_long or before.last_good is none { :failed } else { :stale }
}

// The sensor has the right status, and keeps the reading only if that's good. It goes on timing a
// gap, and a recovery while it's failed. Its settings are as they were.
pub spec fn is_judged(before: Sensor, reading: F64?, elapsed: Duration, after: Sensor) -> Bool {
  recovering = if after.status is :failed { recovery_of(before, reading, elapsed) } else { none }
  after.status == status_of(before, reading, elapsed)
    and identical(after.last_good, if after.status is :good { reading } else { before.last_good })
    and after.gap == gap_of(before, reading, elapsed)
    and after.recovering == recovering
    and identical(after.range, before.range)
    and after.grace == before.grace
    and after.recovery == before.recovery
}

pub spec fn are_judged(
  before: Sensors,
  readings: Map<Text, F64>,
  elapsed: Duration,
  after: Sensors,
) -> Bool {
  every name: Text {
    match before.get(name) {
      some(sensor) =>
        after.get(name) is some(next) and is_judged(sensor, readings.get(name), elapsed, next)
      none => not after.has(name)
    }
  }
}
