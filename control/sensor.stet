// One declared sensor, which decides whether its readings are to be believed.
import ./judging { is_judged }
import ./range { Finite, Range }

// A sensor is stale while its last good reading stands in for a bad one. Once it has failed, its
// readings are ignored until it recovers.
pub type SensorStatus = good | stale | failed

// `run` is how long a stale sensor's readings have been bad, or a failed one's have been valid.
pub data Sensor {
  range: Range,
  grace: Duration,
  recovery: Duration,
  status: SensorStatus = :good,
  run: Duration = 0s,
  last_good: Finite? = none,
} where if last_good is some(value) { range.has(value) } else { true }

// The sensor as it is after a tick, where `reading` is none if it's missing.
pub fn Sensor.after(self, reading: F64?, elapsed: Duration) -> Sensor {
  claim is_judged(self, reading, elapsed, result)

  run = @run + elapsed
  if reading is some(value) and @range.has(value) {
    if @status == :failed and run < @recovery { return Sensor { ..self, run } }
    return Sensor { ..self, status: :good, run: 0s, last_good: value }
  }

  if @status != :failed and @last_good is not none and run <= @grace {
    return Sensor { ..self, status: :stale, run }
  }

  Sensor { ..self, status: :failed, run: 0s }
}
