// One declared sensor, which decides whether its readings are to be believed.
import ../claims/judging { is_judged }
import ./range { Finite, Range }

// A sensor is stale while its last good reading stands in for a bad one. Once it has failed, its
// readings are ignored until it recovers.
pub type SensorStatus = good | stale | failed

// `gap` is how long the readings have been bad. `recovering` is how long a failed sensor's recovery
// has lasted, if one has begun.
pub data Sensor {
  range: Range,
  grace: Duration,
  recovery: Duration,
  status: SensorStatus = :good,
  gap: Duration = 0s,
  recovering: Duration? = none,
  last_good: Finite? = none,
}
  where recovering is none or status == :failed,
    if last_good is some(value) { range.has(value) } else { true }

// The sensor as it is after a tick, where `reading` is none if it's missing.
pub fn Sensor.after(self, reading: F64?, elapsed: Duration) -> Sensor {
  claim is_judged(self, reading, elapsed, result)

  if reading is some(value) and @range.has(value) {
    recovering = (@recovering else 0s) + elapsed
    if @status == :failed and recovering < @recovery {
      return Sensor { ..self, gap: 0s, recovering }
    }

    return Sensor { ..self, status: :good, gap: 0s, recovering: none, last_good: value }
  }

  gap = @gap + elapsed
  if gap > @grace {
    return Sensor { ..self, status: :failed, gap, recovering: none }
  }

  if @status != :failed and @last_good is not none { return Sensor { ..self, status: :stale, gap } }
  Sensor { ..self, status: :failed, gap, recovering: @recovering.map(lasted => lasted + elapsed) }
}
