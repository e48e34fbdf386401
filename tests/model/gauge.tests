// A slow model of a sensor, which shares no code with the package. It keeps every tick that it has
// seen, and looks back through them.
import cascade { Sensor, SensorStatus }
import random { Rng }

const low = -6.0
const high = 3.0
const times = [0s, 0s, 1s, 2s, 3500ms]
const bad_readings: List<F64?> = [none, F64.nan(), F64.infinity(), -9999.0, 3.001]

data Sample { elapsed: Duration, reading: F64?, status: SensorStatus }

pub type Gauge { grace: Duration, recovery: Duration, is_broken: Bool, history: List<Sample> = [] }

pub fn any_gauge(edit rng: Rng) -> Gauge {
  grace = times[rng.below(times.size)]
  recovery = times[rng.below(times.size)]
  Gauge { grace, recovery, is_broken: rng.below(4) == 0 }
}

pub fn Gauge.sensor(self, name: Str) -> Sensor {
  cascade.sensor(name, low, high, @grace, @recovery)
}

// What the instrument makes of a true value. It breaks, and is mended, for a few ticks at a time.
pub fn Gauge.any_reading(edit self, edit rng: Rng, value: F64) -> F64? {
  if rng.below(if @is_broken { 3 } else { 8 }) == 0 { @is_broken = not @is_broken }
  if @is_broken { bad_readings[rng.below(bad_readings.size)] } else { value }
}

pub fn is_valid(reading: F64?) -> Bool {
  reading is some(value) and value.is_finite() and value >= low and value <= high
}

// How long the readings at the end of a history have been bad.
fn last_gap(history: [Sample]) -> Duration {
  valid = history.find_last_where(sample => is_valid(sample.reading)) else -1
  length_of(history[valid + 1..])
}

fn length_of(samples: [Sample]) -> Duration {
  var length = 0s
  for sample in samples { length += sample.elapsed }
  length
}

// How long it has been since the first valid reading that came after the failure, and after every
// gap that outlasted the grace time.
fn Gauge.time_recovering(self) -> Duration {
  var first = @history.size
  for at, sample in reverse @history {
    if sample.status != :failed or last_gap(@history[..at + 1]) > @grace { break }
    if is_valid(sample.reading) { first = at }
  }

  length_of(@history[first..])
}

pub fn Gauge.record(edit self, elapsed: Duration, reading: F64?) {
  status: SensorStatus = if @status() == :failed {
    if is_valid(reading) and @time_recovering() + elapsed >= @recovery { :good } else { :failed }
  } else if is_valid(reading) {
    :good
  } else {
    if last_gap(@history) + elapsed > @grace or @last_good() is none { :failed } else { :stale }
  }

  @history.push(Sample { elapsed, reading, status })
}

pub fn Gauge.status(self) -> SensorStatus? { @history.last()?.status }

pub fn Gauge.last_good(self) -> F64? {
  (try @history.last_where(sample => sample.status == :good)).reading
}
