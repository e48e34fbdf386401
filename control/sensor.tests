fn gauge(grace: Duration = 0s, recovery: Duration = 0s) -> Sensor {
  Sensor { range: Range { low: 0.0, high: 100.0 }, grace, recovery }
}

// The sensor's status after each reading.
fn Sensor.statuses(self, readings: [F64?], elapsed: Duration = 1s) -> List<SensorStatus> {
  var sensor = self, statuses = List<SensorStatus>()
  for reading in readings {
    sensor = sensor.after(reading, elapsed)
    statuses.push(sensor.status)
  }

  statuses
}

test "the ends of the range are valid" {
  end = each(0.0, 100.0)
  sensor = gauge().after(end, 1s)
  expect sensor.status == :good and sensor.last_good == end
}

test "a reading that's missing, isn't finite or is outside the range is bad, and isn't kept" {
  bad: F64? = each(none, F64.nan(), F64.infinity(), -F64.infinity(), -0.001, 100.001)
  sensor = gauge().after(40.0, 1s).after(bad, 1s)
  expect sensor.status == :failed and sensor.last_good == 40.0
}

test "a sensor is stale for as long as its grace time, and then fails" {
  expect gauge(grace: 2s).statuses([40.0, none, none, none]) == [:good, :stale, :stale, :failed]
  expect gauge(grace: 2s).statuses([40.0, none], 2001ms) == [:good, :failed]
}

test "a good reading starts the grace time again" {
  expect gauge(grace: 1s).statuses([40.0, none, 40.0, none]) == [:good, :stale, :good, :stale]
}

test "a sensor that has never been good fails at once, and has to recover" {
  expect gauge(grace: 1h, recovery: 2s).statuses([none, 40.0, 40.0]) == [:failed, :failed, :good]
}

test "a first reading that's valid needs no recovery" {
  expect gauge(recovery: 1h).statuses([40.0]) == [:good]
}

test "bad readings start the recovery time again only if they outlast the grace time" {
  recovering = gauge(grace: 1s, recovery: 2s).after(40.0, 1s).after(none, 2s).after(45.0, 1s)
  expect recovering.statuses([none, 45.0]) == [:failed, :good]
  expect recovering.statuses([none, none, 45.0, 45.0]) == [:failed, :failed, :failed, :good]
}

test "a failed sensor ignores valid readings until the one that it recovers with" {
  recovering = gauge(recovery: 2s).after(40.0, 1s).after(none, 1s).after(80.0, 1s)
  expect recovering.last_good == 40.0
  expect recovering.after(90.0, 1s).last_good == 90.0
}

test "ticks that last no time use up neither the grace time nor the recovery time" {
  expect gauge().statuses([40.0, none, none], 0s) == [:good, :stale, :stale]
  expect gauge(recovery: 1us).statuses([none, 40.0, 40.0], 0s) == [:failed, :failed, :failed]
  expect gauge().statuses([none, 40.0], 0s) == [:failed, :good]
}
