// How a failed sensor recovers when its readings have gaps.
import cascade { Controller, Report, SensorStatus }
import ./support/helpers { hold }
import ./support/single_loop { read, sensed_loop }

fn read_all(edit controller: Controller, readings: [F64?]) -> List<Report> {
  readings.map(x => read(edit controller, x))
}

fn statuses(reports: [Report]) -> List<SensorStatus> { reports.map(report => report.sensors["x"]) }

// Spells out each status as many times as its count.
fn spells(counts: [(SensorStatus, Size)]) -> List<SensorStatus> {
  counts.flat_map(((status, count)) => List.filled(count, status))
}

test "an instrument that reads in every other tick recovers within seconds of an outage" {
  var controller = sensed_loop(grace: 10s, recovery: 2s, safe_output: 0.0)
  _ = read_all(edit controller, [50.0, none, 50.0])
  expect hold(edit controller, 15, []).sensors["x"] == :failed
  expect statuses(read_all(edit controller, [50.0, none, 50.0])) == [:failed, :failed, :good]
}

test "gaps within the grace time count toward the recovery, which ends on a valid reading" {
  var controller = sensed_loop(grace: 2s, recovery: 4s, safe_output: 0.0)
  reports = read_all(edit controller, [50.0, none, none, none, 50.0, none, 50.0, none, 50.0, none])
  expect statuses(reports)
    == spells([(:good, 1), (:stale, 2), (:failed, 5), (:good, 1), (:stale, 1)])
  for tick, report in reports {
    expect report.outputs["valve"].value == if tick < 3 { 50.0 } else { 0.0 }
  }
}

test "an instrument that skips ticks recovers after missing the very first" {
  var controller = sensed_loop(grace: 2s, recovery: 4s, safe_output: 0.0)
  reports = read_all(edit controller, [none, 50.0, none, 50.0, none, 50.0])
  expect statuses(reports) == spells([(:failed, 5), (:good, 1)])
}

test "a gap that outlasts the grace time starts the recovery again, and all bad readings are alike" {
  var controller = sensed_loop(grace: 2s, recovery: 4s, safe_output: 0.0)
  readings: List<F64?> = [50.0, none, none, none, 50.0, none, none, none, 50.0, -9999.0, none, 50.0]
  reports = read_all(edit controller, readings)
  expect statuses(reports) == spells([(:good, 1), (:stale, 2), (:failed, 8), (:good, 1)])
}
