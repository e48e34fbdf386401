// Declaring sensors, and what stands in for a bad reading.
import cascade { Controller, Problem, pi_loop, ratio, sensor }
import ./support/helpers { Readings, hold, is_about, regulator, valve }
import ./support/single_loop { read, sensed_loop }

fn dosing() -> Controller {
  blocks = [
    pi_loop("trim", "conc", :fixed(1.0), 1.0, 10s, 0.0, 5.0, bias: 0.5),
    ratio("dose", :measured("water"), :from("trim")),
    valve("dose", name: "pump"),
  ]

  Controller.new(blocks, [sensor("water", 0.0, 200.0, recovery: 2s)])
}

test "a senseless sensor is refused" {
  (low, high) = each((5.0, 5.0), (5.0, 4.0), (0.0, F64.infinity()), (F64.nan(), 5.0))
  expect sensor("x", low, high) fails Problem.bad_sensor_range("x")
  expect sensor("x", 0.0, 100.0, grace: -1s) fails Problem.bad_sensor_time("x")
  expect sensor("x", 0.0, 100.0, recovery: -1s) fails Problem.bad_sensor_time("x")
}

test "two sensors on one measurement are refused, and so is one that nothing reads" {
  blocks = [pi_loop("a", "x", :fixed(50.0), 1.0, 10s, 0.0, 100.0), valve("a")]
  x = sensor("x", 0.0, 100.0)
  expect Controller.new(blocks, [x, sensor("x", 0.0, 5.0)]) fails Problem.duplicate_sensor("x")

  unread = each("y", "a", "valve")
  expect Controller.new(blocks, [x, sensor(unread, 0.0, 5.0)]) fails Problem.unused_sensor(unread)
}

test "a problem with a sensor names its measurement" {
  problem: Problem = each(
    :bad_sensor_range("steam"),
    :bad_sensor_time("steam"),
    :duplicate_sensor("steam"),
    :unused_sensor("steam"),
  )
  expect "{problem}".contains("'steam'")
}

test "a sensor may share a block's name" {
  var controller =
    Controller.new([regulator("flow", :fixed(40.0)), valve("flow")], [sensor("flow", 0.0, 100.0)])
  report = hold(edit controller, 1, [("flow", 32.0)])
  expect report.sensors.keys() == ["flow"] and report.sensors["flow"] == :good
  expect report.loops["flow"].output == 58.0
}

test "an instrument that skips ticks keeps its loop going, within the grace time" {
  var controller = sensed_loop(grace: 2s, recovery: 3s)
  for tick in 0..9 {
    is_read = tick % 3 == 0
    report = read(edit controller, if is_read { 40.0 } else { none })
    expect report.sensors["x"] == if is_read { :good } else { :stale }
    expect report.loops["a"].mode == :automatic
    expect is_about(report.outputs["valve"].value, 60.0 + F64(tick))
  }
}

test "an outer loop tracks the last good reading of a stale sensor" {
  var controller = Controller.new(
    [regulator("outer", :fixed(80.0)), regulator("inner", :from("outer")), valve("inner")],
    [sensor("inner", 0.0, 100.0, grace: 1m)],
  )

  _ = hold(edit controller, 1, [("outer", 80.0), ("inner", 30.0)])
  controller.set_manual("inner")
  outer = hold(edit controller, 3, [("outer", 80.0), ("inner", -9999.0)]).loops["outer"]
  expect outer.mode == :tracking and outer.output == 30.0
}

test "a failed sensor's last good reading stands in as a block's input" {
  var controller = dosing()
  expect hold(edit controller, 1, [("conc", 1.0)]) fails Problem.bad_measurement("water")

  good = hold(edit controller, 1, [("water", 40.0), ("conc", 1.0)])
  expect good.sensors["water"] == :good and good.outputs["pump"].value == 20.0

  failed = hold(edit controller, 1, [("water", -9999.0), ("conc", 0.75)])
  expect failed.sensors["water"] == :failed and failed.loops["trim"].mode == :automatic
  expect failed.outputs["pump"].value == 30.0

  ignored = hold(edit controller, 1, [("water", 80.0), ("conc", 1.0)])
  expect ignored.sensors["water"] == :failed and is_about(ignored.outputs["pump"].value, 21.0)

  // A tick that's refused doesn't break the recovery.
  expect hold(edit controller, 1, []) fails Problem.bad_measurement("conc")
  recovered = hold(edit controller, 1, [("water", 80.0), ("conc", 1.0)])
  expect recovered.sensors["water"] == :good and is_about(recovered.outputs["pump"].value, 42.0)
}

test "an input whose first reading is out of range refuses the tick" {
  var controller = dosing()
  readings: Readings = [("water", -9999.0), ("conc", 1.0)]
  expect hold(edit controller, 1, readings) fails Problem.bad_measurement("water")
}
