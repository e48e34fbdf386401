// Loops that have a safe output.
import cascade { Controller, Mode, Problem, sensor }
import ./support/heater { SafeOutputs, heater_with_override, open_cascade_at }
import ./support/helpers { regulator, valve }
import ./support/single_loop { read, regulator_of_x, sensed_loop }

fn opening_at(edit controller: Controller, x: F64?) -> F64 {
  read(edit controller, x).outputs["valve"].value
}

test "a safe output may be at either end of the loop's range" {
  safe = each(0.0, 100.0)
  var controller = sensed_loop(safe_output: safe)
  expect opening_at(edit controller, none) == safe
}

test "a safe output outside the loop's range is refused" {
  safe = each(-1.0, 101.0, F64.nan(), F64.infinity())
  expect regulator_of_x(safe_output: safe) fails Problem.out_of_range("a")
}

test "a safe output is refused unless the loop's own measurement has a sensor" {
  blocks = [
    regulator_of_x(safe_output: 20.0),
    valve("a"),
    regulator("b", :fixed(50.0)),
    valve("b", name: "other"),
  ]
  expect Controller.new(blocks) fails Problem.needs_sensor("a")

  // Another loop reads "b", and nothing reads the other two.
  elsewhere = sensor(each("b", "a", "y"), 0.0, 100.0)
  expect Controller.new(blocks, [elsewhere]) fails Problem.needs_sensor("a")
  expect "{Problem.needs_sensor("a")}".contains("'a'")
}

test "a loop goes to its safe output once its sensor has failed, and resumes from there" {
  var controller = sensed_loop(grace: 2s, recovery: 2s, safe_output: 20.0)
  ticks: List<(F64?, Mode, F64, F64?)> = [
    // These are the reading, the loop's mode, the valve and the loop's integral.
    (40.0, :automatic, 60.0, 50.0),
    (none, :automatic, 61.0, 51.0),
    (none, :automatic, 62.0, 52.0),
    (none, :frozen, 20.0, none),
    (45.0, :frozen, 20.0, none),
    (45.0, :automatic, 20.0, 15.0),
    (45.0, :automatic, 20.5, 15.5),
  ]

  for (x, mode, opening, integral) in ticks {
    report = read(edit controller, x)
    expect report.outputs["valve"].value == opening
    expect report.loops["a"].mode == mode and report.loops["a"].integral == integral
  }
}

test "a loop can start at its safe output, which the valve's travel still limits" {
  blocks = [regulator_of_x(safe_output: 20.0), valve("a", low: 30.0)]
  var controller = Controller.new(blocks, [sensor("x", 0.0, 100.0)])
  report = read(edit controller, none)
  expect report.loops["a"].mode == :frozen and report.loops["a"].output == 20.0
  expect report.outputs["valve"].value == 30.0
}

test "a safe output has no effect in manual" {
  var controller = sensed_loop(safe_output: 20.0)
  expect opening_at(edit controller, 50.0) == 50.0
  expect opening_at(edit controller, none) == 20.0
  controller.set_manual("a")
  expect opening_at(edit controller, none) == 20.0

  controller.set_output("a", 35.0)
  readings: List<F64?> = [none, none, none, none, none, 50.0, none]
  for x in readings { expect opening_at(edit controller, x) == 35.0 }
}

// The operator has set the output to 35, and handed the loop back after a tick with this reading.
fn handed_back(x: F64?) -> Controller {
  var controller = sensed_loop(safe_output: 20.0)
  controller.set_manual("a")
  controller.set_output("a", 35.0)
  _ = read(edit controller, x)
  controller.set_automatic("a")
  controller
}

test "a loop that's frozen as it returns from manual doesn't jump, and is safe a tick later" {
  var controller = handed_back(each(none, some(50.0)))
  for opening in [35.0, 20.0, 20.0] {
    report = read(edit controller, none)
    expect report.loops["a"].mode == :frozen and report.outputs["valve"].value == opening
    controller.set_automatic("a")  // It isn't in manual, so this earns it no more time.
  }

  expect opening_at(edit controller, 45.0) == 20.0
}

test "a loop whose sensor recovers just after a return resumes from the operator's output" {
  var controller = handed_back(none)
  expect opening_at(edit controller, none) == 35.0
  expect opening_at(edit controller, 45.0) == 35.0
  expect opening_at(edit controller, 45.0) == 35.5
}

test "with no grace time, one missed reading sends a loop to its safe output" {
  var controller = sensed_loop(safe_output: 20.0)
  expect opening_at(edit controller, 40.0) == 60.0
  for _ in 0..10 {
    expect opening_at(edit controller, none) == 20.0
    expect opening_at(edit controller, 40.0) == 20.0
  }
}

test "an override with a low safe output shuts the valve, and nothing winds up behind it" {
  var heater = heater_with_override(SafeOutputs { pressure: 10.0 })
  heater.shell = none
  for _ in 0..5 {
    report = heater.run(1)
    expect report.outputs["valve"] == cascade.Output { value: 10.0, in_command: "pressure" }
    expect report.loops["pressure"].mode == :frozen
    expect not report.loops["flow"].can_rise and not report.loops["temperature"].can_rise
  }

  heater.shell = 3.0
  resumed = heater.run(1)
  expect resumed.outputs["valve"].value == 10.0 and resumed.loops["pressure"].integral == -10.0
  expect heater.run(1).outputs["valve"].value == 12.5
}

test "an override with a high safe output gets out of the way, and keeps its old integral" {
  var heater = heater_with_override(SafeOutputs { pressure: 100.0 })
  expect heater.first.loops["pressure"].output == 70.0
  expect heater.first.outputs["valve"].value == 50.0
  heater.shell = none
  for _ in 0..5 {
    report = heater.run(1)
    expect report.loops["pressure"].mode == :frozen and report.loops["pressure"].output == 100.0
    expect report.outputs["valve"].value == 50.0
  }

  heater.shell = 1.0
  resumed = heater.run(1)
  pressure = resumed.loops["pressure"]
  expect pressure.mode == :automatic and pressure.output == 100.0 and pressure.integral == 50.0
  expect resumed.outputs["valve"].value == 50.0
}

test "an override still takes command from a loop that's at its safe output" {
  var heater = heater_with_override(SafeOutputs { temperature: 80.0 })
  heater.outlet = none
  expect heater.run(1).outputs["valve"] == cascade.Output { value: 65.0, in_command: "temperature" }
  heater.shell = 4.5
  expect heater.run(1).outputs["valve"] == cascade.Output { value: 40.0, in_command: "pressure" }
}

test "a loop at its safe output doesn't track, even if a value was due, until it has resumed" {
  var heater = open_cascade_at(40.0, SafeOutputs { temperature: 20.0 })
  ticks: List<(F64?, Mode, F64)> = [
    // These are the outlet's reading, and the temperature loop's mode and output.
    (70.0, :tracking, 50.0),
    (70.0, :tracking, 40.0),
    (70.0, :tracking, 40.0),
    (none, :frozen, 20.0),
    (none, :frozen, 20.0),
    (none, :frozen, 20.0),
    (70.0, :tracking, 20.0),
    (70.0, :tracking, 40.0),
  ]

  for (outlet, mode, output) in ticks {
    heater.outlet = outlet
    report = heater.run(1)
    expect report.loops["temperature"].mode == mode and report.loops["temperature"].output == output
    expect report.outputs["valve"].value == 40.0
  }
}

test "closing a cascade on a safe output makes no jump, and then steers to that setpoint" {
  var heater = open_cascade_at(40.0, SafeOutputs { temperature: 20.0 })
  heater.outlet = none
  _ = heater.run(3)
  heater.controller.set_automatic("flow")
  for opening in [40.0, 37.5, 35.0] {
    report = heater.run(1)
    expect report.loops["flow"].setpoint == 20.0 and report.outputs["valve"].value == opening
  }
}
