// Loops whose own sensor has failed.
import cascade { Controller, Problem, SensorStatus, lowest, ratio, sensor }
import ./support/heater { Heater, heater_with_override, open_cascade, open_cascade_at }
import ./support/helpers { hold, is_about, regulator, valve }
import ./support/single_loop { read, sensed_loop }

test "a loop rides out the grace time, freezes, and resumes from the output that it held" {
  var controller = sensed_loop(grace: 2s, recovery: 3s)
  ticks: List<(F64?, SensorStatus, F64, F64?)> = [
    // These are the reading, the sensor's status, the valve and the loop's integral.
    (40.0, :good, 60.0, 50.0),
    (none, :stale, 61.0, 51.0),
    (-9999.0, :stale, 62.0, 52.0),
    (F64.nan(), :failed, 62.0, none),
    (45.0, :failed, 62.0, none),
    (45.0, :failed, 62.0, none),
    (101.0, :failed, 62.0, none),
    (45.0, :good, 62.0, 57.0),
    (45.0, :good, 62.5, 57.5),
    (45.0, :good, 63.0, 58.0),
    (45.0, :good, 63.5, 58.5),
  ]

  for (x, status, opening, integral) in ticks {
    report = read(edit controller, x)
    expect report.sensors["x"] == status and report.outputs["valve"].value == opening
    expect report.loops["a"].mode == if status == :failed { :frozen } else { :automatic }
    expect report.loops["a"].integral == integral
  }
}

test "a loop can start frozen, and an operator has to take it to manual to move it" {
  var controller = sensed_loop()
  first = read(edit controller, none)
  expect first.loops["a"].mode == :frozen and first.outputs["valve"].value == 50.0
  expect controller.set_output("a", 30.0) fails Problem.not_in_manual("a")

  controller.set_manual("a")
  controller.set_output("a", 30.0)
  expect read(edit controller, none).loops["a"].mode == :manual
  controller.set_automatic("a")
  later = read(edit controller, none, ticks: 5)
  expect later.loops["a"].mode == :frozen and later.outputs["valve"].value == 30.0
  expect read(edit controller, 0.0).outputs["valve"].value == 30.0
  expect read(edit controller, 0.0).outputs["valve"].value == 35.0
}

test "an override still takes command from a frozen loop" {
  var heater = heater_with_override()
  heater.outlet = -9999.0
  frozen = heater.run(10)
  expect frozen.loops["temperature"].mode == :frozen and frozen.loops["temperature"].output == 50.0
  expect frozen.outputs["valve"] == cascade.Output { value: 50.0, in_command: "temperature" }

  heater.shell = 4.5
  expect heater.run(1).outputs["valve"] == cascade.Output { value: 40.0, in_command: "pressure" }
}

test "a frozen inner loop is in command, and blocks the outer loop both ways" {
  var heater = heater_with_override()
  heater.outlet = 65.0
  heater.steam = none
  frozen = heater.run(100)
  expect frozen.loops["flow"].mode == :frozen
  expect frozen.outputs["valve"] == cascade.Output { value: 50.0, in_command: "flow" }
  outer = frozen.loops["temperature"]
  expect outer.mode == :automatic and outer.output == 60.0 and outer.integral == 50.0
  expect not outer.can_rise and not outer.can_fall

  heater.steam = 50.0
  resumed = heater.run(1)
  expect resumed.outputs["valve"] == cascade.Output { value: 50.0, in_command: "temperature" }
  expect resumed.loops["flow"].integral == 45.0
  expect is_about(heater.run(1).outputs["valve"].value, 51.375)
}

// The override is idle, and frozen at the top of its range with an integral of 50.
fn heater_with_frozen_override() -> Heater {
  var heater = heater_with_override()
  heater.shell = 1.0
  expect heater.run(1).outputs["valve"].value == 50.0
  heater.shell = none
  for _ in 0..5 {
    report = heater.run(1)
    expect report.loops["pressure"].mode == :frozen and report.loops["pressure"].output == 100.0
    expect report.outputs["valve"].value == 50.0
  }

  heater
}

test "a loop resumes with its old integral if that gives the output that it held" {
  (shell, integral) = each((1.0, 50.0), (3.0, 80.0))
  var heater = heater_with_frozen_override()
  heater.controller.set_automatic("pressure")  // It isn't in manual, so this changes nothing.
  heater.shell = shell
  report = heater.run(1)
  pressure = report.loops["pressure"]
  expect pressure.mode == :automatic and pressure.output == 100.0 and pressure.integral == integral
  expect report.outputs["valve"].value == 50.0
}

test "a loop that has been in manual since it froze doesn't keep its old integral" {
  var heater = heater_with_frozen_override()
  heater.controller.set_manual("pressure")
  if each(false, true) { _ = heater.run(1) }
  heater.controller.set_automatic("pressure")
  heater.shell = 1.0
  expect heater.run(1).loops["pressure"].integral == 40.0
}

test "a frozen override protects nothing, but still caps the valve" {
  var heater = heater_with_override()
  heater.outlet = 60.0
  heater.shell = 11.0
  expect heater.run(100).outputs["valve"] == cascade.Output { value: 70.0, in_command: "pressure" }
}

test "a tie goes to a frozen loop, so the other doesn't accumulate against it" {
  var controller = Controller.new(
    [
      regulator("a", :fixed(10.0), bias: 40.0),
      regulator("b", :fixed(10.0)),
      lowest("least", [:from("a"), :from("b")]),
      valve("least"),
    ],
    [sensor("b", 0.0, 100.0)],
  )

  report = hold(edit controller, 5, [("a", 0.0)])
  expect report.outputs["valve"].in_command == "b" and report.loops["a"].integral == 40.0
}

test "one failed sensor both freezes a loop and stands in as an input" {
  var controller = Controller.new(
    [
      regulator("water", :fixed(40.0)),
      valve("water"),
      ratio("dose", :measured("water"), :fixed(0.5)),
      valve("dose", name: "pump"),
    ],
    [sensor("water", 0.0, 100.0)],
  )

  _ = hold(edit controller, 1, [("water", 32.0)])
  report = hold(edit controller, 5, [("water", 500.0)])
  expect report.loops["water"].mode == :frozen and report.outputs["valve"].value == 58.0
  expect report.outputs["pump"].value == 16.0
}

test "a frozen main loop follows the plant, so closing the cascade leaves the valve still" {
  var heater = open_cascade_at(40.0)
  heater.outlet = none
  loops = heater.run(3).loops
  expect loops["temperature"].mode == :frozen and loops["temperature"].output == 40.0
  expect loops["pressure"].mode == :tracking and loops["pressure"].output == 60.0

  heater.controller.set_automatic("flow")
  for _ in 0..20 { expect heater.run(1).outputs["valve"].value == 40.0 }
}

test "a frozen override takes the value as its output, one tick late, and doesn't stand off" {
  var heater = open_cascade_at(40.0)
  heater.shell = none
  expect heater.run(1).loops["pressure"].output == 70.0
  loops = heater.run(2).loops
  expect loops["temperature"].mode == :tracking and loops["temperature"].output == 40.0
  expect loops["pressure"].mode == :frozen and loops["pressure"].output == 40.0

  heater.controller.set_automatic("flow")
  for _ in 0..20 {
    expect heater.run(1).outputs["valve"] == cascade.Output { value: 40.0, in_command: "pressure" }
  }

  // It has lost its margin.
  heater.shell = 3.0
  pressure = heater.run(1).loops["pressure"]
  expect pressure.mode == :automatic and pressure.output == 40.0 and pressure.integral == 20.0
}

test "nothing tracks a loop in manual whose sensor has failed" {
  var heater = open_cascade()
  heater.steam = -9999.0
  loops = heater.run(3).loops
  expect loops["flow"].mode == :manual
  for (name, output) in [("temperature", 50.0), ("pressure", 70.0)] {
    expect loops[name].mode == :automatic
    expect loops[name].output == output and loops[name].integral == 50.0
  }
}

test "a loop that freezes just after it tracked takes the value, and one that stood off stays put" {
  var heater = open_cascade_at(40.0)
  _ = heater.run(1)
  heater.outlet = none
  heater.shell = none
  loops = heater.run(1).loops
  expect loops["temperature"].output == 40.0 and loops["pressure"].output == 70.0
}

test "with no grace time, an instrument that skips ticks leaves its loop where it was" {
  var controller = sensed_loop()
  for _ in 0..10 {
    expect read(edit controller, 40.0).outputs["valve"].value == 60.0
    expect read(edit controller, none).loops["a"].mode == :frozen
  }
}
