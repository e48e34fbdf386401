// Closing a cascade whose setpoint comes from a selector.
import cascade { Controller, Report, lowest, ratio }
import ./support/heater { open_cascade }
import ./support/helpers { hold, is_about, slow_regulator, valve }

test "the valve stays where the operator left it, after a move past an idle override and back" {
  var heater = open_cascade(has_sensors: false)
  heater.move_to(90.0)
  _ = heater.run(1)
  heater.move_to(40.0)
  open = heater.run(3).loops
  expect open["temperature"].mode == :tracking and open["temperature"].output == 40.0
  expect open["pressure"].mode == :tracking and open["pressure"].output == 60.0

  heater.controller.set_automatic("flow")
  for _ in 0..20 {
    closed = heater.run(1)
    expect closed.outputs["valve"].value == 40.0
    expect closed.outputs["valve"].in_command == "temperature"
    expect closed.loops["pressure"].output == 60.0 and closed.loops["pressure"].integral == 40.0
  }
}

test "an override that's listed first loses its margin, and the valve still stays" {
  var heater = open_cascade(has_sensors: false, inputs: [:from("pressure"), :from("temperature")])
  heater.move_to(90.0)
  _ = heater.run(1)
  heater.move_to(40.0)
  open = heater.run(3).loops
  expect open["temperature"].output == 40.0 and open["pressure"].output == 40.0

  heater.controller.set_automatic("flow")
  for _ in 0..20 { expect heater.run(1).outputs["valve"].value == 40.0 }
}

test "the valve stays where the operator left it, above an idle override's old output" {
  var heater = open_cascade(has_sensors: false)
  heater.move_to(75.0)
  _ = heater.run(3)
  heater.controller.set_automatic("flow")
  for _ in 0..20 {
    closed = heater.run(1)
    expect closed.outputs["valve"].value == 75.0
    expect closed.loops["pressure"].output == 95.0 and closed.loops["pressure"].integral == 75.0
  }
}

test "an override that's past its limit takes command when the cascade is closed" {
  var heater = open_cascade(has_sensors: false)
  heater.shell = 4.5
  heater.move_to(60.0)
  open = heater.run(3).loops
  expect open["temperature"].output == 60.0 and open["pressure"].output == 50.0

  heater.controller.set_automatic("flow")
  closed = heater.run(1)
  expect closed.loops["flow"].setpoint == 50.0 and closed.outputs["valve"].value == 60.0
  expect closed.outputs["valve"].in_command == "pressure"
}

fn run_at(edit controller: Controller, ticks: Int, a: F64) -> Report {
  hold(edit controller, ticks, [("main", 50.0), ("ov", 50.0), ("a", a)])
}

// The operator has moved the plant from 50 to 72, and the squared main loop hasn't followed.
fn squared_in_manual() -> Controller {
  var controller = Controller.new([
    slow_regulator("main", :fixed(50.0)),
    slow_regulator("ov", :fixed(70.0)),
    ratio("squared", :from("main"), :from("main")),
    ratio("scaled", :from("squared"), :fixed(0.02)),
    lowest("demand", [:from("scaled"), :from("ov")]),
    slow_regulator("a", :from("demand")),
    valve("a"),
  ])

  _ = run_at(edit controller, 1, a: 50.0)
  controller.set_manual("a")
  controller.set_output("a", 72.0)
  main = run_at(edit controller, 60, a: 72.0).loops["main"]
  expect main.mode == :automatic and main.output == 50.0
  controller
}

test "a squared main loop doesn't track, so closing its cascade moves the valve" {
  var controller = squared_in_manual()
  controller.set_automatic("a")
  for opening in [72.0, 69.8] {
    expect is_about(run_at(edit controller, 1, a: 72.0).outputs["valve"].value, opening)
  }
}

test "the valve stays still if the operator matches a squared main loop, and hands both back" {
  var controller = squared_in_manual()
  controller.set_manual("main")
  controller.set_output("main", 60.0)
  for name in ["main", "a"] { controller.set_automatic(name) }
  for _ in 0..30 {
    expect is_about(run_at(edit controller, 1, a: 72.0).outputs["valve"].value, 72.0)
  }
}
