// Closing a cascade whose setpoint comes from a selector.
import cascade { Controller, Report, highest, lowest, ratio, sensor }
import ./heater { open_cascade }
import ./helpers { hold, is_about, regulator, slow_regulator, valve }

test "the valve stays where the operator left it, after a move past an idle override and back" {
  var heater = open_cascade(has_sensors: false)
  heater.move_to(90.0)
  _ = heater.run(1)
  heater.move_to(40.0)
  open = heater.run(3).loops
  expect open["temperature"].mode == :tracking and open["temperature"].output == 40.0
  expect open["pressure"].mode == :tracking and open["pressure"].output == 60.0

  heater.controller.set_automatic("flow")
  for _ in 0..20 {
    closed = heater.run(1)
    expect closed.outputs["valve"].value == 40.0
    expect closed.outputs["valve"].in_command == "temperature"
    expect closed.loops["pressure"].output == 60.0 and closed.loops["pressure"].integral == 40.0
  }
}

test "an override that's listed first loses its margin, and the valve still stays" {
  var heater = open_cascade(has_sensors: false, inputs: [:from("pressure"), :from("temperature")])
  heater.move_to(90.0)
  _ = heater.run(1)
  heater.move_to(40.0)
  open = heater.run(3).loops
  expect open["temperature"].output == 40.0 and open["pressure"].output == 40.0

  heater.controller.set_automatic("flow")
  for _ in 0..20 { expect heater.run(1).outputs["valve"].value == 40.0 }
}

test "the valve stays where the operator left it, above an idle override's old output" {
  var heater = open_cascade(has_sensors: false)
  heater.move_to(75.0)
  _ = heater.run(3)
  heater.controller.set_automatic("flow")
  for _ in 0..20 {
    closed = heater.run(1)
    expect closed.outputs["valve"].value == 75.0
    expect closed.loops["pressure"].output == 95.0 and closed.loops["pressure"].integral == 75.0
  }
}

test "an override that's past its limit takes command when the cascade is closed" {
  var heater = open_cascade(has_sensors: false)
  heater.shell = 4.5
  heater.move_to(60.0)
  open = heater.run(3).loops
  expect open["temperature"].output == 60.0 and open["pressure"].output == 50.0

  heater.controller.set_automatic("flow")
  closed = heater.run(1)
  expect closed.loops["flow"].setpoint == 50.0 and closed.outputs["valve"].value == 60.0
  expect closed.outputs["valve"].in_command == "pressure"
}

test "an override stands off even if the main loop is in manual" {
  var heater = open_cascade(has_sensors: false)
  heater.controller.set_manual("temperature")
  heater.move_to(40.0)
  open = heater.run(3).loops
  expect open["temperature"].output == 50.0
  expect open["pressure"].mode == :tracking and open["pressure"].output == 60.0
}

test "standing off carries back through a ratio" {
  var controller = Controller.new([
    regulator("a", :fixed(10.0)),
    regulator("b", :fixed(10.0)),
    ratio("doubled", :from("b"), :fixed(2.0)),
    highest("target", [:from("a"), :from("doubled")]),
    regulator("inner", :from("target")),
    valve("inner"),
  ])

  controller.set_manual("inner")
  loops = hold(edit controller, 2, [("a", 10.0), ("b", 15.0), ("inner", 60.0)]).loops
  expect loops["a"].mode == :tracking and loops["a"].output == 60.0
  expect loops["b"].mode == :tracking and loops["b"].output == 25.0
}

test "a loop that stands off keeps both its integral and its output within its range" {
  (steam, shell, output) = each((120.0, 4.5, 90.0), (90.0, 3.0, 100.0), (-30.0, 3.0, 20.0))
  var heater = open_cascade(has_sensors: false)
  heater.steam = steam
  heater.shell = shell
  expect heater.run(2).loops["pressure"].output == output
}

test "an override that's handed back keeps its output for a tick, and then stands off" {
  var heater = open_cascade(has_sensors: false)
  heater.controller.set_manual("pressure")
  heater.controller.set_output("pressure", 10.0)
  heater.move_to(40.0)
  _ = heater.run(3)
  heater.controller.set_automatic("pressure")
  expect heater.run(1).loops["pressure"].output == 10.0
  expect heater.run(1).loops["pressure"].output == 60.0
}

// The loop "limit" sets the setpoint of the override "ov". The inner loop "a" is in manual.
fn cascaded_override() -> Controller {
  blocks = [
    slow_regulator("main", :fixed(50.0)),
    slow_regulator("limit", :fixed(80.0)),
    slow_regulator("ov", :from("limit")),
    lowest("demand", [:from("main"), :from("ov")]),
    slow_regulator("a", :from("demand")),
    valve("a"),
  ]

  var controller = Controller.new(blocks, [sensor("limit", 0.0, 100.0), sensor("ov", 0.0, 100.0)])
  _ = run(edit controller, 1)
  controller.set_manual("a")
  controller
}

fn run(edit controller: Controller, ticks: Int, limit: F64 = 40.0, ov: F64 = 20.0) -> Report {
  hold(edit controller, ticks, [("main", 50.0), ("limit", limit), ("ov", ov), ("a", 50.0)])
}

test "an override that's itself a cascade keeps its margin through a spell in manual" {
  var controller = cascaded_override()
  open = run(edit controller, 10).loops
  for (name, output) in [("main", 50.0), ("limit", 60.0), ("ov", 90.0)] {
    expect open[name].mode == :tracking and open[name].output == output
  }

  controller.set_automatic("a")
  for _ in 0..100 {
    expect run(edit controller, 1).outputs["valve"].value == 50.0
  }

  later = run(edit controller, 1, ov: 30.0)
  expect later.loops["ov"].output == 80.0
  expect later.outputs["valve"] == cascade.Output { value: 50.0, in_command: "main" }
}

test "an override that's itself a cascade wins in manual if it's past its limit" {
  var controller = cascaded_override()
  open = run(edit controller, 10, limit: 90.0).loops
  expect open["limit"].output == 10.0 and open["ov"].output == 40.0
}

test "an override's outer loop takes the measurement as its output if it's frozen" {
  var controller = cascaded_override()
  limit = run(edit controller, 10, limit: -9999.0).loops["limit"]
  expect limit.mode == :frozen and limit.output == 20.0
}

test "an override's outer loop doesn't stand off if the override is frozen or in manual" {
  var controller = cascaded_override()
  before = run(edit controller, 1, ov: -9999.0).loops["limit"]
  held = run(edit controller, 10, ov: -9999.0).loops["limit"]
  expect held.mode == :automatic and held.integral == before.integral

  controller.set_manual("ov")
  following = run(edit controller, 10).loops["limit"]
  expect following.mode == :tracking and following.output == 20.0
}

fn run_at(edit controller: Controller, ticks: Int, a: F64) -> Report {
  hold(edit controller, ticks, [("main", 50.0), ("ov", 50.0), ("a", a)])
}

// The operator has moved the plant from 50 to 72, and the squared main loop hasn't followed.
fn squared_in_manual() -> Controller {
  var controller = Controller.new([
    slow_regulator("main", :fixed(50.0)),
    slow_regulator("ov", :fixed(70.0)),
    ratio("squared", :from("main"), :from("main")),
    ratio("scaled", :from("squared"), :fixed(0.02)),
    lowest("demand", [:from("scaled"), :from("ov")]),
    slow_regulator("a", :from("demand")),
    valve("a"),
  ])

  _ = run_at(edit controller, 1, a: 50.0)
  controller.set_manual("a")
  controller.set_output("a", 72.0)
  main = run_at(edit controller, 60, a: 72.0).loops["main"]
  expect main.mode == :automatic and main.output == 50.0
  controller
}

test "a squared main loop doesn't track, so closing its cascade moves the valve" {
  var controller = squared_in_manual()
  controller.set_automatic("a")
  for opening in [72.0, 69.8] {
    expect is_about(run_at(edit controller, 1, a: 72.0).outputs["valve"].value, opening)
  }
}

test "the valve stays still if the operator matches a squared main loop, and hands both back" {
  var controller = squared_in_manual()
  controller.set_manual("main")
  controller.set_output("main", 60.0)
  for name in ["main", "a"] { controller.set_automatic(name) }
  for _ in 0..30 {
    expect is_about(run_at(edit controller, 1, a: 72.0).outputs["valve"].value, 72.0)
  }
}
