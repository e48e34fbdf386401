// Overrides that stand off while the cascade that they guard is open.
import cascade { Controller, Report, Source, highest, lowest, ratio, sensor }
import ./support/heater { open_cascade }
import ./support/helpers { Readings, hold, regulator, slow_regulator, valve }

test "the first loop listed at a selector follows and the other stands off, whichever leads" {
  is_lowest = each(false, true)
  error = each(20.0, -20.0)
  inputs: List<Source> = [:fixed(if is_lowest { 99.0 } else { 1.0 }), :from("main"), :from("other")]
  var controller = Controller.new([
    regulator("main", :fixed(55.0)),
    regulator("other", :fixed(50.0 + error)),
    if is_lowest { lowest("target", inputs) } else { highest("target", inputs) },
    regulator("flow", :from("target")),
    valve("flow"),
  ])

  controller.set_manual("flow")
  loops = hold(edit controller, 5, [("main", 50.0), ("other", 50.0), ("flow", 45.0)]).loops
  expect loops["main"].mode == :tracking and loops["main"].output == 45.0
  expect loops["other"].mode == :tracking and loops["other"].output == 45.0 + error
}

test "a loop tracks from behind a plain limit, and an idle override keeps its margin" {
  var controller = Controller.new([
    regulator("level", :fixed(50.0)),
    regulator("pressure", :fixed(90.0)),
    lowest("capped", [:from("level"), :fixed(40.0)]),
    lowest("target", [:from("capped"), :from("pressure")]),
    regulator("flow", :from("target")),
    valve("flow"),
  ])

  controller.set_manual("flow")
  report = hold(edit controller, 5, [("level", 50.0), ("pressure", 70.0), ("flow", 10.0)])
  expect report.loops["flow"].setpoint == 10.0
  expect report.loops["pressure"].output == 30.0
}

test "an override stands off even if the main loop is in manual" {
  var heater = open_cascade(has_sensors: false)
  heater.controller.set_manual("temperature")
  heater.move_to(40.0)
  open = heater.run(3).loops
  expect open["temperature"].output == 50.0
  expect open["pressure"].mode == :tracking and open["pressure"].output == 60.0
}

test "a loop that stands off keeps both its integral and its output within its range" {
  (steam, shell, output) = each((120.0, 4.5, 90.0), (90.0, 3.0, 100.0), (-30.0, 3.0, 20.0))
  var heater = open_cascade(has_sensors: false)
  heater.steam = steam
  heater.shell = shell
  expect heater.run(2).loops["pressure"].output == output
}

test "an override that's handed back keeps its output for a tick, and then stands off" {
  var heater = open_cascade(has_sensors: false)
  heater.controller.set_manual("pressure")
  heater.controller.set_output("pressure", 10.0)
  heater.move_to(40.0)
  _ = heater.run(3)
  heater.controller.set_automatic("pressure")
  expect heater.run(1).loops["pressure"].output == 10.0
  expect heater.run(1).loops["pressure"].output == 60.0
}

test "standing off carries back through a ratio" {
  var controller = Controller.new([
    regulator("a", :fixed(10.0)),
    regulator("b", :fixed(10.0)),
    ratio("doubled", :from("b"), :fixed(2.0)),
    highest("target", [:from("a"), :from("doubled")]),
    regulator("inner", :from("target")),
    valve("inner"),
  ])

  controller.set_manual("inner")
  loops = hold(edit controller, 2, [("a", 10.0), ("b", 15.0), ("inner", 60.0)]).loops
  expect loops["a"].mode == :tracking and loops["a"].output == 60.0
  expect loops["b"].mode == :tracking and loops["b"].output == 25.0
}

test "standing off carries back through a further selector, even to its first input" {
  var controller = Controller.new([
    regulator("main", :fixed(0.0)),
    regulator("first", :fixed(10.0)),
    regulator("second", :fixed(20.0)),
    lowest("overrides", [:from("first"), :from("second")]),
    lowest("target", [:from("main"), :from("overrides")]),
    regulator("flow", :from("target")),
    valve("flow"),
  ])

  controller.set_manual("flow")
  readings: Readings = [("main", 0.0), ("first", 0.0), ("second", 0.0), ("flow", 30.0)]
  loops = hold(edit controller, 2, readings).loops
  expect loops["first"].output == 40.0 and loops["second"].output == 50.0
}

test "a loop that sets the setpoint of one that stands off stands off from its measurement" {
  var controller = Controller.new([
    regulator("main", :fixed(0.0)),
    regulator("outer", :fixed(10.0)),
    regulator("override", :from("outer")),
    lowest("target", [:from("main"), :from("override")]),
    regulator("flow", :from("target")),
    valve("flow"),
  ])

  controller.set_manual("flow")
  readings: Readings = [("main", 0.0), ("outer", 0.0), ("override", 70.0), ("flow", 30.0)]
  outer = hold(edit controller, 2, readings).loops["outer"]
  expect outer.mode == :tracking and outer.output == 80.0
}

// The loop "shared" has a proportional term of 5, and is an override of the loop "first".
fn shared_override(second_inputs: List<Source>) -> Controller {
  Controller.new([
    regulator("main", :fixed(0.0)),
    regulator("shared", :fixed(5.0)),
    lowest("first target", [:from("main"), :from("shared")]),
    lowest("second target", second_inputs),
    regulator("first", :from("first target")),
    regulator("second", :from("second target")),
    valve("first"),
    valve("second", name: "other valve"),
  ])
}

test "a loop with several readers takes the lowest value, and stands off only if they all ask" {
  var inputs: List<Source> = [:from("main"), :from("shared")]
  is_main_of_second = each(false, true)
  if is_main_of_second { inputs.reverse() }
  (first, second) = each((20.0, 30.0), (30.0, 20.0))
  readings: Readings = [("main", 0.0), ("shared", 0.0), ("first", first), ("second", second)]

  var controller = shared_override(inputs)
  controller.set_manual("first")
  expect hold(edit controller, 2, readings).loops["shared"].mode == :automatic
  controller.set_manual("second")
  output = hold(edit controller, 2, readings).loops["shared"].output
  expect output == if is_main_of_second { 20.0 } else { 25.0 }
}

// The loop "limit" sets the setpoint of the override "ov". The inner loop "a" is in manual.
fn cascaded_override() -> Controller {
  blocks = [
    slow_regulator("main", :fixed(50.0)),
    slow_regulator("limit", :fixed(80.0)),
    slow_regulator("ov", :from("limit")),
    lowest("demand", [:from("main"), :from("ov")]),
    slow_regulator("a", :from("demand")),
    valve("a"),
  ]

  var controller = Controller.new(blocks, [sensor("limit", 0.0, 100.0), sensor("ov", 0.0, 100.0)])
  _ = run(edit controller, 1)
  controller.set_manual("a")
  controller
}

fn run(edit controller: Controller, ticks: Int, limit: F64 = 40.0, ov: F64 = 20.0) -> Report {
  hold(edit controller, ticks, [("main", 50.0), ("limit", limit), ("ov", ov), ("a", 50.0)])
}

test "an override that's itself a cascade keeps its margin through a spell in manual" {
  var controller = cascaded_override()
  open = run(edit controller, 10).loops
  for (name, output) in [("main", 50.0), ("limit", 60.0), ("ov", 90.0)] {
    expect open[name].mode == :tracking and open[name].output == output
  }

  controller.set_automatic("a")
  for _ in 0..100 {
    expect run(edit controller, 1).outputs["valve"].value == 50.0
  }

  later = run(edit controller, 1, ov: 30.0)
  expect later.loops["ov"].output == 80.0
  expect later.outputs["valve"] == cascade.Output { value: 50.0, in_command: "main" }
}

test "an override that's itself a cascade wins in manual if it's past its limit" {
  var controller = cascaded_override()
  open = run(edit controller, 10, limit: 90.0).loops
  expect open["limit"].output == 10.0 and open["ov"].output == 40.0
}

test "an override's outer loop takes the measurement as its output if it's frozen" {
  var controller = cascaded_override()
  limit = run(edit controller, 10, limit: -9999.0).loops["limit"]
  expect limit.mode == :frozen and limit.output == 20.0
}

test "an override's outer loop doesn't stand off if the override is frozen or in manual" {
  var controller = cascaded_override()
  before = run(edit controller, 1, ov: -9999.0).loops["limit"]
  held = run(edit controller, 10, ov: -9999.0).loops["limit"]
  expect held.mode == :automatic and held.integral == before.integral

  controller.set_manual("ov")
  following = run(edit controller, 10).loops["limit"]
  expect following.mode == :tracking and following.output == 20.0
}
