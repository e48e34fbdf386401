import cascade { Controller, Source, highest, lowest, pi_loop, ratio }
import ./helpers { Readings, hold, regulator, valve }

test "a cascade that's closed again carries on from where the operator left the plant" {
  var controller = Controller.new([
    regulator("outer", :fixed(80.0)),
    regulator("middle", :from("outer")),
    regulator("inner", :from("middle")),
    valve("inner"),
  ])

  readings: Readings = [("outer", 80.0), ("middle", 65.0), ("inner", 70.0)]
  controller.set_manual("inner")
  controller.set_output("inner", 90.0)
  open = hold(edit controller, 2, readings)
  expect open.loops["outer"].mode == :tracking and open.loops["outer"].output == 65.0
  expect open.loops["middle"].mode == :tracking and open.loops["middle"].output == 70.0

  controller.set_automatic("inner")
  closed = hold(edit controller, each(1, 100), readings)
  expect closed.outputs["valve"].value == 90.0 and closed.outputs["valve"].in_command == "outer"
  expect closed.loops["outer"].mode == :automatic
}

test "only one operand of a ratio tracks" {
  var controller = Controller.new([
    regulator("demand", :fixed(0.0)),
    regulator("trim", :fixed(0.0), bias: 2.0),
    ratio("target", :from("demand"), :from("trim")),
    regulator("air", :from("target")),
    valve("air"),
  ])

  controller.set_manual("air")
  report = hold(edit controller, each(2, 3), [("demand", 0.0), ("trim", 0.0), ("air", 60.0)])
  expect report.loops["demand"].output == 30.0 and report.loops["trim"].output == 2.0
}

test "a trim tracks if no loop drives the ratio's input" {
  var controller = Controller.new([
    regulator("trim", :fixed(0.0)),
    ratio("target", :measured("fuel"), :from("trim")),
    regulator("air", :from("target")),
    valve("air"),
  ])

  controller.set_manual("air")
  report = hold(edit controller, 2, [("trim", 5.0), ("fuel", 20.0), ("air", 60.0)])
  expect report.loops["trim"].output == 3.0
}

test "a trim is left alone if a loop is anywhere behind the ratio's input" {
  between = each(
    ratio("fuel", :fixed(0.5), :from("demand")),
    lowest("fuel", [:from("demand"), :fixed(10.0)]),
    valve("demand", name: "fuel"),
  )

  var controller = Controller.new([
    regulator("demand", :fixed(0.0)),
    between,
    regulator("trim", :fixed(0.0), bias: 2.0),
    ratio("target", :from("fuel"), :from("trim")),
    regulator("air", :from("target")),
    valve("air"),
  ])

  controller.set_manual("air")
  trim = hold(edit controller, 3, [("demand", 0.0), ("trim", 0.0), ("air", 60.0)]).loops["trim"]
  expect trim.mode == :automatic and trim.output == 2.0
}

test "a loop tracks from behind a plain limit, and an idle override keeps its margin" {
  var controller = Controller.new([
    regulator("level", :fixed(50.0)),
    regulator("pressure", :fixed(90.0)),
    lowest("capped", [:from("level"), :fixed(40.0)]),
    lowest("target", [:from("capped"), :from("pressure")]),
    regulator("flow", :from("target")),
    valve("flow"),
  ])

  controller.set_manual("flow")
  report = hold(edit controller, 5, [("level", 50.0), ("pressure", 70.0), ("flow", 10.0)])
  expect report.loops["flow"].setpoint == 10.0
  expect report.loops["pressure"].output == 30.0
}

test "a loop doesn't track while it still drives something else" {
  var controller = Controller.new([
    regulator("level", :fixed(54.0)),
    regulator("first", :from("level")),
    regulator("second", :from("level")),
    valve("first"),
    valve("second", name: "other valve"),
  ])

  readings: Readings = [("level", 50.0), ("first", 10.0), ("second", 54.0)]
  controller.set_manual("first")
  level = hold(edit controller, 3, readings).loops["level"]
  expect level.mode == :automatic and level.integral == 52.0
  controller.set_manual("second")
  expect hold(edit controller, 2, readings).loops["level"].output == 10.0
}

test "the first loop listed at a selector follows and the other stands off, whichever leads" {
  is_lowest = each(false, true)
  error = each(20.0, -20.0)
  inputs: List<Source> = [:fixed(if is_lowest { 99.0 } else { 1.0 }), :from("main"), :from("other")]
  var controller = Controller.new([
    regulator("main", :fixed(55.0)),
    regulator("other", :fixed(50.0 + error)),
    if is_lowest { lowest("target", inputs) } else { highest("target", inputs) },
    regulator("flow", :from("target")),
    valve("flow"),
  ])

  controller.set_manual("flow")
  loops = hold(edit controller, 5, [("main", 50.0), ("other", 50.0), ("flow", 45.0)]).loops
  expect loops["main"].mode == :tracking and loops["main"].output == 45.0
  expect loops["other"].mode == :tracking and loops["other"].output == 45.0 + error
}

test "a loop goes on tracking after it has tied with an override at the end of its range" {
  var controller = Controller.new([
    regulator("level", :fixed(50.0)),
    pi_loop("pressure", "pressure", :fixed(90.0), 1.0, 4s, low: 0.0, high: 60.0, bias: 50.0),
    lowest("target", [:from("level"), :from("pressure")]),
    regulator("flow", :from("target")),
    valve("flow"),
  ])

  controller.set_manual("flow")
  _ = hold(edit controller, 3, [("level", 50.0), ("pressure", 0.0), ("flow", 60.0)])
  loops = hold(edit controller, 3, [("level", 50.0), ("pressure", 0.0), ("flow", 20.0)]).loops
  expect loops["level"].output == 20.0 and loops["pressure"].output == 60.0
}

test "standing off carries back through a further selector, even to its first input" {
  var controller = Controller.new([
    regulator("main", :fixed(0.0)),
    regulator("first", :fixed(10.0)),
    regulator("second", :fixed(20.0)),
    lowest("overrides", [:from("first"), :from("second")]),
    lowest("target", [:from("main"), :from("overrides")]),
    regulator("flow", :from("target")),
    valve("flow"),
  ])

  controller.set_manual("flow")
  readings: Readings = [("main", 0.0), ("first", 0.0), ("second", 0.0), ("flow", 30.0)]
  loops = hold(edit controller, 2, readings).loops
  expect loops["first"].output == 40.0 and loops["second"].output == 50.0
}

test "a loop that sets the setpoint of one that stands off stands off from its measurement" {
  var controller = Controller.new([
    regulator("main", :fixed(0.0)),
    regulator("outer", :fixed(10.0)),
    regulator("override", :from("outer")),
    lowest("target", [:from("main"), :from("override")]),
    regulator("flow", :from("target")),
    valve("flow"),
  ])

  controller.set_manual("flow")
  readings: Readings = [("main", 0.0), ("outer", 0.0), ("override", 70.0), ("flow", 30.0)]
  outer = hold(edit controller, 2, readings).loops["outer"]
  expect outer.mode == :tracking and outer.output == 80.0
}

// The loop "shared" has a proportional term of 5, and is an override of the loop "first".
fn shared_override(second_inputs: List<Source>) -> Controller {
  Controller.new([
    regulator("main", :fixed(0.0)),
    regulator("shared", :fixed(5.0)),
    lowest("first target", [:from("main"), :from("shared")]),
    lowest("second target", second_inputs),
    regulator("first", :from("first target")),
    regulator("second", :from("second target")),
    valve("first"),
    valve("second", name: "other valve"),
  ])
}

test "a loop with several readers takes the lowest value, and stands off only if they all ask" {
  var inputs: List<Source> = [:from("main"), :from("shared")]
  is_main_of_second = each(false, true)
  if is_main_of_second { inputs.reverse() }
  (first, second) = each((20.0, 30.0), (30.0, 20.0))
  readings: Readings = [("main", 0.0), ("shared", 0.0), ("first", first), ("second", second)]

  var controller = shared_override(inputs)
  controller.set_manual("first")
  expect hold(edit controller, 2, readings).loops["shared"].mode == :automatic
  controller.set_manual("second")
  output = hold(edit controller, 2, readings).loops["shared"].output
  expect output == if is_main_of_second { 20.0 } else { 25.0 }
}
