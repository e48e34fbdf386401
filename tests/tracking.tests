// Which outer loops follow an inner loop that's in manual.
import cascade { Controller, lowest, pi_loop, ratio }
import ./support/helpers { Readings, hold, regulator, valve }

test "a cascade that's closed again carries on from where the operator left the plant" {
  var controller = Controller.new([
    regulator("outer", :fixed(80.0)),
    regulator("middle", :from("outer")),
    regulator("inner", :from("middle")),
    valve("inner"),
  ])

  readings: Readings = [("outer", 80.0), ("middle", 65.0), ("inner", 70.0)]
  controller.set_manual("inner")
  controller.set_output("inner", 90.0)
  open = hold(edit controller, 2, readings)
  expect open.loops["outer"].mode == :tracking and open.loops["outer"].output == 65.0
  expect open.loops["middle"].mode == :tracking and open.loops["middle"].output == 70.0

  controller.set_automatic("inner")
  closed = hold(edit controller, each(1, 100), readings)
  expect closed.outputs["valve"].value == 90.0 and closed.outputs["valve"].in_command == "outer"
  expect closed.loops["outer"].mode == :automatic
}

test "only one operand of a ratio tracks" {
  var controller = Controller.new([
    regulator("demand", :fixed(0.0)),
    regulator("trim", :fixed(0.0), bias: 2.0),
    ratio("target", :from("demand"), :from("trim")),
    regulator("air", :from("target")),
    valve("air"),
  ])

  controller.set_manual("air")
  report = hold(edit controller, each(2, 3), [("demand", 0.0), ("trim", 0.0), ("air", 60.0)])
  expect report.loops["demand"].output == 30.0 and report.loops["trim"].output == 2.0
}

test "a trim tracks if no loop drives the ratio's input" {
  var controller = Controller.new([
    regulator("trim", :fixed(0.0)),
    ratio("target", :measured("fuel"), :from("trim")),
    regulator("air", :from("target")),
    valve("air"),
  ])

  controller.set_manual("air")
  report = hold(edit controller, 2, [("trim", 5.0), ("fuel", 20.0), ("air", 60.0)])
  expect report.loops["trim"].output == 3.0
}

test "a trim is left alone if a loop is anywhere behind the ratio's input" {
  between = each(
    ratio("fuel", :fixed(0.5), :from("demand")),
    lowest("fuel", [:from("demand"), :fixed(10.0)]),
    valve("demand", name: "fuel"),
  )

  var controller = Controller.new([
    regulator("demand", :fixed(0.0)),
    between,
    regulator("trim", :fixed(0.0), bias: 2.0),
    ratio("target", :from("fuel"), :from("trim")),
    regulator("air", :from("target")),
    valve("air"),
  ])

  controller.set_manual("air")
  trim = hold(edit controller, 3, [("demand", 0.0), ("trim", 0.0), ("air", 60.0)]).loops["trim"]
  expect trim.mode == :automatic and trim.output == 2.0
}

test "a loop doesn't track while it still drives something else" {
  var controller = Controller.new([
    regulator("level", :fixed(54.0)),
    regulator("first", :from("level")),
    regulator("second", :from("level")),
    valve("first"),
    valve("second", name: "other valve"),
  ])

  readings: Readings = [("level", 50.0), ("first", 10.0), ("second", 54.0)]
  controller.set_manual("first")
  level = hold(edit controller, 3, readings).loops["level"]
  expect level.mode == :automatic and level.integral == 52.0
  controller.set_manual("second")
  expect hold(edit controller, 2, readings).loops["level"].output == 10.0
}

test "a loop goes on tracking after it has tied with an override at the end of its range" {
  var controller = Controller.new([
    regulator("level", :fixed(50.0)),
    pi_loop("pressure", "pressure", :fixed(90.0), 1.0, 4s, low: 0.0, high: 60.0, bias: 50.0),
    lowest("target", [:from("level"), :from("pressure")]),
    regulator("flow", :from("target")),
    valve("flow"),
  ])

  controller.set_manual("flow")
  _ = hold(edit controller, 3, [("level", 50.0), ("pressure", 0.0), ("flow", 60.0)])
  loops = hold(edit controller, 3, [("level", 50.0), ("pressure", 0.0), ("flow", 20.0)]).loops
  expect loops["level"].output == 20.0 and loops["pressure"].output == 60.0
}
