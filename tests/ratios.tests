import cascade { Controller, Problem, Source, highest, lowest, ratio }
import ./support/helpers { Readings, hold, is_about, regulator, valve }

fn scaled_loop(factor: Source = :measured("factor")) -> Controller {
  Controller.new([
    regulator("level", :fixed(50.0)),
    ratio("scaled", :from("level"), factor),
    valve("scaled", low: -80.0, high: 80.0),
  ])
}

test "a ratio keeps a setpoint in proportion to a measured flow" {
  var controller = Controller.new([
    ratio("dose", :measured("water"), :fixed(0.25)),
    regulator("chlorine", :from("dose")),
    valve("chlorine"),
  ])

  report = hold(edit controller, 1, [("water", 120.0), ("chlorine", 30.0)])
  expect report.loops["chlorine"].setpoint == 30.0
  expect report.outputs["valve"].in_command == "chlorine"
}

test "a limit passes back through a ratio, in the loop's own units if the factor is fixed" {
  factor = each(2.0, -2.0)
  (source, integral) = each((Source.fixed(factor), 40.0), (Source.measured("factor"), 50.0))
  var controller = scaled_loop(source)
  report = hold(edit controller, 200, [("level", 40.0), ("factor", factor)])
  level = report.loops["level"]
  expect report.outputs["valve"].value == 40.0 * factor
  expect is_about(level.integral, integral) and level.can_fall and not level.can_rise
}

test "a factor of zero blocks a loop in both directions" {
  var controller = scaled_loop()
  level = hold(edit controller, 100, [("level", each(40.0, 60.0)), ("factor", 0.0)]).loops["level"]
  expect level.integral == 50.0 and not level.can_rise and not level.can_fall
}

test "a product that overflows is refused" {
  var controller = scaled_loop()
  expect hold(edit controller, 1, [
    ("level", 40.0),
    ("factor", F64.max_value()),
  ]) fails Problem.overflow("scaled")
}

test "a loop that trims the factor is in command, and is held by limits too" {
  var controller = Controller.new([
    regulator("acidity", :fixed(7.0)),
    ratio("dose", :measured("water"), :from("acidity")),
    valve("dose"),
  ])

  report = hold(edit controller, 100, [("water", 2.0), ("acidity", 6.0)])
  expect report.outputs["valve"].in_command == "acidity"
  expect report.loops["acidity"].integral == 50.0
}

test "in a cross-limited burner, air leads the fuel up and follows it down" {
  var controller = Controller.new([
    regulator("steam", :fixed(50.0), bias: 20.0),
    ratio("burnable", :measured("air"), :fixed(0.5)),
    lowest("fuel target", [:from("steam"), :from("burnable")]),
    highest("fuel to cover", [:from("steam"), :measured("fuel")]),
    ratio("air target", :from("fuel to cover"), :fixed(2.0)),
    regulator("fuel", :from("fuel target")),
    regulator("air", :from("air target")),
    valve("fuel", name: "fuel valve"),
    valve("air", name: "damper"),
  ])

  rising = hold(edit controller, 2, [("steam", 46.0), ("fuel", 20.0), ("air", 40.0)])
  expect rising.loops["fuel"].setpoint == 20.0 and rising.loops["air"].setpoint == 50.0
  falling = hold(edit controller, 2, [("steam", 54.0), ("fuel", 20.0), ("air", 40.0)])
  expect falling.loops["fuel"].setpoint == 17.0 and falling.loops["air"].setpoint == 40.0
}

test "loops that start from zero on both sides of a ratio don't wait for each other" {
  var controller = Controller.new([
    regulator("demand", :fixed(40.0), bias: 0.0),
    regulator("trim", :fixed(3.0), bias: 0.0),
    ratio("dose", :from("demand"), :from("trim")),
    valve("dose"),
  ])

  for name in ["demand", "trim"] {
    controller.set_manual(name)
    controller.set_automatic(name)
  }

  readings: Readings = [("demand", 20.0), ("trim", 2.0)]
  expect hold(edit controller, 1, readings).outputs["valve"].value == 0.0
  expect hold(edit controller, 100, readings).outputs["valve"].value == 100.0
}

test "a loop whose output is squared can open a valve that the operator had shut" {
  var controller = Controller.new([
    regulator("flow", :fixed(4.0)),
    ratio("squared", :from("flow"), :from("flow")),
    valve("squared"),
  ])

  controller.set_manual("flow")
  controller.set_output("flow", 0.0)
  controller.set_automatic("flow")
  expect hold(edit controller, 4, [("flow", 0.0)]).outputs["valve"].value == 9.0
}

test "a loop at zero stays blocked while the operator holds its factor at zero" {
  var controller = Controller.new([
    regulator("demand", :fixed(40.0), bias: 0.0),
    regulator("trim", :fixed(3.0), bias: 0.0),
    ratio("dose", :from("demand"), :from("trim")),
    valve("dose"),
  ])

  for name in ["demand", "trim"] { controller.set_manual(name) }
  controller.set_automatic("demand")
  demand = hold(edit controller, 10, [("demand", 20.0)]).loops["demand"]
  expect demand.output == 0.0 and not demand.can_rise
}

test "a loop at zero doesn't drain toward a limit while its factor is zero too" {
  var controller = Controller.new([
    regulator("demand", :fixed(0.0), bias: 0.0),
    regulator("trim", :fixed(0.0), bias: 0.0),
    ratio("dose", :from("demand"), :from("trim")),
    valve("dose", low: 20.0),
  ])

  demand = hold(edit controller, 10, [("demand", 0.0), ("trim", 0.0)]).loops["demand"]
  expect demand.integral == 0.0 and demand.can_rise
}
