import cascade { Controller, Problem, Source, highest, lowest, pi_loop }
import ./support/helpers { Readings, hold, is_about, regulator, valve }

fn flow_with_pressure_override() -> Controller {
  Controller.new([
    regulator("flow", :fixed(40.0)),
    regulator("pressure", :fixed(90.0)),
    lowest("safest", [:from("flow"), :from("pressure")]),
    valve("safest"),
  ])
}

test "an override that has waited a long time takes over as soon as its limit is passed" {
  var controller = flow_with_pressure_override()
  calm = hold(edit controller, 1000, [("flow", 40.0), ("pressure", 70.0)])
  expect calm.outputs["valve"].in_command == "flow" and calm.outputs["valve"].value == 50.0
  expect calm.loops["pressure"].integral == 50.0 and not calm.loops["pressure"].can_rise

  high = hold(edit controller, 1, [("flow", 40.0), ("pressure", 91.0)])
  expect high.outputs["valve"].in_command == "pressure" and high.outputs["valve"].value == 49.0
}

test "an overridden loop drains to the winner's value, and resumes from there" {
  var controller = flow_with_pressure_override()
  _ = hold(edit controller, 20, [("flow", 30.0), ("pressure", 94.0)])
  held = hold(edit controller, 200, [("flow", 30.0), ("pressure", 90.0)])
  expect held.outputs["valve"].value == 30.0 and is_about(held.loops["flow"].integral, 30.0)

  released = hold(edit controller, 1, [("flow", 30.0), ("pressure", 50.0)]).outputs["valve"]
  expect released.in_command == "flow" and released.value.is_near(40.0, 1e-9)
}

test "the losers of a highest-wins selector can't wind down" {
  var controller = Controller.new([
    regulator("level", :fixed(50.0)),
    regulator("minimum flow", :fixed(10.0)),
    highest("most", [:from("level"), :from("minimum flow")]),
    valve("most"),
  ])

  report = hold(edit controller, 100, [("level", 50.0), ("minimum flow", 30.0)])
  loser = report.loops["minimum flow"]
  expect report.outputs["valve"].in_command == "level"
  expect loser.integral == 50.0 and loser.can_rise and not loser.can_fall
}

test "an override holds the whole cascade that it displaces" {
  var controller = Controller.new([
    regulator("temperature", :fixed(80.0)),
    regulator("flow", :from("temperature")),
    regulator("pressure", :fixed(90.0)),
    lowest("safest", [:from("flow"), :from("pressure")]),
    valve("safest"),
  ])

  report = hold(edit controller, 100, [("temperature", 70.0), ("flow", 50.0), ("pressure", 90.0)])
  expect report.outputs["valve"].in_command == "pressure"
  expect report.loops["temperature"].integral == 50.0 and report.loops["flow"].integral == 50.0

  later = hold(edit controller, 1, [("temperature", 70.0), ("flow", 50.0), ("pressure", 60.0)])
  expect later.outputs["valve"].in_command == "temperature"
}

test "a plain limit that wins, or ties, leaves no loop in command" {
  var controller = Controller.new([
    regulator("flow", :fixed(40.0)),
    lowest("capped", [:from("flow"), :measured("cap")]),
    valve("capped"),
  ])

  report = hold(edit controller, 10, [("flow", 30.0), ("cap", each(55.0, 60.0))])
  expect report.outputs["valve"].in_command is none and report.loops["flow"].integral == 50.0
}

test "loops that tie don't wait for each other" {
  var controller = flow_with_pressure_override()
  readings: Readings = [("flow", 30.0), ("pressure", 80.0)]
  expect hold(edit controller, 1, readings).outputs["valve"].in_command == "flow"
  expect hold(edit controller, 100, readings).outputs["valve"].value == 100.0
}

test "the loser of a highest-wins selector drains up to the winner's value" {
  var controller = Controller.new([
    regulator("level", :fixed(50.0), bias: 70.0),
    regulator("minimum flow", :fixed(10.0), bias: 30.0),
    highest("most", [:from("level"), :from("minimum flow")]),
    valve("most"),
  ])

  readings: Readings = [("level", 50.0), ("minimum flow", 30.0)]
  expect hold(edit controller, 2, readings).loops["minimum flow"].integral == 40.0
  expect is_about(hold(edit controller, 200, readings).loops["minimum flow"].integral, 70.0)
}

test "a loop under two ceilings drains to the lower, whichever it meets first" {
  (cap, travel) = each((20.0, 30.0), (30.0, 20.0))
  var controller = Controller.new([
    regulator("flow", :fixed(100.0)),
    lowest("capped", [:from("flow"), :fixed(cap)]),
    valve("capped", high: travel),
  ])

  // With this error, the loop's output stays at the top of its own range, which is a third ceiling.
  expect is_about(hold(edit controller, 200, [("flow", 0.0)]).loops["flow"].integral, 20.0)
}

test "a loop over two floors drains to the higher, whichever it meets first" {
  (least, travel) = each((70.0, 80.0), (80.0, 70.0))
  var controller = Controller.new([
    regulator("flow", :fixed(0.0)),
    highest("propped", [:from("flow"), :fixed(least)]),
    valve("propped", low: travel),
  ])

  expect is_about(hold(edit controller, 200, [("flow", 100.0)]).loops["flow"].integral, 80.0)
}

expect lowest("empty", []) fails Problem.no_inputs("empty")

test "a loop that ties with one that can't follow it is overridden, wherever it's listed" {
  var inputs: List<Source> = [:from("flow"), :from("pressure")]
  if each(false, true) { inputs.reverse() }
  is_manual = each(true, false)

  // The pressure loop is at 60, and is either held there or at the top of its range.
  top = if is_manual { 100.0 } else { 60.0 }
  var controller = Controller.new([
    regulator("flow", :fixed(40.0), bias: 40.0),
    pi_loop("pressure", "pressure", :fixed(90.0), 1.0, 4s, 0.0, top, bias: 60.0),
    lowest("safest", inputs),
    valve("safest"),
  ])

  if is_manual { controller.set_manual("pressure") }
  readings: Readings = [("flow", 20.0), ("pressure", 90.0)]
  tied = hold(edit controller, 1, readings)
  expect hold(edit controller, 1, readings).loops["flow"].integral == 40.0
  expect tied.outputs["valve"].in_command == "pressure" and not tied.loops["flow"].can_rise
}

test "a loop that ties with an output at the end of its travel is overridden" {
  var controller = Controller.new([
    regulator("flow", :fixed(40.0), bias: 40.0),
    regulator("feed", :fixed(0.0), bias: 80.0),
    valve("feed", high: 60.0, name: "pump"),
    lowest("safest", [:from("flow"), :from("pump")]),
    valve("safest"),
  ])

  report = hold(edit controller, 1, [("flow", 20.0), ("feed", 0.0)])
  expect report.outputs["valve"].in_command == "feed" and not report.loops["flow"].can_rise
}
