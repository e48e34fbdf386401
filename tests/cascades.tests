import cascade { Controller, Problem, lowest, output, pi_loop, ratio, sensor }
import ./support/helpers { Readings, hold, is_about, regulator, slow_regulator, valve }

test "an outer loop's output is the inner loop's setpoint in the same tick" {
  var controller = Controller.new([
    valve("inner"),
    regulator("inner", :from("outer")),
    regulator("outer", :fixed(80.0)),
  ])

  first = hold(edit controller, 1, [("outer", 76.0), ("inner", 46.0)])
  expect first.loops["inner"].setpoint == 54.0 and first.outputs["valve"].value == 58.0
  second = hold(edit controller, 1, [("outer", 76.0), ("inner", 46.0)])
  expect second.loops["inner"].setpoint == 55.0 and second.outputs["valve"].value == 61.0
}

test "a valve's limit holds every loop above it, and lets go as soon as the error turns" {
  var controller = Controller.new([
    regulator("outer", :fixed(80.0)),
    regulator("middle", :from("outer")),
    regulator("inner", :from("middle")),
    valve("inner", high: 60.0),
  ])

  stuck = hold(edit controller, 100, [("outer", 60.0), ("middle", 50.0), ("inner", 50.0)])
  expect stuck.outputs["valve"].value == 60.0
  for _, status in stuck.loops {
    expect status.integral == 50.0 and status.can_fall and not status.can_rise
  }

  freed = hold(edit controller, 1, [("outer", 81.0), ("middle", 50.0), ("inner", 50.0)])
  expect freed.outputs["valve"].value == 49.0
}

test "an inner loop with a negative gain turns a ceiling into a floor" {
  var controller = Controller.new([
    regulator("outer", :fixed(20.0)),
    regulator("cooler", :from("outer"), gain: -10.0),
    valve("cooler"),
  ])

  report = hold(edit controller, 100, [("outer", 30.0), ("cooler", 50.0)])
  outer = report.loops["outer"]
  expect report.outputs["valve"].value == 100.0
  expect outer.integral == 50.0 and outer.can_rise and not outer.can_fall
}

test "an outer loop drains to what a stuck inner loop achieves" {
  var controller = Controller.new([
    regulator("outer", :fixed(80.0)),
    regulator("inner", :from("outer"), gain: 10.0),
    valve("inner"),
  ])

  report = hold(edit controller, 200, [("outer", 70.0), ("inner", 30.0)])
  expect is_about(report.loops["outer"].integral, 30.0)
}

test "a cascade that ends at a frozen loop or a zero doesn't keep an integral from draining" {
  is_frozen = each(true, false)
  var blocks: List<cascade.Block> = [
    slow_regulator("o", :fixed(50.0), bias: 90.0),
    valve("o", high: 50.0),
    slow_regulator("m", :from("o")),
    slow_regulator("i", :from(if is_frozen { "m" } else { "nothing" })),
    valve("i", name: "other valve"),
  ]

  var readings: Readings = [("m", 80.0)]
  if not is_frozen {
    blocks.push(ratio("nothing", :from("m"), :fixed(0.0)))
    readings.push(("i", 0.0))
  }

  var controller = Controller.new(blocks, [sensor("i", 0.0, 100.0)])
  expect is_about(hold(edit controller, 300, readings + [("o", 50.0)]).loops["o"].integral, 50.0)
  expect is_about(hold(edit controller, 1, readings + [("o", 51.0)]).outputs["valve"].value, 49.0)
}

test "a fixed factor so tiny that both its limits overflow is left out of a drain, as a zero is" {
  (factor, integral) = each((1e-300, 80.0), (3e-308, 50.0))
  var controller = Controller.new([
    slow_regulator("o", :fixed(50.0), bias: 90.0),
    valve("o", high: 50.0),
    slow_regulator("m", :from("o")),
    ratio("tiny", :from("m"), :fixed(factor)),
    lowest("capped", [:from("tiny"), :fixed(-10.0)]),
    valve("capped", low: 10.0, name: "other valve"),
  ])

  report = hold(edit controller, 300, [("o", 50.0), ("m", 80.0)])
  expect is_about(report.loops["o"].integral, integral)
}

test "a loop that feeds two valves is held only when both are at their limits" {
  var controller = Controller.new([
    regulator("level", :fixed(54.0)),
    valve("level", high: 55.0, name: "small"),
    valve("level", low: 55.0, high: 70.0, name: "large"),
  ])

  report = hold(edit controller, 100, [("level", 50.0)])
  expect report.outputs["small"].value == 55.0 and report.outputs["large"].value == 70.0
  expect report.loops["level"].integral == 66.0
}

test "a tick that's refused changes nothing" {
  var controller = Controller.new([
    regulator("outer", :fixed(80.0)),
    regulator("inner", :from("outer"), gain: 2.0),
    valve("inner"),
  ])

  expect hold(edit controller, 1, [("outer", 76.0)]) fails Problem.bad_measurement("inner")
  expect hold(edit controller, 1, [
    ("outer", 76.0),
    ("inner", each(F64.nan(), F64.infinity())),
  ]) fails Problem.bad_measurement("inner")
  expect hold(edit controller, 1, [
    ("outer", 76.0),
    ("inner", F64.max_value()),
  ]) fails Problem.overflow("inner")
  expect controller.tick(-1s, Map()) fails Problem.negative_time
  expect hold(edit controller, 1, [("outer", 76.0), ("inner", 50.0)]).loops["outer"].output == 54.0
}

test "a block with senseless settings is refused" {
  target = cascade.Source.fixed(1.0)
  expect regulator("a", target, gain: each(0.0, F64.nan())) fails Problem.bad_gain("a")
  expect regulator("a", target, bias: each(101.0, F64.nan())) fails Problem.out_of_range("a")
  expect pi_loop("a", "a", target, 1.0, each(0s, -1s), 0.0, 1.0) fails Problem.bad_integral_time(
    "a"
  )
  expect pi_loop("a", "a", target, 1.0, 1s, 1.0, 1.0) fails Problem.bad_range("a")
  expect output("a", target, 0.0, each(-1.0, F64.infinity())) fails Problem.bad_range("a")
}
