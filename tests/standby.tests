// One demand feeds the duty unit "a", and a share of it feeds the standby unit "b".
import cascade { Controller, Report, Source, lowest, ratio, sensor }
import ./helpers { hold, slow_regulator, valve }

// `a` and `b` are what the units' meters read.
data Units { controller: Controller, a: F64? = 50.0, b: F64? = 0.0 }

// The operator has just taken the duty unit to manual, and moved it from 50 to 20. The standby's
// valve is at its loop's output times `stroke`.
fn duty_in_manual(share: Source, stroke: F64 = 1.0) -> Units {
  blocks = [
    slow_regulator("main", :fixed(50.0)),
    slow_regulator("ov", :fixed(70.0)),
    lowest("demand", [:from("main"), :from("ov")]),
    slow_regulator("a", :from("demand")),
    valve("a", name: "duty"),
    ratio("share", :from("demand"), share),
    slow_regulator("b", :from("share"), bias: 0.0),
    ratio("stroke", :from("b"), :fixed(stroke)),
    valve("stroke", name: "standby"),
  ]

  var units = Units { controller: Controller.new(blocks, [sensor("b", 0.0, 100.0)]) }
  _ = units.run(1)
  units.controller.set_manual("a")
  units.controller.set_output("a", 20.0)
  units.a = 20.0
  units
}

fn Units.run(edit self, ticks: Int) -> Report {
  var readings: List<(Text, F64)> = [("main", 50.0), ("ov", 50.0), ("zero", 0.0)]
  if @a is some(reading) { readings.push(("a", reading)) }
  if @b is some(reading) { readings.push(("b", reading)) }
  hold(edit @controller, ticks, readings)
}

fn check_closes_still(edit units: Units, standby: F64) {
  open = units.run(60).loops
  expect open["main"].mode == :tracking and open["main"].output == 20.0
  expect open["ov"].mode == :tracking and open["ov"].output == 40.0

  units.controller.set_automatic("a")
  for _ in 0..30 {
    valves = units.run(1).outputs
    expect valves["duty"].value == 20.0 and valves["standby"].value == standby
  }
}

fn check_does_not_track(edit units: Units) {
  main = units.run(60).loops["main"]
  expect main.mode == :automatic and main.output == 50.0 and main.integral == 50.0
}

test "the duty valve stays still beside a standby in manual with a share of zero" {
  var units = duty_in_manual(each(Source.fixed(0.0), Source.measured("zero")))
  units.controller.set_manual("b")
  check_closes_still(edit units, standby: 0.0)
}

test "the duty valve stays still beside a standby in automatic with a fixed share of zero" {
  var units = duty_in_manual(:fixed(each(0.0, -0.0)))
  check_closes_still(edit units, standby: 0.0)
}

test "the duty valve stays still beside a standby in manual with its meter off" {
  var units = duty_in_manual(:fixed(1.0))
  units.controller.set_manual("b")
  units.b = none
  check_closes_still(edit units, standby: 50.0)
}

test "the duty valve stays still beside a standby that drives a fixed zero, whatever its mode" {
  var units = duty_in_manual(:fixed(1.0), stroke: 0.0)
  if each(false, true) { units.controller.set_manual("b") }
  if each(false, true) { units.b = none }
  check_closes_still(edit units, standby: 0.0)
}

test "a measured zero ahead of a loop in automatic prevents tracking" {
  var units = duty_in_manual(:measured("zero"))
  check_does_not_track(edit units)
}

test "a frozen loop that drives a valve prevents tracking" {
  var units = duty_in_manual(:fixed(1.0))
  units.b = none
  check_does_not_track(edit units)
}

test "a loop doesn't track if none of its ways brings a value back" {
  var units = duty_in_manual(:fixed(0.0))
  units.a = none
  check_does_not_track(edit units)
}
