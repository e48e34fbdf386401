// Which ways are left out of a loop's tracking, as the way to a standby unit is.
import cascade { Controller, Report, Source, lowest, ratio, sensor }
import ./support/helpers { hold, is_about, slow_regulator, valve }

// One demand feeds the duty unit "a", and a share of it feeds the standby unit "b". The fields of
// those names are what the units' meters read.
data Units { controller: Controller, a: F64? = 50.0, b: F64? = 0.0 }

// The operator has just taken the duty unit to manual, and moved it from 50 to 20. The standby's
// valve is at its loop's output times `stroke`.
fn duty_in_manual(share: Source, stroke: F64 = 1.0) -> Units {
  blocks = [
    slow_regulator("main", :fixed(50.0)),
    slow_regulator("ov", :fixed(70.0)),
    lowest("demand", [:from("main"), :from("ov")]),
    slow_regulator("a", :from("demand")),
    valve("a", name: "duty"),
    ratio("share", :from("demand"), share),
    slow_regulator("b", :from("share"), bias: 0.0),
    ratio("stroke", :from("b"), :fixed(stroke)),
    valve("stroke", name: "standby"),
  ]

  var units = Units { controller: Controller.new(blocks, [sensor("b", 0.0, 100.0)]) }
  _ = units.run(1)
  units.controller.set_manual("a")
  units.controller.set_output("a", 20.0)
  units.a = 20.0
  units
}

fn Units.run(edit self, ticks: Int) -> Report {
  hold(edit @controller, ticks, [("main", 50.0), ("ov", 50.0), ("zero", 0.0), ("a", @a), ("b", @b)])
}

fn check_closes_still(edit units: Units, standby: F64) {
  open = units.run(60).loops
  expect open["main"].mode == :tracking and open["main"].output == 20.0
  expect open["ov"].mode == :tracking and open["ov"].output == 40.0

  units.controller.set_automatic("a")
  for _ in 0..30 {
    valves = units.run(1).outputs
    expect valves["duty"].value == 20.0 and valves["standby"].value == standby
  }
}

fn check_does_not_track(edit units: Units) {
  main = units.run(60).loops["main"]
  expect main.mode == :automatic and main.output == 50.0 and main.integral == 50.0
}

test "the duty valve stays still beside a standby in manual with a share of zero" {
  var units = duty_in_manual(each(Source.fixed(0.0), Source.measured("zero")))
  units.controller.set_manual("b")
  check_closes_still(edit units, standby: 0.0)
}

test "the duty valve stays still beside a standby in automatic with a fixed share of zero" {
  var units = duty_in_manual(:fixed(each(0.0, -0.0)))
  check_closes_still(edit units, standby: 0.0)
}

test "the duty valve stays still beside a standby in manual with its meter off" {
  var units = duty_in_manual(:fixed(1.0))
  units.controller.set_manual("b")
  units.b = none
  check_closes_still(edit units, standby: 50.0)
}

test "the duty valve stays still beside a standby that drives a fixed zero, whatever its mode" {
  var units = duty_in_manual(:fixed(1.0), stroke: 0.0)
  if each(false, true) { units.controller.set_manual("b") }
  if each(false, true) { units.b = none }
  check_closes_still(edit units, standby: 0.0)
}

test "a measured zero ahead of a loop in automatic prevents tracking" {
  var units = duty_in_manual(:measured("zero"))
  check_does_not_track(edit units)
}

test "a frozen loop that drives a valve prevents tracking" {
  var units = duty_in_manual(:fixed(1.0))
  units.b = none
  check_does_not_track(edit units)
}

test "a loop doesn't track if none of its ways brings a value back" {
  var units = duty_in_manual(:fixed(0.0))
  units.a = none
  check_does_not_track(edit units)
}

// The inner loop "a" has been in manual at 20 behind a fixed zero, which has just been set to 1.
fn just_switched_on() -> Controller {
  var controller = Controller.new([
    slow_regulator("main", :fixed(50.0)),
    slow_regulator("a", :from("main")),
    ratio("stroke", :from("a"), :fixed(0.0)),
    valve("stroke"),
  ])

  controller.set_manual("a")
  controller.set_output("a", 20.0)
  main = hold(edit controller, 10, [("main", 50.0), ("a", 20.0)]).loops["main"]
  expect main.mode == :automatic and main.output == 50.0 and main.integral == 50.0
  controller.set_factor("stroke", 1.0)
  controller
}

test "nothing tracks a loop that only drives a fixed zero, so closing at once moves the valve" {
  var controller = just_switched_on()
  controller.set_automatic("a")
  for opening in [20.0, 23.0] {
    expect hold(edit controller, 1, [("main", 50.0), ("a", 20.0)]).outputs["valve"].value == opening
  }
}

test "the valve stays still if a tick passes between changing a fixed zero and closing" {
  var controller = just_switched_on()
  open = hold(edit controller, 1, [("main", 50.0), ("a", 20.0)])
  expect open.loops["main"].mode == :tracking and open.outputs["valve"].value == 20.0

  controller.set_automatic("a")
  for _ in 0..30 {
    expect hold(edit controller, 1, [("main", 50.0), ("a", 20.0)]).outputs["valve"].value == 20.0
  }
}

// "main" is the setpoint of "a", and the factor in that of "b". Both of those are in manual.
fn standby_behind_factor() -> Controller {
  var controller = Controller.new([
    slow_regulator("main", :fixed(50.0)),
    slow_regulator("a", :from("main")),
    valve("a", name: "duty"),
    slow_regulator("d", :fixed(50.0)),
    ratio("share", :from("d"), :from("main")),
    slow_regulator("b", :from("share")),
    valve("b", name: "standby"),
  ])

  for name in ["a", "b"] { controller.set_manual(name) }
  controller
}

test "a way to a standby unit is left out even if it enters a ratio by the factor" {
  var controller = standby_behind_factor()
  loops = hold(edit controller, 10, [("main", 50.0), ("a", 20.0), ("d", 50.0)]).loops
  expect loops["main"].mode == :tracking and loops["main"].output == 20.0
  expect loops["d"].mode == :automatic and loops["d"].output == 50.0
}

test "a way that enters by the factor prevents tracking if its value goes to the input" {
  var controller = standby_behind_factor()
  loops = hold(edit controller, 10, [("main", 50.0), ("a", 20.0), ("d", 50.0), ("b", 30.0)]).loops
  expect loops["main"].mode == :automatic and loops["main"].output == 50.0
  expect loops["d"].mode == :tracking and is_about(loops["d"].output, 0.6)
}
