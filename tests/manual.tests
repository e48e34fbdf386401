import cascade { Controller, Problem, lowest }
import ./support/helpers { hold, regulator, valve }
import ./support/single_loop { flow_loop }

fn opening(edit controller: Controller, flow: F64) -> F64 {
  hold(edit controller, 1, [("flow", flow)]).outputs["valve"].value
}

test "going to manual holds the output until the operator moves it" {
  var controller = flow_loop()
  expect opening(edit controller, 32.0) == 58.0
  controller.set_manual("flow")
  expect opening(edit controller, 0.0) == 58.0
  controller.set_output("flow", 20.0)
  status = hold(edit controller, 10, [("flow", 0.0)]).loops["flow"]
  expect status.output == 20.0 and status.mode == :manual and status.integral is none
}

test "returning from manual causes no jump, in that tick or the next" {
  var controller = flow_loop()
  controller.set_manual("flow")
  controller.set_output("flow", 20.0)
  _ = hold(edit controller, each(1, 1000), [("flow", 0.0)])
  controller.set_automatic("flow")
  expect opening(edit controller, 8.0) == 20.0
  expect opening(edit controller, 8.0) == 28.0  // That's one tick's worth of an error of 32.
}

test "a loop that's already automatic isn't disturbed by being told so" {
  var controller = flow_loop()
  expect opening(edit controller, 40.0) == 50.0
  controller.set_automatic("flow")
  expect opening(edit controller, 30.0) == 60.0
}

test "a loop in manual can do without its sensor" {
  var controller = flow_loop()
  controller.set_manual("flow")
  expect opening(edit controller, F64.nan()) == 50.0
  expect hold(edit controller, 1, []).outputs["valve"].value == 50.0
  controller.set_automatic("flow")
  expect hold(edit controller, 1, []) fails Problem.bad_measurement("flow")
  expect opening(edit controller, 0.0) == 50.0
}

test "an inner loop in manual is in command, and blocks the outer loop both ways" {
  var controller = Controller.new([
    regulator("outer", :fixed(80.0)),
    regulator("inner", :from("outer")),
    valve("inner"),
  ])

  controller.set_manual("inner")
  report = hold(edit controller, 100, [("outer", each(70.0, 90.0))])
  outer = report.loops["outer"]
  expect report.outputs["valve"].in_command == "inner"
  expect outer.integral == 50.0 and not outer.can_rise and not outer.can_fall
}

test "an override still protects the plant from a loop in manual" {
  var controller = Controller.new([
    regulator("flow", :fixed(40.0)),
    regulator("pressure", :fixed(90.0)),
    lowest("safest", [:from("flow"), :from("pressure")]),
    valve("safest"),
  ])

  controller.set_manual("flow")
  controller.set_output("flow", 100.0)
  expect hold(edit controller, 1, [("pressure", 95.0)]).outputs["valve"].value == 45.0
}

test "an operator's mistakes are refused" {
  var controller = flow_loop()
  expect controller.set_manual("flwo") fails Problem.unknown_block("flwo")
  expect controller.set_automatic("valve") fails Problem.not_a_loop("valve")
  expect controller.set_output("flow", 20.0) fails Problem.not_in_manual("flow")
  controller.set_manual("flow")
  expect controller.set_output("flow", each(-1.0, 101.0, F64.nan())) fails Problem.out_of_range(
    "flow"
  )
  expect opening(edit controller, 0.0) == 50.0
}
