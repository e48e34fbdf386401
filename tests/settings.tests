import cascade { Controller, Problem, ratio }
import ./support/helpers { hold, regulator, valve }

fn blender() -> Controller {
  Controller.new([
    regulator("level", :fixed(50.0)),
    ratio("share", :from("level"), :fixed(0.5)),
    regulator("syrup", :from("share")),
    valve("syrup"),
  ])
}

fn syrup_target(edit controller: Controller) -> F64 {
  hold(edit controller, 1, [("level", 50.0), ("syrup", 25.0)]).loops["syrup"].setpoint
}

test "a setpoint and a factor can be changed between ticks" {
  var controller = blender()
  expect syrup_target(edit controller) == 25.0
  controller.set_factor("share", 0.25)
  expect syrup_target(edit controller) == 12.5
  controller.set_setpoint("level", 60.0)
  expect syrup_target(edit controller) == 15.0
}

test "only a fixed input can be changed, and only to a finite number" {
  var controller = blender()
  expect controller.set_setpoint("syrup", 1.0) fails Problem.not_fixed("syrup")
  expect controller.set_setpoint("share", 1.0) fails Problem.not_a_loop("share")
  expect controller.set_factor("level", 1.0) fails Problem.not_a_ratio("level")
  expect controller.set_factor("share", F64.nan()) fails Problem.not_finite("share")
  expect syrup_target(edit controller) == 25.0
}

test "a loop stays in manual when its setpoint is changed, and uses it once it's handed back" {
  var controller = blender()
  controller.set_manual("level")
  controller.set_output("level", 20.0)
  controller.set_setpoint("level", 58.0)
  level = hold(edit controller, 5, [("level", 50.0), ("syrup", 10.0)]).loops["level"]
  expect level.mode == :manual and level.output == 20.0 and level.setpoint == 58.0

  controller.set_automatic("level")
  expect hold(edit controller, 2, [("level", 50.0), ("syrup", 10.0)]).loops["level"].output == 22.0
}
