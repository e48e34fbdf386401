// Controllers in which one loop drives the valve.
import cascade { Block, Controller, Report, pi_loop, sensor }
import ./helpers { hold, regulator, valve }

// The loop "flow" has no sensor. An error of 8 adds 2 to its integral in each second.
pub fn flow_loop() -> Controller {
  Controller.new([regulator("flow", :fixed(40.0)), valve("flow")])
}

// The loop "a" steers the measurement "x" to 50.
pub fn regulator_of_x(safe_output: F64? = none) -> Block {
  pi_loop("a", "x", :fixed(50.0), 1.0, 10s, 0.0, 100.0, bias: 50.0, safe_output: safe_output)
}

// That loop, with a sensor on "x".
pub fn sensed_loop(
  grace: Duration = 0s,
  recovery: Duration = 0s,
  safe_output: F64? = none,
) -> Controller {
  blocks = [regulator_of_x(safe_output), valve("a")]
  Controller.new(blocks, [sensor("x", 0.0, 100.0, grace, recovery)])
}

pub fn read(edit controller: Controller, x: F64?, ticks: Int = 1) -> Report {
  hold(edit controller, ticks, [("x", x)])
}
