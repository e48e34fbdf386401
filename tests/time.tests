import cascade { Controller, Problem, Report, lowest, pi_loop }
import ./support/helpers { is_about, regulator, valve }
import ./support/single_loop { flow_loop }

fn tick(edit controller: Controller, elapsed: Duration, flow: F64) -> Report {
  controller.tick(elapsed, Map<Text, F64>.of_pairs([("flow", flow)]))
}

// This loop's integral starts 20 above its cap.
fn capped_loop() -> Controller {
  Controller.new([
    regulator("flow", :fixed(40.0)),
    lowest("capped", [:from("flow"), :fixed(30.0)]),
    valve("capped"),
  ])
}

test "a tick accumulates error in proportion to how long it lasts" {
  var controller = flow_loop()
  (elapsed, added) = each((1us, 0.000_002), (100ms, 0.2), (1500ms, 3.0), (10s, 20.0))
  _ = tick(edit controller, elapsed, 32.0)
  expect is_about(tick(edit controller, 1s, 32.0).loops["flow"].integral, 50.0 + added)
}

test "ten ticks of 100 ms accumulate as much as one of a second" {
  var controller = flow_loop()
  for _ in 0..10 { _ = tick(edit controller, 100ms, 32.0) }
  expect is_about(tick(edit controller, 100ms, 32.0).outputs["valve"].value, 60.0)
}

test "an integral time may be a fraction of a second" {
  var controller =
    Controller.new([pi_loop("flow", "flow", :fixed(40.0), 1.0, 250ms, 0.0, 100.0), valve("flow")])
  _ = tick(edit controller, 500ms, 32.0)
  expect tick(edit controller, 500ms, 32.0).loops["flow"].integral == 16.0
}

test "an integral drains in proportion to how long the tick lasts" {
  var controller = capped_loop()
  (elapsed, left) = each((0s, 50.0), (100ms, 49.5), (2s, 40.0), (1h, 30.0))
  _ = tick(edit controller, elapsed, 32.0)
  expect is_about(tick(edit controller, 1s, 32.0).loops["flow"].integral, left)
}

test "a tick that lasts no time answers its measurements, and accumulates nothing" {
  var controller = flow_loop()
  expect tick(edit controller, 0s, 32.0).outputs["valve"].value == 58.0
  expect tick(edit controller, 0s, 45.0).outputs["valve"].value == 45.0
  expect tick(edit controller, -1us, 45.0) fails Problem.negative_time
}
