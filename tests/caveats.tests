// Answers that could surprise a user, which README.md warns of, and the ways around them.
import cascade { Block, Controller, Output, lowest, pi_loop, ratio, sensor }
import ./support/helpers { hold, is_about, slow_regulator, valve }
import ./support/single_loop { read, sensed_loop }

// The lowest of "main" and the override "ov" drives the valve.
fn overridden_by(ov: Block) -> List<Block> {
  [
    slow_regulator("main", :fixed(50.0)),
    ov,
    lowest("safest", [:from("main"), :from("ov")]),
    valve("safest"),
  ]
}

fn start_at(edit controller: Controller, name: Str, output: F64) {
  controller.set_manual(name)
  controller.set_output(name, output)
  controller.set_automatic(name)
}

test "an idle override keeps its margin if it takes over a running plant by its bias" {
  var controller = Controller.new(overridden_by(slow_regulator("ov", :fixed(90.0), bias: 30.0)))
  start_at(edit controller, "main", 30.0)
  calm = hold(edit controller, 10, [("main", 50.0), ("ov", 50.0)])
  expect calm.outputs["valve"].value == 30.0 and calm.loops["ov"].output == 70.0

  nearer = hold(edit controller, 1, [("main", 50.0), ("ov", 65.0)])
  expect nearer.outputs["valve"] == Output { value: 30.0, in_command: "main" }
}

test "an idle override loses its margin if it takes over a running plant through manual" {
  var controller = Controller.new(overridden_by(slow_regulator("ov", :fixed(90.0), bias: 30.0)))
  for name in ["main", "ov"] { start_at(edit controller, name, 30.0) }
  expect hold(edit controller, 10, [("main", 50.0), ("ov", 50.0)]).loops["ov"].output == 30.0

  nearer = hold(edit controller, 1, [("main", 50.0), ("ov", 65.0)])
  expect nearer.outputs["valve"] == Output { value: 15.0, in_command: "ov" }
}

test "no safe output acts while ticks are refused" {
  ov = slow_regulator("ov", :fixed(90.0), safe_output: 0.0)
  var controller = Controller.new(overridden_by(ov), [sensor("ov", 0.0, 100.0, grace: 2s)])
  expect hold(edit controller, 1, [("main", 50.0), ("ov", 50.0)]).outputs["valve"].value == 50.0
  for _ in 0..60 {
    expect hold(edit controller, 1, []) fails :bad_measurement("main")
  }

  reports = List.filled_by(3, _ => hold(edit controller, 1, [("main", 50.0)]))
  expect reports.map(report => report.sensors["ov"]) == [:stale, :stale, :failed]
  expect reports.map(report => report.outputs["valve"].value) == [50.0, 50.0, 0.0]
}

test "no safe output acts when only a measured input's sensor has failed" {
  blocks = [
    ratio("dose", :measured("water"), :fixed(0.5)),
    slow_regulator("a", :from("dose"), safe_output: 0.0),
    valve("a"),
  ]

  var controller = Controller.new(blocks, [sensor("water", 0.0, 100.0), sensor("a", 0.0, 100.0)])
  expect hold(edit controller, 1, [("water", 80.0), ("a", 40.0)]).outputs["valve"].value == 50.0
  for _ in 0..60 {
    report = hold(edit controller, 1, [("a", 40.0)])
    expect report.sensors["water"] == :failed and report.outputs["valve"].value == 50.0
    expect report.loops["a"].mode == :automatic and report.loops["a"].setpoint == 40.0
  }
}

test "an override doesn't drain behind a fully shut valve" {
  var controller = Controller.new(overridden_by(slow_regulator("ov", :fixed(90.0))))
  controller.set_manual("main")
  controller.set_output("main", 0.0)
  ov = hold(edit controller, 300, [("main", 50.0), ("ov", 92.0)]).loops["ov"]
  expect ov.integral == 50.0 and ov.output == 48.0

  controller.set_output("main", 40.0)
  expect hold(edit controller, 1, [("main", 50.0), ("ov", 92.0)]).outputs["valve"].value == 40.0
}

test "a drain can move an outer loop against its error" {
  var controller = Controller.new([
    slow_regulator("main", :fixed(50.0), bias: 20.0),
    slow_regulator("a", :from("main"), bias: 20.0),
    valve("a"),
  ])

  _ = hold(edit controller, 1, [("main", 50.0), ("a", 20.0)])
  for integral in [20.0, 27.5, 34.25] {
    report = hold(edit controller, 1, [("main", 55.0), ("a", 95.0)])
    expect report.outputs["valve"].value == 0.0
    expect is_about(report.loops["main"].integral, integral)
  }
}

test "a trim tracks to its top if the pump is in manual during a trickle" {
  var controller = Controller.new([
    pi_loop("trim", "trim", :fixed(50.0), 1.0, 10s, 0.0, 5.0, bias: 0.5),
    ratio("dose", :measured("water"), :from("trim")),
    slow_regulator("a", :from("dose"), bias: 20.0),
    valve("a"),
  ])

  _ = hold(edit controller, 1, [("trim", 50.0), ("water", 40.0), ("a", 20.0)])
  controller.set_manual("a")
  controller.set_output("a", 5.0)
  trim = hold(edit controller, 5, [("trim", 50.0), ("water", 0.5), ("a", 5.0)]).loops["trim"]
  expect trim.mode == :tracking and trim.output == 5.0

  controller.set_automatic("a")
  for (water, opening) in [(0.5, 5.0), (40.0, 100.0)] {
    report = hold(edit controller, 1, [("trim", 50.0), ("water", water), ("a", 5.0)])
    expect report.outputs["valve"].value == opening
  }
}

test "a stale reading can run a valve to its end" {
  var controller = sensed_loop(grace: 30s)
  _ = read(edit controller, 35.0)
  report = read(edit controller, none, ticks: 30)
  expect report.sensors["x"] == :stale and report.outputs["valve"].value == 100.0
}

test "a very long tick can run a valve to its end" {
  var controller = sensed_loop()
  _ = controller.tick(10m, Map<Text, F64>.of_pairs([("x", 49.0)]))
  expect read(edit controller, 49.0).outputs["valve"].value == 100.0
}
