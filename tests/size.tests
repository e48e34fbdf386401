import cascade { Controller }
import ./support/helpers { regulator, valve }

test "a limit reaches the top of a very deep cascade in one tick" {
  depth = 50_000
  var blocks = List.filled_by(depth, n => {
    regulator("{n}", if n == 0 { :fixed(51.0) } else { :from("{n - 1}") })
  })

  blocks.push(valve("{depth - 1}", high: 51.0))
  var controller = Controller.new(blocks.reversed())
  var measurements = Map<Text, F64>()
  for n in 0..depth { measurements["{n}"] = 50.0 }
  report = controller.tick(1s, measurements)
  expect report.outputs["valve"].in_command == "0" and not report.loops["0"].can_rise
}
