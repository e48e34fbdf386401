// A simulated steam heater, and the controller for it.
//
//   temperature -> steam flow -+
//                              +-> lowest -> valve
//            shell pressure ---+
import cascade { Controller, Report, lowest, output, pi_loop, sensor }

pub const target_temperature = 70.0
pub const pressure_limit = 4.0

pub fn new_controller() -> Controller {
  blocks = [
    pi_loop("temperature", "outlet", :fixed(target_temperature), 1.5, 40s, low: 0.0, high: 100.0),
    pi_loop("flow", "steam", :from("temperature"), 0.6, 4s, low: 0.0, high: 100.0),
    pi_loop(
      "pressure",
      "shell",
      :fixed(pressure_limit),
      20.0,
      8s,
      low: 0.0,
      high: 100.0,
      safe_output: 10.0,
    ),
    lowest("safest", [:from("flow"), :from("pressure")]),
    output("valve", :from("safest"), low: 0.0, high: 100.0),
  ]

  thermocouple = sensor("outlet", low: 0.0, high: 150.0, grace: 2s, recovery: 5s)
  gauge = sensor("shell", low: 0.0, high: 10.0, grace: 2s, recovery: 5s)
  Controller.new(blocks, [thermocouple, gauge])
}

// `load` is how much water is being heated, where 1 is the usual amount.
pub data Heater {
  load: F64 = 1.0,
  steam: F64 = 0.0,
  pressure: F64 = 0.0,
  temperature: F64 = 20.0,
  is_thermocouple_broken: Bool = false,
  is_gauge_broken: Bool = false,
}

// Takes the measurements, ticks the controller, and then lets the heater respond for a second.
pub fn Heater.run_second(edit self, edit controller: Controller) -> Report {
  outlet = if @is_thermocouple_broken { -9999.0 } else { @temperature }
  shell = if @is_gauge_broken { -9999.0 } else { @pressure }
  measurements = Map<Text, F64>.of_pairs([("outlet", outlet), ("steam", @steam), ("shell", shell)])
  report = controller.tick(1s, measurements)

  @steam += (report.outputs["valve"].value - @steam) / 4.0
  @pressure += (@steam / 17.5 - @pressure) / 5.0
  @temperature += (20.0 + @steam / @load - @temperature) / 40.0
  report
}
