// A heater's controller, wired in two ways. Each measurement has a sensor, unless a test asks for
// none.
import cascade { Block, Controller, Report, Source, lowest, pi_loop, sensor }
import ./helpers { hold, valve }

// A reading of none is missing. `first` is the report of the tick that every run begins with.
pub data Heater {
  controller: Controller,
  first: Report,
  outlet: F64? = 70.0,
  steam: F64? = 50.0,
  shell: F64? = 3.0,
}

pub data SafeOutputs { temperature: F64? = none, pressure: F64? = none }

// `wiring` has the flow loop, and the blocks that join the loops to the valve.
fn heater_with(safe: SafeOutputs, has_sensors: Bool, wiring: List<Block>) -> Heater {
  outer: List<Block> = [
    pi_loop("temperature", "outlet", :fixed(70.0), 2.0, 40s, 0.0, 100.0, 50.0, safe.temperature),
    pi_loop("pressure", "shell", :fixed(4.0), 20.0, 8s, 0.0, 100.0, 50.0, safe.pressure),
  ]

  sensors = [sensor("outlet", 0.0, 150.0), sensor("steam", 0.0, 100.0), sensor("shell", 0.0, 10.0)]
  var controller = Controller.new(outer + wiring, if has_sensors { sensors[..] } else { [] })
  first = hold(edit controller, 1, [("outlet", 70.0), ("steam", 50.0), ("shell", 3.0)])
  Heater { controller, first }
}

pub fn heater_with_override(safe: SafeOutputs = SafeOutputs {}) -> Heater {
  heater_with(safe, has_sensors: true, [
    pi_loop("flow", "steam", :from("temperature"), 0.5, 4s, 0.0, 100.0, bias: 50.0),
    lowest("safest", [:from("flow"), :from("pressure")]),
    valve("safest"),
  ])
}

pub fn Heater.run(edit self, ticks: Int) -> Report {
  hold(edit @controller, ticks, [("outlet", @outlet), ("steam", @steam), ("shell", @shell)])
}

// The lowest of temperature and pressure is the setpoint of flow, which is in manual.
pub fn open_cascade(
  safe: SafeOutputs = SafeOutputs {},
  has_sensors: Bool = true,
  inputs: List<Source> = [:from("temperature"), :from("pressure")],
) -> Heater {
  var heater = heater_with(safe, has_sensors, [
    lowest("target", inputs),
    pi_loop("flow", "steam", :from("target"), 0.5, 4s, 0.0, 100.0, bias: 50.0),
    valve("flow"),
  ])

  heater.controller.set_manual("flow")
  heater
}

pub fn open_cascade_at(opening: F64, safe: SafeOutputs = SafeOutputs {}) -> Heater {
  var heater = open_cascade(safe)
  heater.move_to(opening)
  heater
}

// The operator moves the valve, and the steam follows.
pub fn Heater.move_to(edit self, opening: F64) {
  @controller.set_output("flow", opening)
  @steam = opening
}
