// A heater's controller, wired in two ways, with a sensor on each measurement.
import cascade { Block, Controller, Report, lowest, pi_loop, sensor }
import ./helpers { hold, valve }

// A reading of none is missing. `first` is the report of the tick that every run begins with.
pub data Heater {
  controller: Controller,
  first: Report,
  outlet: F64? = 70.0,
  steam: F64? = 50.0,
  shell: F64? = 3.0,
}

pub data SafeOutputs { temperature: F64? = none, pressure: F64? = none }

// `wiring` has the flow loop, and the blocks that join the loops to the valve.
fn heater_with(safe: SafeOutputs, wiring: List<Block>) -> Heater {
  outer: List<Block> = [
    pi_loop("temperature", "outlet", :fixed(70.0), 2.0, 40s, 0.0, 100.0, 50.0, safe.temperature),
    pi_loop("pressure", "shell", :fixed(4.0), 20.0, 8s, 0.0, 100.0, 50.0, safe.pressure),
  ]

  sensors = [sensor("outlet", 0.0, 150.0), sensor("steam", 0.0, 100.0), sensor("shell", 0.0, 10.0)]
  var controller = Controller.new(outer + wiring, sensors)
  first = hold(edit controller, 1, [("outlet", 70.0), ("steam", 50.0), ("shell", 3.0)])
  Heater { controller, first }
}

pub fn heater_with_override(safe: SafeOutputs = SafeOutputs {}) -> Heater {
  heater_with(safe, [
    pi_loop("flow", "steam", :from("temperature"), 0.5, 4s, 0.0, 100.0, bias: 50.0),
    lowest("safest", [:from("flow"), :from("pressure")]),
    valve("safest"),
  ])
}

pub fn Heater.run(edit self, ticks: Int) -> Report {
  hold(edit @controller, ticks, [("outlet", @outlet), ("steam", @steam), ("shell", @shell)])
}

// The lowest of temperature and pressure is the setpoint of flow, which is in manual.
pub fn open_cascade(safe: SafeOutputs = SafeOutputs {}) -> Heater {
  var heater = heater_with(safe, [
    lowest("target", [:from("temperature"), :from("pressure")]),
    pi_loop("flow", "steam", :from("target"), 0.5, 4s, 0.0, 100.0, bias: 50.0),
    valve("flow"),
  ])

  heater.controller.set_manual("flow")
  heater
}

pub fn open_cascade_at(opening: F64, safe: SafeOutputs = SafeOutputs {}) -> Heater {
  var heater = open_cascade(safe)
  heater.controller.set_output("flow", opening)
  heater.steam = opening
  heater
}
