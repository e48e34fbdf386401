// Blocks and calls that most of the tests use.
import cascade { Block, Controller, Report, Source, output, pi_loop }

// A loop from 0 to 100 whose measurement has the loop's own name. In each tick of a second, its
// integral moves by a quarter of the proportional term.
pub fn regulator(name: Str, setpoint: Source, gain: F64 = 1.0, bias: F64 = 50.0) -> Block {
  pi_loop(name, name, setpoint, gain, integral_time: 4s, low: 0.0, high: 100.0, bias: bias)
}

// The same with a gain of 1, and an integral that moves by a tenth of the proportional term.
pub fn slow_regulator(
  name: Str,
  setpoint: Source,
  bias: F64 = 50.0,
  safe_output: F64? = none,
) -> Block {
  pi_loop(name, name, setpoint, 1.0, 10s, 0.0, 100.0, bias, safe_output)
}

pub fn valve(feeder: Str, low: F64 = 0.0, high: F64 = 100.0, name: Str = "valve") -> Block {
  output(name, :from(feeder), low, high)
}

// Each reading has the name of its measurement. One that's none is missing.
pub type Readings = List<(Text, F64?)>

// Runs some ticks of a second with the same measurements, and returns the last one's report.
pub fn hold(edit controller: Controller, ticks: Int, readings: Readings) -> Report {
  var measurements = Map<Text, F64>()
  for (name, reading) in readings {
    if reading is some(value) { measurements[name] = value }
  }

  for _ in 1..ticks { _ = controller.tick(1s, measurements) }
  controller.tick(1s, measurements)
}

pub fn is_about(value: F64?, expected: F64) -> Bool {
  value is some(number) and number.is_near(expected, 1e-9)
}
