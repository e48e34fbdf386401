// The kinds of block: what each makes of its inputs, and what limits it passes back to them.
import ./limits { Limits }
import ./pi { Loop, Response }
import ./problem { Problem }
import ./range { Finite, Range }

pub type Kind = pi(Loop) | output(Range)

pub fn Kind.takes(self, input_count: Size) -> Bool {
  match self {
    :pi(_) | :output(_) => input_count == 1
  }
}

pub type Measurements = Map<Text, F64>

pub fn measured(measurements: Measurements, name: Str) -> Finite {
  measurement = measurements.get(name) else fail Problem.bad_measurement(name)
  Finite.of(measurement) else fail Problem.bad_measurement(name)
}

// What a block did in one tick.
pub type Run = pi(LoopRun) | output(OutputRun)

pub data LoopRun { control: Loop, setpoint: Finite, measurement: Finite, response: Response }
pub data OutputRun { range: Range, demand: Finite }

pub fn Kind.run(self, name: Str, inputs: [Finite], measurements: Measurements) -> Run {
  require @takes(inputs.size)

  match self {
    :pi(control) => {
      setpoint = inputs[0]
      measurement = measured(measurements, control.measurement)
      response = control.respond(setpoint, measurement) else fail Problem.overflow(name)
      :pi(LoopRun { control, setpoint, measurement, response })
    }
    :output(range) => :output(OutputRun { range, demand: inputs[0] })
  }
}

pub fn Run.value(self) -> Finite {
  match self {
    :pi(run) => run.response.output
    :output(run) => run.range.nearest(run.demand)
  }
}

// The limits on a block's input, given those that its readers put on its value.
pub fn Run.input_limits(self, downstream: Limits) -> Limits {
  match self {
    :pi(run) => run.control.setpoint_limits(run.limits(downstream), run.measurement)
    // The plant reads an output too, so no other reader can block it.
    :output(run) => Limits {}.through_range(run.range, run.demand)
  }
}

// All the limits on a loop's output, including those of its own range.
pub fn LoopRun.limits(self, downstream: Limits) -> Limits {
  downstream.through_range(@control.tuning.range, @response.output)
}

pub fn LoopRun.advanced(self, downstream: Limits, elapsed: Duration) -> Loop {
  @control.advanced(@response, @limits(downstream), elapsed)
}
