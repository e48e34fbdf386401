// The kinds of block: what each makes of its inputs, and what it passes back to them.
import ../claims/freedom { lets_through, opposite }
import ../claims/tracking { asked_by }
import ../claims/values { can_respond, output_of, proportional_of }
import ./limits { Direction, Limits }
import ./measurements { Measurements }
import ./pi { Loop, Response }
import ./problem { Problem }
import ./range { Finite, Range }
import ./ratio { Product, multiply }
import ./reply { Reply }
import ./request { Request }
import ./selector { Selection, Side, select }
import ./signal { Signal }
import ./span { Span }

pub type Kind = pi(Loop) | ratio | selector(Side) | output(Range)

pub fn Kind.takes(self, input_count: Size) -> Bool {
  match self {
    :pi(_) | :output(_) => input_count == 1
    :ratio => input_count == 2
    :selector(_) => input_count > 0
  }
}

// What a block did in one tick.
pub type Run = pi(LoopRun) | ratio(Product) | selector(Selection) | output(OutputRun)

pub data LoopRun {
  control: Loop,
  setpoint: Finite,
  measurement: Finite?,
  response: Response,
  commander: Text,
}
  where (response.action is :manual) == (control.state is :manual),
    (response.action is :frozen(_)) == (control.state is not :manual and measurement is none),
    control.tuning.range.has(response.output)

pub data OutputRun { range: Range, demand: Signal }

// What a run has in common with the block that made it.
pub spec fn Run.is_of(self, kind: Kind) -> Bool {
  match self {
    :pi(run) =>
      kind is :pi(control) and identical(run.control, control) and control.allows(run.response)
    :ratio(_) => kind is :ratio
    :selector(selection) => kind is :selector(side) and selection.side == side
    :output(run) => kind is :output(range) and identical(run.range, range)
  }
}

pub fn Kind.run(self, name: Str, inputs: [Signal], measurements: Measurements) -> Run {
  require @takes(inputs.size)

  claim if succeeds { result.is_of(self) }

  match self {
    :pi(control) => :pi(run_loop(control, name, inputs[0], measurements))
    :ratio => :ratio(multiply(inputs[0], inputs[1]) else fail Problem.overflow(name))
    :selector(side) => :selector(select(side, inputs))
    :output(range) => :output(OutputRun { range, demand: inputs[0] })
  }
}

fn run_loop(control: Loop, name: Str, setpoint: Signal, measurements: Measurements) -> LoopRun {
  claim succeeds == can_respond(control, setpoint.value, measurements)
  claim if succeeds {
    result.response.output == output_of(control, setpoint.value, measurements)
  }

  claim if succeeds and result.response.terms() is some(terms) {
    identical(terms.proportional, proportional_of(control, setpoint.value, measurements))
  }

  measurement = measurements.for_loop(control.measurement)

  // A loop in manual needs no measurement, since a broken instrument is a reason to go there.
  is_needed = control.state is not :manual and not measurements.has_failed(control.measurement)
  if is_needed and measurement is none { fail Problem.bad_measurement(control.measurement) }
  response = control.respond(setpoint.value, measurement) else fail Problem.overflow(name)
  commander: Text = match response.action {
    :manual | :frozen(_) => name
    :controlling(_) => setpoint.commander else name
  }

  LoopRun { control, setpoint: setpoint.value, measurement, response, commander }
}

pub fn Run.signal(self) -> Signal {
  match self {
    :pi(run) => run.signal()
    :ratio(product) => product.signal()
    :selector(selection) => selection.signal
    :output(run) => Signal {
      ..run.demand,
      value: run.range.nearest(run.demand.value),
      span: run.demand.span.within(run.range),
    }
  }
}

fn LoopRun.signal(self) -> Signal {
  value = @response.output
  span = match @response.action {
    :manual | :frozen(_) => Span.only(value)
    :controlling(_) => Span.across(@control.tuning.range)
  }

  Signal { value, span, commander: @commander, has_loop: true }
}

// A block's reply to one of its inputs, given that of its own readers.
pub fn Run.reply_to(self, position: Size, downstream: Reply) -> Reply {
  Reply {
    limits: @input_limits(position, downstream),
    request: @input_request(position, downstream.request),
  }
}

fn Run.input_limits(self, position: Size, downstream: Reply) -> Limits {
  claim every direction: Direction {
    result.allows(direction) == lets_through(
      self,
      position,
      direction,
      downstream.limits.allows(direction),
      downstream.limits.allows(opposite(direction)),
    )
  }

  claim if self is :ratio(product) {
    other = if position == 0 { product.factor } else { product.input }
    other.is_fixed or result.never_drains()
  }

  match self {
    :pi(run) => run.control.setpoint_limits(
      run.limits(downstream.limits),
      run.measurement,
      is_tracking: downstream.request is :follow(_),
    )
    :ratio(product) => product.input_limits(position, downstream.limits)
    :selector(selection) => selection.input_limits(position, downstream.limits)
    // The plant reads an output too, so no other reader can block it.
    :output(run) => Limits {}.through_range(run.range, run.demand.value)
  }
}

fn Run.input_request(self, position: Size, downstream: Request) -> Request {
  claim identical(result, asked_by(self, position, downstream))

  match self {
    :pi(run) => run.control.setpoint_request(downstream, run.measurement)
    :ratio(product) => product.input_request(position, downstream)
    :selector(selection) => selection.input_request(position, downstream)
    :output(_) => :live
  }
}

// All the limits on a loop's output, including those of its own range.
pub fn LoopRun.limits(self, downstream: Limits) -> Limits {
  downstream.through_range(@control.tuning.range, @response.output)
}

pub fn LoopRun.advanced(self, downstream: Reply, elapsed: Duration) -> Loop {
  @control.advanced(@response, Reply { ..downstream, limits: @limits(downstream.limits) }, elapsed)
}
