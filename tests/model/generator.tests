// Draws random wirings, sensors and readings.
import cascade { Block, Controller, Source }
import random { Rng }
import ./gauge { Gauge, any_gauge, is_valid }

pub type Shape = regulator(F64) | ratio | lowest | highest | output

// `measurement` is the one that a loop controls.
pub data Part {
  name: Text,
  shape: Shape,
  sources: List<Source>,
  measurement: Text = "",
  safe_output: F64? = none,
}

// There are few numbers, so that ties, zeros and limits all come up often.
const numbers = [-6.0, -2.0, -1.0, 0.0, 0.5, 1.0, 2.0, 3.0, 6.0]
pub const meters: List<Text> = ["a", "b", "c"]
pub const integral_time = 4s
pub const loop_limit = 8.0
pub const output_limit = 5.0

pub fn any_number(edit rng: Rng) -> F64 { numbers[rng.below(numbers.size)] }

fn any_source(edit rng: Rng, earlier: [Part]) -> Source {
  if earlier.size > 0 and rng.below(4) > 0 { return :from(earlier[rng.below(earlier.size)].name) }
  if rng.below(2) == 0 { :fixed(any_number(edit rng)) } else { :measured(meters[rng.below(3)]) }
}

pub fn any_wiring(edit rng: Rng) -> List<Part> {
  var parts = List<Part>()
  for n in 0..=rng.below(9) {
    (shape, count): (Shape, Int) = match rng.below(9) {
      0 => (:ratio, 2)
      1 => (:lowest, 1 + rng.below(4))
      2 => (:highest, 1 + rng.below(4))
      3 => (:output, 1)
      4 | 5 => (:regulator(-0.5), 1)
      else => (:regulator(1.0), 1)
    }

    sources = List.filled_by(count, _ => any_source(edit rng, parts))
    measurement = if rng.below(5) == 0 { meters[rng.below(3)] } else { "meter {n}" }
    parts.push(Part { name: "part {n}", shape, sources, measurement })
  }

  for part in copy parts {
    if not parts.any(reader => reader.sources.has(:from(part.name))) {
      parts.push(Part { name: "after {part.name}", shape: :output, sources: [:from(part.name)] })
    }
  }

  rng.shuffle(edit parts)
  parts
}

pub fn Part.controls(self, measurement: Str) -> Bool {
  @shape is :regulator(_) and @measurement == measurement
}

pub fn Part.block(self) -> Block {
  match @shape {
    :regulator(gain) => cascade.pi_loop(
      @name,
      @measurement,
      @sources[0],
      gain,
      integral_time,
      -loop_limit,
      loop_limit,
      safe_output: @safe_output,
    )
    :ratio => cascade.ratio(@name, @sources[0], @sources[1])
    :lowest => cascade.lowest(@name, @sources)
    :highest => cascade.highest(@name, @sources)
    :output => cascade.output(@name, @sources[0], -output_limit, output_limit)
  }
}

// Gives a sensor to most of the measurements that are read.
pub fn any_gauges(edit rng: Rng, parts: [Part]) -> Map<Text, Gauge> {
  var gauges = Map<Text, Gauge>()
  for name in meters + parts.map(part => part.measurement) {
    is_read = parts.any(part => part.controls(name) or part.sources.has(:measured(name)))
    if is_read and rng.below(3) > 0 { gauges[name] = any_gauge(edit rng) }
  }

  gauges
}

// Gives a safe output to most of the loops that have a sensor.
pub fn add_safe_outputs(edit rng: Rng, edit parts: List<Part>, gauges: Map<Text, Gauge>) {
  for edit part in parts {
    if part.shape is :regulator(_) and gauges.has(part.measurement) and rng.below(3) > 0 {
      part.safe_output = rng.choice(numbers[..] + [-loop_limit, loop_limit])
    }
  }
}

// Has each instrument that has a sensor take its reading. If one that's a block's input has never
// been good, the tick is refused, and it's given a valid reading.
pub fn read_gauges(
  edit rng: Rng,
  edit controller: Controller,
  parts: [Part],
  edit gauges: Map<Text, Gauge>,
  edit measurements: Map<Text, F64>,
) {
  var needed = List<Text>()
  for name, edit gauge in gauges {
    reading = gauge.any_reading(edit rng, measurements[name])
    if reading is some(value) {
      measurements[name] = value
    } else {
      _ = measurements.swap_remove(name)
    }

    is_input = parts.any(part => part.sources.has(:measured(name)))
    if is_input and gauge.last_good() is none and not is_valid(reading) { needed.push(name) }
  }

  for name in needed {
    expect controller.tick(1s, measurements) fails :bad_measurement(_)
    measurements[name] = 1.0
  }
}
