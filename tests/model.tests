// Checks random wirings against a slow model, which shares no code with the package. It has no
// passes and no running order, and answers each question by following the wires.
import cascade { Block, Controller, LoopStatus, Report, Source }
import random { Rng }

type Shape = regulator(F64) | ratio | lowest | highest | output
data Part { name: Text, shape: Shape, sources: List<Source> }

// There are few numbers, so that ties, zeros and limits all come up often.
const numbers = [-6.0, -2.0, -1.0, 0.0, 0.5, 1.0, 2.0, 3.0, 6.0]
const sensors: List<Text> = ["a", "b", "c"]
const loop_limit = 8.0
const output_limit = 5.0

fn any_number(edit rng: Rng) -> F64 { numbers[rng.below(numbers.size)] }

fn any_source(edit rng: Rng, earlier: [Part]) -> Source {
  if earlier.size > 0 and rng.below(4) > 0 { return :from(earlier[rng.below(earlier.size)].name) }
  if rng.below(2) == 0 { :fixed(any_number(edit rng)) } else { :measured(sensors[rng.below(3)]) }
}

fn any_wiring(edit rng: Rng) -> List<Part> {
  var parts = List<Part>()
  for n in 0..=rng.below(9) {
    (shape, count): (Shape, Int) = match rng.below(9) {
      0 => (:ratio, 2)
      1 => (:lowest, 1 + rng.below(3))
      2 => (:highest, 1 + rng.below(3))
      3 => (:output, 1)
      4 | 5 => (:regulator(-0.5), 1)
      else => (:regulator(1.0), 1)
    }

    sources = List.filled_by(count, _ => any_source(edit rng, parts))
    parts.push(Part { name: "part {n}", shape, sources })
  }

  for part in copy parts {
    if not parts.any(reader => reader.sources.has(:from(part.name))) {
      parts.push(Part { name: "after {part.name}", shape: :output, sources: [:from(part.name)] })
    }
  }

  rng.shuffle(edit parts)
  parts
}

fn Part.block(self) -> Block {
  match @shape {
    :regulator(gain) =>
      cascade.pi_loop(@name, @name, @sources[0], gain, 4s, -loop_limit, loop_limit)
    :ratio => cascade.ratio(@name, @sources[0], @sources[1])
    :lowest => cascade.lowest(@name, @sources)
    :highest => cascade.highest(@name, @sources)
    :output => cascade.output(@name, @sources[0], -output_limit, output_limit)
  }
}

// One tick. The loops' outputs are read from the report, and all else is worked out from those.
data Tick { parts: List<Part>, measurements: Map<Text, F64>, manual: Set<Text>, report: Report }

fn Tick.part(self, name: Str) -> Part {
  @parts.first_where(part => part.name == name) else panic("every source is a part")
}

fn Tick.value(self, source: Source) -> F64 {
  part = match source {
    :fixed(number) => return number
    :measured(name) => return @measurements[name]
    :from(name) => @part(name)
  }

  match part.shape {
    :regulator(_) => @report.loops[part.name].output
    :ratio => @value(part.sources[0]) * @value(part.sources[1])
    :lowest | :highest => @value(part.sources[@winner(part)])
    :output => @value(part.sources[0]).clamp(-output_limit, output_limit)
  }
}

fn Tick.winner(self, part: Part) -> Int {
  sign = if part.shape is :lowest { 1.0 } else { -1.0 }

  // Adding 0 turns -0 into 0, so that the two tie.
  part.sources.find_min_by(source => (sign * @value(source) + 0.0, @commander(source) is not none))
    else panic("a selector has inputs")
}

fn Tick.commander(self, source: Source) -> Text? {
  :from(name) = source else return none
  part = @part(name)
  match part.shape {
    :regulator(_) if @manual.has(name) => name
    :regulator(_) => @commander(part.sources[0]) else name
    :ratio => @commander(part.sources[0]) else @commander(part.sources[1])
    :lowest | :highest => @commander(part.sources[@winner(part)])
    :output => @commander(part.sources[0])
  }
}

// Whether pushing a part's value in a direction, which is 1 or -1, can get through to any output.
fn Tick.gets_through(self, part: Part, direction: F64) -> Bool {
  if direction == 0.0 { return false }
  if part.shape is :regulator(_) and @value(:from(part.name)) * direction >= loop_limit {
    return false
  }

  for reader in @parts {
    for position, source in reader.sources {
      if source == :from(part.name) and @passes(reader, position, direction) { return true }
    }
  }

  false
}

fn Tick.passes(self, reader: Part, position: Int, direction: F64) -> Bool {
  match reader.shape {
    :output => @value(reader.sources[0]) * direction < output_limit
    :regulator(gain) =>
      not @manual.has(reader.name) and @gets_through(reader, direction * gain.sign())
    :ratio => @gets_through(reader, direction * @value(reader.sources[1 - position]).sign())
    :lowest => (position == @winner(reader) or direction < 0.0) and @gets_through(reader, direction)
    :highest =>
      (position == @winner(reader) or direction > 0.0) and @gets_through(reader, direction)
  }
}

// Whether every way from a part to an output goes through a loop that's in manual.
fn Tick.is_cut_off(self, part: Part) -> Bool {
  readers = @parts.filter(reader => reader.sources.has(:from(part.name)))
  readers.all(
    reader => reader.shape is not :output and (@manual.has(reader.name) or @is_cut_off(reader))
  )
}

fn Tick.proportional(self, part: Part, gain: F64) -> F64 {
  gain * (@value(part.sources[0]) - @measurements[part.name])
}

fn check_values(tick: Tick) {
  for part in tick.parts {
    if part.shape is :output {
      expect tick.report.outputs[part.name].value == tick.value(:from(part.name))
      expect tick.report.outputs[part.name].in_command == tick.commander(:from(part.name))
    }

    :regulator(gain) = part.shape else continue
    status = tick.report.loops[part.name]
    expect status.setpoint == tick.value(part.sources[0])
    expect (status.mode == :manual) == tick.manual.has(part.name)
    expect status.can_rise == tick.gets_through(part, 1.0)
    expect status.can_fall == tick.gets_through(part, -1.0)
    if status.mode == :tracking { expect tick.is_cut_off(part) }
    if status.integral is some(integral) {
      unlimited = integral + tick.proportional(part, gain)
      expect status.output.is_near(unlimited.clamp(-loop_limit, loop_limit), 1e-6)
    }
  }
}

// What a loop accumulated in one tick shows in its status after the next.
fn check_integral(tick: Tick, part: Part, next: LoopStatus) {
  :regulator(gain) = part.shape else return
  before = tick.report.loops[part.name].integral else return
  after = next.integral else return
  can_rise = tick.gets_through(part, 1.0)
  can_fall = tick.gets_through(part, -1.0)
  if not can_rise { expect after <= before }
  if not can_fall { expect after >= before }
  if can_rise and can_fall {
    expect after.is_near(before + tick.proportional(part, gain) / 4.0, 1e-6)
  }
}

fn check_random_run(edit rng: Rng) {
  parts = any_wiring(edit rng)
  loops = parts.filter(part => part.shape is :regulator(_))
  var controller = Controller.new(parts.map(part => part.block()))
  var manual = Set<Text>(), previous: Tick? = none
  for _ in 0..30 {
    // These are the outputs that the next tick has to give, for loops in or just out of manual.
    var held = Map<Text, F64>(), measurements = Map<Text, F64>()
    for name in sensors + loops.map(part => part.name) { measurements[name] = any_number(edit rng) }
    for part in loops {
      name = part.name
      if rng.below(12) == 0 {
        controller.set_manual(name)
        manual.add(name)
      }

      if not manual.has(name) { continue }
      held[name] = previous.map(tick => tick.report.loops[name].output) else 0.0
      if rng.below(3) == 0 {
        held[name] = any_number(edit rng)
        controller.set_output(name, held[name])
      }

      if rng.below(3) == 0 {
        controller.set_automatic(name)
        _ = manual.swap_remove(name)
      }
    }

    report = controller.tick(1s, measurements)
    for name, output in held { expect report.loops[name].output == output }
    if previous is some(earlier) {
      for part in loops.filter(part => not held.has(part.name)) {
        check_integral(earlier, part, report.loops[part.name])
      }
    }

    tick = Tick { parts, measurements, manual, report }
    check_values(tick)
    previous = tick
  }
}

test "random wirings agree with the model" (seed: u64) {
  var rng = random.new(seed)
  for _ in 0..5 { check_random_run(edit rng) }
}

data Edge { reader: Int where 0 <= it < 5, feeder: Int where 0 <= it < 5 }

test "wiring is refused exactly when some block feeds itself" (edges: List<Edge>) {
  var blocks = List<Block>()
  for n in 0..5 {
    feeders = edges.filter(edge => edge.reader == n).map(edge => Source.from("{edge.feeder}"))
    blocks.push(cascade.lowest("{n}", feeders + [Source.fixed(0.0)]))
    blocks.push(cascade.output("output {n}", :from("{n}"), 0.0, 1.0))
  }

  // Only a circle lets a walk among five blocks go on for five steps.
  var walkers = [0, 1, 2, 3, 4].map(n => n)
  for _ in 0..5 {
    walkers = edges.filter(edge => walkers.has(edge.reader)).map(edge => edge.feeder)
  }

  if walkers.is_empty() {
    _ = Controller.new(blocks)
  } else {
    expect Controller.new(blocks) fails :circular(_)
  }
}
