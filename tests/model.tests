// Checks random wirings against a slow model, which shares no code with the package. It has no
// passes and no running order, and answers each question by following the wires.
import cascade { Block, Controller, LoopStatus, Problem, Report, Source }
import random { Rng }
import ./model/gauge { Gauge, any_gauge, is_valid }

type Shape = regulator(F64) | ratio | lowest | highest | output

// `measurement` is the one that a loop controls.
data Part {
  name: Text,
  shape: Shape,
  sources: List<Source>,
  measurement: Text = "",
  safe_output: F64? = none,
}

// There are few numbers, so that ties, zeros and limits all come up often.
const numbers = [-6.0, -2.0, -1.0, 0.0, 0.5, 1.0, 2.0, 3.0, 6.0]
const meters: List<Text> = ["a", "b", "c"]
const tick_lengths = [0s, 100ms, 1s, 2500ms, 10s]
const integral_time = 4s
const loop_limit = 8.0
const output_limit = 5.0

fn any_number(edit rng: Rng) -> F64 { numbers[rng.below(numbers.size)] }

fn any_source(edit rng: Rng, earlier: [Part]) -> Source {
  if earlier.size > 0 and rng.below(4) > 0 { return :from(earlier[rng.below(earlier.size)].name) }
  if rng.below(2) == 0 { :fixed(any_number(edit rng)) } else { :measured(meters[rng.below(3)]) }
}

fn any_wiring(edit rng: Rng) -> List<Part> {
  var parts = List<Part>()
  for n in 0..=rng.below(9) {
    (shape, count): (Shape, Int) = match rng.below(9) {
      0 => (:ratio, 2)
      1 => (:lowest, 1 + rng.below(4))
      2 => (:highest, 1 + rng.below(4))
      3 => (:output, 1)
      4 | 5 => (:regulator(-0.5), 1)
      else => (:regulator(1.0), 1)
    }

    sources = List.filled_by(count, _ => any_source(edit rng, parts))
    measurement = if rng.below(5) == 0 { meters[rng.below(3)] } else { "meter {n}" }
    parts.push(Part { name: "part {n}", shape, sources, measurement })
  }

  for part in copy parts {
    if not parts.any(reader => reader.sources.has(:from(part.name))) {
      parts.push(Part { name: "after {part.name}", shape: :output, sources: [:from(part.name)] })
    }
  }

  rng.shuffle(edit parts)
  parts
}

fn Part.controls(self, measurement: Str) -> Bool {
  @shape is :regulator(_) and @measurement == measurement
}

fn Part.block(self) -> Block {
  match @shape {
    :regulator(gain) => cascade.pi_loop(
      @name,
      @measurement,
      @sources[0],
      gain,
      integral_time,
      -loop_limit,
      loop_limit,
      safe_output: @safe_output,
    )
    :ratio => cascade.ratio(@name, @sources[0], @sources[1])
    :lowest => cascade.lowest(@name, @sources)
    :highest => cascade.highest(@name, @sources)
    :output => cascade.output(@name, @sources[0], -output_limit, output_limit)
  }
}

// One tick. The loops' outputs are read from the report, and all else is worked out from those.
// `measurements` has each sensor's last good reading, and `failed` names those that have failed.
data Tick {
  parts: List<Part>,
  elapsed: Duration,
  measurements: Map<Text, F64>,
  failed: Set<Text>,
  manual: Set<Text>,
  report: Report,
}

fn Tick.is_frozen(self, name: Str) -> Bool {
  not @manual.has(name) and @failed.has(@part(name).measurement)
}

// To the other blocks, a frozen loop is like one in manual.
fn Tick.is_held(self, name: Str) -> Bool { @manual.has(name) or @is_frozen(name) }

// A frozen loop that has a safe output ignores any value that it's asked to follow.
fn Tick.fails_safe(self, part: Part) -> Bool {
  @is_frozen(part.name) and part.safe_output is not none
}

fn Tick.part(self, name: Str) -> Part {
  @parts.first_where(part => part.name == name) else panic("every source is a part")
}

fn Tick.value(self, source: Source) -> F64 {
  part = match source {
    :fixed(number) => return number
    :measured(name) => return @measurements[name]
    :from(name) => @part(name)
  }

  match part.shape {
    :regulator(_) => @report.loops[part.name].output
    :ratio => @value(part.sources[0]) * @value(part.sources[1])
    :lowest | :highest => @value(part.sources[@winner(part)])
    :output => @value(part.sources[0]).clamp(-output_limit, output_limit)
  }
}

// The least and the most that the loops in automatic could make a value.
fn Tick.extremes(self, source: Source) -> [F64; 2] {
  now = @value(source)
  :from(name) = source else return [now, now]
  part = @part(name)
  if part.shape is :regulator(_) {
    return if @is_held(name) { [now, now] } else { [-loop_limit, loop_limit] }
  }

  var values = copy @extremes(part.sources[0])[..]
  for input in part.sources[1..] {
    values = @extremes(input).flat_map(end => values.map(value => match part.shape {
      :ratio => value * end
      :lowest => min(value, end)
      else => max(value, end)
    }))
  }

  if part.shape is :output {
    values = values.map(end => end.clamp(-output_limit, output_limit))
  }

  values.sort()
  [values[0], values[values.size - 1]]
}

// The values that one operand of a ratio counts on the other to have.
fn Tick.multipliers(self, ratio: Part, position: Int) -> List<F64> {
  if position == 0 and ratio.sources.all(source => @value(source) == 0.0) {
    return copy @extremes(ratio.sources[1])[..]
  }

  [@value(ratio.sources[1 - position])]
}

fn Tick.winner(self, part: Part) -> Int {
  sign = if part.shape is :lowest { 1.0 } else { -1.0 }
  part.sources.find_min_by(source => {
    value = sign * @value(source) + 0.0  // Adding 0 turns -0 into 0, so that the two tie.
    can_give_way = @extremes(source).any(end => sign * end > value)
    (value, can_give_way, @commander(source) is not none)
  }) else panic("a selector has inputs")
}

fn Tick.commander(self, source: Source) -> Text? {
  :from(name) = source else return none
  part = @part(name)
  match part.shape {
    :regulator(_) if @is_held(name) => name
    :regulator(_) => @commander(part.sources[0]) else name
    :ratio => @commander(part.sources[0]) else @commander(part.sources[1])
    :lowest | :highest => @commander(part.sources[@winner(part)])
    :output => @commander(part.sources[0])
  }
}

// Whether pushing a part's value in a direction, which is 1 or -1, can get through to any output.
fn Tick.gets_through(self, part: Part, direction: F64) -> Bool {
  if direction == 0.0 { return false }
  if part.shape is :regulator(_) and @value(:from(part.name)) * direction >= loop_limit {
    return false
  }

  @readers(part).any(((reader, position)) => @passes(reader, position, direction))
}

fn Tick.passes(self, reader: Part, position: Int, direction: F64) -> Bool {
  match reader.shape {
    :output => @value(reader.sources[0]) * direction < output_limit
    :regulator(gain) => not @is_held(reader.name) and @gets_through(reader, direction * gain.sign())
    :ratio =>
      @multipliers(reader, position).any(other => @gets_through(reader, direction * other.sign()))
    :lowest => (position == @winner(reader) or direction < 0.0) and @gets_through(reader, direction)
    :highest =>
      (position == @winner(reader) or direction > 0.0) and @gets_through(reader, direction)
  }
}

// A part that a way enters, and the position of the input that it enters by.
type Step = (Part, Int)

// Every way from a part, as far as its first output.
fn Tick.ways(self, part: Part) -> List<List<Step>> {
  @readers(part).flat_map(step => @ways_through(step))
}

fn Tick.ways_through(self, step: Step) -> List<List<Step>> {
  start: List<Step> = [step]
  if step.0.shape is :output { [start] } else { @ways(step.0).map(rest => start + rest) }
}

fn other_operand(step: Step) -> Source? {
  (reader, position) = step
  if reader.shape is :ratio { reader.sources[1 - position] } else { none }
}

fn meets_fixed_zero(way: [Step]) -> Bool {
  way.any(step => other_operand(step) == Source.fixed(0.0))
}

// Whether every way from a part meets a loop that's in manual, or a fixed zero.
fn Tick.is_cut_off(self, part: Part) -> Bool {
  @ways(part).all(way => meets_fixed_zero(way) or way.any(step => @manual.has(step.0.name)))
}

// Whether a way neither asks for a value nor prevents tracking.
fn Tick.has_no_say(self, way: [Step]) -> Bool {
  if meets_fixed_zero(way) { return true }
  end = way.find_where(step => @manual.has(step.0.name)) else return false
  meter = way[end].0.measurement
  @failed.has(meter) or not @measurements.has(meter) or way[..end].any(step => {
    step.0.shape is :regulator(_) and @is_frozen(step.0.name)
      or other_operand(step) is some(other) and @value(other) == 0.0
  })
}

// The inputs that a part feeds, leaving out those whose ways all have no say in its tracking.
fn Tick.readers_with_a_say(self, part: Part) -> List<Step> {
  @readers(part).filter(step => not @ways_through(step).all(way => @has_no_say(way)))
}

// Every input that a part feeds.
fn Tick.readers(self, part: Part) -> List<Step> {
  var readers = List<Step>()
  for reader in @parts {
    for position, source in reader.sources {
      if source == :from(part.name) { readers.push((reader, position)) }
    }
  }

  readers
}

fn Tick.has_loop(self, source: Source) -> Bool {
  :from(name) = source else return false
  part = @part(name)
  part.shape is :regulator(_) or part.sources.any(input => @has_loop(input))
}

// The value that a part should follow, if all its readers that have a say ask for one.
fn Tick.target(self, part: Part) -> F64? {
  var targets = List<F64>()
  for (reader, position) in @readers_with_a_say(part) {
    targets.push(try @asked_by(reader, position))
  }

  targets.min()
}

fn Tick.asked_by(self, reader: Part, position: Int) -> F64? {
  match reader.shape {
    :output => none
    :regulator(_) => {
      if @failed.has(reader.measurement) { return none }
      if not @manual.has(reader.name) and @target(reader) is none { return none }
      @measurements.get(reader.measurement)
    }
    :ratio => {
      other = @value(reader.sources[1 - position])
      if other == 0.0 or position == 1 and @has_loop(reader.sources[0]) { return none }
      (try @target(reader)) / other
    }
    :lowest | :highest => if @has_loop(reader.sources[position]) { @target(reader) } else { none }
  }
}

// Whether every way from a part that tracks, up to a loop in manual, enters some selector by an
// input that isn't its main one. This leaves out the ways that have no say.
fn Tick.stands_off(self, part: Part) -> Bool {
  @readers_with_a_say(part).all(((reader, position)) => match reader.shape {
    :output => false
    :regulator(_) => not @manual.has(reader.name) and @stands_off(reader)
    :ratio => @stands_off(reader)
    :lowest | :highest =>
      reader.sources[..position].any(source => @has_loop(source)) or @stands_off(reader)
  })
}

// Whether a way meets a factor of zero, or a loop that's held or tracking, before any ratio that
// only holds.
fn Tick.is_dead_end(self, way: [Step]) -> Bool {
  for (reader, position) in way {
    match reader.shape {
      :regulator(_) if @is_held(reader.name) or @target(reader) is not none => return true
      :ratio if @multipliers(reader, position).all(value => value == 0.0) => return true
      :ratio if reader.sources[1 - position] is not :fixed(_) => return false
      else => {}
    }
  }

  false
}

// How far a part's value can usefully go in a direction. It's counted along that direction, so a
// floor of 3 is a reach of -3. A limit that only holds has an infinite reach.
fn Tick.reach(self, part: Part, direction: F64) -> F64 {
  reaches = @readers(part).map(((reader, position)) => @reach_into(reader, position, direction))
  furthest = reaches.max() else panic("only an output goes unread")
  is_at_limit = part.shape is :regulator(_) and @value(:from(part.name)) * direction >= loop_limit
  if is_at_limit { min(furthest, loop_limit) } else { furthest }
}

fn Tick.reach_into(self, reader: Part, position: Int, direction: F64) -> F64 {
  if @passes(reader, position, direction) { return F64.infinity() }
  if @ways_through((reader, position)).all(way => @is_dead_end(way)) { return -F64.infinity() }
  match reader.shape {
    :output => output_limit
    :regulator(_) => @measurements[reader.measurement] * direction
    :ratio => {
      other = @value(reader.sources[1 - position])
      if reader.sources[1 - position] is not :fixed(_) { return F64.infinity() }
      @reach(reader, direction * other.sign()) / other.abs()
    }
    :lowest | :highest => {
      beyond = @reach(reader, direction)
      is_losing = position != @winner(reader) and (reader.shape is :lowest) == (direction > 0.0)
      if is_losing { min(beyond, @value(:from(reader.name)) * direction) } else { beyond }
    }
  }
}

fn Tick.proportional(self, part: Part, gain: F64) -> F64 {
  gain * (@value(part.sources[0]) - @measurements[part.measurement])
}

// The integral that a loop should end the tick with.
fn Tick.next_integral(self, part: Part, gain: F64, before: F64) -> F64 {
  directions = [1.0, -1.0].filter(direction => not @gets_through(part, direction))
  if directions.size == 2 or @elapsed == 0s { return before }

  share = F64(@elapsed.micros()) / F64(integral_time.micros())
  var after = before + @proportional(part, gain) * share
  if directions is [blocked] {
    excess = max(before * blocked - @reach(part, blocked), 0.0)
    after = min(after * blocked, before * blocked - excess * min(share, 1.0)) * blocked
  }

  after.clamp(min(before, -loop_limit), max(before, loop_limit))
}

fn check_values(tick: Tick) {
  for part in tick.parts {
    if part.shape is :output {
      expect tick.report.outputs[part.name].value == tick.value(:from(part.name))
      expect tick.report.outputs[part.name].in_command == tick.commander(:from(part.name))
    }

    :regulator(gain) = part.shape else continue
    status = tick.report.loops[part.name]
    expect status.setpoint == tick.value(part.sources[0])
    expect (status.mode == :manual) == tick.manual.has(part.name)
    expect status.can_rise == tick.gets_through(part, 1.0)
    expect status.can_fall == tick.gets_through(part, -1.0)
    if status.mode == :tracking { expect tick.is_cut_off(part) }
    expect (status.mode == :frozen) == tick.is_frozen(part.name)
    expect (status.mode == :automatic)
      == (not tick.is_held(part.name) and tick.target(part) is none)
    expect (status.mode == :automatic) == (status.integral is not none)
    if status.integral is some(integral) {
      unlimited = integral + tick.proportional(part, gain)
      expect status.output.is_near(unlimited.clamp(-loop_limit, loop_limit), 1e-6)
    }
  }
}

// What a loop accumulated in one tick shows in its status after the next.
fn check_integral(tick: Tick, part: Part, next: LoopStatus) {
  :regulator(gain) = part.shape else return
  before = tick.report.loops[part.name].integral else return
  after = next.integral else return
  can_rise = tick.gets_through(part, 1.0)
  can_fall = tick.gets_through(part, -1.0)
  if not can_rise { expect after <= before }
  if not can_fall { expect after >= before }
  expect after.is_near(tick.next_integral(part, gain, before), 1e-6)
}

// A loop that tracked in one tick starts the next from what it was asked to follow. That's its
// integral if it stood off, and otherwise its output. A frozen loop doesn't stand off.
fn check_tracking(tick: Tick, part: Part, next: Tick) {
  :regulator(gain) = part.shape else return
  if tick.manual.has(part.name) or tick.fails_safe(part) or next.fails_safe(part) { return }
  followed = (tick.target(part) else return).clamp(-loop_limit, loop_limit)
  status = next.report.loops[part.name]
  if not tick.stands_off(part) or tick.is_frozen(part.name) {
    expect status.output == followed
    return
  }

  if next.is_frozen(part.name) { return }
  proportional = gain * (status.setpoint - next.measurements[part.measurement])
  expect status.output == (followed + proportional).clamp(-loop_limit, loop_limit)
  if status.mode == :automatic { expect status.integral == followed }
}

// What a loop would have if it were frozen in the next tick, apart from any safe output. It has no
// old integral once it has been in manual, or has followed a value.
data Kept { output: F64, integral: F64? }

fn Tick.kept(self, part: Part, gain: F64, before: Kept) -> Kept {
  status = @report.loops[part.name]
  output = status.output
  if @manual.has(part.name) { return Kept { output, integral: none } }
  if @fails_safe(part) { return Kept { output, integral: before.integral } }
  if @target(part) is some(target) {
    followed = target.clamp(-loop_limit, loop_limit)
    if @stands_off(part) and not @is_frozen(part.name) {
      return Kept { output, integral: followed }
    }

    return Kept { output: followed, integral: none }
  }

  integral = status.integral else return before
  Kept { output, integral: @next_integral(part, gain, integral) }
}

fn check_freezing(tick: Tick, part: Part, gain: F64, kept: Kept, was_frozen: Bool) {
  status = tick.report.loops[part.name]
  if was_frozen or tick.is_frozen(part.name) { expect status.output == kept.output }
  if not was_frozen { return }

  integral = status.integral else return
  proportional = tick.proportional(part, gain)
  if kept.integral is some(earlier)
      and (earlier + proportional).clamp(-loop_limit, loop_limit) == kept.output {
    expect integral.is_near(earlier, 1e-6)
  } else {
    expect integral.is_near(kept.output - proportional, 1e-6)
  }
}

// Tries to change a part's setpoint or factor, which only works if it's a fixed one.
fn change_setting(edit rng: Rng, edit controller: Controller, edit part: Part) {
  name = part.name
  value = any_number(edit rng)
  match (part.shape, part.sources.last()) {
    (:regulator(_), some(:fixed(_))) => {
      controller.set_setpoint(name, value)
      part.sources[0] = :fixed(value)
    }
    (:ratio, some(:fixed(_))) => {
      controller.set_factor(name, value)
      part.sources[1] = :fixed(value)
    }
    (:regulator(_), _) => expect controller.set_setpoint(name, value) fails Problem.not_fixed(name)
    (:ratio, _) => expect controller.set_factor(name, value) fails Problem.not_fixed(name)
    else => {
      expect controller.set_setpoint(name, value) fails Problem.not_a_loop(name)
      expect controller.set_factor(name, value) fails Problem.not_a_ratio(name)
    }
  }
}

// Has each instrument that has a sensor take its reading. If one that's a block's input has never
// been good, the tick is refused, and it's given a valid reading.
fn read_gauges(
  edit rng: Rng,
  edit controller: Controller,
  parts: [Part],
  edit gauges: Map<Text, Gauge>,
  edit measurements: Map<Text, F64>,
) {
  var needed = List<Text>()
  for name, edit gauge in gauges {
    reading = gauge.any_reading(edit rng, measurements[name])
    if reading is some(value) {
      measurements[name] = value
    } else {
      _ = measurements.swap_remove(name)
    }

    is_input = parts.any(part => part.sources.has(:measured(name)))
    if is_input and gauge.last_good() is none and not is_valid(reading) { needed.push(name) }
  }

  for name in needed {
    expect controller.tick(1s, measurements) fails :bad_measurement(_)
    measurements[name] = 1.0
  }
}

// Takes away one measurement that has no sensor. If the tick needs it, the tick is refused and it's
// put back.
fn lose_measurement(
  edit rng: Rng,
  edit controller: Controller,
  parts: [Part],
  manual: Set<Text>,
  gauges: Map<Text, Gauge>,
  edit measurements: Map<Text, F64>,
) {
  lost = rng.choice(measurements.keys().filter(name => not gauges.has(name))) else return
  reading = measurements.swap_remove(lost) else panic("it's one of the keys")
  is_needed = parts.any(part => {
    part.sources.has(:measured(lost)) or part.controls(lost) and not manual.has(part.name)
  })

  if is_needed {
    expect controller.tick(1s, measurements) fails Problem.bad_measurement(lost)
    measurements[lost] = reading
  }
}

// Gives a sensor to most of the measurements that are read.
fn any_gauges(edit rng: Rng, parts: [Part]) -> Map<Text, Gauge> {
  var gauges = Map<Text, Gauge>()
  for name in meters + parts.map(part => part.measurement) {
    is_read = parts.any(part => part.controls(name) or part.sources.has(:measured(name)))
    if is_read and rng.below(3) > 0 { gauges[name] = any_gauge(edit rng) }
  }

  gauges
}

// Gives a safe output to most of the loops that have a sensor.
fn add_safe_outputs(edit rng: Rng, edit parts: List<Part>, gauges: Map<Text, Gauge>) {
  for edit part in parts {
    if part.shape is :regulator(_) and gauges.has(part.measurement) and rng.below(3) > 0 {
      part.safe_output = rng.choice(numbers[..] + [-loop_limit, loop_limit])
    }
  }
}

fn check_random_run(edit rng: Rng, has_sensors: Bool, has_safe_outputs: Bool = false) {
  var parts = any_wiring(edit rng)
  loops = parts.filter(part => part.shape is :regulator(_))
  var gauges = if has_sensors { any_gauges(edit rng, parts) } else { Map() }
  if has_safe_outputs { add_safe_outputs(edit rng, edit parts, gauges) }
  sensors = gauges.map((name, gauge) => gauge.sensor(name))
  var controller = Controller.new(parts.map(part => part.block()), sensors)
  var kept = Map.of(loops, part => (part.name, Kept { output: 0.0, integral: 0.0 }))
  var manual = Set<Text>(), previous: Tick? = none
  for _ in 0..30 {
    // These are the outputs that the next tick has to give, for loops in or just out of manual.
    var held = Map<Text, F64>(), measurements = Map<Text, F64>()
    for name in meters + loops.map(part => part.measurement) {
      measurements[name] = any_number(edit rng)
    }

    for part in loops {
      name = part.name
      if rng.below(12) == 0 {
        controller.set_manual(name)
        manual.add(name)
      }

      if not manual.has(name) { continue }
      held[name] = previous.map(tick => tick.report.loops[name].output) else 0.0
      if rng.below(3) == 0 {
        held[name] = any_number(edit rng)
        controller.set_output(name, held[name])
      }

      if rng.below(3) == 0 {
        controller.set_automatic(name)
        _ = manual.swap_remove(name)
      }
    }

    changed = rng.below(parts.size)
    if rng.below(2) == 0 {
      change_setting(edit rng, edit controller, edit parts[changed])
    }

    read_gauges(edit rng, edit controller, parts, edit gauges, edit measurements)
    if rng.below(3) == 0 {
      lose_measurement(edit rng, edit controller, parts, manual, gauges, edit measurements)
    }

    elapsed = tick_lengths[rng.below(tick_lengths.size)]
    report = controller.tick(elapsed, measurements)
    var failed = Set<Text>()
    expect report.sensors.size == gauges.size
    for name, edit gauge in gauges {
      gauge.record(elapsed, measurements.swap_remove(name))
      expect report.sensors[name] == gauge.status()
      if gauge.status() == :failed { failed.add(name) }
      if gauge.last_good() is some(value) { measurements[name] = value }
    }

    tick = Tick { parts, elapsed, measurements, failed, manual, report }
    for name, output in held {
      expect report.loops[name].output == output
      kept[name] = Kept { output, integral: none }
    }

    for part in parts {
      :regulator(gain) = part.shape else continue
      was_frozen = previous is some(earlier) and earlier.is_frozen(part.name)
      if tick.fails_safe(part) and not held.has(part.name) {
        expect report.loops[part.name].output == part.safe_output
      } else {
        check_freezing(tick, part, gain, kept[part.name], was_frozen)
      }

      kept[part.name] = tick.kept(part, gain, kept[part.name])
    }

    if previous is some(earlier) {
      for part in earlier.parts.filter(part => part.shape is :regulator(_)) {
        if held.has(part.name) { continue }
        check_integral(earlier, part, report.loops[part.name])
        check_tracking(earlier, part, tick)
      }
    }

    check_values(tick)
    previous = tick
  }
}

test "random wirings agree with the model" (seed: u64) {
  var rng = random.new(seed)
  for _ in 0..5 { check_random_run(edit rng, has_sensors: false) }
}

test "random wirings whose sensors fail and recover agree with the model" (seed: u64) {
  var rng = random.new(seed)
  for _ in 0..5 { check_random_run(edit rng, has_sensors: true) }
}

test "random wirings with safe outputs agree with the model" (seed: u64) {
  var rng = random.new(seed)
  for _ in 0..5 {
    check_random_run(edit rng, has_sensors: true, has_safe_outputs: true)
  }
}

// The twin is given other values for the readings that aren't believed, and must never differ.
fn check_twins(edit rng: Rng) {
  parts = any_wiring(edit rng)
  var gauges = any_gauges(edit rng, parts)
  sensors = gauges.map((name, gauge) => gauge.sensor(name))
  var controller = Controller.new(parts.map(part => part.block()), sensors), twin = copy controller
  for _ in 0..30 {
    changed = parts[rng.below(parts.size)]
    if changed.shape is :regulator(_) and rng.below(3) == 0 {
      controller.set_manual(changed.name)
      twin.set_manual(changed.name)
    } else if changed.shape is :regulator(_) {
      controller.set_automatic(changed.name)
      twin.set_automatic(changed.name)
    }

    names = meters + parts.map(part => part.measurement)
    var measurements = Map.of(names, name => (name, any_number(edit rng)))
    read_gauges(edit rng, edit controller, parts, edit gauges, edit measurements)
    report = controller.tick(1s, measurements)
    for name, edit gauge in gauges {
      reading = measurements.get(name)
      gauge.record(1s, reading)
      if gauge.status() != :good {
        measurements[name] = if is_valid(reading) { 2.75 } else { 77.0 }
      }
    }

    expect twin.tick(1s, measurements) == report
  }
}

test "the value of a bad or ignored reading never shows, in that tick or later" (seed: u64) {
  var rng = random.new(seed)
  for _ in 0..5 { check_twins(edit rng) }
}

data Edge { reader: Int where 0 <= it < 5, feeder: Int where 0 <= it < 5 }

test "wiring is refused exactly when some block feeds itself" (edges: List<Edge>) {
  var blocks = List<Block>()
  for n in 0..5 {
    feeders = edges.filter(edge => edge.reader == n).map(edge => Source.from("{edge.feeder}"))
    blocks.push(cascade.lowest("{n}", feeders + [Source.fixed(0.0)]))
    blocks.push(cascade.output("output {n}", :from("{n}"), 0.0, 1.0))
  }

  // Only a circle lets a walk among five blocks go on for five steps.
  var walkers = [0, 1, 2, 3, 4].map(n => n)
  for _ in 0..5 {
    walkers = edges.filter(edge => walkers.has(edge.reader)).map(edge => edge.feeder)
  }

  if walkers.is_empty() {
    _ = Controller.new(blocks)
  } else {
    expect Controller.new(blocks) fails :circular(_)
  }
}
