// A slow model of a tick, which shares no code with the package. It has no passes and no running
// order, and answers each question by following the wires.
import cascade { Report, Source }
import ./generator { Part, integral_time, loop_limit, output_limit }

// One tick. The loops' outputs are read from the report, and all else is worked out from those.
// `measurements` has each sensor's last good reading, and `failed` names those that have failed.
pub data Tick {
  parts: List<Part>,
  elapsed: Duration,
  measurements: Map<Text, F64>,
  failed: Set<Text>,
  manual: Set<Text>,
  report: Report,
}

pub fn Tick.is_frozen(self, name: Str) -> Bool {
  not @manual.has(name) and @failed.has(@part(name).measurement)
}

// To the other blocks, a frozen loop is like one in manual.
pub fn Tick.is_held(self, name: Str) -> Bool { @manual.has(name) or @is_frozen(name) }

// A frozen loop that has a safe output ignores any value that it's asked to follow.
pub fn Tick.fails_safe(self, part: Part) -> Bool {
  @is_frozen(part.name) and part.safe_output is not none
}

fn Tick.part(self, name: Str) -> Part {
  @parts.first_where(part => part.name == name) else panic("every source is a part")
}

pub fn Tick.value(self, source: Source) -> F64 {
  part = match source {
    :fixed(number) => return number
    :measured(name) => return @measurements[name]
    :from(name) => @part(name)
  }

  match part.shape {
    :regulator(_) => @report.loops[part.name].output
    :ratio => @value(part.sources[0]) * @value(part.sources[1])
    :lowest | :highest => @value(part.sources[@winner(part)])
    :output => @value(part.sources[0]).clamp(-output_limit, output_limit)
  }
}

// The least and the most that the loops in automatic could make a value.
fn Tick.extremes(self, source: Source) -> [F64; 2] {
  now = @value(source)
  :from(name) = source else return [now, now]
  part = @part(name)
  if part.shape is :regulator(_) {
    return if @is_held(name) { [now, now] } else { [-loop_limit, loop_limit] }
  }

  var values = copy @extremes(part.sources[0])[..]
  for input in part.sources[1..] {
    values = @extremes(input).flat_map(end => values.map(value => match part.shape {
      :ratio => value * end
      :lowest => min(value, end)
      else => max(value, end)
    }))
  }

  if part.shape is :output {
    values = values.map(end => end.clamp(-output_limit, output_limit))
  }

  values.sort()
  [values[0], values[values.size - 1]]
}

// The values that one operand of a ratio counts on the other to have.
fn Tick.multipliers(self, ratio: Part, position: Int) -> List<F64> {
  if position == 0 and ratio.sources.all(source => @value(source) == 0.0) {
    return copy @extremes(ratio.sources[1])[..]
  }

  [@value(ratio.sources[1 - position])]
}

fn Tick.winner(self, part: Part) -> Int {
  sign = if part.shape is :lowest { 1.0 } else { -1.0 }
  part.sources.find_min_by(source => {
    value = sign * @value(source) + 0.0  // Adding 0 turns -0 into 0, so that the two tie.
    can_give_way = @extremes(source).any(end => sign * end > value)
    (value, can_give_way, @commander(source) is not none)
  }) else panic("a selector has inputs")
}

pub fn Tick.commander(self, source: Source) -> Text? {
  :from(name) = source else return none
  part = @part(name)
  match part.shape {
    :regulator(_) if @is_held(name) => name
    :regulator(_) => @commander(part.sources[0]) else name
    :ratio => @commander(part.sources[0]) else @commander(part.sources[1])
    :lowest | :highest => @commander(part.sources[@winner(part)])
    :output => @commander(part.sources[0])
  }
}

// Whether pushing a part's value in a direction, which is 1 or -1, can get through to any output.
pub fn Tick.gets_through(self, part: Part, direction: F64) -> Bool {
  if direction == 0.0 { return false }
  if part.shape is :regulator(_) and @value(:from(part.name)) * direction >= loop_limit {
    return false
  }

  @readers(part).any(((reader, position)) => @passes(reader, position, direction))
}

fn Tick.passes(self, reader: Part, position: Int, direction: F64) -> Bool {
  match reader.shape {
    :output => @value(reader.sources[0]) * direction < output_limit
    :regulator(gain) => not @is_held(reader.name) and @gets_through(reader, direction * gain.sign())
    :ratio =>
      @multipliers(reader, position).any(other => @gets_through(reader, direction * other.sign()))
    :lowest => (position == @winner(reader) or direction < 0.0) and @gets_through(reader, direction)
    :highest =>
      (position == @winner(reader) or direction > 0.0) and @gets_through(reader, direction)
  }
}

// A part that a way enters, and the position of the input that it enters by.
type Step = (Part, Int)

// Every way from a part, as far as its first output.
fn Tick.ways(self, part: Part) -> List<List<Step>> {
  @readers(part).flat_map(step => @ways_through(step))
}

fn Tick.ways_through(self, step: Step) -> List<List<Step>> {
  start: List<Step> = [step]
  if step.0.shape is :output { [start] } else { @ways(step.0).map(rest => start + rest) }
}

fn other_operand(step: Step) -> Source? {
  (reader, position) = step
  if reader.shape is :ratio { reader.sources[1 - position] } else { none }
}

fn meets_fixed_zero(way: [Step]) -> Bool {
  way.any(step => other_operand(step) == Source.fixed(0.0))
}

// Whether every way from a part meets a loop that's in manual, or a fixed zero.
pub fn Tick.is_cut_off(self, part: Part) -> Bool {
  @ways(part).all(way => meets_fixed_zero(way) or way.any(step => @manual.has(step.0.name)))
}

// Whether a way neither asks for a value nor prevents tracking.
fn Tick.has_no_say(self, way: [Step]) -> Bool {
  if meets_fixed_zero(way) { return true }
  end = way.find_where(step => @manual.has(step.0.name)) else return false
  meter = way[end].0.measurement
  @failed.has(meter) or not @measurements.has(meter) or way[..end].any(step => {
    step.0.shape is :regulator(_) and @is_frozen(step.0.name)
      or other_operand(step) is some(other) and @value(other) == 0.0
  })
}

// The inputs that a part feeds, leaving out those whose ways all have no say in its tracking.
fn Tick.readers_with_a_say(self, part: Part) -> List<Step> {
  @readers(part).filter(step => not @ways_through(step).all(way => @has_no_say(way)))
}

// Every input that a part feeds.
fn Tick.readers(self, part: Part) -> List<Step> {
  var readers = List<Step>()
  for reader in @parts {
    for position, source in reader.sources {
      if source == :from(part.name) { readers.push((reader, position)) }
    }
  }

  readers
}

fn Tick.has_loop(self, source: Source) -> Bool {
  :from(name) = source else return false
  part = @part(name)
  part.shape is :regulator(_) or part.sources.any(input => @has_loop(input))
}

// The value that a part should follow, if all its readers that have a say ask for one.
pub fn Tick.target(self, part: Part) -> F64? {
  var targets = List<F64>()
  for (reader, position) in @readers_with_a_say(part) {
    targets.push(try @asked_by(reader, position))
  }

  targets.min()
}

fn Tick.asked_by(self, reader: Part, position: Int) -> F64? {
  match reader.shape {
    :output => none
    :regulator(_) => {
      if @failed.has(reader.measurement) { return none }
      if not @manual.has(reader.name) and @target(reader) is none { return none }
      @measurements.get(reader.measurement)
    }
    :ratio => {
      other = @value(reader.sources[1 - position])
      if other == 0.0 or position == 1 and @has_loop(reader.sources[0]) { return none }
      (try @target(reader)) / other
    }
    :lowest | :highest => if @has_loop(reader.sources[position]) { @target(reader) } else { none }
  }
}

// Whether every way from a part that tracks, up to a loop in manual, enters some selector by an
// input that isn't its main one. This leaves out the ways that have no say.
pub fn Tick.stands_off(self, part: Part) -> Bool {
  @readers_with_a_say(part).all(((reader, position)) => match reader.shape {
    :output => false
    :regulator(_) => not @manual.has(reader.name) and @stands_off(reader)
    :ratio => @stands_off(reader)
    :lowest | :highest =>
      reader.sources[..position].any(source => @has_loop(source)) or @stands_off(reader)
  })
}

// Whether a way meets a factor of zero, or a loop that's held or tracking, before any ratio that
// only holds.
fn Tick.is_dead_end(self, way: [Step]) -> Bool {
  for (reader, position) in way {
    match reader.shape {
      :regulator(_) if @is_held(reader.name) or @target(reader) is not none => return true
      :ratio if @multipliers(reader, position).all(value => value == 0.0) => return true
      :ratio if reader.sources[1 - position] is not :fixed(_) => return false
      else => {}
    }
  }

  false
}

// How far a part's value can usefully go in a direction. It's counted along that direction, so a
// floor of 3 is a reach of -3. A limit that only holds has an infinite reach.
fn Tick.reach(self, part: Part, direction: F64) -> F64 {
  reaches = @readers(part).map(((reader, position)) => @reach_into(reader, position, direction))
  furthest = reaches.max() else panic("only an output goes unread")
  is_at_limit = part.shape is :regulator(_) and @value(:from(part.name)) * direction >= loop_limit
  if is_at_limit { min(furthest, loop_limit) } else { furthest }
}

fn Tick.reach_into(self, reader: Part, position: Int, direction: F64) -> F64 {
  if @passes(reader, position, direction) { return F64.infinity() }
  if @ways_through((reader, position)).all(way => @is_dead_end(way)) { return -F64.infinity() }
  match reader.shape {
    :output => output_limit
    :regulator(_) => @measurements[reader.measurement] * direction
    :ratio => {
      other = @value(reader.sources[1 - position])
      if reader.sources[1 - position] is not :fixed(_) { return F64.infinity() }
      @reach(reader, direction * other.sign()) / other.abs()
    }
    :lowest | :highest => {
      beyond = @reach(reader, direction)
      is_losing = position != @winner(reader) and (reader.shape is :lowest) == (direction > 0.0)
      if is_losing { min(beyond, @value(:from(reader.name)) * direction) } else { beyond }
    }
  }
}

pub fn Tick.proportional(self, part: Part, gain: F64) -> F64 {
  gain * (@value(part.sources[0]) - @measurements[part.measurement])
}

// The integral that a loop should end the tick with.
pub fn Tick.next_integral(self, part: Part, gain: F64, before: F64) -> F64 {
  directions = [1.0, -1.0].filter(direction => not @gets_through(part, direction))
  if directions.size == 2 or @elapsed == 0s { return before }

  share = F64(@elapsed.micros()) / F64(integral_time.micros())
  var after = before + @proportional(part, gain) * share
  if directions is [blocked] {
    excess = max(before * blocked - @reach(part, blocked), 0.0)
    after = min(after * blocked, before * blocked - excess * min(share, 1.0)) * blocked
  }

  after.clamp(min(before, -loop_limit), max(before, loop_limit))
}

// What a loop would have if it were frozen in the next tick, apart from any safe output. It has no
// old integral once it has been in manual, or has followed a value.
pub data Kept { output: F64, integral: F64? }

pub fn Tick.kept(self, part: Part, gain: F64, before: Kept) -> Kept {
  status = @report.loops[part.name]
  output = status.output
  if @manual.has(part.name) { return Kept { output, integral: none } }
  if @fails_safe(part) { return Kept { output, integral: before.integral } }
  if @target(part) is some(target) {
    followed = target.clamp(-loop_limit, loop_limit)
    if @stands_off(part) and not @is_frozen(part.name) {
      return Kept { output, integral: followed }
    }

    return Kept { output: followed, integral: none }
  }

  integral = status.integral else return before
  Kept { output, integral: @next_integral(part, gain, integral) }
}
