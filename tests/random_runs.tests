// Runs random wirings, with an operator who meddles, and checks each tick against the model.
import cascade { Controller, Problem }
import random { Rng }
import ./model/checks { check_freezing, check_integral, check_tracking, check_values }
import ./model/gauge { Gauge }
import ./model/generator {
  Part, add_safe_outputs, any_gauges, any_number, any_wiring, meters, read_gauges,
}
import ./model/tick { Kept, Tick }

const tick_lengths = [0s, 100ms, 1s, 2500ms, 10s]

// A controller, and what the model has to remember of it from one tick to the next.
data Trial {
  controller: Controller,
  parts: List<Part>,
  gauges: Map<Text, Gauge>,
  kept: Map<Text, Kept>,
  manual: Set<Text> = Set(),
  previous: Tick? = none,
}

fn loops_in(parts: [Part]) -> List<Part> { parts.filter(part => part.shape is :regulator(_)) }

fn any_trial(edit rng: Rng, has_sensors: Bool, has_safe_outputs: Bool) -> Trial {
  var parts = any_wiring(edit rng)
  gauges = if has_sensors { any_gauges(edit rng, parts) } else { Map() }
  if has_safe_outputs { add_safe_outputs(edit rng, edit parts, gauges) }
  sensors = gauges.map((name, gauge) => gauge.sensor(name))
  controller = Controller.new(parts.map(part => part.block()), sensors)
  kept = Map.of(loops_in(parts), part => (part.name, Kept { output: 0.0, integral: 0.0 }))
  Trial { controller, parts, gauges, kept }
}

fn check_random_run(edit rng: Rng, has_sensors: Bool, has_safe_outputs: Bool = false) {
  var trial = any_trial(edit rng, has_sensors, has_safe_outputs)
  names = meters + loops_in(trial.parts).map(part => part.measurement)
  for _ in 0..30 {
    var measurements = Map.of(names, name => (name, any_number(edit rng)))
    held = trial.change_modes(edit rng)
    changed = rng.below(trial.parts.size)
    if rng.below(2) == 0 {
      change_setting(edit rng, edit trial.controller, edit trial.parts[changed])
    }

    read_gauges(edit rng, edit trial.controller, trial.parts, edit trial.gauges, edit measurements)
    if rng.below(3) == 0 { trial.lose_measurement(edit rng, edit measurements) }

    tick = trial.run(tick_lengths[rng.below(tick_lengths.size)], measurements)
    trial.check_held_and_frozen(tick, held)
    trial.check_against_previous(tick, held)
    check_values(tick)
    trial.previous = tick
  }
}

// Takes some loops to manual, moves some, and hands some back. Returns the outputs that the next
// tick has to give, for loops in or just out of manual.
fn Trial.change_modes(edit self, edit rng: Rng) -> Map<Text, F64> {
  var held = Map<Text, F64>()
  for part in loops_in(@parts) {
    name = part.name
    if rng.below(12) == 0 {
      @controller.set_manual(name)
      @manual.add(name)
    }

    if not @manual.has(name) { continue }
    held[name] = @previous.map(tick => tick.report.loops[name].output) else 0.0
    if rng.below(3) == 0 {
      held[name] = any_number(edit rng)
      @controller.set_output(name, held[name])
    }

    if rng.below(3) == 0 {
      @controller.set_automatic(name)
      _ = @manual.swap_remove(name)
    }
  }

  held
}

// Tries to change a part's setpoint or factor, which only works if it's a fixed one.
fn change_setting(edit rng: Rng, edit controller: Controller, edit part: Part) {
  name = part.name
  value = any_number(edit rng)
  match (part.shape, part.sources.last()) {
    (:regulator(_), some(:fixed(_))) => {
      controller.set_setpoint(name, value)
      part.sources[0] = :fixed(value)
    }
    (:ratio, some(:fixed(_))) => {
      controller.set_factor(name, value)
      part.sources[1] = :fixed(value)
    }
    (:regulator(_), _) => expect controller.set_setpoint(name, value) fails Problem.not_fixed(name)
    (:ratio, _) => expect controller.set_factor(name, value) fails Problem.not_fixed(name)
    else => {
      expect controller.set_setpoint(name, value) fails Problem.not_a_loop(name)
      expect controller.set_factor(name, value) fails Problem.not_a_ratio(name)
    }
  }
}

// Takes away one measurement that has no sensor. If the tick needs it, the tick is refused and it's
// put back.
fn Trial.lose_measurement(edit self, edit rng: Rng, edit measurements: Map<Text, F64>) {
  lost = rng.choice(measurements.keys().filter(name => not @gauges.has(name))) else return
  reading = measurements.swap_remove(lost) else panic("it's one of the keys")
  is_needed = @parts.any(part => {
    part.sources.has(:measured(lost)) or part.controls(lost) and not @manual.has(part.name)
  })

  if is_needed {
    expect @controller.tick(1s, measurements) fails Problem.bad_measurement(lost)
    measurements[lost] = reading
  }
}

// Gives the controller and the models of its sensors the same readings, and checks that they agree.
fn Trial.run(edit self, elapsed: Duration, readings: Map<Text, F64>) -> Tick {
  report = @controller.tick(elapsed, readings)
  expect report.sensors.size == @gauges.size

  var measurements = copy readings, failed = Set<Text>()
  for name, edit gauge in @gauges {
    gauge.record(elapsed, measurements.swap_remove(name))
    expect report.sensors[name] == gauge.status()
    if gauge.status() == :failed { failed.add(name) }
    if gauge.last_good() is some(value) { measurements[name] = value }
  }

  Tick { parts: @parts, elapsed, measurements, failed, manual: @manual, report }
}

// Checks the loops that are in manual or frozen, or have just stopped being so, and notes what each
// loop keeps for the next tick.
fn Trial.check_held_and_frozen(edit self, tick: Tick, held: Map<Text, F64>) {
  for name, output in held {
    expect tick.report.loops[name].output == output
    @kept[name] = Kept { output, integral: none }
  }

  for part in @parts {
    :regulator(gain) = part.shape else continue
    was_frozen = @previous is some(earlier) and earlier.is_frozen(part.name)
    if tick.fails_safe(part) and not held.has(part.name) {
      expect tick.report.loops[part.name].output == part.safe_output
    } else {
      check_freezing(tick, part, gain, @kept[part.name], was_frozen)
    }

    @kept[part.name] = tick.kept(part, gain, @kept[part.name])
  }
}

// Checks what each loop accumulated or tracked in the tick before, unless it has been in manual.
fn Trial.check_against_previous(self, tick: Tick, held: Map<Text, F64>) {
  earlier = @previous else return
  for part in loops_in(earlier.parts) {
    if held.has(part.name) { continue }
    check_integral(earlier, part, tick.report.loops[part.name])
    check_tracking(earlier, part, tick)
  }
}

test "random wirings agree with the model" (seed: u64) {
  var rng = random.new(seed)
  for _ in 0..5 { check_random_run(edit rng, has_sensors: false) }
}

test "random wirings whose sensors fail and recover agree with the model" (seed: u64) {
  var rng = random.new(seed)
  for _ in 0..5 { check_random_run(edit rng, has_sensors: true) }
}

test "random wirings with safe outputs agree with the model" (seed: u64) {
  var rng = random.new(seed)
  for _ in 0..5 {
    check_random_run(edit rng, has_sensors: true, has_safe_outputs: true)
  }
}
