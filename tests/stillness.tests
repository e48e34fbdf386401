// Checks that closing a cascade behind selectors leaves the valve still. It has no idea of which
// loop tracks or how, and only watches the valve.
import cascade { Block, Controller, Source, highest, lowest, output, pi_loop, ratio, sensor }
import random { Rng }

const factors = [-2.0, -0.5, 0.7, 1.0, 3.0]
const tick_lengths = [100ms, 1s, 4s]

// No loop needs more than this to follow the plant, through any of the ratios.
const loop_limit = 10_000.0

// This is enough for a reading to reach the outermost loop, since each follows one tick late.
const settling_ticks = 6

data Plant {
  margins: List<F64>,  // Each override is one of these short of its limit.
  blocks: List<Block> = [],
  loops: List<Text> = [],            // These are the outer loops.
  overrides: List<Text> = [],        // These are the outer loops that are part of an override.
  signals: List<Source> = [],        // These are all the blocks on the way to the inner loop.
  readings: Map<Text, F64> = Map(),  // Each is as it is once the plant has settled.
  parked: List<Text> = [],           // These loops of standby units stay in manual.
  unmetered: List<Text> = [],        // These have a sensor, and never a reading.
}

// One block of a standby unit.
type Stage = automatic | frozen | manual | meter_off | factor | measured_zero | fixed_zero | limit

fn any_of(edit rng: Rng, numbers: [F64]) -> F64 { numbers[rng.below(numbers.size)] }

fn any_level(edit rng: Rng) -> F64 { F64(rng.below(101)) }

// `lean` is the way in which the loops behind the source would like to move it. It's 0 for the main
// loop, which is at its setpoint. An override that isn't past its limit leans away from winning.
fn Plant.any_source(edit self, edit rng: Rng, depth: Int, lean: F64) -> Source {
  shape = if depth == 0 { 0 } else { rng.below(5) }
  source = match shape {
    0 => @add_loop(edit rng, lean, none)
    1 => @add_loop(edit rng, lean, depth - 1)
    2 => @add_ratio(edit rng, depth - 1, lean)
    else => @add_selector(edit rng, depth - 1, lean)
  }

  @signals.push(source)
  source
}

// With a depth, the loop's setpoint comes from further loops.
fn Plant.add_loop(edit self, edit rng: Rng, lean: F64, depth: Int?) -> Source {
  gain = any_of(edit rng, factors)
  reading = any_level(edit rng)
  setpoint: Source = match depth {
    some(left) => @any_source(edit rng, left, lean * gain.sign())
    none => :fixed(reading + lean * gain.sign() * any_of(edit rng, @margins))
  }

  name = "loop {@blocks.size}"
  bias = any_level(edit rng)
  @blocks.push(pi_loop(name, name, setpoint, gain, 8s, -loop_limit, loop_limit, bias: bias))
  @loops.push(name)
  if lean != 0.0 { @overrides.push(name) }
  @readings[name] = reading
  :from(name)
}

fn Plant.add_ratio(edit self, edit rng: Rng, depth: Int, lean: F64) -> Source {
  factor = any_of(edit rng, factors)
  driven = @any_source(edit rng, depth, lean * factor.sign())
  name = "ratio {@blocks.size}"
  @readings[name] = factor
  other: Source = if rng.below(2) == 0 { :fixed(factor) } else { :measured(name) }
  @blocks.push(
    if rng.below(2) == 0 { ratio(name, driven, other) } else { ratio(name, other, driven) }
  )
  :from(name)
}

fn Plant.add_selector(edit self, edit rng: Rng, depth: Int, lean: F64) -> Source {
  away = any_of(edit rng, [1.0, -1.0])
  var inputs: List<Source> = [@any_source(edit rng, depth, lean)]
  for _ in 0..=rng.below(2) { inputs.push(@any_source(edit rng, depth, away)) }
  if rng.below(3) == 0 {
    inputs.insert(rng.below(inputs.size), :fixed(away * loop_limit))
  }

  name = "selector {@blocks.size}"
  @blocks.push(if away > 0.0 { lowest(name, inputs) } else { highest(name, inputs) })
  :from(name)
}

// Whether a unit is out of service, and has no reading that could be followed back through it.
fn is_standby(stages: [Stage]) -> Bool {
  if stages.has(:fixed_zero) { return true }
  parked = stages.find_where(stage => stage is :manual | :meter_off) else return false
  stages[..parked + 1].any(stage => stage is :meter_off | :frozen | :measured_zero)
}

// Any block on the way to the inner loop also feeds a standby unit, which has its own valve.
fn Plant.add_standby(edit self, edit rng: Rng) {
  var stages = List<Stage>()
  while not is_standby(stages) {
    stages = List.filled_by(1 + rng.below(4), _ => Stage.all[rng.below(Stage.all.size)])
  }

  var signal = @signals[rng.below(@signals.size)]
  for stage in stages { signal = @add_stage(edit rng, stage, signal) }
  @blocks.push(output("standby {@blocks.size}", signal, 0.0, 100.0))
}

fn Plant.add_stage(edit self, edit rng: Rng, stage: Stage, signal: Source) -> Source {
  name = "standby {@blocks.size}"
  if stage is :manual | :meter_off { @parked.push(name) }
  match stage {
    :frozen | :meter_off => @unmetered.push(name)
    :measured_zero => @readings[name] = 0.0
    else => @readings[name] = any_of(edit rng, factors)
  }

  other: Source = if stage is :fixed_zero { :fixed(0.0) } else { :measured(name) }
  (first, second) = if rng.below(2) == 0 { (signal, other) } else { (other, signal) }
  @blocks.push(match stage {
    :factor | :measured_zero | :fixed_zero => ratio(name, first, second)
    :limit => lowest(name, [first, second])
    else => pi_loop(name, name, signal, 1.0, 8s, 0.0, 100.0)
  })

  :from(name)
}

fn any_plant(edit rng: Rng, margins: [F64] = [0.0, 1.0, 20.0]) -> Plant {
  var plant = Plant { margins }
  depth = rng.below(3)
  target = plant.add_selector(edit rng, depth, 0.0)
  plant.signals.push(target)
  plant.blocks.push(pi_loop("flow", "flow", target, 0.5, 4s, 0.0, 100.0))
  plant.blocks.push(output("valve", :from("flow"), 0.0, 100.0))
  plant.readings["flow"] = any_level(edit rng)
  plant
}

// The operator moves the valve and any of the outer loops, while every reading wanders.
fn Plant.meddle(self, edit rng: Rng, edit controller: Controller) {
  for _ in 0..rng.below(8) {
    controller.set_output("flow", any_level(edit rng))
    name = @loops[rng.below(@loops.size)]
    if rng.below(2) == 0 {
      controller.set_manual(name)
      controller.set_output(name, any_level(edit rng))
    }

    _ = controller.tick(1s, Map.of(@readings.keys(), meter => (meter, any_level(edit rng))))
  }

  for name in @loops { controller.set_automatic(name) }
}

fn check_valve_stays(edit rng: Rng, loses_sensors: Bool, standbys: Int = 0) {
  var plant = any_plant(edit rng)
  for _ in 0..standbys { plant.add_standby(edit rng) }
  lost = plant.loops.filter(_ => loses_sensors and rng.below(3) == 0)
  sensors = (lost + plant.unmetered).map(name => sensor(name, 0.0, 100.0))
  var controller = Controller.new(plant.blocks, sensors)
  for name in plant.parked { controller.set_manual(name) }
  _ = controller.tick(1s, plant.readings)
  for name in lost { plant.readings[name] = -9999.0 }
  controller.set_manual("flow")
  plant.meddle(edit rng, edit controller)
  opening = any_level(edit rng)
  controller.set_output("flow", opening)
  for _ in 0..settling_ticks { _ = controller.tick(1s, plant.readings) }

  controller.set_automatic("flow")
  for _ in 0..20 {
    report = controller.tick(tick_lengths[rng.below(tick_lengths.size)], plant.readings)
    expect report.outputs["valve"].value.is_near(opening, 1e-9)
  }
}

test "whatever the operator did in manual, closing the cascade leaves the valve still" (seed: u64) {
  var rng = random.new(seed)
  for _ in 0..5 { check_valve_stays(edit rng, loses_sensors: false) }
}

test "closing the cascade leaves the valve still, whichever outer loops are frozen" (seed: u64) {
  var rng = random.new(seed)
  for _ in 0..5 { check_valve_stays(edit rng, loses_sensors: true) }
}

test "closing the cascade leaves the valve still, whatever standby units are fed too" (seed: u64) {
  var rng = random.new(seed)
  for standbys in 1..=5 {
    check_valve_stays(edit rng, loses_sensors: standbys % 2 == 0, standbys)
  }
}

// No gains or factors on the way can shrink a margin of 20 to the size of the nudge.
fn check_margins_are_kept(edit rng: Rng) {
  var plant = any_plant(edit rng, margins: [20.0])
  var controller = Controller.new(plant.blocks)
  controller.set_manual("flow")
  plant.meddle(edit rng, edit controller)
  controller.set_output("flow", 50.0)
  for _ in 0..settling_ticks { _ = controller.tick(1s, plant.readings) }

  controller.set_automatic("flow")
  for _ in 0..=rng.below(20) { _ = controller.tick(1s, plant.readings) }
  nudged = plant.overrides[rng.below(plant.overrides.size)]
  plant.readings[nudged] += any_of(edit rng, [1.0, -1.0])
  expect controller.tick(1s, plant.readings).outputs["valve"].value.is_near(50.0, 1e-9)
}

test "after manual, a nudge to any reading of an idle override leaves the valve still" (seed: u64) {
  var rng = random.new(seed)
  for _ in 0..5 { check_margins_are_kept(edit rng) }
}
