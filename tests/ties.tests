// Checks what happens at ties and zeros, without any definition of "blocked". To learn whether a
// move matters, it makes that move by hand in a second controller, and looks at the valves.
import cascade { Block, Controller, Source, highest, lowest, output, pi_loop, ratio }
import random { Rng }

// The numbers are whole and few, so that ties, zeros and the ends of ranges come up all the time.
const numbers = [-2.0, 0.0, 0.0, 0.0, 1.0, 2.0]
const ranges = [(0.0, 2.0), (-2.0, 0.0), (-2.0, 2.0), (0.0, 1.0)]
const errors = [-0.5, 0.0, 0.5]
const integral_time = 4s

// A move of this share of a loop's error is too small to reach another of the numbers.
const nudge = 1.0 / 1024.0

// A loop whose error never changes. `start` is the output that the operator gives it.
data Regulator { name: Text, low: F64, high: F64, start: F64, error: F64, is_manual: Bool }

// `reuses_loops` lets a loop feed more than one input. `demand_outputs` can be added to the
// blocks, to show what each valve is asked for.
data Plant {
  reuses_loops: Bool,
  regulators: List<Regulator> = [],
  blocks: List<Block> = [],
  demand_outputs: List<Block> = [],
}

fn any_plant(edit rng: Rng, reuses_loops: Bool) -> Plant {
  var plant = Plant { reuses_loops }
  depth = 1 + rng.below(3)
  input = plant.any_source(edit rng, depth)
  _ = plant.add_valve(edit rng, input)
  plant
}

fn Plant.any_source(edit self, edit rng: Rng, depth: Int) -> Source {
  if depth == 0 or rng.below(5) == 0 { return @any_leaf(edit rng) }
  first = @any_source(edit rng, depth - 1)
  if rng.below(8) == 0 { return @add_valve(edit rng, first) }

  second = @any_source(edit rng, depth - 1)
  name = "block {@blocks.size}"
  @blocks.push(match rng.below(3) {
    0 => lowest(name, [first, second])
    1 => highest(name, [first, second])
    else => ratio(name, first, second)
  })

  :from(name)
}

fn Plant.any_leaf(edit self, edit rng: Rng) -> Source {
  number = numbers[rng.below(numbers.size)]
  if rng.below(6) == 0 { return :fixed(number) }
  if @reuses_loops and @regulators.size > 0 and rng.below(4) == 0 {
    return :from(@regulators[rng.below(@regulators.size)].name)
  }

  name = "loop {@regulators.size}"
  (low, high) = ranges[rng.below(ranges.size)]
  start = number.clamp(low, high)
  error = errors[rng.below(errors.size)]
  @regulators.push(Regulator { name, low, high, start, error, is_manual: rng.below(4) == 0 })
  @blocks.push(pi_loop(name, "zero", :fixed(error), 1.0, integral_time, low, high))
  :from(name)
}

fn Plant.add_valve(edit self, edit rng: Rng, input: Source) -> Source {
  name = "valve {@blocks.size}"
  (low, high) = ranges[rng.below(ranges.size)]
  @blocks.push(output(name, input, low, high))
  @demand_outputs.push(output("demand on {name}", input, -1000.0, 1000.0))
  :from(name)
}

// A controller whose loops are all in manual, with these outputs.
fn Plant.held_at(self, outputs: [F64]) -> Controller {
  var controller = Controller.new(@blocks)
  for index, regulator in @regulators {
    controller.set_manual(regulator.name)
    controller.set_output(regulator.name, outputs[index].clamp(regulator.low, regulator.high))
  }

  controller
}

fn Plant.started(self) -> Controller {
  var controller = @held_at(@regulators.map(regulator => regulator.start))
  for regulator in @regulators {
    if not regulator.is_manual { controller.set_automatic(regulator.name) }
  }

  controller
}

fn Plant.valves_at(self, outputs: [F64]) -> List<F64> {
  var controller = @held_at(outputs)
  tick(edit controller).outputs.map((_, valve) => valve.value)
}

fn tick(edit controller: Controller) -> cascade.Report {
  controller.tick(integral_time, Map<Text, F64>.of_pairs([("zero", 0.0)]))
}

// Returns none if the loops are still moving after a while.
fn report_at_rest(edit controller: Controller) -> cascade.Report? {
  var previous = tick(edit controller)
  for _ in 0..40 {
    report = tick(edit controller)
    if report == previous { return report }
    previous = report
  }

  none
}

fn check_no_stall(plant: Plant) {
  var controller = plant.started()
  rest = report_at_rest(edit controller) else return
  outputs = plant.regulators.map(regulator => rest.loops[regulator.name].output)
  wanted = plant.regulators.map(regulator => {
    step = if regulator.is_manual { 0.0 } else { regulator.error * nudge }
    rest.loops[regulator.name].output + step
  })

  expect plant.valves_at(wanted) == plant.valves_at(outputs)
}

test "loops only rest where following their errors together would move no valve" (seed: u64) {
  var rng = random.new(seed)
  for _ in 0..20 { check_no_stall(any_plant(edit rng, reuses_loops: true)) }
}

// Whether a nudge of one loop along its error moves a valve, with the other loops in automatic
// where they are or at either end of their ranges. It tries those from `first` on.
fn Plant.could_matter(self, nudged: Int, outputs: [F64], first: Int = 0) -> Bool {
  if first == @regulators.size {
    wanted = outputs[nudged] + @regulators[nudged].error * nudge
    return @valves_at(with_output(outputs, nudged, wanted)) != @valves_at(outputs)
  }

  other = @regulators[first]
  if first == nudged or other.is_manual { return @could_matter(nudged, outputs, first + 1) }
  [outputs[first], other.low, other.high].any(value => {
    @could_matter(nudged, with_output(outputs, first, value), first + 1)
  })
}

fn with_output(outputs: [F64], index: Int, value: F64) -> List<F64> {
  var changed = copy outputs
  changed[index] = value
  changed
}

fn Plant.starts_within_travel(self) -> Bool {
  var controller = Plant { ..self, blocks: @blocks + @demand_outputs }.started()
  outputs = tick(edit controller).outputs
  outputs.all((name, valve) => (outputs.get("demand on {name}") else valve).value == valve.value)
}

// A loop may accumulate on its way back from beyond a valve's travel, or toward winning at a
// selector, though no valve follows it yet. So those are left out.
fn check_no_windup(plant: Plant) {
  if not plant.starts_within_travel() { return }

  var controller = plant.started()
  first = tick(edit controller)
  second = tick(edit controller)
  outputs = plant.regulators.map(regulator => regulator.start)
  for index, regulator in plant.regulators {
    if not first.outputs.any((_, valve) => valve.in_command == regulator.name) { continue }
    before = first.loops[regulator.name].integral else continue
    if second.loops[regulator.name].integral != before { expect plant.could_matter(index, outputs) }
  }
}

// Each loop feeds one input here. The ways from a loop are judged one at a time, so a loop that
// cancels itself out through two of them still counts as free.
test "a loop in command only accumulates error that could move a valve" (seed: u64) {
  var rng = random.new(seed)
  for _ in 0..20 { check_no_windup(any_plant(edit rng, reuses_loops: false)) }
}
