// Checks what happens at ties and zeros, without any definition of "blocked". To learn whether a
// move matters, it makes that move by hand in a second controller, and looks at the valves.
import cascade { Block, Controller, Source, highest, lowest, output, pi_loop, ratio }
import random { Rng }

// The numbers are whole and few, so that ties, zeros and the ends of ranges come up all the time.
const numbers = [-2.0, 0.0, 0.0, 0.0, 1.0, 2.0]
const ranges = [(0.0, 2.0), (-2.0, 0.0), (-2.0, 2.0), (0.0, 1.0)]
const errors = [-0.5, 0.0, 0.5]
const integral_time = 4s

// A move of this share of a loop's error is too small to reach another of the numbers.
const nudge = 1.0 / 1024.0

// A loop whose error never changes. `start` is the output that the operator gives it.
data Regulator { name: Text, low: F64, high: F64, start: F64, error: F64, is_manual: Bool }

data Plant { regulators: List<Regulator> = [], blocks: List<Block> = [] }

fn any_plant(edit rng: Rng, depth: Int) -> Plant {
  var plant = Plant {}
  input = plant.any_source(edit rng, depth)
  _ = plant.add_valve(edit rng, input)
  plant
}

fn Plant.any_source(edit self, edit rng: Rng, depth: Int) -> Source {
  if depth == 0 or rng.below(5) == 0 { return @any_leaf(edit rng) }
  first = @any_source(edit rng, depth - 1)
  if rng.below(8) == 0 { return @add_valve(edit rng, first) }

  second = @any_source(edit rng, depth - 1)
  name = "block {@blocks.size}"
  @blocks.push(match rng.below(3) {
    0 => lowest(name, [first, second])
    1 => highest(name, [first, second])
    else => ratio(name, first, second)
  })

  :from(name)
}

fn Plant.any_leaf(edit self, edit rng: Rng) -> Source {
  number = numbers[rng.below(numbers.size)]
  if rng.below(6) == 0 { return :fixed(number) }
  if @regulators.size > 0 and rng.below(4) == 0 {
    return :from(@regulators[rng.below(@regulators.size)].name)
  }

  name = "loop {@regulators.size}"
  (low, high) = ranges[rng.below(ranges.size)]
  start = number.clamp(low, high)
  error = errors[rng.below(errors.size)]
  @regulators.push(Regulator { name, low, high, start, error, is_manual: rng.below(4) == 0 })
  @blocks.push(pi_loop(name, "zero", :fixed(error), 1.0, integral_time, low, high))
  :from(name)
}

fn Plant.add_valve(edit self, edit rng: Rng, input: Source) -> Source {
  name = "valve {@blocks.size}"
  (low, high) = ranges[rng.below(ranges.size)]
  @blocks.push(output(name, input, low, high))
  :from(name)
}

// A controller whose loops are all in manual, with these outputs.
fn Plant.held_at(self, outputs: [F64]) -> Controller {
  var controller = Controller.new(@blocks)
  for index, regulator in @regulators {
    controller.set_manual(regulator.name)
    controller.set_output(regulator.name, outputs[index].clamp(regulator.low, regulator.high))
  }

  controller
}

fn Plant.started(self) -> Controller {
  var controller = @held_at(@regulators.map(regulator => regulator.start))
  for regulator in @regulators {
    if not regulator.is_manual { controller.set_automatic(regulator.name) }
  }

  controller
}

fn Plant.valves_at(self, outputs: [F64]) -> List<F64> {
  var controller = @held_at(outputs)
  tick(edit controller).outputs.map((_, valve) => valve.value)
}

fn tick(edit controller: Controller) -> cascade.Report {
  controller.tick(integral_time, Map<Text, F64>.of_pairs([("zero", 0.0)]))
}

// Returns none if the loops are still moving after a while.
fn report_at_rest(edit controller: Controller) -> cascade.Report? {
  var previous = tick(edit controller)
  for _ in 0..40 {
    report = tick(edit controller)
    if report == previous { return report }
    previous = report
  }

  none
}

fn check_no_stall(plant: Plant) {
  var controller = plant.started()
  rest = report_at_rest(edit controller) else return
  outputs = plant.regulators.map(regulator => rest.loops[regulator.name].output)
  wanted = plant.regulators.map(regulator => {
    step = if regulator.is_manual { 0.0 } else { regulator.error * nudge }
    rest.loops[regulator.name].output + step
  })

  expect plant.valves_at(wanted) == plant.valves_at(outputs)
}

test "loops only rest where following their errors together would move no valve" (seed: u64) {
  var rng = random.new(seed)
  for _ in 0..20 { check_no_stall(any_plant(edit rng, depth: 1 + rng.below(3))) }
}
