// Checks that nothing beyond a ratio can drain the loop that drives it, unless the other operand is
// fixed, and that a way to a dead end has no part in a drain. It needs no definition of "blocked",
// since it only asks what moved the integral.
import cascade { Block, Controller, Source, highest, lowest, output, pi_loop, ratio }
import random { Rng }

// Zero comes up often, so that both of a ratio's operands are sometimes zero at once.
const numbers = [-4.0, -1.0, 0.0, 0.0, 0.25, 1.0, 2.0, 4.0]
const meters: List<Text> = ["a", "b", "c"]
const integral_time = 4s
const loop_limit = 4.0

fn any_number(edit rng: Rng) -> F64 { numbers[rng.below(numbers.size)] }

fn any_loop(edit rng: Rng, name: Str, meter: Str, setpoint: Source) -> Block {
  bias = any_number(edit rng)
  pi_loop(name, meter, setpoint, 1.0, integral_time, -loop_limit, loop_limit, bias: bias)
}

// Anything but a :fixed input, even a block that only passes a fixed number on.
fn any_unfixed(edit rng: Rng, edit blocks: List<Block>) -> Source {
  name = "block {blocks.size}"
  meter = meters[rng.below(meters.size)]
  number = Source.fixed(any_number(edit rng))
  match rng.below(6) {
    0 => blocks.push(lowest(name, [number]))
    1 => blocks.push(output(name, number, -2.0, 2.0))
    2 => blocks.push(ratio(name, number, :fixed(1.0)))
    3 => blocks.push(any_loop(edit rng, name, meter, number))
    else => return :measured(meter)
  }

  :from(name)
}

fn add_ratio(edit rng: Rng, edit blocks: List<Block>, signal: Source, other: Source) -> Source {
  name = "block {blocks.size}"
  blocks.push(
    if rng.below(2) == 0 { ratio(name, signal, other) } else { ratio(name, other, signal) }
  )
  :from(name)
}

// Takes a signal through any few selectors, fixed ratios and loops.
fn add_links(edit rng: Rng, edit blocks: List<Block>, first: Source) -> Source {
  var signal = first
  for _ in 0..rng.below(4) {
    name = "block {blocks.size}"
    number = Source.fixed(any_number(edit rng))
    blocks.push(match rng.below(4) {
      0 => lowest(name, [signal, number])
      1 => highest(name, [signal, number])
      2 => ratio(name, signal, number)
      else => any_loop(edit rng, name, meters[rng.below(meters.size)], signal)
    })

    signal = :from(name)
  }

  signal
}

// Takes a signal through any few blocks to a valve.
fn add_limits(edit rng: Rng, edit blocks: List<Block>, first: Source) {
  signal = add_links(edit rng, edit blocks, first)
  low = any_number(edit rng)
  blocks.push(output("block {blocks.size}", signal, low, low + 2.0))
}

// Every way from the loop "trim" to a valve begins with a ratio whose other operand isn't fixed.
fn any_plant(edit rng: Rng) -> Controller {
  var blocks: List<Block> = [any_loop(edit rng, "trim", "trim", :fixed(0.0))]
  for _ in 0..=rng.below(2) {
    other = any_unfixed(edit rng, edit blocks)
    product = add_ratio(edit rng, edit blocks, :from("trim"), other)
    add_limits(edit rng, edit blocks, product)
  }

  Controller.new(blocks)
}

fn check_only_error_moves(edit rng: Rng) {
  var controller = any_plant(edit rng), allowed: List<F64>? = none
  for _ in 0..12 {
    measurements = Map.of(meters + ["trim"], name => (name, any_number(edit rng)))
    trim = controller.tick(1s, measurements).loops["trim"]
    integral = trim.integral else panic("no loop is in manual")
    if allowed is some(integrals) { expect integrals.has(integral) }

    accumulated = integral - measurements["trim"] / integral_time.float_seconds()
    allowed = [integral, accumulated.clamp(-loop_limit, loop_limit)]
  }
}

test "behind a ratio that isn't fixed, only a loop's own error moves its integral" (seed: u64) {
  var rng = random.new(seed)
  for _ in 0..20 { check_only_error_moves(edit rng) }
}

type DeadEnd = fixed_zero | measured_zero | manual | frozen

// The blocks with one more way from `fork`, which comes to a dead end after any few blocks.
fn with_dead_end(edit rng: Rng, take blocks: List<Block>, fork: Source) -> Controller {
  end = DeadEnd.all[rng.below(DeadEnd.all.size)]
  signal = add_links(edit rng, edit blocks, fork)
  blocks.push(match end {
    :fixed_zero => ratio("end", signal, :fixed(0.0))
    :measured_zero => ratio("end", signal, :measured("zero"))
    :manual | :frozen => any_loop(edit rng, "end", "lost", signal)
  })

  add_limits(edit rng, edit blocks, :from("end"))
  if end is :frozen {
    return Controller.new(blocks, [cascade.sensor("lost", 0.0, 1.0)])
  }

  var controller = Controller.new(blocks)
  if end is :manual { controller.set_manual("end") }
  controller
}

fn check_dead_end_is_left_out(edit rng: Rng) {
  var blocks: List<Block> = [any_loop(edit rng, "trim", "trim", :fixed(0.0))]
  fork = add_links(edit rng, edit blocks, :from("trim"))
  add_limits(edit rng, edit blocks, fork)
  var plain = Controller.new(blocks), forked = with_dead_end(edit rng, blocks, fork)
  for _ in 0..12 {
    var measurements = Map.of(meters + ["trim"], name => (name, any_number(edit rng)))
    measurements["zero"] = 0.0
    actual = forked.tick(1s, measurements).loops
    for name, status in plain.tick(1s, measurements).loops { expect actual[name] == status }
  }
}

test "every loop drains as it would without a way that comes to a dead end" (seed: u64) {
  var rng = random.new(seed)
  for _ in 0..20 { check_dead_end_is_left_out(edit rng) }
}
