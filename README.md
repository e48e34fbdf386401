# cascade

A Stet package that wires proportional-integral (PI) loops into cascades, ratios and override
selectors. Limits are passed backward through the wiring, so a loop that's out of command doesn't
wind up. It reads no clock and does no I/O: you give it measurements, and it gives you outputs.

    stet add PATH/TO/THIS/FOLDER local/cascade

Here a temperature loop sets the target of a steam flow loop, and a pressure loop takes over the
valve near 4 bar:

```stet
import local/cascade { Controller, lowest, output, pi_loop }

fn main() {
  var controller = Controller.new([
    // These are the name, the measurement, the setpoint, the gain and the integral time.
    pi_loop("temperature", "outlet", :fixed(70.0), 1.5, 40s, low: 0.0, high: 100.0),
    pi_loop("flow", "steam", :from("temperature"), 0.6, 4s, low: 0.0, high: 100.0),
    pi_loop("pressure", "shell", :fixed(4.0), 20.0, 8s, low: 0.0, high: 100.0),
    lowest("safest", [:from("flow"), :from("pressure")]),
    output("valve", :from("safest"), low: 0.0, high: 100.0),
  ])

  // Do this once in each sampling period.
  measurements = Map<Text, F64>.of_pairs([("outlet", 20.0), ("steam", 0.0), ("shell", 3.0)])
  valve = controller.tick(1s, measurements).outputs["valve"]
  Console.print("{valve.value}% by {valve.in_command else "no loop"}")  // 20% by pressure
}
```

demo/ runs that controller on a simulated heater, through an overload and a spell in manual:
`stet run demo/main.stet`.

## Blocks

List them in any order. An input is `:fixed(number)`, `:measured(name)` or `:from(block)`.

| Block | Its value |
|-|-|
| `pi_loop(name, measurement, setpoint, gain, integral_time, low, high, bias)` | `gain × (setpoint − measurement)`, plus an integral that adds as much again in each `integral_time`, kept from `low` to `high`. Use a negative gain if more output lowers the measurement. The integral starts at `bias`, or without one as near to 0 as the range allows. |
| `ratio(name, input, factor)` | `input × factor`. A loop may drive either. |
| `lowest(name, inputs)`, `highest(name, inputs)` | The lowest or the highest input. |
| `output(name, input, low, high)` | Its input, kept within the actuator's travel. |

## Calls

| Call | What it does |
|-|-|
| `Controller.new(blocks)` | Refuses circular wiring, an unknown or repeated name, and a block that leads to no output. |
| `tick(elapsed, measurements)` | Runs every block. `outputs[name]` has a `value` and the loop that's `in_command`. `loops[name]` has a `mode`, `setpoint`, `output`, `integral`, `can_rise` and `can_fall`. |
| `set_manual(name)`, `set_output(name, value)` | Holds a loop's output, and moves it. Overrides and limits downstream still apply. |
| `set_automatic(name)` | Hands the loop back, starting from the output that it has. |
| `set_setpoint(name, value)`, `set_factor(name, value)` | Changes a loop's or a ratio's `:fixed` input. |

Each fails with a `Problem` that says what's wrong. A tick is refused if a measurement is missing or
isn't finite, unless only loops in manual control it. To take over a plant that's already running,
call `set_manual`, `set_output` and `set_automatic` on each loop before the first tick.

A loop is *blocked* in a direction if, on every way from it to an output, a move in that direction
would lose further at a selector, pass the end of a range, or meet a factor of zero or a loop in
manual. Its integral then can't move that way. If it's blocked one way only, an integral that's
beyond the limit drains back to it, so the loop is ready when it's needed. While an inner loop is in
manual, the outer loop is `:tracking`: its output follows the inner loop's measurement.

## What's proved

For any wiring and any measurements:
- In a tick, a blocked loop's integral doesn't move in the blocked direction. A loop in manual or
  tracking keeps no integral, and is given a new one when it resumes.
- A loop's output in the first tick after it goes to manual, or returns from it, is exactly the one
  that it had, or the one that the operator set (proved.stet).
- Wiring that's accepted has each block once, after all that feed it, so it has no circle. A tick
  works out one value for each block from that same tick's values, and advances each loop once.
- Every output is a number within its range.
- A call that's refused changes nothing.

## What's only tested

- The value that each kind of block makes of its inputs. That includes that a free loop does
  accumulate error, that the ticks after a return from manual are smooth too, and how fast an
  integral drains.
- Which loop is named as in command, when a loop tracks and what it follows, and the rest of a
  loop's status.
- That good wiring and good ticks are accepted, and which `Problem` the others get.

The tests have worked examples, random wirings that are compared with a separate model, the
simulated heater, and a cascade of 50,000 loops.
