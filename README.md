# cascade

This Stet package wires proportional-integral (PI) control loops into cascades, ratios and override
selectors. You give it measurements in each tick, and it gives you outputs and names the loop in
command. It reads no clock and does no I/O.

It's proved that a blocked loop doesn't wind up, that returning from manual makes no jump, and that
circular wiring is refused. That a plant settles is only tested. [What's proved](#whats-proved) and
[What's only tested](#whats-only-tested) give the terms. Before you run a real plant, read the
limits under each subject below.

## Getting started

Add the package to your project:

    stet add PATH/TO/THIS/FOLDER local/cascade

Here a temperature loop sets the target of a steam flow loop, and a pressure loop takes over the
valve near 4 bar. Save it as src/main.stet, and run `stet run src/main.stet`.

```stet
import local/cascade { Controller, lowest, output, pi_loop }

fn main() {
  var controller = Controller.new([
    // These are the name, the measurement, the setpoint, the gain and the integral time.
    pi_loop("temperature", "outlet", :fixed(70.0), 1.5, 40s, low: 0.0, high: 100.0),
    pi_loop("flow", "steam", :from("temperature"), 0.6, 4s, low: 0.0, high: 100.0),
    pi_loop("pressure", "shell", :fixed(4.0), 20.0, 8s, low: 0.0, high: 100.0),
    lowest("safest", [:from("flow"), :from("pressure")]),
    output("valve", :from("safest"), low: 0.0, high: 100.0),
  ])

  // Do this once in each sampling period.
  measurements = Map<Text, F64>.of_pairs([("outlet", 20.0), ("steam", 0.0), ("shell", 3.0)])
  valve = controller.tick(1s, measurements).outputs["valve"]
  Console.print("{valve.value}% by {valve.in_command else "no loop"}")  // 20% by pressure
}
```

To watch that controller take a simulated heater through an overload and a spell in manual, run
`stet run demo/main.stet` in this folder.

### Blocks

List them in any order. An input is `:fixed(number)`, `:measured(name)` or `:from(block)`.

| Block | Its value |
|-|-|
| `pi_loop(name, measurement, setpoint, gain, integral_time, low, high, bias, safe_output)` | `gain × (setpoint − measurement)`, plus an integral that adds as much again in each `integral_time`, kept from `low` to `high`. |
| `ratio(name, input, factor)` | `input × factor`. A loop may drive either. |
| `lowest(name, inputs)`, `highest(name, inputs)` | The lowest or the highest input. **List the main loop first.** |
| `output(name, input, low, high)` | Its input, kept within the actuator's travel. |

Use a negative gain if more output lowers the measurement. The integral starts at `bias`, or without
one as near to 0 as the range allows. `safe_output` is optional too.

### Calls

| Call | What it does |
|-|-|
| `Controller.new(blocks, sensors)` | Checks the wiring. `sensors` is optional. |
| `tick(elapsed, measurements)` | Runs every block, and returns a report. `outputs[name]` has a `value` and the loop that's `in_command`. `loops[name]` has a `mode`, `setpoint`, `output`, `integral`, `can_rise` and `can_fall`. `sensors[measurement]` is a sensor's status. |
| `set_manual(name)`, `set_output(name, value)` | Holds a loop's output, and moves it once it's held. |
| `set_automatic(name)` | Hands the loop back, starting from the output that it has. |
| `set_setpoint(name, value)`, `set_factor(name, value)` | Changes a loop's or a ratio's `:fixed` input. |

A call that's refused fails with a `Problem` that says why. `Controller.new` refuses circular
wiring, an unknown or repeated name, a block that leads to no output, two sensors on one
measurement, and a sensor that nothing reads. A tick is refused for four reasons:
- Its time is negative.
- A measurement that has no sensor is missing or isn't finite, unless only loops in manual control
  it.
- The sensor on a `:measured` input has never been good.
- A product, a proportional term or a loop's new integral overflows.

A `set_` call takes time in proportion to the number of blocks.

### Taking over a running plant

Before the first tick, call `set_manual`, `set_output` and `set_automatic` on each loop except an
idle override, which would lose its margin. Give that the selector's present value as its `bias`,
and leave it in automatic.

## Overrides and windup

A loop is *blocked* in a direction if, on every way from it to an output, a move in that direction
would lose further at a selector, pass the end of a range, or meet a factor of zero or a loop that's
in manual or frozen by a failed sensor. Its integral then can't move that way. If loops tie at a
selector, or are both zero at a ratio, one of them counts as free until it has moved.

If a loop is blocked one way only, an integral that's beyond the limit *drains* back to it, even
with no error. A limit beyond a ratio only drains if the other operand is `:fixed`. Otherwise it
just holds the integral, so a trim on a measured flow keeps its value through a trickle.

The outermost loop of the winning cascade is in command, as far as any that's in manual or frozen.

### Limits of overrides and drains

- **An override with a low `bias` can slow a cold start.** When the winner climbs past it, it takes
  command until it has caught up.
- **An output that only displays a loop's value lets it wind up,** so read the report instead. No
  limit passes back through an output, so limit a setpoint with a selector.
- **An override doesn't drain behind a fully shut valve,** where it's blocked both ways. It then
  lets the valve reopen, even if it's past its limit.
- **A drain can move an outer loop against its error,** toward a stuck inner loop's measurement.
- **A drain can draw a valve back from its limit** while every loop asks for more, most of all if
  ticks are nearly as long as the integral time.

## Manual and tracking

Overrides and limits downstream still apply to a loop in manual. While an inner loop is in manual,
the outer loop is `:tracking`: its output follows the inner loop's measurement, so that the cascade
can be closed smoothly.

At a selector, the first input with a loop behind it follows, and the loops behind the others *stand
off*. They're `:tracking` too, but take the measurement as their integral. So an idle override keeps
its margin unless it's listed first, and one that's past its limit wins. A loop that sets such an
override's setpoint stands off too, from the override's measurement.

A loop that feeds several blocks tracks if some way from it asks for a value, and the others either
ask too or lead to a *standby unit*, which means one of two things:
- The way meets a ratio whose other operand is a `:fixed` zero, before any output.
- It reaches a loop in manual before any output, but brings no value back, because that loop has no
  measurement, or a frozen loop or any factor of zero lies between.

### Limits of manual and tracking

- **An overridden loop in manual holds its own output,** and the valve goes there as soon as the
  override lets go.
- **Let a tick pass between handing an outer loop back and closing its cascade.** That loop holds
  its output for one tick before it tracks, and the cascade would start from there.
- **Nothing tracks a loop in manual that only drives a fixed zero.** Let a tick pass between
  changing that factor and closing the cascade.
- **An override that also guards a running cascade doesn't stand off,** so it may take command when
  the other is closed.
- **A trim can track to its top if the pump is in manual during a trickle,** and then overdose when
  the flow returns.
- **A loop behind a ratio's factor doesn't track if any loop is behind the input,** even an idle
  override or itself, so closing its cascade can ramp the valve. To avoid that, put it in manual,
  set the output that makes the inner loop's setpoint match its measurement, and hand both back
  before the next tick. If that setpoint is main × main × 0.02 and the inner loop reads 72, set main
  to 60.

## Sensors and safe outputs

To keep controlling when an instrument fails, declare a
`sensor(measurement, low, high, grace, recovery)`. Both times default to zero. Here a failed
pressure gauge shuts the valve:

```stet
import local/cascade { Controller, lowest, output, pi_loop, sensor }

fn main() {
  blocks = [
    pi_loop("temperature", "outlet", :fixed(70.0), 2.0, 40s, low: 0.0, high: 100.0, bias: 50.0),
    pi_loop("pressure", "shell", :fixed(4.0), 20.0, 8s, 0.0, 100.0, bias: 50.0, safe_output: 0.0),
    lowest("safest", [:from("temperature"), :from("pressure")]),
    output("valve", :from("safest"), low: 0.0, high: 100.0),
  ]

  var controller = Controller.new(blocks, [sensor("shell", low: 0.0, high: 10.0, grace: 1s)])
  for shell in [3.0, -9999.0, -9999.0, 3.0, 3.0] {
    report = controller.tick(1s, Map<Text, F64>.of_pairs([("outlet", 70.0), ("shell", shell)]))

    // The sensor is good, stale, failed, good and good. The valve is at 50, 50, 0, 0 and 2.5%.
    Console.print("{report.sensors["shell"]}: {report.outputs["valve"].value}%")
  }
}
```

A reading is *bad* if it's missing, isn't finite or is outside the range, whose ends are valid. A
*gap* is a run of bad readings. All times count the present tick.

| Status | When | What the blocks see |
|-|-|-|
| `:good` | Its reading is valid, and it hasn't failed. | That reading. |
| `:stale` | Its gap has lasted no longer than `grace`. | Its last good reading. |
| `:failed` | A gap has lasted longer, or it has never been good, and it hasn't recovered. | A loop that controls it has no measurement. A `:measured` input gets its last good reading, however old. |

Recovery is timed from a failed sensor's first valid reading, and it recovers at the first valid one
at or after `recovery`. A gap within `grace` counts toward that, and after a longer one the timing
starts again.

A loop that isn't in manual is `:frozen` while its own sensor has failed. It reports no integral,
and nothing tracks it. Overrides and limits downstream still apply.
- With a `safe_output`, it goes there in the tick in which the sensor fails, and stays. That value
  has to be within the loop's range, and the loop's measurement needs a sensor.
- Without one, it keeps its output. If it's asked to track or to stand off, it takes the value as
  its output.

It resumes by itself, from the output that it held. It keeps its old integral if it still has one
that gives this output, and otherwise starts as on a return from manual.

### Limits of sensors

- **A frozen override with no safe output protects nothing, but still caps the valve.** A real
  reading beyond the sensor's range freezes it too, so make the range wider than the plant can go.
- **An instrument that skips ticks needs a grace time** that covers the gap. Otherwise its loop
  freezes at each gap, and each reading only resumes it.
- **A flickering instrument can recover too,** however long `recovery` is, if its gaps are within
  `grace`. So keep `grace` as short as you can.
- **A stale reading or a very long tick can run a valve to its end,** since the loop accumulates one
  reading's error for all that time.
- **An override can lose margin on resuming,** and has none if it tracked while frozen. From a safe
  output at the top of its range, it has to work its way down, even if it's past its limit.
- **A resuming loop's integral isn't bounded.** One wild reading in that tick, such as -9999, can
  hold a valve at a limit for several integral times, unless a sensor keeps it out.

### Limits of safe outputs

- **At a lowest selector, a low safe output shuts the valve, and one at the top protects nothing.**
  At a highest selector, a high one opens the valve, and one at the bottom protects nothing.
- **No safe output acts while ticks are refused,** since they give no outputs and fail no sensor. So
  give every measurement a sensor.
- **None acts when only a `:measured` input's sensor has failed,** so watch the report's `sensors`.
- **A loop that's handed back while its sensor has failed goes to its safe output one tick later.**
  To keep your own output, leave it in manual until the sensor has recovered.
- **Closing a cascade whose outer loop is at its safe output can move the valve.** There's no jump,
  but the inner loop steers to that setpoint.

## What's proved

These hold for any wiring, measurements and length of tick. Unless they mention refusal, they're
about calls that are accepted. The claims are in cascade.stet and proved.stet.

**Wiring, calls and values**
- A controller has each block once, wired as it was given, with no circle. Every loop with a safe
  output has a sensor.
- A tick runs each block once. Every setpoint and output is what the table of blocks says, from that
  tick's measurements or the readings that stand in for them. Every output is a number in its range.
- A loop's reported `mode`, `integral`, `can_rise` and `can_fall` are its real ones.
- A tick is refused for just the four reasons above, and changes no wiring or setting.
- A `set_` call is accepted exactly when it names a suitable block and value, and changes only that.
- A call that's refused changes nothing.

**Integrals**

A loop only gives up its integral in manual, to track, or on resuming. The one that it then takes
can be far from its old one, even in a blocked direction, and these rules start from there. They
leave out loops that are frozen or tracking.
- A blocked loop's integral doesn't move in the blocked direction.
- A loop that's free both ways accumulates exactly the tick's error, up to the ends of its range.
  One that's free one way accumulates at least that much, if its error points that way.
- If a loop directly feeds only ratios whose other operand isn't `:fixed`, and its integral is
  within its range, that integral is either held, or moved by exactly the tick's error.

**Tracking**
- A loop only tracks while every way from it to an output meets a loop in manual or a fixed zero.
- Its next output is the measurement that it follows, divided back through any ratios and kept
  within its range. If it stands off and isn't frozen, that's its next integral instead. A frozen
  loop with a safe output takes neither.

**The first tick after a change of mode**
- A loop that goes to manual, or returns, keeps exactly its output, or the one that the operator
  set. On a return, unless it's frozen, its integral is the one that gives that output.
- A valve that it drives doesn't move either, unless the operator has set a new output. The way
  there may pass ratios whose other operand hasn't changed, and selectors that the loop wins before
  and after, but no other loop.
- On a return, every valve and loop has the output that it would have had without the return.
- When a cascade is closed, the inner loop's setpoint is what it last measured, or as near as the
  outer loop's range allows. This needs all of these:
  - The outer loop feeds only the inner one, directly, and that drives more than fixed zeros.
  - In the tick before, the cascade was open, the inner loop had a measurement, and the outer loop
    wasn't in manual or standing off.
  - The outer loop isn't frozen with a safe output in either tick.

**Sensors and frozen loops**
- Every sensor has the status that the rules above say, and only keeps a reading while it's good.
  While no gap outlasts its grace time, a failed one recovers on time and doesn't fail again.
- Swapping a bad reading for another bad one, or an ignored one for another, changes nothing, then
  or later.
- A loop is frozen exactly when the rule above says. It lets no move through to the loops behind it,
  and doesn't ask them to track.
- Its output doesn't move when it freezes, while it's frozen or when it resumes, unless the tick
  before gave it a value to track, or it's going to its safe output.
- Its old integral stays as it was, unless it tracks or goes to manual, and it resumes as above.
- If it has a safe output, it's there whenever it's frozen, except in its first tick back from
  manual, and it doesn't move on resuming. What reaches the valve still depends on the blocks
  downstream.
- A safe output changes nothing in a loop that's in manual, or has a good or stale measurement.

## What's only tested

- The functions that make blocks and sensors keep their settings, and refuse senseless ones.
- Good wiring is accepted, an unused block or sensor is refused, and each refusal has the right
  `Problem`.
- The right loop is named as in command. Finding which inputs have a loop behind them, and how far
  loops could move them, is only tested too. Those decide who is blocked at a tie or at two zeros,
  and which input tracks. Only the rules that choose from them are proved.
- An integral drains to the right level, at the right pace. It's only proved that a selector's
  losers meet the winner's value, and that the tighter of two limits in a row holds.
- A ratio that isn't fixed only holds a loop, even with blocks between them or other readers.
- The valve stays still when a cascade behind a selector is closed, and an idle override keeps its
  margin.
- The ways that are left out of tracking are exactly those to standby units.
- Loops never wait for each other forever, and a plant settles at its setpoint.

`stet test` runs worked examples, the simulated heater and a cascade of 50,000 loops. It also checks
random wirings against a separate model, and by watching the valves. NOTES.md has the finer rules,
and AGENTS.md says where the code is.
