# cascade

A Stet package that wires proportional-integral (PI) loops into cascades, ratios and override
selectors. Limits are passed backward through the wiring, so a loop that's out of command doesn't
wind up. It reads no clock and does no I/O: you give it measurements, and it gives you outputs.

    stet add PATH/TO/THIS/FOLDER local/cascade

Here a temperature loop sets the target of a steam flow loop, and a pressure loop takes over the
valve near 4 bar:

```stet
import local/cascade { Controller, lowest, output, pi_loop }

fn main() {
  var controller = Controller.new([
    // These are the name, the measurement, the setpoint, the gain and the integral time.
    pi_loop("temperature", "outlet", :fixed(70.0), 1.5, 40s, low: 0.0, high: 100.0),
    pi_loop("flow", "steam", :from("temperature"), 0.6, 4s, low: 0.0, high: 100.0),
    pi_loop("pressure", "shell", :fixed(4.0), 20.0, 8s, low: 0.0, high: 100.0),
    lowest("safest", [:from("flow"), :from("pressure")]),
    output("valve", :from("safest"), low: 0.0, high: 100.0),
  ])

  // Do this once in each sampling period.
  measurements = Map<Text, F64>.of_pairs([("outlet", 20.0), ("steam", 0.0), ("shell", 3.0)])
  valve = controller.tick(1s, measurements).outputs["valve"]
  Console.print("{valve.value}% by {valve.in_command else "no loop"}")  // 20% by pressure
}
```

demo/ runs that controller, with sensors and a safe output, on a simulated heater, through an
overload and a spell in manual: `stet run demo/main.stet`.

## Blocks

List them in any order. An input is `:fixed(number)`, `:measured(name)` or `:from(block)`.

| Block | Its value |
|-|-|
| `pi_loop(name, measurement, setpoint, gain, integral_time, low, high, bias, safe_output)` | `gain × (setpoint − measurement)`, plus an integral that adds as much again in each `integral_time`, kept from `low` to `high`. Use a negative gain if more output lowers the measurement. The integral starts at `bias`, or without one as near to 0 as the range allows. `safe_output` may be left out too, and is described below. |
| `ratio(name, input, factor)` | `input × factor`. A loop may drive either. |
| `lowest(name, inputs)`, `highest(name, inputs)` | The lowest or the highest input. |
| `output(name, input, low, high)` | Its input, kept within the actuator's travel. |

## Calls

| Call | What it does |
|-|-|
| `Controller.new(blocks, sensors)` | Refuses circular wiring, an unknown or repeated name, a block that leads to no output, two sensors on one measurement, a sensor that nothing reads, and a loop with a safe output whose measurement has no sensor. `sensors` may be left out. |
| `tick(elapsed, measurements)` | Runs every block. `outputs[name]` has a `value` and the loop that's `in_command`. `loops[name]` has a `mode`, `setpoint`, `output`, `integral`, `can_rise` and `can_fall`. `sensors[measurement]` is a sensor's status. |
| `set_manual(name)`, `set_output(name, value)` | Holds a loop's output, and moves it. Overrides and limits downstream still apply. |
| `set_automatic(name)` | Hands the loop back, starting from the output that it has. |
| `set_setpoint(name, value)`, `set_factor(name, value)` | Changes a loop's or a ratio's `:fixed` input. |

Each fails with a `Problem` that says what's wrong. A tick is refused if a measurement that has no
sensor is missing or isn't finite, unless only loops in manual control it. To take over a plant
that's already running, call `set_manual`, `set_output` and `set_automatic` on each loop before the
first tick.

A loop is *blocked* in a direction if, on every way from it to an output, a move in that direction
would lose further at a selector, pass the end of a range, or meet a factor of zero or a loop that's
in manual or frozen. Its integral then can't move that way. Loops that could only move a valve
together don't wait for each other: if they tie at a selector, or are both zero at a ratio, one of
them counts as free until it has moved.

If a loop is blocked one way only, an integral that's beyond the limit drains back to it, even with
no error, so the loop is ready when it's needed. A limit drains through a ratio only if the other
operand is a `:fixed` input. Otherwise it just holds the integral, so a trim on a measured flow
keeps its value through a trickle. A limit that's met before that ratio still drains.

While an inner loop is in manual, the outer loop is `:tracking`: its output follows the inner loop's
measurement. At a ratio only one operand tracks, and NOTES.md says which.

A loop that feeds several blocks tracks if at least one way from it asks for a value, and the others
either ask too or are of these two kinds, as the way to a standby unit is:
- It meets a ratio whose other operand is a `:fixed` zero, before any output.
- It reaches a loop in manual before any output, but brings no value back, because that loop has no
  measurement, or because a frozen loop or any factor of zero lies between.

**List the main loop first at a selector.** If the selector sets that inner loop's setpoint, the
first input with a loop behind it follows the measurement, and the loops behind the others *stand
off*. They're `:tracking` too, but take the measurement as their integral and add their proportional
term. So an idle override keeps its margin, and one that's past its limit wins. When the cascade is
closed, each goes on from that integral. An override that's listed first loses its margin. A loop
that sets the setpoint of one that stands off stands off too, from that loop's measurement.

## Sensors

Declare a sensor on a measurement to keep controlling when its instrument fails:

```stet
import local/cascade { Controller, output, pi_loop, sensor }

fn main() {
  blocks = [
    pi_loop("temperature", "outlet", :fixed(70.0), 2.0, 40s, low: 0.0, high: 100.0, bias: 50.0),
    output("valve", :from("temperature"), low: 0.0, high: 100.0),
  ]

  thermocouple = sensor("outlet", low: 0.0, high: 150.0, grace: 1s, recovery: 2s)
  var controller = Controller.new(blocks, [thermocouple])
  for outlet in [70.0, -9999.0, -9999.0, 68.0, 68.0] {
    report = controller.tick(1s, Map<Text, F64>.of_pairs([("outlet", outlet)]))

    // The sensor is good, stale, failed, failed and good. The valve stays at 50%.
    Console.print("{report.sensors["outlet"]}: {report.outputs["valve"].value}%")
  }
}
```

A reading is *bad* if it's missing, isn't finite or is outside the range, whose ends are valid. Both
times default to zero, and a run of ticks includes the present one.

| Status | When | What the blocks see |
|-|-|-|
| `:good` | Its reading is valid, and it hasn't failed. | That reading. |
| `:stale` | Its readings have been bad for no longer than `grace`. | Its last good reading. |
| `:failed` | They've been bad for longer, or it has never been good. This lasts until it recovers. | A loop that controls it has no measurement. A `:measured` input gets its last good reading, however old, and if there's none the tick is refused. |

Recovery is timed from a failed sensor's first valid reading, and it recovers at the first valid one
at or after `recovery`. A *gap* is a run of bad readings, of any kind. One that lasts no longer than
`grace` counts toward the recovery. After a longer one, timing starts again at the next valid
reading.

A loop that isn't in manual is `:frozen` while its own sensor has failed. It reports no integral. As
in manual, it's in command of what it drives, and overrides and limits downstream still apply. It
lets no move through from the loops behind it, and gives them no value to track. Unless it has a
safe output, it keeps its output, and if it's asked to track or to stand off, it takes the value as
its output. To move it yourself, take it to manual.

It resumes by itself, from the output that it held. It keeps its old integral if that gives this
output, as at an end of its range. Otherwise, or if it has been in manual or tracked since it froze,
it starts as on a return from manual.

## Safe outputs

Holding still isn't always safe. Give a loop a `safe_output` to say where it goes when its sensor
fails:

```stet
import local/cascade { Controller, lowest, output, pi_loop, sensor }

fn main() {
  blocks = [
    pi_loop("temperature", "outlet", :fixed(70.0), 2.0, 40s, low: 0.0, high: 100.0, bias: 50.0),
    pi_loop("pressure", "shell", :fixed(4.0), 20.0, 8s, 0.0, 100.0, bias: 50.0, safe_output: 0.0),
    lowest("safest", [:from("temperature"), :from("pressure")]),
    output("valve", :from("safest"), low: 0.0, high: 100.0),
  ]

  var controller = Controller.new(blocks, [sensor("shell", low: 0.0, high: 10.0, grace: 1s)])
  for shell in [3.0, -9999.0, -9999.0, 3.0, 3.0] {
    report = controller.tick(1s, Map<Text, F64>.of_pairs([("outlet", 70.0), ("shell", shell)]))

    // The sensor is good, stale, failed, good and good. The valve is at 50, 50, 0, 0 and 2.5%.
    Console.print("{report.sensors["shell"]}: {report.outputs["valve"].value}%")
  }
}
```

It has to be within the loop's range, whose ends are allowed, and the loop's measurement needs a
sensor. The loop goes there in one step, in the tick in which the sensor fails, and stays there
while it's frozen. It doesn't track, even if a value was already due. Otherwise it's a frozen loop
like any other, and resumes from the output that it had. A safe output has no effect in manual, or
while the sensor is only stale.

**At a lowest selector, a low safe output shuts the valve. One at the top of the range takes a
failed override out of the way, and protects nothing.** At a highest selector, a high one opens the
valve, and one at the bottom gets out of the way.

## Limits to know about

- **A frozen override with no safe output protects nothing, but still caps the valve** at the output
  that it's holding. A real reading beyond the sensor's range freezes it too, so make the range
  wider than the plant can go, and watch the report's `sensors`.
- **A loop that's handed back while its sensor has failed goes to its safe output one tick later.**
  The return itself makes no jump. To keep your own output, leave the loop in manual until the
  sensor has recovered.
- **Closing a cascade whose outer loop is at its safe output can move the valve.** There's no jump,
  but that loop hasn't tracked, so the inner loop steers to the setpoint that it gives.
- **An override can lose margin on resuming.** It starts from the output that it held, wherever its
  measurement is by then. If it tracked while frozen, that leaves it no margin at all. One that
  resumes from a safe output at the top of its range has to come down from there, even if it's
  already past its limit.
- **An instrument that skips ticks needs a grace time** that covers the gap. Otherwise its loop
  freezes at each gap, and every reading only resumes it from the output that it held. With a safe
  output, a single missed reading sends it there.
- **A flickering instrument can recover too.** A sensor can't tell one that skips ticks from a
  broken one that strays into range now and then. If its gaps are within `grace`, it recovers and
  those readings are believed, however long `recovery` is. So keep `grace` as short as you can.
- **An override with a low `bias` can slow a cold start.** An overridden loop's integral never
  follows the winner in the blocked direction. So when the winner climbs past an idle override, the
  override takes command until it has caught up.
- **A loop is blocked only when all its readers block,** and an output counts as a reader. One that
  only displays a loop's value lets it wind up while the real valve is stuck, so read the report
  instead. To limit a setpoint, use a selector, since no limit passes back through an output.
- **The outermost loop of a cascade is the one `in_command`,** as far as any that's in manual or
  frozen.
- **A loop in manual holds its own output, even if it's overridden.** That may be far from the
  valve's value, and the valve goes there as soon as the override lets go.
- **An outer loop that's handed back while its inner loop is in manual** holds its output for one
  tick, and then steps to the value that it tracks. That's tracking, and no valve moves. Let a tick
  pass before you close the cascade, or it starts from the output that it held.
- **A loop that still drives something live doesn't track.** An override that also guards a running
  cascade doesn't stand off, so it may take command when the other cascade is closed. A measured
  zero or a frozen loop may end in any tick, so a way through one is live too, unless there's a loop
  in manual or a fixed zero beyond it.
- **A loop behind a ratio's factor doesn't track if any loop is behind the input,** even an idle
  override, or the loop itself, as when it's squared. Closing its cascade can then ramp the valve.
  To avoid that, put the loop in manual, set the output that makes the inner loop's setpoint match
  its measurement, and hand both loops back before the next tick. If that setpoint is
  main × main × 0.02 and the inner loop reads 72, set main to 60.
- **A resuming loop's integral isn't bounded.** It's whatever gives the held output, so one wild
  reading in that tick, such as -9999, can hold a valve at a limit for several integral times. A
  sensor keeps out those that are beyond its range.
- **A drain can draw a valve back from its limit** while every loop asks for more, most of all if
  ticks are nearly as long as the integral time.

## What's proved

These hold for any wiring, any measurements and any length of tick. The claims are in cascade.stet
and proved.stet.

**A refused tick gives no outputs,** fails no sensor and sends no loop to its safe output. Except where
they mention refusal, these rules are about ticks that are accepted.

**Values**
- Every output, setpoint and loop's output in a report is what the table of blocks says, worked out
  from that same tick's measurements, or the last good readings that stand in for them. Every output
  is a number within its range.
- A tick is refused for just four reasons:
  - Its time is negative.
  - It needs a measurement that has no sensor, and that's missing or isn't finite.
  - A sensor on a `:measured` input has never been good.
  - A product, a proportional term or a loop's new integral overflows.

**Sensors**
- Each tick gives every sensor the status that the rules above say, and reports it. A sensor only
  keeps a reading while it's good.
- A failed sensor whose gaps don't outlast its grace time has recovered by the first valid reading
  at or after its recovery time, and doesn't fail again until one does.
- The value of a bad or ignored reading changes nothing, then or later. With any other bad value, or
  any other valid one that's ignored, an accepted tick has the same report and leaves the same
  controller.
- A loop is reported as frozen exactly while it isn't in manual and its own sensor has failed. It
  lets no move through to the loops behind it, and doesn't ask them to track.
- A loop's output doesn't move when it freezes, while it's frozen or when it resumes, unless the
  tick before gave it a value to track, or it's going to its safe output.
- A frozen loop's old integral stays as it was, unless it tracks or goes to manual. It resumes with
  that integral if it gives the held output, and otherwise with the output less the proportional
  term.

**Safe outputs**
- A frozen loop that has a safe output is at that output, whatever it's asked to track. The one
  exception is its first tick back from manual, when it doesn't move. This is the loop's own output:
  what reaches the valve still depends on the blocks downstream.
- It doesn't move when it resumes.
- While a loop is in manual, or has a good or stale measurement, a tick gives it the output and the
  integral that it would give without the safe output.
- A controller is only accepted if every loop with a safe output has a sensor on its measurement.

**Integrals**

When a loop resumes after freezing, tracking or manual, it first takes an integral that gives its
output. That can be far from its old one, even in a blocked direction, and these rules start from
there. The first three leave out a frozen loop.

- Unless it's tracking, a blocked loop's integral doesn't move in the blocked direction. At a tie,
  or with both of a ratio's operands at zero, who counts as blocked is partly only tested.
- A loop that's free both ways accumulates exactly the error for the tick's length, up to the ends
  of its range. One that's free one way accumulates at least that much, if its error points that
  way.
- If a loop directly feeds only ratios whose other operand isn't `:fixed`, no limit drains it. Its
  integral is either held, or moved by exactly the tick's error. This leaves out a loop that's
  tracking, and an integral that's outside the loop's own range.
- A loop only gives up its integral in manual, to track, or on resuming.
- A loop only tracks while every way from it to an output goes through a loop in manual, or a ratio
  with a fixed zero.
- A tracking loop's next output is the measurement that it follows, divided back through any ratios
  and kept within its range. If it stands off and isn't frozen, that's its next integral instead. A
  frozen loop that has a safe output takes neither.
- A loop's reported `mode`, `integral`, `can_rise` and `can_fall` are its real ones.

**Changing mode**

These are about the first tick after the change. From the second, loops accumulate, drain, track
and go to their safe outputs as usual.

- A loop that goes to manual, or returns from it, keeps exactly the output that it had, or the one
  that the operator set. On a return, unless it's frozen, its integral is the one that gives that
  output.
- A valve that the loop drives doesn't move either, unless the operator has set a new output. The
  way to the valve may pass ratios whose other operand hasn't changed, and selectors that the loop
  wins before and after, but no other loop.
- On a return, every valve and every loop has the output that it would have had if the loop had
  stayed in manual.
- When a cascade is closed again, the inner loop's first setpoint is what it last measured, or as
  near as the outer loop's range allows. This needs all of these:
  - The outer loop feeds the inner one directly, and nothing else.
  - Some way from the inner loop reaches an output without meeting a fixed zero.
  - A tick has run with the cascade open. In the last such tick the inner loop had a measurement,
    and the outer loop wasn't in manual. So it doesn't cover handing both loops back at once.
  - The outer loop wasn't standing off with the inner one, as in an override that's a cascade.
  - The outer loop isn't frozen at a safe output, in that tick or on closing.

**Wiring and settings**
- Wiring that's accepted has each block once, wired as it was given, after all that feed it. So it
  has no circle. A tick works out one value for each block, and advances each loop once.
- A `set_` call is accepted exactly when it names a suitable block and value. It then changes that
  one mode, output or number, and nothing else. A tick changes no wiring or setting.
- A call that's refused changes nothing.

## What's only tested

- That `pi_loop`, `sensor` and the other functions that make blocks keep the settings that they're
  given, and refuse senseless ones, such as a safe output that's out of range. The proofs start from
  the blocks and the sensors.
- That good wiring is accepted, that an unused block or sensor is refused, and which `Problem` a
  call gets.
- Which loop is named as in command, which inputs count as having a loop behind them, and how far
  loops in automatic could move an input. Those decide a tie at a selector, whether a ratio's input
  may leave zero, which operand tracks and which input of a selector is the main one. Only the rules
  that choose between the inputs are proved.
- The level that an integral drains to, and how fast. It's only proved that a selector's losers meet
  the winner's value, and that the tighter of two limits in a row holds. That a ratio only holds a
  loop is also just tested if there are blocks between the two, or the loop feeds others too.
- That the valve stays still when a cascade behind a selector is closed, and that an idle override
  still has its margin afterward.
- That the ways left out of tracking are exactly the two kinds above. The proofs go block by block,
  and of whole ways they only show that a tracking loop is cut off.
- That loops never wait for each other forever, and that a plant settles at its setpoint.

The tests have worked examples, the simulated heater, and a cascade of 50,000 loops. They also run
random wirings against a separate model that checks every value, integral and tracked value, with
ticks from 0 to 10 s, changes of mode and setting, lost measurements, sensors that fail and recover,
and safe outputs. Other random wirings, full of ties and zeros, check who is free by moving the
loops by hand and watching the valves. Further kinds check that:
- Only its own error moves a loop behind a ratio that isn't fixed.
- One more way, to a zero or to a loop that's frozen or in manual, changes no drain.
- A valve stays still on closing a cascade, whatever an operator did in manual, whatever standby
  units are fed too, and whichever outer loops are frozen, if they have no safe output.
- After a spell in manual, a small change in any reading of an idle override doesn't move the valve.
