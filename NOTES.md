# Notes

## Open questions
- **Should a loop track an inner loop in manual that only drives a fixed zero?** It doesn't, since a
  way that meets a fixed zero anywhere before an output asks for nothing. So a standby that's
  switched off after its loop can't drag the duty unit's demand down. But after changing that
  factor, an operator has to let a tick pass before closing the cascade. The way could instead end
  at the loop in manual.

## What must always hold
1. A loop that is overridden, or blocked by a limit downstream, never accumulates error in the
   blocked direction. Nor does an overridden loop's integral follow the winner that way.
2. A loop that isn't blocked does accumulate error, in proportion to the time that passes, so it
   reaches its setpoint. Loops never wait for each other forever. This leaves out frozen loops.
3. Switching a loop between manual and automatic never makes its output jump, or a valve's.
4. Every block runs exactly once per tick, on that tick's values.
5. Circular wiring is refused.
6. An output is always a number within its range.
7. A call that's refused changes nothing.
8. A `set_` call that succeeds changes only what it names.
9. A loop only tracks while loops in manual, or fixed zeros, cut it off from every output.
10. A limit beyond a ratio whose other operand isn't fixed never drains the loop that drives that
    ratio.
11. Whatever the operator did in manual, closing a cascade behind a selector leaves the valve still,
    if readings have settled, the outer loops are in automatic and within their ranges, the main
    loop is at its setpoint, and no override is past its limit. There are four exceptions. An outer
    loop that also drives something live, or reaches the selector through an output, may not track
    (rule 9). One that's handed back in the very tick that the cascade is closed starts from the
    output that it held (rule 3). One that's asked for two values, as by two inner loops in manual,
    takes the lower. One that's behind a ratio's factor doesn't track if any loop is behind the
    input, even itself or an idle override.
12. The value of a bad or ignored reading never reaches an output, a setpoint or an integral, in
    that tick or later.
13. Unless it's following a tracked value or going to its safe output, a loop's output doesn't move
    when it freezes, while it's frozen, or when it resumes.
14. A frozen loop that has a safe output is at that output, from the tick in which its sensor fails.
    The one exception is the tick in which it returns from manual (rule 3). It never moves to any
    other value, so it doesn't track, and it doesn't move when it resumes.
15. A safe output never moves a loop that's in manual, or whose sensor is good or stale.
16. A safe output is within its loop's range, and that loop's measurement has a sensor.
17. A sensor whose gaps never outlast its grace time doesn't stay failed.

## Other rules
- A tie at a selector goes to an input that no loop in automatic could move out of the way, such as
  a plain limit, a loop that's in manual or frozen, or one at the end of its range. If that doesn't
  decide it, it goes to an input that no loop drives, and then to the first one listed.
- If both operands of a ratio are zero, and a loop in automatic could move the factor, the input is
  free to leave zero first.
- A loop that's in manual or frozen is in command of whatever it drives, even if an outer loop feeds
  it.
- Through a ratio, the loop behind the input is in command, or failing that the one behind the
  factor. It's named even if a factor of zero cancels it.
- An output that a fixed or measured value drives alone has no loop in command.
- A tick's error is accumulated after its output is worked out, so it first shows in the next tick.
- A tick may last no time, but not less. However long it lasts, it doesn't carry an integral further
  out of the loop's range.
- An integral drains at the pace of the loop's integral time. Behind a stuck inner loop, it drains
  to that loop's measurement.
- Of several limits in a row, an integral drains to the tightest. If the loop feeds several blocks,
  it drains to the loosest of theirs, and a limit that only holds counts as the loosest. A way
  that meets a factor of zero, or a loop that's in manual or frozen, is left out, even if loops in
  automatic lie between, unless it has already passed a ratio that only holds.
- A factor of exactly zero passes no limit back, even if it's measured. So a loop that feeds another
  block too is drained by that block's limit while a flow is zero, though not while it's a trickle.
- If a loop's ways ask it for different values, it takes the lowest, and it stands off only if all
  those that bring a value ask for that. It takes the value one tick late, divided back through any
  ratios, and within its own range.
- Only a ratio's own `:fixed` operand is a fixed zero, and not a block whose value is always zero.
- Standing off carries back through further selectors and ratios, but not through a loop in manual.
- A selector's main input is the first listed that has a loop behind it, even if that loop can't
  track, as when it's in manual or behind an output. The others still stand off.
- At a ratio, the input tracks if it has a loop behind it, and otherwise the factor does. If the
  input's loop can't track, the factor still doesn't. But a way to a standby unit is left out
  whichever operand it enters by, so the factor's loop may then track for another of its ways.
- If an inner loop is frozen, or is in manual with no measurement, an outer loop that feeds nothing
  else keeps its integral. A loop in manual has no measurement while its sensor has failed.
- A tick in which a number would overflow is refused. Measurements that nothing reads are ignored.
- An output may feed other blocks, but their limits don't pass back through it.
- A sensor is refused if an output couldn't have its range, or if a time is negative. It may share a
  block's name.
- A refused tick isn't part of a sensor's gap or its recovery, and breaks neither. A tick that
  lasts no time adds nothing to them, so a sensor with no grace time can be stale.
- A sensor's very first reading is good if it's valid, whatever the recovery time.
- Without a safe output, a loop that freezes just after it tracked still takes the value that was
  due. One that freezes just after it stood off keeps its last output.
- A loop that's handed back before its sensor recovers is frozen at the output that it has. With a
  safe output that lasts one tick, even if the sensor only fails in that very tick.
- A frozen loop that has a safe output keeps its old integral even while it's asked to track. It has
  none if it froze just after it tracked, and if it stood off it has the one that it was given.
- A frozen outer loop isn't in automatic, so rule 11 leaves it out. If it has a safe output, closing
  the cascade makes no jump, but the inner loop then steers to the setpoint that this output gives.
- A frozen loop's `can_rise` and `can_fall` say whether a move would get through, as in manual.
