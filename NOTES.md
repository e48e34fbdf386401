# Notes

## What must always hold
1. A loop that is overridden, or blocked by a limit downstream, never accumulates error in the
   blocked direction. Nor does an overridden loop's integral follow the winner that way.
2. A loop that isn't blocked does accumulate error, in proportion to the time that passes, so it
   reaches its setpoint. Loops never wait for each other forever. This leaves out frozen loops.
3. Switching a loop between manual and automatic never makes its output jump, or a valve's.
4. Every block runs exactly once per tick, on that tick's values.
5. Circular wiring is refused.
6. An output is always a number within its range.
7. A call that's refused changes nothing.
8. A `set_` call that succeeds changes only what it names.
9. A loop only tracks while loops in manual, or fixed zeros, cut it off from every output.
10. A limit beyond a ratio whose other operand isn't fixed never drains the loop that drives that
    ratio.
11. Whatever the operator did in manual, closing a cascade behind a selector leaves the valve still,
    if readings have settled, the outer loops are in automatic and within their ranges, the main
    loop is at its setpoint, and no override is past its limit. There are four exceptions. An outer
    loop that also drives something live, or reaches the selector through an output, may not track
    (rule 9). One that's handed back in the very tick that the cascade is closed starts from the
    output that it held (rule 3). One that's asked for two values, as by two inner loops in manual,
    takes the lower. One that's behind a ratio's factor doesn't track if any loop is behind the
    input, even itself or an idle override.
12. The value of a bad or ignored reading never reaches an output, a setpoint or an integral, in
    that tick or later.
13. A loop's output doesn't move when it freezes, while it's frozen or when it resumes, except in
    one of two ways. If it has a safe output, it's there in every tick in which it's frozen, apart
    from the one in which it returns from manual (rule 3), and it moves to no other value. If it has
    none, it may follow a tracked value.
14. A safe output is within its loop's range, and that loop's measurement has a sensor. It never
    moves a loop that's in manual, or whose sensor is good or stale.
15. A sensor whose gaps never outlast its grace time doesn't stay failed.

## Other rules

### Ticks
- A tick's error is accumulated after its output is worked out, so it first shows in the next tick.
- However long a tick lasts, it doesn't carry an integral further out of the loop's range.
- Measurements that nothing reads are ignored.

### Ties and command
- A tie at a selector goes to an input that no loop in automatic could move out of the way, such as
  a plain limit, a loop that's in manual or frozen, or one at the end of its range. If that doesn't
  decide it, it goes to an input that no loop drives, and then to the first one listed.
- If both operands of a ratio are zero, and a loop in automatic could move the factor, the input is
  free to leave zero first.
- Through a ratio, the loop behind the input is in command, or failing that the one behind the
  factor. It's named even if a factor of zero cancels it.
- An output that a fixed or measured value drives alone has no loop in command.

### Draining
- An integral drains at the pace of the loop's integral time. Behind a stuck inner loop, it drains
  to that loop's measurement.
- Of several limits in a row, an integral drains to the tightest. If the loop feeds several blocks,
  it drains to the loosest of theirs, and a limit that only holds counts as the loosest.
- A way is left out of a drain if it meets a factor of exactly zero, or a loop that's in manual or
  frozen, even with loops in automatic between, unless it has already passed a ratio that only
  holds. The zero may be measured, so another way's limit drains a loop while a flow is zero, though
  not while it's a trickle.

### Tracking
- A loop takes a tracked value one tick late. If its ways ask for different values, it takes the
  lowest, and it stands off only if all those that bring a value ask for that.
- A way that meets a fixed zero asks for nothing, even if it passes a loop in manual first. Only a
  ratio's own `:fixed` operand is a fixed zero, and not a block whose value is always zero.
- A measured zero or a frozen loop may end in any tick, so a way through one prevents tracking,
  unless there's a loop in manual or a fixed zero beyond it.
- A selector's main input is the first with a loop behind it even if that loop can't track, as when
  it's in manual or behind an output. The others still stand off. Standing off carries back through
  further selectors and ratios, but not through a loop in manual.
- At a ratio, the input tracks if it has a loop behind it, even one that can't track, and otherwise
  the factor does. But a way to a standby unit is left out whichever operand it enters by, so the
  factor's loop may then track for another of its ways.
- If an inner loop is frozen, or is in manual with no measurement, an outer loop that feeds nothing
  else keeps its integral.

### Sensors
- A sensor is refused if an output couldn't have its range, or if a time is negative. It may share a
  block's name.
- A sensor's very first reading is good if it's valid, whatever the recovery time.
- A refused tick isn't part of a sensor's gap or its recovery, and breaks neither. A tick that
  lasts no time adds nothing to them, so a sensor with no grace time can be stale.

### Frozen loops
- Without a safe output, a loop that freezes just after it tracked still takes the value that was
  due. One that had just stood off, or been handed back, keeps its last output.
- A frozen loop's old integral is the one that it was running with, or was given by standing off. It
  has none if it froze just after it tracked, or has been in manual or taken a tracked value since.
  So with a safe output, it keeps that integral even while it's asked to track.
- A frozen loop isn't in automatic, so rule 11 leaves it out. Its `can_rise` and `can_fall` say
  whether a move would get through, as in manual.
