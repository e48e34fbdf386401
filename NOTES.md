# Notes

## Open questions
1. **May an overridden loop's integral follow the winner in the blocked direction?** Many plant
   systems let it (external reset). SPEC.md says "never", so here it only moves the other way. The
   price is that when the winner climbs far, the overridden loop takes command for a while to catch
   up, and so slows the climb.
2. **Is a loop that feeds several blocks blocked when one of them is, or only when all are?** Here
   it's all, since the loop still has an effect through the others. Split ranges and cross-limited
   burners would stall otherwise.
3. **Which loop of a cascade is "in command"?** Here it's the outermost one that reaches the output,
   since that's whose target is being pursued.

## What must always hold
1. A loop that is overridden, or blocked by a limit downstream, never accumulates error in the
   blocked direction.
2. A loop that isn't blocked does accumulate error, in proportion to the time that passes, so it
   reaches its setpoint. Loops never wait for each other forever.
3. Switching a loop between manual and automatic never makes its output jump, or a valve's.
4. Every block runs exactly once per tick, on that tick's values.
5. Circular wiring is refused.
6. An output is always a number within its range.
7. A call that's refused changes nothing.
8. A `set_` call that succeeds changes only what it names.
9. A loop only tracks while loops in manual cut it off from every output.

## Other rules
- A tie at a selector goes to an input that no loop in automatic could move out of the way, such as
  a plain limit, a loop in manual or one at the end of its range. If that doesn't decide it, it goes
  to an input that no loop drives, and then to the first one listed.
- If both operands of a ratio are zero, and a loop in automatic could move the factor, the input is
  free to leave zero first.
- A loop in manual is in command of whatever it drives, even if an outer loop feeds it.
- Through a ratio, the loop behind the input is in command, or failing that the one behind the factor.
- An output that a fixed or measured value drives alone has no loop in command.
- A tick's error is accumulated after its output is worked out, so it first shows in the next tick.
- A tick may last no time, but not less. However long it lasts, it doesn't carry an integral further
  out of the loop's range.
- An integral drains at the pace of the loop's integral time. Behind a stuck inner loop, it drains
  to that loop's measurement.
- Of several limits in a row, an integral drains to the tightest. If the loop feeds several blocks,
  it drains to the loosest of theirs.
- An overridden loop that goes to manual holds its own output, and not the winner's.
- A loop tracks only if all its readers ask it to. If they ask for different values, it takes the
  lowest. It follows the measurement one tick late, and within its own range.
- At a selector, only the leading input that has a loop behind it tracks. Here a tie goes to one
  that no loop drives just now, and then to the first listed. At a ratio, the input tracks if it has
  a loop behind it, and otherwise the factor does. If the chosen input's loop can't track, as when
  it's in manual or behind an output, no other input does.
- An outer loop that returns from manual while its inner loop is still in manual holds its output
  for one tick, and then tracks.
- If an inner loop in manual has no measurement, the outer loop keeps its integral and doesn't track.
- A tick in which a number would overflow is refused. Measurements that nothing reads are ignored.
- An output may feed other blocks, but their limits don't pass back through it.
