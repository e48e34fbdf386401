# Notes

## Open questions
1. **May an overridden loop's integral follow the winner in the blocked direction?** Many plant
   systems let it (external reset). SPEC.md says "never", so here it only moves the other way. The
   price is that when the winner climbs far, the overridden loop takes command for a while to catch
   up, and so slows the climb.
2. **Is a loop that feeds several blocks blocked when one of them is, or only when all are?** Here
   it's all, since the loop still has an effect through the others. Split ranges and cross-limited
   burners would stall otherwise. An output counts as such a block, even one that only shows the
   loop's value. So a loop that feeds one, or reaches its inner loop through one, winds up to that
   output's limit while the real valve is stuck. Should there be an output that only reports?
3. **Which loop of a cascade is "in command"?** Here it's the outermost one that reaches the output,
   since that's whose target is being pursued. It's named even if a factor of zero cancels it.
6. **What should an overridden loop hold when it goes to manual?** Here it's its own output, which
   may be far from the valve's. The valve then goes there as soon as the override lets go. Holding
   the winner's value would avoid that, but the loop's output would jump.
7. **Is it a jump if an outer loop returns from manual while its inner loop is still in manual?**
   Here its output holds for one tick, and then steps to the inner loop's measurement. No valve
   moves. The alternative is to hold it, and leave the inner loop an error to work off.
8. **Should a resuming loop's integral be bounded?** Here it's whatever gives the held output. One
   wild reading in that tick, such as -9999, leaves an integral that holds the valve at a limit for
   several integral times. A bound would bring back a jump on a large, real error.

## What must always hold
1. A loop that is overridden, or blocked by a limit downstream, never accumulates error in the
   blocked direction.
2. A loop that isn't blocked does accumulate error, in proportion to the time that passes, so it
   reaches its setpoint. Loops never wait for each other forever.
3. Switching a loop between manual and automatic never makes its output jump, or a valve's.
4. Every block runs exactly once per tick, on that tick's values.
5. Circular wiring is refused.
6. An output is always a number within its range.
7. A call that's refused changes nothing.
8. A `set_` call that succeeds changes only what it names.
9. A loop only tracks while loops in manual cut it off from every output.
10. A limit beyond a ratio whose other operand isn't fixed never drains the loop that drives that
    ratio.
11. Whatever the operator did in manual, closing a cascade behind a selector leaves the valve still,
    if readings have settled, the outer loops are in automatic and within their ranges, the main
    loop is at its setpoint, and no override is past its limit.

## Other rules
- A tie at a selector goes to an input that no loop in automatic could move out of the way, such as
  a plain limit, a loop in manual or one at the end of its range. If that doesn't decide it, it goes
  to an input that no loop drives, and then to the first one listed.
- If both operands of a ratio are zero, and a loop in automatic could move the factor, the input is
  free to leave zero first.
- A loop in manual is in command of whatever it drives, even if an outer loop feeds it.
- Through a ratio, the loop behind the input is in command, or failing that the one behind the factor.
- An output that a fixed or measured value drives alone has no loop in command.
- A tick's error is accumulated after its output is worked out, so it first shows in the next tick.
- A tick may last no time, but not less. However long it lasts, it doesn't carry an integral further
  out of the loop's range.
- An integral drains at the pace of the loop's integral time. Behind a stuck inner loop, it drains
  to that loop's measurement.
- Of several limits in a row, an integral drains to the tightest. If the loop feeds several blocks,
  it drains to the loosest of theirs, and a limit that only holds counts as the loosest.
- A loop tracks only if all its readers ask it to. If they ask for different values, it takes the
  lowest, and it stands off only if they all ask for that. It takes the value one tick late, divided
  back through any ratios, and within its own range.
- Standing off carries back through further selectors and ratios. A loop that sets the setpoint of
  one that stands off follows that loop's measurement.
- A selector's main input is the first listed that has a loop behind it, even if that loop can't
  track, as when it's in manual or behind an output. The others still stand off.
- At a ratio, the input tracks if it has a loop behind it, and otherwise the factor does. If the
  input's loop can't track, the factor still doesn't.
- If an inner loop in manual has no measurement, the outer loop keeps its integral and doesn't track.
- A tick in which a number would overflow is refused. Measurements that nothing reads are ignored.
- An output may feed other blocks, but their limits don't pass back through it.
