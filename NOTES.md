# Notes

## Open questions
1. **May an overridden loop's integral follow the winner in the blocked direction?** Many plant
   systems let it (external reset). SPEC.md says "never", so here it only moves the other way. The
   price is that when the winner climbs far, the overridden loop takes command for a while to catch
   up, and so slows the climb.
2. **Is a loop that feeds several blocks blocked when one of them is, or only when all are?** Here
   it's all, since the loop still has an effect through the others. Split ranges and cross-limited
   burners would stall otherwise.
3. **Which loop of a cascade is "in command"?** Here it's the outermost one that reaches the output,
   since that's whose target is being pursued.

## What must always hold
1. A loop that is overridden, or blocked by a limit downstream, never accumulates error in the
   blocked direction.
2. A loop that isn't blocked does accumulate error, so it reaches its setpoint.
3. Switching a loop between manual and automatic never makes its output jump.
4. Every block runs exactly once per tick, on that tick's values.
5. Circular wiring is refused.
6. An output is always a number within its range.
7. A call that's refused changes nothing.
