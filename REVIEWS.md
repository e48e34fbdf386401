# Reviews

## 2027-01-06, at e8e2b88

**No bug found.** I read all of the library's code and claims, and called it from a separate
program:
- The README's three examples print what they say.
- 6,000 simulated heaters, in three wirings and with random safe outputs, each had 1,000 s of random
  sensor failures, loads and spells in manual. Once all was mended and handed back, every one
  settled at its setpoint or its pressure limit, with the right loop in command.
- Circles of one and three blocks, no blocks, empty and odd names, NaN, the widest range, and ticks
  of negative, zero and the longest time were all refused or answered rightly.
- With 50,000 loops and sensors on one selector, `Controller.new` took 50 ms and a tick about 30 ms.
- I tried the limits that README.md and NOTES.md name. Those that could hurt a user are below.

### For the owner to decide

Each of these follows README.md or NOTES.md, so none counts as a bug. The worst come first.

Ticks last 1 s, and readings are held steady. Unless stated, a loop has gain 1, integral time 10 s,
range 0 to 100 and bias 50. "The heater" is the controller of cases 4 and 5 in the ticket on safe
outputs, with its valve at 50.

1. **One measurement with no sensor can keep every safe output from acting.** Give the heater no
   sensor on steam, as in the demo, and give pressure a safe output of 10 and a grace of 2 s. Lose
   all readings for an hour, as when a link drops. Every tick is refused, so the last value given
   for the valve stays 50. When steam alone returns, the gauge is only `:stale`, and its hour-old
   reading is used. A `:measured` input whose sensor has never been good refuses every tick too.
2. **A failed sensor on a `:measured` input triggers no safe output.** A dosing loop with safe
   output 0 takes its setpoint from half the water flow. An hour after the water meter failed, the
   loop was still `:automatic` and dosing at 50. Only the report's `sensors` shows it.
3. **An override with no safe output can ignore a real overload.** On the heater, shell reads 11
   bar, beyond the gauge's range, and the valve stays at 50. With no grace time and every other
   reading missing, shell read 9 bar for ten minutes, and the valve stayed at 50 while the
   overridden loop's integral went from 50 to 170.
4. **An override that resumes past its limit acts late.** If shell comes back at 7 bar, the heater's
   valve stays at 50 for three ticks, or for five after a safe output of 100.
5. **A loop that's handed back with a failed sensor steps a tick later.** With safe output 20 and
   the operator's 80, the valve was 80 and then 20. This is the open question in NOTES.md.
6. **Closing a cascade can ramp the valve.** With the outer and inner loops handed back between the
   same two ticks, the outer holding 90 and the plant at 30, the valve went from 30 to 60 in 5 s.
   With a tick between the two calls it stayed at 30. It also ramped with the outer loop at a safe
   output of 90 (50 to 70 in 5 s), and with an idle override that guards a second valve (70 to 61 in
   3 s).
7. **An override that's itself a cascade loses its margin in manual, and doesn't regain it.**
   "limit" (setpoint 80, reading 40) sets the setpoint of "ov" (reading 20). The lowest of "main"
   (at its setpoint) and ov is the setpoint of "inner" (reading 50), which drives the valve. Put
   inner in manual for 10 s and hand it back. After 100 s more, ov reads 30: the valve drops from 50
   to 40, with limit in command though it's 40 short of its setpoint. Without the spell in manual,
   the valve stays at 50. NOTES.md implies this, but README.md says that an idle override keeps its
   margin, and warns only of one that's listed first.
8. **Two lines of NOTES.md disagree on where an integral drains to.** "o" (bias 90, no error) drives
   a valve that ends at 50, and is the setpoint of "m" (reading 80), which is the setpoint of "i".
   If i is in manual, o drains to 50. If i is frozen, or m feeds a factor of zero, o drains only to
   80. That fits "behind a stuck inner loop, it drains to that loop's measurement", but not "a way
   that meets a factor of zero, or a loop that's in manual or frozen, is left out". When o's error
   then turned to -1, the valve stayed at its limit for over 280 s, where with i in manual it moved
   at once.
9. **Smaller ones, as README.md warns.** One reading of -9999 with no sensor, on a return from
   manual, set the integral to -9999 and shut the valve. A second output that only displays a loop
   let its integral reach 99 behind a valve that ends at 60. With ticks of 10 s, a drain drew a
   valve from its limit of 60 to 51 while both loops asked for more.
10. **A `set_` call takes time in proportion to the number of blocks.** Taking over a running plant
    as README.md says took 0.4 s for 10,000 loops, and 20 s for 50,000.
