# Reviews

## 2027-01-06, at e8e2b88

**No bug found.** I read all of the library's code and claims, and called it from a separate
program:
- The README's three examples print what they say.
- 6,000 simulated heaters, in three wirings and with random safe outputs, each had 1,000 s of random
  sensor failures, loads and spells in manual. Once all was mended and handed back, every one
  settled at its setpoint or its pressure limit, with the right loop in command.
- Circles of one and three blocks, no blocks, empty and odd names, NaN, the widest range, and ticks
  of negative, zero and the longest time were all refused or answered rightly.
- With 50,000 loops and sensors on one selector, `Controller.new` took 50 ms and a tick about 30 ms.
- I tried the limits that README.md and NOTES.md name. Those that could hurt a user are below.

### For the owner to decide

Each of these follows README.md or NOTES.md, so none counts as a bug. The worst come first.

Ticks last 1 s, and readings are held steady. Unless stated, a loop has gain 1, integral time 10 s,
range 0 to 100 and bias 50. "The heater" is the controller of cases 4 and 5 in the ticket on safe
outputs, with its valve at 50.

1. **One measurement with no sensor can keep every safe output from acting.** Give the heater no
   sensor on steam, as in the demo, and give pressure a safe output of 10 and a grace of 2 s. Lose
   all readings for an hour, as when a link drops. Every tick is refused, so the last value given
   for the valve stays 50. When steam alone returns, the gauge is only `:stale`, and its hour-old
   reading is used. A `:measured` input whose sensor has never been good refuses every tick too.
2. **A failed sensor on a `:measured` input triggers no safe output.** A dosing loop with safe
   output 0 takes its setpoint from half the water flow. An hour after the water meter failed, the
   loop was still `:automatic` and dosing at 50. Only the report's `sensors` shows it.
3. **An override with no safe output can ignore a real overload.** On the heater, shell reads 11
   bar, beyond the gauge's range, and the valve stays at 50. With no grace time and every other
   reading missing, shell read 9 bar for ten minutes, and the valve stayed at 50 while the
   overridden loop's integral went from 50 to 170.
4. **An override that resumes past its limit acts late.** If shell comes back at 7 bar, the heater's
   valve stays at 50 for three ticks, or for five after a safe output of 100.
5. **A loop that's handed back with a failed sensor steps a tick later.** With safe output 20 and
   the operator's 80, the valve was 80 and then 20. This is the open question in NOTES.md.
6. **Closing a cascade can ramp the valve.** With the outer and inner loops handed back between the
   same two ticks, the outer holding 90 and the plant at 30, the valve went from 30 to 60 in 5 s.
   With a tick between the two calls it stayed at 30. It also ramped with the outer loop at a safe
   output of 90 (50 to 70 in 5 s), and with an idle override that guards a second valve (70 to 61 in
   3 s).
7. **An override that's itself a cascade loses its margin in manual, and doesn't regain it.**
   "limit" (setpoint 80, reading 40) sets the setpoint of "ov" (reading 20). The lowest of "main"
   (at its setpoint) and ov is the setpoint of "inner" (reading 50), which drives the valve. Put
   inner in manual for 10 s and hand it back. After 100 s more, ov reads 30: the valve drops from 50
   to 40, with limit in command though it's 40 short of its setpoint. Without the spell in manual,
   the valve stays at 50. NOTES.md implies this, but README.md says that an idle override keeps its
   margin, and warns only of one that's listed first.
8. **Two lines of NOTES.md disagree on where an integral drains to.** "o" (bias 90, no error) drives
   a valve that ends at 50, and is the setpoint of "m" (reading 80), which is the setpoint of "i".
   If i is in manual, o drains to 50. If i is frozen, or m feeds a factor of zero, o drains only to
   80. That fits "behind a stuck inner loop, it drains to that loop's measurement", but not "a way
   that meets a factor of zero, or a loop that's in manual or frozen, is left out". When o's error
   then turned to -1, the valve stayed at its limit for over 280 s, where with i in manual it moved
   at once.
9. **Smaller ones, as README.md warns.** One reading of -9999 with no sensor, on a return from
   manual, set the integral to -9999 and shut the valve. A second output that only displays a loop
   let its integral reach 99 behind a valve that ends at 60. With ticks of 10 s, a drain drew a
   valve from its limit of 60 to 51 while both loops asked for more.
10. **A `set_` call takes time in proportion to the number of blocks.** Taking over a running plant
    as README.md says took 0.4 s for 10,000 loops, and 20 s for 50,000.

## 2027-01-06, at 2061378

**Two bugs, both against rule 11 in NOTES.md.** I looked where the review above didn't, from a
separate program that added the package with `stet add`:
- I closed cascades whose outer loops are shared, squared or used as trims. I also tried sensors
  that skip ticks, long ticks, and loops behind a shut valve.
- 20,000 random wirings ran for 100 ticks with failing sensors, in each of three comparisons: the
  blocks listed in another order, every signal multiplied by 1,024, and every signal negated. The
  first two had spells in manual. All values, modes and loops in command agreed exactly.
- In 15,000 random circular wirings, the circle that was named was always real, and in order.
- A circle of 200,000 blocks was refused in 80 ms. A ladder of as many selectors, each reading the
  two before it, was built and ticked twice in 0.2 s.

Below, ticks last 1 s, and readings are held steady. Unless stated, a loop has gain 1, integral time
10 s, range 0 to 100 and bias 50, and a valve goes from 0 to 100. "main" has setpoint 50 and "ov"
has setpoint 70, and both read 50. So main is at its setpoint, and ov is an idle override.

### Bugs

1. **A standby unit with a share of zero makes the duty valve ramp when its cascade is closed.**
   - Input: "demand" is the lowest of main and ov, in that order. It's the setpoint of "a", and
     demand × a fixed 0 is the setpoint of "b" (bias 0, reading 0). Each of a and b drives its own
     valve. Tick once with a reading 50. Put a and b in manual, and set a's output to 20. From then
     on a reads 20. Tick 60 times, and hand a back.
   - Right answer: a's valve stays at 20. Rule 11's conditions are met, and none of its three
     exceptions is. Main drives nothing live, since both inner loops are in manual. It passes no
     output, it was never in manual, and it isn't asked for two values. NOTES.md does say that a
     factor of zero passes no limit back, and that all readers have to ask, but rule 11 makes no
     exception for that.
   - What it did: main stayed `:automatic` at 50 all through the spell in manual. The valve was 20
     in the first tick back, 23 in the second, 50 in the 11th and 100 in the 28th. It's the same
     with a measured factor of 0, or with b left in automatic. Without b, or with a share of 0.001
     and b reading 0.02, the valve stays at 20.
   - The valve also goes from 20 to 100 if demand is b's setpoint directly, and b is in manual with
     no reading, as when its meter is switched off. A line of NOTES.md says that main doesn't track
     then, but rule 11 makes no exception for that either.
2. **Closing a cascade ramps the valve if the main loop's output is squared.**
   - Input: the lowest of main × main × a fixed 0.02 and ov, in that order, is the setpoint of "a",
     which drives the only valve. Tick once with a reading 50. Put a in manual, and set its output
     to 80. From then on a reads 80. Tick 60 times, and hand a back.
   - Right answer: the valve stays at 80, by rule 11. Main would need an output of 63.2, which is
     within its range, and none of the exceptions applies. tests/ratios.tests squares a loop too.
   - What it did: main stayed `:automatic` at 50. The valve was 80 in the first tick back, and 50 in
     the 11th.

### For the owner to decide

Each of these follows README.md or NOTES.md, so none counts as a bug. The worst come first.

1. **An instrument that skips ticks may never recover, whatever its grace time.** Main has safe
   output 0, and a sensor with grace 10 s and recovery 2 s, which reads 50 in every other tick.
   After one outage of 15 s, the sensor was still `:failed` an hour later, with the valve shut. The
   same happens with no outage, if its first reading comes in the second tick. README.md only says
   that such an instrument needs a grace time.
2. **A spell in manual during a trickle brings the overdose back.** The measured water × "trim" (no
   error, range 0 to 5, bias 0.5) is the setpoint of a pump's loop, which is at 20 with water 40.
   With water 0.5, hold the pump in manual at 5, reading 5, for five ticks. Trim tracks to 5. Hand
   the pump back and tick. When the water returned to 40, the pump went to 100.
3. **A drain can raise an outer loop against its own error.** Main is the setpoint of "a", and both
   have bias 20, with a reading 20. For a minute a reads 95, as with an open bypass, and main reads
   55. The valve shuts, and main's integral goes from 20 to 93. When a read 20 again, the valve went
   from 0 to 74 in one tick, though main was still above its setpoint.
4. **An override that's past its limit lets a shut valve open.** The lowest of main and ov drives
   the valve. Hold main in manual at 0 for an hour, with ov reading 72, and then set it to 40. The
   valve opened to 40, and was still at 35 after 40 s. If main was held at 0.1, it stays shut.
5. **The README's way to take over a plant can cost an override its margin.** With the same wiring
   and ov's setpoint at 90, give both loops the valve's 50. When ov's reading rose to 65, still 25
   short of its limit, it took command and cut the valve to 35.
6. **An idle override ahead of a ratio keeps the trim from tracking.** The lowest of a measured 50
   and ov, times the factor main × 0.02, is a's setpoint. With the moves of bug 2, the valve fell
   from 80 to 50. With the operands swapped it stayed at 80. NOTES.md says which operand tracks.
7. **A stale reading or a long tick can run a valve to its end.** With a grace of 30 s, one last
   reading of 35 took main's valve from 50 to 100, where it froze. One tick of ten minutes with a
   reading of 49, as after a pause in the caller, also took it to 100.
