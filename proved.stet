// Rules about several calls, which are only here to be proved. Users can't import this file.
import ./cascade { Controller }
import ./claims/closing { CascadeTick, fails_safe, matching_setpoint_is_due }
import ./claims/ignoring { differ_only_in_unused, same_runs, sensors_end_alike }
import ./claims/smoothness {
  Start, handing_back_changes_no_output, has_same_outputs, outputs_stay_with_their_loop,
  resting_outputs_stay,
}
import ./claims/tracking { is_cascade, target_of }
import ./control/passes { run_forward }
import ./control/pi { Loop, Tuning }
import ./control/range { Finite }
import ./control/reply { Reply }
import ./control/sensor { Sensor }

// Whatever the wiring and the measurements, going to manual doesn't move a loop's output.
pub fn going_to_manual_is_smooth(
  edit controller: Controller,
  name: Str,
  elapsed: Duration,
  first: Map<Text, F64>,
  second: Map<Text, F64>,
) -> Bool {
  claim if succeeds { result }

  before = controller.tick(elapsed, first)
  controller.set_manual(name)
  after = controller.tick(elapsed, second)
  after.loops[name].output == before.loops[name].output
}

// Nor does returning from manual.
pub fn returning_from_manual_is_smooth(
  edit controller: Controller,
  name: Str,
  elapsed: Duration,
  first: Map<Text, F64>,
  second: Map<Text, F64>,
) -> Bool {
  claim if succeeds { result }

  before = controller.tick(elapsed, first)
  controller.set_automatic(name)
  after = controller.tick(elapsed, second)
  before.loops[name].mode != :manual or after.loops[name].output == before.loops[name].output
}

// If the operator has moved the output since the last tick, the loop starts from there.
pub fn the_operators_output_is_kept(
  edit controller: Controller,
  name: Str,
  value: F64,
  elapsed: Duration,
  measurements: Map<Text, F64>,
) -> Bool {
  claim if succeeds { result }

  controller.set_output(name, value)
  controller.set_automatic(name)
  controller.tick(elapsed, measurements).loops[name].output == value
}

// Going to manual doesn't move a valve that the loop drives, however its error changes.
pub fn going_to_manual_moves_no_valve(
  edit controller: Controller,
  name: Str,
  elapsed: Duration,
  first: Map<Text, F64>,
  second: Map<Text, F64>,
) -> ProofOnly<Bool> {
  claim if succeeds { result }

  spec first_nodes = controller.wiring()
  before = controller.tick(elapsed, first)
  spec earlier = Start { nodes: first_nodes, measurements: controller.seen(first) }
  controller.set_manual(name)
  spec second_nodes = controller.wiring()
  after = controller.tick(elapsed, second)
  spec later = Start { nodes: second_nodes, measurements: controller.seen(second) }
  prove resting_outputs_stay(name, earlier, later, before, after) by {
    outputs_stay_with_their_loop(name, earlier, later, before, after)
  }

  proof_only(resting_outputs_stay(name, earlier, later, before, after))
}

// Nor does returning from manual.
pub fn returning_from_manual_moves_no_valve(
  edit controller: Controller,
  name: Str,
  elapsed: Duration,
  first: Map<Text, F64>,
  second: Map<Text, F64>,
) -> ProofOnly<Bool> {
  claim if succeeds { result }

  spec first_nodes = controller.wiring()
  before = controller.tick(elapsed, first)
  spec earlier = Start { nodes: first_nodes, measurements: controller.seen(first) }
  controller.set_automatic(name)
  spec second_nodes = controller.wiring()
  after = controller.tick(elapsed, second)
  spec later = Start { nodes: second_nodes, measurements: controller.seen(second) }
  was_manual = before.loops[name].mode == :manual
  proof if was_manual {
    outputs_stay_with_their_loop(name, earlier, later, before, after)
  }

  proof_only(not was_manual or resting_outputs_stay(name, earlier, later, before, after))
}

// In the tick after a loop is handed back, every valve and every loop has the output that it would
// have had if that loop had stayed in manual.
pub fn returning_from_manual_disturbs_nothing(
  controller: Controller,
  name: Str,
  elapsed: Duration,
  measurements: Map<Text, F64>,
) -> ProofOnly<Bool> {
  claim if succeeds { result }

  var kept = copy controller, returned = copy controller
  returned.set_automatic(name)
  spec changed = returned.wiring()
  expected = kept.tick(elapsed, measurements)
  actual = returned.tick(elapsed, measurements)
  spec seen = kept.seen(measurements)
  spec runs = run_forward(changed, seen)
  proof handing_back_changes_no_output(controller.wiring(), changed, seen, runs, expected, actual)
  proof_only(has_same_outputs(actual, expected))
}

// When an open cascade is closed, the inner loop's first setpoint matches what it last measured,
// whatever the outer loop's error. The inner loop may have been in manual itself, or tracking one
// further in. The outer loop has to have been following it, and mustn't fail safe on closing.
pub fn closing_a_cascade_is_smooth(
  edit controller: Controller,
  name: Str,
  outer: Size,
  inner: Size,
  elapsed: Duration,
  first: Map<Text, F64>,
  second: Map<Text, F64>,
) -> ProofOnly<Bool> {
  proved require is_cascade(controller.wiring(), outer, inner)
  claim if succeeds { result }

  spec nodes = controller.wiring()
  before = controller.tick(elapsed, first)
  spec seen = controller.seen(first)
  spec runs = run_forward(nodes, seen)
  spec last = CascadeTick { nodes, outer, inner, seen, runs, report: before }
  proof matching_setpoint_is_due(last, controller.wiring()[outer].kind)

  controller.set_automatic(name)
  after = controller.tick(elapsed, second)
  proof_only(
    if last.is_open() and last.outer_follows() and not fails_safe(nodes[outer], after) {
      after.loops[nodes[outer].name].output == last.matching_setpoint()
        and after.loops[nodes[inner].name].setpoint == last.matching_setpoint()
    } else {
      true
    }
  )
}

// A loop's output doesn't move when it freezes, while it's frozen or when it resumes, unless the
// tick before gave it a value to track, or it fails safe.
pub fn freezing_and_resuming_are_smooth(
  edit controller: Controller,
  at: Size,
  first_elapsed: Duration,
  first: Map<Text, F64>,
  second_elapsed: Duration,
  second: Map<Text, F64>,
) -> ProofOnly<Bool> {
  proved require at < controller.wiring().size and controller.wiring()[at].kind is :pi(_)
  claim if succeeds { result }

  spec nodes = controller.wiring()
  before = controller.tick(first_elapsed, first)
  spec seen = controller.seen(first)
  after = controller.tick(second_elapsed, second)
  proof_only(
    if before.loops[nodes[at].name].mode == :frozen or after.loops[nodes[at].name].mode == :frozen {
      after.loops[nodes[at].name].output == before.loops[nodes[at].name].output
        or target_of(nodes, run_forward(nodes, seen), at) is not none
        or fails_safe(nodes[at], after)
    } else {
      true
    }
  )
}

// Whatever a loop did in one tick, even if it tracked or had just been handed back, it's at its
// safe output in the next if it's frozen then. If it resumes instead, it doesn't move.
pub fn a_frozen_loop_is_at_its_safe_output(
  edit controller: Controller,
  at: Size,
  first_elapsed: Duration,
  first: Map<Text, F64>,
  second_elapsed: Duration,
  second: Map<Text, F64>,
) -> ProofOnly<Bool> {
  proved require at < controller.wiring().size
  claim if succeeds { result }

  spec node = controller.wiring()[at]
  before = controller.tick(first_elapsed, first)
  after = controller.tick(second_elapsed, second)
  proof_only(
    if node.kind is :pi(control) and control.tuning.safe_output is some(safe) {
      if after.loops[node.name].mode == :frozen {
        after.loops[node.name].output == safe
      } else {
        before.loops[node.name].mode != :frozen
          or after.loops[node.name].output == before.loops[node.name].output
      }
    } else {
      true
    }
  )
}

// Take away the safe output of a loop that's in manual, or has a measurement, and a tick gives it
// the same output and leaves it in the same state.
pub proof fn a_safe_output_waits_for_a_failure(
  control: Loop,
  setpoint: Finite,
  measurement: Finite?,
  reply: Reply,
  elapsed: Duration,
) {
  require control.state is :manual or measurement is not none

  spec plain = Loop { ..control, tuning: Tuning { ..control.tuning, safe_output: none } }
  claim identical(control.respond(setpoint, measurement), plain.respond(setpoint, measurement))
  claim if control.respond(setpoint, measurement) is some(response) {
    identical(
      control.advanced(response, reply, elapsed).state,
      plain.advanced(response, reply, elapsed).state,
    )
  }
}

// Give a bad or ignored reading another value, and the tick has the same report. It also leaves the
// same controller, so nothing later can differ either.
pub fn unused_readings_never_show(
  controller: Controller,
  elapsed: Duration,
  first: Map<Text, F64>,
  second: Map<Text, F64>,
) -> ProofOnly<Bool> {
  proved require differ_only_in_unused(controller.declared(), elapsed, first, second)
  claim if succeeds { result }

  var one = copy controller, other = copy controller
  expected = one.tick(elapsed, first)
  actual = other.tick(elapsed, second)
  spec nodes = controller.wiring()
  proof sensors_end_alike(controller.declared(), elapsed, first, second)
  spec a = run_forward(nodes, one.seen(first))
  spec b = run_forward(nodes, other.seen(second))
  proof same_runs(nodes, one.seen(first), other.seen(second), a, b, nodes.size)
  prove identical(a, b)  // The rest of a tick only reads the runs and the sensors.
  proof_only(identical(actual, expected) and identical(one, other))
}

pub data Sample { reading: F64?, elapsed: Duration } where elapsed >= 0s

fn Sample.is_valid(self, sensor: Sensor) -> Bool {
  @reading is some(value) and sensor.range.has(value)
}

// Follow a failed sensor from its first valid reading. Once it has had one at or after its recovery
// time, it isn't failed, for as long as no gap outlasts its grace time.
pub fn short_gaps_keep_no_sensor_failed(start: Sensor, samples: [Sample]) -> Bool {
  proved require start.status == :failed and start.recovering is none
  proved require samples.size > 0 and samples[0].is_valid(start)
  claim result

  var sensor = start, total = 0s, gap = 0s, is_due = false
  for done, sample in samples {
    invariant identical(sensor.range, start.range)
    invariant sensor.grace == start.grace and sensor.recovery == start.recovery
    invariant if done == 0 {
      identical(sensor, start) and total == 0s and not is_due
    } else if is_due {
      sensor.gap == gap and sensor.status != :failed and sensor.last_good is not none
    } else {
      sensor.gap == gap and sensor.recovering == total
    }

    sensor = sensor.after(sample.reading, sample.elapsed)
    total += sample.elapsed
    gap = if sample.is_valid(start) { 0s } else { gap + sample.elapsed }
    if gap > start.grace { break }
    if sample.is_valid(start) and total >= start.recovery { is_due = true }
    if is_due and sensor.status == :failed { return false }
  }

  true
}
