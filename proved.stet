// Rules about several calls, which are only here to be proved. Users can't import this file.
import ./cascade { Controller }

// Whatever the wiring and the measurements, going to manual doesn't move a loop's output.
pub fn going_to_manual_is_smooth(
  edit controller: Controller,
  name: Str,
  elapsed: Duration,
  first: Map<Text, F64>,
  second: Map<Text, F64>,
) -> Bool {
  claim if succeeds { result }

  before = controller.tick(elapsed, first)
  controller.set_manual(name)
  after = controller.tick(elapsed, second)
  after.loops[name].output == before.loops[name].output
}

// Nor does returning from manual.
pub fn returning_from_manual_is_smooth(
  edit controller: Controller,
  name: Str,
  elapsed: Duration,
  first: Map<Text, F64>,
  second: Map<Text, F64>,
) -> Bool {
  claim if succeeds { result }

  before = controller.tick(elapsed, first)
  controller.set_automatic(name)
  after = controller.tick(elapsed, second)
  before.loops[name].mode != :manual or after.loops[name].output == before.loops[name].output
}

// If the operator has moved the output since the last tick, the loop starts from there.
pub fn the_operators_output_is_kept(
  edit controller: Controller,
  name: Str,
  value: F64,
  elapsed: Duration,
  measurements: Map<Text, F64>,
) -> Bool {
  claim if succeeds { result }

  controller.set_output(name, value)
  controller.set_automatic(name)
  controller.tick(elapsed, measurements).loops[name].output == value
}
