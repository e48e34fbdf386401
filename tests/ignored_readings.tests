import cascade { Controller }
import random { Rng }
import ./model/gauge { is_valid }
import ./model/generator { any_gauges, any_number, any_wiring, meters, read_gauges }

// The twin is given other values for the readings that aren't believed, and must never differ.
fn check_twins(edit rng: Rng) {
  parts = any_wiring(edit rng)
  var gauges = any_gauges(edit rng, parts)
  sensors = gauges.map((name, gauge) => gauge.sensor(name))
  var controller = Controller.new(parts.map(part => part.block()), sensors), twin = copy controller
  for _ in 0..30 {
    changed = parts[rng.below(parts.size)]
    if changed.shape is :regulator(_) and rng.below(3) == 0 {
      controller.set_manual(changed.name)
      twin.set_manual(changed.name)
    } else if changed.shape is :regulator(_) {
      controller.set_automatic(changed.name)
      twin.set_automatic(changed.name)
    }

    names = meters + parts.map(part => part.measurement)
    var measurements = Map.of(names, name => (name, any_number(edit rng)))
    read_gauges(edit rng, edit controller, parts, edit gauges, edit measurements)
    report = controller.tick(1s, measurements)
    for name, edit gauge in gauges {
      reading = measurements.get(name)
      gauge.record(1s, reading)
      if gauge.status() != :good {
        measurements[name] = if is_valid(reading) { 2.75 } else { 77.0 }
      }
    }

    expect twin.tick(1s, measurements) == report
  }
}

test "the value of a bad or ignored reading never shows, in that tick or later" (seed: u64) {
  var rng = random.new(seed)
  for _ in 0..5 { check_twins(edit rng) }
}
