fn run(edit heater: Heater, edit controller: Controller, seconds: Int) -> Report {
  for _ in 1..seconds { _ = heater.run_second(edit controller) }
  heater.run_second(edit controller)
}

test "the heater settles at its target" {
  var heater = Heater {}, controller = new_controller()
  report = run(edit heater, edit controller, 600)
  expect heater.temperature.is_near(target_temperature, 0.01)
  expect report.outputs["valve"].in_command == "temperature"
}

test "a long overload takes no longer to recover from than a short one" {
  var heater = Heater {}, controller = new_controller()
  _ = run(edit heater, edit controller, 600)
  heater.load = 1.8
  report = run(edit heater, edit controller, each(600, 36_000))
  expect report.outputs["valve"].in_command == "pressure"
  expect heater.pressure.is_near(pressure_limit, 0.01)

  heater.load = 1.0
  expect run(edit heater, edit controller, 30).outputs["valve"].in_command == "temperature"
  _ = run(edit heater, edit controller, 200)
  expect heater.temperature.is_near(target_temperature, 0.5)
}

test "a thermocouple that reads -9999 doesn't overheat the water, and control resumes after it" {
  var heater = Heater {}, controller = new_controller()
  _ = run(edit heater, edit controller, 600)
  heater.is_thermocouple_broken = true
  for _ in 0..600 {
    expect heater.run_second(edit controller).sensors["outlet"] != :good
    expect heater.temperature.is_near(target_temperature, 0.01)
  }

  heater.is_thermocouple_broken = false
  heater.load = 1.2
  expect run(edit heater, edit controller, 600).loops["temperature"].mode == :automatic
  expect heater.temperature.is_near(target_temperature, 0.01)
}

test "an overload can't pass the pressure limit while the gauge is broken" {
  var heater = Heater {}, controller = new_controller()

  // An earlier overload leaves the override with an output that wouldn't be safe to hold.
  for load in [1.8, 1.0] {
    heater.load = load
    _ = run(edit heater, edit controller, 600)
  }

  heater.is_gauge_broken = true
  heater.load = 1.8
  for _ in 0..600 {
    _ = heater.run_second(edit controller)
    expect heater.pressure < pressure_limit
  }

  heater.is_gauge_broken = false
  heater.load = 1.0
  expect run(edit heater, edit controller, 600).outputs["valve"].in_command == "temperature"
  expect heater.temperature.is_near(target_temperature, 0.01)
}
