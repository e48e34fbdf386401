// Takes a heater through a cold start, an overload and a spell in manual.
import cascade { Controller }
import ./heater { Heater, new_controller }

fn watch(edit heater: Heater, edit controller: Controller, title: Str) {
  Console.print("\n{title}")
  for second in 0..=300 {
    valve = heater.run_second(edit controller).outputs["valve"]
    if second is 0 | 15 | 60 | 300 {
      readings = "{column(heater.temperature)} C {column(heater.pressure)} bar"
      command = "valve {column(valve.value)}%  {valve.in_command else "nobody"} in command"
      Console.print("  {"{second}".pad_start(3)} s {readings}  {command}")
    }
  }
}

fn column(value: F64) -> Text { value.to_fixed(1).pad_start(5) }

fn main() {
  var heater = Heater {}, controller = new_controller()
  watch(edit heater, edit controller, "A cold start, aiming for 70 C:")

  heater.load = 1.8
  watch(edit heater, edit controller, "An overload, which would take more than the 4 bar allowed:")

  heater.load = 1.0
  watch(edit heater, edit controller, "The usual load again:")

  controller.set_manual("flow")
  controller.set_output("flow", 40.0)
  watch(edit heater, edit controller, "The operator sets the valve to 40%:")

  controller.set_automatic("flow")
  watch(edit heater, edit controller, "Back to automatic:")
}
