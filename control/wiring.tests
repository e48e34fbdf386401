import ./pi { Loop, Tuning }
import ./range { Range }

const percent = Range { low: 0.0, high: 100.0 }

fn valve(name: Str, source: Source) -> Block {
  Block { name, kind: :output(percent), sources: [source] }
}

fn regulator(name: Str, setpoint: Source) -> Block {
  tuning = Tuning { gain: 1.0, integral_time: 1s, range: percent }
  control = Loop { measurement: name, tuning, state: :manual, output: 0.0 }
  Block { name, kind: :pi(control), sources: [setpoint] }
}

test "each block comes after the one that feeds it, whatever order they're given in" {
  nodes = connect([
    regulator("inner", :from("outer")),
    valve("valve", :from("inner")),
    regulator("outer", :fixed(80.0)),
  ])

  expect nodes.map(node => node.name) == ["outer", "inner", "valve"]
  expect nodes.map(node => node.wires[0]) == [:fixed(80.0), :from(0), :from(1)]
}

test "a circle is refused, and its blocks are named in the direction of the signal" {
  blocks = [
    valve("valve", :from("a")),
    regulator("a", :from("c")),
    regulator("b", :from("a")),
    regulator("c", :from("b")),
  ]

  expect connect(blocks) fails Problem.circular(["b", "c", "a"])
  expect connect([regulator("a", :from("a"))]) fails Problem.circular(["a"])
}

test "other mistakes in the wiring are refused" {
  open = valve("valve", :fixed(100.0))
  expect connect([open, open]) fails Problem.duplicate_name("valve")
  expect connect([valve("valve", :from("flwo"))]) fails Problem.unknown_block("flwo")
  expect connect([open, regulator("spare", :fixed(1.0))]) fails Problem.unused_block("spare")
  expect connect([valve("valve", :fixed(F64.nan()))]) fails Problem.not_finite("valve")
}

test "any block but an output is refused if nothing reads it" {
  kind: Kind = each(:ratio, :selector(:lowest), :selector(:highest))
  spare = Block { name: "spare", kind, sources: [:from("flow"), :fixed(1.0)] }
  blocks = [regulator("flow", :fixed(1.0)), valve("valve", :from("flow")), spare]
  expect connect(blocks) fails Problem.unused_block("spare")
}
