// Which limits drain an integral through a ratio, and which only hold it.
import cascade { Block, Controller, Report, Source, highest, lowest, pi_loop, ratio }
import ./support/helpers { hold, is_about, valve }

fn trim() -> Block {
  pi_loop("trim", "conc", :fixed(1.0), 1.0, 10s, 0.0, 5.0, bias: 0.5)
}

fn dose() -> Block { ratio("dose", :measured("water"), :from("trim")) }

fn pump() -> Block { valve("dose", low: 5.0, name: "pump") }

fn run(edit controller: Controller, ticks: Int, water: F64, conc: F64 = 1.0) -> Report {
  hold(edit controller, ticks, [("water", water), ("conc", conc)])
}

test "a trim with no error doses as before when the water returns from a trickle" {
  product = each(dose(), ratio("dose", :from("trim"), :measured("water")))
  minimum: List<Block> = if each(false, true) {
    [highest("propped", [:from("dose"), :fixed(5.0)]), valve("propped", name: "pump")]
  } else {
    [pump()]
  }

  var controller = Controller.new([trim(), product] + minimum)
  expect run(edit controller, 1, water: 40.0).outputs["pump"].value == 20.0
  trickle = run(edit controller, 120, water: 0.5)
  expect trickle.outputs["pump"].value == 5.0 and trickle.loops["trim"].integral == 0.5
  expect run(edit controller, 1, water: 40.0).outputs["pump"].value == 20.0
}

test "a trim that's held at a pump's minimum still accumulates the other way" {
  var controller = Controller.new([trim(), dose(), pump()])
  strong = run(edit controller, 10, water: 0.5, conc: 1.25).loops["trim"]
  expect strong.output == 0.25 and strong.integral == 0.5
  weak = run(edit controller, 11, water: 0.5, conc: 0.75).loops["trim"]
  expect is_about(weak.output, 1.0) and is_about(weak.integral, 0.75)
}

// The integral, in the second tick, of a loop that starts at 50 and has no error.
fn second_integral(readers: List<Block>) -> F64? {
  idle = pi_loop("a", "a", :fixed(0.0), 1.0, 10s, 0.0, 100.0, bias: 50.0)
  var controller = Controller.new(readers + [idle])
  hold(edit controller, 2, [("a", 0.0), ("two", 2.0)]).loops["a"].integral
}

test "a limit drains an integral through a fixed factor" {
  (a, two) = (Source.from("a"), Source.fixed(2.0))
  doubled = each(ratio("doubled", a, two), ratio("doubled", two, a))
  capped = lowest("capped", [:from("doubled"), :fixed(60.0)])
  expect is_about(second_integral([doubled, capped, valve("capped")]), 48.0)
}

test "of several blocks that a loop feeds, one whose limit only holds is the loosest" {
  (factor, integral) = each((Source.fixed(2.0), 48.0), (Source.measured("two"), 50.0))
  doubled = ratio("doubled", :from("a"), factor)
  readers: List<Block> = [
    doubled,
    valve("doubled", high: 40.0),
    valve("a", high: 30.0, name: "other"),
  ]
  expect is_about(second_integral(readers), integral)
}

test "a factor of zero passes no limit back, so a loop's other reader still drains it" {
  product = ratio("product", :from("a"), :measured("a"))  // That measurement is 0.
  readers: List<Block> = [product, valve("product"), valve("a", high: 30.0, name: "other")]
  expect is_about(second_integral(readers), 48.0)
}

test "an outer loop drains to an inner loop that's stuck behind a measured factor" {
  inner = pi_loop("inner", "two", :from("a"), 1.0, 10s, 0.0, 100.0)
  doubled = ratio("doubled", :from("inner"), :measured("two"))
  expect is_about(second_integral([inner, doubled, valve("doubled", high: 40.0)]), 45.2)
}

test "a way that passes a ratio that only holds still counts in a drain, though it meets a zero" {
  (factor, integral) = each((Source.fixed(2.0), 45.1), (Source.measured("two"), 45.2))
  readers: List<Block> = [
    pi_loop("inner", "two", :from("a"), 1.0, 10s, 0.0, 100.0),
    ratio("doubled", :from("inner"), factor),
    ratio("nothing", :from("doubled"), :fixed(0.0)),
    valve("nothing"),
    valve("a", high: 1.0, name: "other"),
  ]
  expect is_about(second_integral(readers), integral)
}

test "a limit that's met before a measured factor still drains, and a tighter one after doesn't" {
  capped = lowest("capped", [:from("a"), :fixed(30.0)])
  doubled = ratio("doubled", :from("capped"), :measured("two"))
  expect is_about(second_integral([capped, doubled, valve("doubled", high: 40.0)]), 48.0)
}
