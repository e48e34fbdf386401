fn loop_at(integral: Finite, gain: Finite = 2.0) -> Loop {
  range = Range { low: 0.0, high: 100.0 }
  tuning = Tuning { gain, integral_time: 4s, range }
  Loop { measurement: "level", tuning, state: :running(integral), output: integral }
}

fn Loop.output_for(self, error: Finite) -> F64? { @respond(error, 0.0)?.output }

fn Loop.integral_after(self, error: Finite, limits: Limits, elapsed: Duration = 1s) -> F64? {
  reply = Reply { limits, request: :live }
  :running(integral) = @advanced(try @respond(error, 0.0), reply, elapsed).state else return none
  integral
}

test "the output is the integral plus the gain times the error, within the range" {
  expect loop_at(40.0).output_for(5.0) == 50.0
  expect loop_at(40.0, gain: -2.0).output_for(5.0) == 30.0
  expect loop_at(40.0).output_for(500.0) == 100.0
  expect loop_at(40.0).output_for(-500.0) == 0.0
}

test "a term that overflows gives no output" {
  expect loop_at(40.0).output_for(F64.max_value()) is none
}

test "the integral repeats the proportional term once in each integral time" {
  expect loop_at(40.0).integral_after(4.0, Limits {}) == 42.0
  expect loop_at(40.0).integral_after(-4.0, Limits {}, 4s) == 32.0
  expect loop_at(40.0).integral_after(4.0, Limits {}, 0s) == 40.0
}

test "a limit holds the integral in its own direction only" {
  expect loop_at(40.0).integral_after(4.0, Limits { ceiling: :drains_to(45.0) }) == 40.0
  expect loop_at(40.0).integral_after(-4.0, Limits { ceiling: :drains_to(45.0) }) == 38.0
  expect loop_at(40.0).integral_after(-4.0, Limits { floor: :drains_to(35.0) }) == 40.0
  expect loop_at(40.0).integral_after(4.0, Limits { floor: :drains_to(35.0) }) == 42.0
}

test "a long tick doesn't carry the integral out of the range" {
  expect loop_at(40.0).integral_after(4.0, Limits {}, 1h) == 100.0
  expect loop_at(40.0).integral_after(-4.0, Limits {}, 1h) == 0.0
}

test "an integral beyond a limit drains back to it, and no further" {
  expect loop_at(40.0).integral_after(4.0, Limits { ceiling: :drains_to(20.0) }) == 35.0
  expect loop_at(40.0).integral_after(4.0, Limits { ceiling: :drains_to(20.0) }, 1h) == 20.0
  expect loop_at(40.0).integral_after(-4.0, Limits { floor: :drains_to(60.0) }) == 45.0
  expect loop_at(40.0).integral_after(-4.0, Limits { floor: :drains_to(60.0) }, 1h) == 60.0
}

test "a loop that's blocked both ways keeps its integral" {
  limits = Limits { ceiling: :drains_to(20.0), floor: :drains_to(20.0) }
  expect loop_at(40.0).integral_after(each(-4.0, 4.0), limits) == 40.0
}
