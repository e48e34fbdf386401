// Lowest-wins and highest-wins selectors.
import ./limits { Limits }
import ./signal { Signal }

pub type Side = lowest | highest

// `tracker` is the leading input among those that have a loop. It alone is asked to track, since an
// idle override that did so would lose its margin.
pub data Selection { side: Side, winner: Size, tracker: Size?, signal: Signal }

pub fn select(side: Side, inputs: [Signal]) -> Selection {
  require inputs.size > 0

  claim result.side == side and result.winner < inputs.size
  claim result.signal.value == inputs[result.winner].value
  claim result.signal.commander == inputs[result.winner].commander
  claim every input in inputs {
    match side {
      :lowest => result.signal.value <= input.value
      :highest => result.signal.value >= input.value
    }
  }

  var winner: Size = 0, tracker: Size? = none
  for position, input in inputs {
    if beats(side, input, inputs[winner]) { winner = position }
    is_ahead = tracker.map(leader => beats(side, input, inputs[leader])) else true
    if input.has_loop and is_ahead { tracker = position }
  }

  signal = Signal { ..inputs[winner], has_loop: tracker is not none }
  Selection { side, winner, tracker, signal }
}

// A loop that ties with a plain limit can't get past it, so the limit wins. When loops tie, one has
// to be left free, or each would wait for the other forever.
fn beats(side: Side, challenger: Signal, leader: Signal) -> Bool {
  if challenger.value == leader.value {
    return challenger.commander is none and leader.commander is not none
  }

  match side {
    :lowest => challenger.value < leader.value
    :highest => challenger.value > leader.value
  }
}

// Every input meets the limits downstream, and a loser also meets the winner's value.
pub fn Selection.input_limits(self, position: Size, downstream: Limits) -> Limits {
  claim result.can_rise() == (downstream.can_rise() and (position == @winner or @side == :highest))
  claim result.can_fall() == (downstream.can_fall() and (position == @winner or @side == :lowest))

  limits = if @tracker == position { downstream } else { downstream.without_tracking() }
  if position == @winner { return limits }
  match @side {
    :lowest => limits.with_ceiling(@signal.value)
    :highest => limits.with_floor(@signal.value)
  }
}
