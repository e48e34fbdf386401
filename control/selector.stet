// Lowest-wins and highest-wins selectors.
import ./limits { Limits }
import ./signal { Signal }

pub type Side = lowest | highest

pub data Selection { side: Side, winner: Size, signal: Signal }

pub fn select(side: Side, inputs: [Signal]) -> Selection {
  require inputs.size > 0

  claim result.side == side and result.winner < inputs.size
  claim identical(result.signal, inputs[result.winner])
  claim every input in inputs {
    match side {
      :lowest => result.signal.value <= input.value
      :highest => result.signal.value >= input.value
    }
  }

  var winner: Size = 0
  for position, input in inputs {
    if beats(side, input, inputs[winner]) { winner = position }
  }

  Selection { side, winner, signal: inputs[winner] }
}

// A loop that ties with a plain limit can't get past it, so the limit wins. When loops tie, one has
// to be left free, or each would wait for the other forever.
fn beats(side: Side, challenger: Signal, leader: Signal) -> Bool {
  if challenger.value == leader.value {
    return challenger.commander is none and leader.commander is not none
  }

  match side {
    :lowest => challenger.value < leader.value
    :highest => challenger.value > leader.value
  }
}

// Every input meets the limits downstream, and a loser also meets the winner's value.
pub fn Selection.input_limits(self, position: Size, downstream: Limits) -> Limits {
  claim result.can_rise() == (downstream.can_rise() and (position == @winner or @side == :highest))
  claim result.can_fall() == (downstream.can_fall() and (position == @winner or @side == :lowest))

  if position == @winner { return downstream }
  match @side {
    :lowest => downstream.with_ceiling(@signal.value)
    :highest => downstream.with_floor(@signal.value)
  }
}
