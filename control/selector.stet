// Lowest-wins and highest-wins selectors.
import ./limits { Limits, is_higher_of, is_lower_of }
import ./request { Request }
import ./signal { Signal }
import ./span { Span }

pub type Side = lowest | highest

// `main` is the first input listed that has a loop behind it.
pub data Selection { side: Side, winner: Size, main: Size?, signal: Signal }

pub fn select(side: Side, inputs: [Signal]) -> Selection {
  require inputs.size > 0

  claim result.side == side and result.winner < inputs.size
  claim result.signal.value == inputs[result.winner].value
  claim result.signal.commander == inputs[result.winner].commander
  claim every input in inputs {
    match side {
      :lowest => result.signal.value <= input.value
      :highest => result.signal.value >= input.value
    }
  }

  claim every position in 0..inputs.size { prevails(side, inputs, result.winner, position) }
  claim result.signal.has_loop == inputs.any(input => input.has_loop)
  claim (result.main is not none) == result.signal.has_loop
  claim if result.main is some(first) {
    first < inputs.size
      and inputs[first].has_loop
      and every earlier in 0..first { not inputs[earlier].has_loop }
  }

  var winner: Size = 0
  for position, input in inputs {
    invariant winner <= position
      and winner < inputs.size
      and every done in 0..position { prevails(side, inputs, winner, done) }

    if outranks(side, input, inputs[winner]) { winner = position }
  }

  main = inputs.find_where(input => input.has_loop)
  signal = Signal { ..inputs[winner], span: span_of(side, inputs), has_loop: main is not none }
  Selection { side, winner, main, signal }
}

fn span_of(side: Side, inputs: [Signal]) -> Span {
  require inputs.size > 0

  var span = inputs[0].span
  for input in inputs[1..] {
    span = if side == :lowest { span.lower(input.span) } else { span.higher(input.span) }
  }

  span
}

// Inputs are ranked by value. A tie goes to one that can't give way, then to one that no loop
// drives, and then to the first listed.
spec fn prevails(side: Side, inputs: [Signal], first: Int, other: Int) -> Bool {
  if not (0 <= first < inputs.size and 0 <= other < inputs.size) { return false }
  a = inputs[first]
  b = inputs[other]
  if a.value != b.value { return (a.value < b.value) == (side == :lowest) }
  a_gives_way = if side == :lowest { a.value < a.span.most } else { a.value > a.span.least }
  b_gives_way = if side == :lowest { b.value < b.span.most } else { b.value > b.span.least }
  if a_gives_way != b_gives_way { return b_gives_way }
  if (a.commander is none) != (b.commander is none) { a.commander is none } else { first <= other }
}

// Whether an input wins against the best of those that are listed before it.
fn outranks(side: Side, challenger: Signal, leader: Signal) -> Bool {
  if challenger.value != leader.value {
    return match side {
      :lowest => challenger.value < leader.value
      :highest => challenger.value > leader.value
    }
  }

  // A loop can't get past an input that can't give way, such as a plain limit or a loop in manual,
  // so that input wins a tie.
  leader_gives_way = can_give_way(side, leader)
  if leader_gives_way != can_give_way(side, challenger) { return leader_gives_way }

  // Failing that, an input that no loop drives wins, and then the first listed. One of two loops
  // has to be left free, or each would wait for the other forever.
  challenger.commander is none and leader.commander is not none
}

// Whether loops in automatic could move an input out of the way of one that ties with it.
fn can_give_way(side: Side, input: Signal) -> Bool {
  match side {
    :lowest => input.span.most > input.value
    :highest => input.span.least < input.value
  }
}

// Every input meets the limits downstream, and a loser also meets the winner's value.
pub fn Selection.input_limits(self, position: Size, downstream: Limits) -> Limits {
  claim result.can_rise() == (downstream.can_rise() and (position == @winner or @side == :highest))
  claim result.can_fall() == (downstream.can_fall() and (position == @winner or @side == :lowest))

  // A loser's limit is the winner's value, unless one downstream is tighter.
  claim if position != @winner and @side == :lowest {
    is_lower_of(result.ceiling, downstream.ceiling, @signal.value)
  } else {
    identical(result.ceiling, downstream.ceiling)
  }

  claim if position != @winner and @side == :highest {
    is_higher_of(result.floor, downstream.floor, @signal.value)
  } else {
    identical(result.floor, downstream.floor)
  }

  if position == @winner { return downstream }
  match @side {
    :lowest => downstream.with_ceiling(@signal.value)
    :highest => downstream.with_floor(@signal.value)
  }
}

// When the selector is asked to track, its main input follows, and the others stand off.
pub fn Selection.input_request(self, position: Size, downstream: Request) -> Request {
  if @main == position { downstream } else { downstream.standing_off() }
}
