// Says what it means for a block to be blocked, without using Limits. Only claims use these
// definitions, and the backward pass is proved to agree with them.
import ../control/block { Kind, LoopRun, Run }
import ../control/limits { Direction }
import ../control/pi { accumulated }
import ../control/range { Range }
import ../control/wiring { Node, is_in_order }
import ./tracking { is_cut_off, target_of }

// Whether a move in a block's value can get through some reader, and on to an output.
pub spec fn is_free(nodes: [Node], runs: [Run], at: Int, direction: Direction) -> Bool {
  decreases (nodes.size - at, 2, 0)

  is_free_from(nodes, runs, at, direction, at + 1)
}

// The same, counting only the readers from `first` on.
pub spec fn is_free_from(
  nodes: [Node],
  runs: [Run],
  at: Int,
  direction: Direction,
  first: Int,
) -> Bool {
  decreases (nodes.size - first + 1, 1, 0)

  if not 0 <= first < nodes.size { return false }
  is_free_through(nodes, runs, at, direction, first, nodes[first].wires.size)
    or is_free_from(nodes, runs, at, direction, first + 1)
}

// The same, counting only the first few wires of one reader.
pub spec fn is_free_through(
  nodes: [Node],
  runs: [Run],
  at: Int,
  direction: Direction,
  reader: Int,
  count: Int,
) -> Bool {
  decreases (nodes.size - reader + 1, 0, count)

  if not (0 <= reader < min(nodes.size, runs.size) and 0 < count <= nodes[reader].wires.size) {
    return false
  }

  position = count - 1
  if is_free_through(nodes, runs, at, direction, reader, position) { return true }
  :from(feeder) = nodes[reader].wires[position] else return false
  along = is_free(nodes, runs, reader, direction)
  against = is_free(nodes, runs, reader, opposite(direction))
  feeder == at and lets_through(runs[reader], position, direction, along, against)
}

// Whether a block lets a move in one of its inputs through, given whether the block itself is free
// in the same direction, and in the other.
pub spec fn lets_through(
  run: Run,
  position: Int,
  direction: Direction,
  is_free_along: Bool,
  is_free_against: Bool,
) -> Bool {
  match run {
    :pi(loop_run) => {
      if loop_run.control.state is :manual or is_frozen(loop_run) { return false }
      if loop_run.control.tuning.gain > 0.0 {
        return is_free_along and can_move(loop_run, direction)
      }

      is_free_against and can_move(loop_run, opposite(direction))
    }
    :ratio(product) => {
      // Of two zeros, the input counts on whatever loops in automatic could make the factor.
      are_both_zero = product.input.value == 0.0 and product.factor.value == 0.0
      if position == 0 and are_both_zero and not product.factor.is_fixed {
        span = product.factor.span
        return span.most > 0.0 and is_free_along or span.least < 0.0 and is_free_against
      }

      other = if position == 0 { product.factor.value } else { product.input.value }
      other > 0.0 and is_free_along or other < 0.0 and is_free_against
    }
    :selector(selection) => {
      is_toward_winning = (selection.side == :lowest) == (direction == :down)
      is_free_along and (position == selection.winner or is_toward_winning)
    }
    :output(output) => has_room(output.range, output.demand.value, direction)
  }
}

pub spec fn is_frozen(run: LoopRun) -> Bool {
  run.control.state is not :manual and run.measurement is none
}

pub spec fn can_move(run: LoopRun, direction: Direction) -> Bool {
  has_room(run.control.tuning.range, run.response.output, direction)
}

spec fn has_room(range: Range, value: F64, direction: Direction) -> Bool {
  if direction == :up { value < range.high } else { value > range.low }
}

pub spec fn opposite(direction: Direction) -> Direction {
  if direction == :up { :down } else { :up }
}

// A loop that's blocked in a direction, whether downstream or by its own range, ends the tick with
// an integral that hasn't moved that way. It may only give up its integral, and track, if loops in
// manual, or fixed zeros, cut it off from every output.
pub spec fn does_not_wind_up(nodes: [Node], runs: [Run], at: Int, after: Kind) -> Bool {
  if not 0 <= at < runs.size { return false }
  :pi(run) = runs[at] else return true
  terms = run.response.terms() else return true
  :pi(control) = after else return false
  if target_of(nodes, runs, at) is not none { return is_cut_off(nodes, at) }
  :running(integral) = control.state else return false
  (integral <= terms.integral or is_free(nodes, runs, at, :up) and can_move(run, :up))
    and (integral >= terms.integral or is_free(nodes, runs, at, :down) and can_move(run, :down))
}

// A loop accumulates the whole of a tick's error, unless that would be in a blocked direction. It
// may move further if it's blocked the other way, since it then drains too.
pub spec fn accumulates_error(
  nodes: [Node],
  runs: [Run],
  at: Int,
  elapsed: Duration,
  after: Kind,
) -> Bool {
  if not 0 <= at < runs.size { return false }
  :pi(run) = runs[at] else return true
  terms = run.response.terms() else return true
  can_rise = is_free(nodes, runs, at, :up) and can_move(run, :up)
  can_fall = is_free(nodes, runs, at, :down) and can_move(run, :down)
  if not can_rise and not can_fall { return true }

  :pi(control) = after else return false
  :running(integral) = control.state else return false
  due = accumulated(run.control.tuning, terms, elapsed)
  if can_rise and can_fall { return integral == due }
  if can_rise {
    due <= terms.integral or integral >= due
  } else {
    due >= terms.integral or integral <= due
  }
}

// Only the blocks after a block can read it.
pub proof fn earlier_blocks_free_nothing(
  nodes: [Node],
  runs: [Run],
  at: Int,
  direction: Direction,
  first: Int,
) {
  require is_in_order(nodes), 0 <= first <= at + 1
  decreases at + 1 - first

  claim is_free_from(nodes, runs, at, direction, first) == is_free(nodes, runs, at, direction)

  if first <= at {
    earlier_blocks_free_nothing(nodes, runs, at, direction, first + 1)
  }
}
