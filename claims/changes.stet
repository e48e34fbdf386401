// Says what each call may change. Only claims use these definitions.
import ../control/pi { Loop }
import ../control/wiring { Node }

pub spec fn node_named(nodes: [Node], name: Str) -> Node? {
  nodes[try nodes.find_where(node => node.name == name)]
}

pub spec fn loop_named(nodes: [Node], name: Str) -> Loop? {
  :pi(control) = (try node_named(nodes, name)).kind else return none
  control
}

pub spec fn has_fixed_input(node: Node, position: Int) -> Bool {
  0 <= position < node.wires.size and node.wires[position] is :fixed(_)
}

// The named loop has become `control`. Its wire and all the other blocks are as they were.
pub spec fn changes_only_loop(before: [Node], after: [Node], name: Str, control: Loop) -> Bool {
  after.size == before.size and every at, node in before {
    if node.name == name {
      after[at].name == name
        and identical(after[at].wires, node.wires)
        and after[at].kind is :pi(changed)
        and identical(changed, control)
    } else {
      identical(after[at], node)
    }
  }
}

// One input of the named block has become `value`. Its other inputs, its mode, its integral and all
// the other blocks are as they were.
pub spec fn changes_only_input(
  before: [Node],
  after: [Node],
  name: Str,
  position: Int,
  value: F64,
) -> Bool {
  after.size == before.size and every at, node in before {
    if node.name == name {
      after[at].name == name
        and identical(after[at].kind, node.kind)
        and after[at].wires.size == node.wires.size
        and every index, wire in after[at].wires {
          if index == position {
            wire is :fixed(given) and given == value
          } else {
            identical(wire, node.wires[index])
          }
        }
    } else {
      identical(after[at], node)
    }
  }
}

// The blocks, their wires and their settings are as they were. Only a loop's state and output may
// differ.
pub spec fn keeps_settings(before: [Node], after: [Node]) -> Bool {
  after.size == before.size and every at, node in before {
    after[at].name == node.name
      and identical(after[at].wires, node.wires)
      and if node.kind is :pi(control) {
        after[at].kind is :pi(next)
          and next.measurement == control.measurement
          and identical(next.tuning, control.tuning)
      } else {
        identical(after[at].kind, node.kind)
      }
  }
}
