// Turns blocks that name each other into a list in which each comes after those that feed it.
import graph
import ./block { Kind }
import ./problem { Problem }
import ./range { Finite }

// Where an input comes from: a number, one of the tick's measurements, or another block.
pub type Source = fixed(F64) | measured(Text) | from(Text)

pub data Block { name: Text, kind: Kind, sources: List<Source> } where kind.takes(sources.size)

// A Source that has been checked, with a block's position in place of its name.
pub type Wire = fixed(Finite) | measured(Text) | from(Size)

pub data Node { name: Text, kind: Kind, wires: List<Wire> } where kind.takes(wires.size)

pub fn Node.set_fixed(edit self, position: Size, value: F64) {
  require position < @wires.size

  if @wires[position] is not :fixed(_) { fail Problem.not_fixed(@name) }
  @wires[position] = :fixed(Finite.of(value) else fail Problem.not_finite(@name))
}

// Every wire comes from an earlier node, so there's no circle.
pub spec fn is_in_order(nodes: [Node]) -> Bool {
  every at, node in nodes {
    every wire in node.wires {
      if wire is :from(feeder) { feeder < at }
    }
  }
}

pub spec fn has_distinct_names(nodes: [Node]) -> Bool {
  every at in 0..nodes.size {
    every earlier in 0..at { nodes[earlier].name != nodes[at].name }
  }
}

pub spec fn is_wired_as(node: Node, block: Block, nodes: [Node]) -> Bool {
  node.name == block.name
    and identical(node.kind, block.kind)
    and node.wires.size == block.sources.size
    and every position, source in block.sources { leads_to(node.wires[position], source, nodes) }
}

spec fn leads_to(wire: Wire, source: Source, nodes: [Node]) -> Bool {
  match wire {
    :fixed(value) => source is :fixed(given) and value == given
    :measured(name) => source == :measured(name)
    :from(feeder) => feeder < nodes.size and source == :from(nodes[feeder].name)
  }
}

pub fn connect(blocks: [Block]) -> List<Node> {
  claim if succeeds { is_in_order(result) and has_distinct_names(result) }

  // Each block becomes exactly one node.
  claim if succeeds {
    result.size == blocks.size and every block in blocks {
      any node in result { is_wired_as(node, block, result) }
    }
  }

  links = links_between(blocks)
  order = running_order(blocks, links)
  refuse_unused(blocks, links)

  var nodes = List<Node>(), positions = Map<Text, Size>()
  for done, index in order {
    invariant nodes.size == done and is_in_order(nodes)
    invariant every name, at in positions { at < nodes.size and nodes[at].name == name }
    invariant every at in 0..done { is_wired_as(nodes[at], blocks[order[at]], nodes) }
    invariant every at in 0..done { positions.has(blocks[order[at]].name) }

    block = blocks[index]
    prove every source in block.sources { is_linked(index, source, blocks, links) }
    wires = block.sources.map(source => wire_for(block.name, source, positions))
    positions[block.name] = nodes.size
    nodes.push(Node { name: block.name, kind: block.kind, wires })
  }

  nodes
}

// Returns a pair of indexes for each wire between blocks: the reader, and then the one it reads.
fn links_between(blocks: [Block]) -> List<(Int, Int)> {
  claim if succeeds {
    every at in 0..blocks.size {
      every earlier in 0..at { blocks[earlier].name != blocks[at].name }
    }
  }

  claim if succeeds {
    every reader, block in blocks {
      every source in block.sources { is_linked(reader, source, blocks, result) }
    }
  }

  var indexes = Map<Text, Size>()
  for index, block in blocks {
    invariant every name, at in indexes { at < index and blocks[at].name == name }

    if indexes.has(block.name) { fail Problem.duplicate_name(block.name) }
    indexes[block.name] = index
  }

  var links = List<(Int, Int)>()
  for reader, block in blocks {
    invariant every at in 0..reader {
      every source in blocks[at].sources { is_linked(at, source, blocks, links) }
    }

    for source in block.sources {
      :from(name) = source else continue
      feeder = indexes.get(name) else fail Problem.unknown_block(name)
      links.push((reader, feeder))
    }
  }

  links
}

spec fn is_linked(reader: Int, source: Source, blocks: [Block], links: [(Int, Int)]) -> Bool {
  :from(name) = source else return true
  any link in links {
    link.0 == reader and 0 <= link.1 < blocks.size and blocks[link.1].name == name
  }
}

fn running_order(blocks: [Block], links: [(Int, Int)]) -> List<u32> {
  claim if succeeds {
    every link in links {
      every at in 0..result.size {
        if result[at] == link.0 {
          any earlier in 0..at { result[earlier] == link.1 }
        }
      }
    }
  }

  claim if succeeds {
    result.size == blocks.size and every index in result { index < blocks.size }
  }

  claim if succeeds {
    every index in 0..blocks.size {
      any listed in result { listed == index }
    }
  }

  claim if succeeds {
    every at in 0..result.size {
      every earlier in 0..at { result[earlier] != result[at] }
    }
  }

  needs = graph.Graph.from_edges(blocks.size, links) else panic("over 2^30 blocks or wires")
  order = needs.reverse_toposort() catch cycle {
    members = cycle.nodes.map(index => (blocks.get(index) else panic("a cycle is of blocks")).name)
    fail Problem.circular(members.reversed())
  }

  // The order has room for each block only once.
  spec listed = order.map(index => Int(index))
  proof pigeonhole(range_list(0, blocks.size), index => index, listed)
  order
}

// An override that was left out of its selector would otherwise seem to run, and protect nothing.
fn refuse_unused(blocks: [Block], links: [(Int, Int)]) {
  feeders = Set.of(links.map(((_, feeder)) => feeder))
  for index, block in blocks {
    if block.kind is not :output(_) and not feeders.has(index) {
      fail Problem.unused_block(block.name)
    }
  }
}

fn wire_for(reader: Str, source: Source, earlier: Map<Text, Size>) -> Wire {
  proved require if source is :from(name) { earlier.has(name) }

  claim if succeeds and result is :from(at) { source is :from(name) and earlier.get(name) == at }

  match source {
    :fixed(value) => :fixed(Finite.of(value) else fail Problem.not_finite(reader))
    :measured(name) => :measured(name)
    :from(name) => :from(earlier[name])
  }
}
