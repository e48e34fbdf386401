// Turns blocks that name each other into a list in which each comes after those that feed it.
import graph
import ./block { Kind }
import ./problem { Problem }
import ./range { Finite }

// Where an input comes from: a number, one of the tick's measurements, or another block.
pub type Source = fixed(F64) | measured(Text) | from(Text)

pub data Block { name: Text, kind: Kind, sources: List<Source> } where kind.takes(sources.size)

// A Source that has been checked, with a block's position in place of its name.
pub type Wire = fixed(Finite) | measured(Text) | from(Size)

pub data Node { name: Text, kind: Kind, wires: List<Wire> } where kind.takes(wires.size)

pub fn Node.set_fixed(edit self, position: Size, value: F64) {
  require position < @wires.size

  if @wires[position] is not :fixed(_) { fail Problem.not_fixed(@name) }
  @wires[position] = :fixed(Finite.of(value) else fail Problem.not_finite(@name))
}

pub fn connect(blocks: [Block]) -> List<Node> {
  links = links_between(blocks)
  order = running_order(blocks, links)
  refuse_unused(blocks, links)

  var nodes = List<Node>(), positions = Map<Text, Size>()
  for index in order {
    block = blocks[index]
    wires = block.sources.map(source => wire_for(block.name, source, positions))
    positions[block.name] = nodes.size
    nodes.push(Node { name: block.name, kind: block.kind, wires })
  }

  nodes
}

// Returns a pair of indexes for each wire between blocks: the reader, and then the one it reads.
fn links_between(blocks: [Block]) -> List<(Int, Int)> {
  var indexes = Map<Text, Size>()
  for index, block in blocks {
    if indexes.has(block.name) { fail Problem.duplicate_name(block.name) }
    indexes[block.name] = index
  }

  var links = List<(Int, Int)>()
  for reader, block in blocks {
    for source in block.sources {
      :from(name) = source else continue
      feeder = indexes.get(name) else fail Problem.unknown_block(name)
      links.push((reader, feeder))
    }
  }

  links
}

fn running_order(blocks: [Block], links: [(Int, Int)]) -> List<u32> {
  needs = graph.Graph.from_edges(blocks.size, links) else panic("over 2^30 blocks or wires")
  needs.reverse_toposort() catch cycle {
    fail Problem.circular(cycle.nodes.reversed().map(index => blocks[index].name))
  }
}

// An override that was left out of its selector would otherwise seem to run, and protect nothing.
fn refuse_unused(blocks: [Block], links: [(Int, Int)]) {
  feeders = Set.of(links.map(((_, feeder)) => feeder))
  for index, block in blocks {
    if block.kind is not :output(_) and not feeders.has(index) {
      fail Problem.unused_block(block.name)
    }
  }
}

fn wire_for(reader: Str, source: Source, earlier: Map<Text, Size>) -> Wire {
  match source {
    :fixed(value) => :fixed(Finite.of(value) else fail Problem.not_finite(reader))
    :measured(name) => :measured(name)
    :from(name) => :from(earlier.get(name) else panic("a block comes after those that feed it"))
  }
}
