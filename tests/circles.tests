import cascade { Block, Controller, Source }

data Edge { reader: Int where 0 <= it < 5, feeder: Int where 0 <= it < 5 }

test "wiring is refused exactly when some block feeds itself" (edges: List<Edge>) {
  var blocks = List<Block>()
  for n in 0..5 {
    feeders = edges.filter(edge => edge.reader == n).map(edge => Source.from("{edge.feeder}"))
    blocks.push(cascade.lowest("{n}", feeders + [Source.fixed(0.0)]))
    blocks.push(cascade.output("output {n}", :from("{n}"), 0.0, 1.0))
  }

  // Only a circle lets a walk among five blocks go on for five steps.
  var walkers = [0, 1, 2, 3, 4].map(n => n)
  for _ in 0..5 {
    walkers = edges.filter(edge => walkers.has(edge.reader)).map(edge => edge.feeder)
  }

  if walkers.is_empty() {
    _ = Controller.new(blocks)
  } else {
    expect Controller.new(blocks) fails :circular(_)
  }
}
