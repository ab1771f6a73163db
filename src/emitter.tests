import ./source

test "an early fetch can be evicted to dig out another operand of the same statement" {
  text = "inputs b a c\nx = neg c\ny = neg 1\nt = sub b a\noutputs b x y t"
  graph = Graph.of(source.parse(text, Map()))
  var emitter = Emitter.new(graph, 3)
  var plan = Plan {
    steps: [:fetch(2), :run(3), :run(5), :run(6)],
    kept: [2, 0, 1, 1, 0, 1, 1],
    is_deferred: [false, true, false],
  }

  _ = emitter.emit(edit plan)
  expect "{emitter.lines.map(line => line.instruction)}"
    == "[neg, push 1, neg, roll 2, store 0, pick 2, load 0, sub]"
}
