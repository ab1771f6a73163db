// The optimizer keeps only good plans, and `compile` can fall back on the plain version. This goes
// around both, to try the emitter on bad plans too.

import random
import ./graphs
import ./host
import ./model
import ../src/block { chart_of }
import ../src/emitter { Emitter }
import ../src/instruction { Reach }
import ../src/listing
import ../src/machine { Machine }
import ../src/order { Strategy }
import ../src/plan { Plan }
import ../src/variation

test "every plan on a random walk gives correct code" (
  seed: u64,
  size: model.FewStatements,
  reach: Reach,
  strategy: Strategy,
) {
  var rng = random.new(seed)
  program = model.random_program(edit rng, size, reach)
  inputs = model.random_inputs(edit rng, program)
  expected = model.expected_outcome(program, inputs)

  chart = chart_of(model.block_of(program))
  graph = graphs.whole(chart)
  var emitter = Emitter.new(graph, reach)
  var plan = Plan.new(graph, order.steps(graph, strategy), size)
  for _ in 0..30 {
    for _ in 0..5 { _ = variation.vary(edit plan, graph, edit rng) }
    _ = emitter.emit(edit plan)
    bytes = listing.encode(emitter.lines)
    expect host.outcome_of(bytes, Machine { reach }, inputs) == expected
  }
}
