// Looks for the plan that gives a block its shortest code.

import ./block { Block }
import ./emitter { Emitter }
import ./graph { Graph }
import ./instruction { Reach }
import ./listing { Line }
import ./locals
import ./order { Strategy }
import ./plan { Plan }

pub fn translate(block: Block, reach: Reach) -> List<Line> {
  graph = Graph.of(block)
  var emitter = Emitter.new(graph, reach), plan = best_first_guess(graph, edit emitter, reach)
  _ = emitter.emit(edit plan)
  locals.assign(emitter.lines, graph.nodes.size)
}

// Tries each order, keeping values on the stack for a short time, a longer one and without limit.
fn best_first_guess(graph: Graph, edit emitter: Emitter, reach: Reach) -> Plan {
  var best = Plan { steps: [], kept: [] }, best_size = Int.max_value()
  for strategy in Strategy.all {
    steps = order.steps(graph, strategy)
    for patience in [steps.size, 4 * reach, reach] {
      var plan = Plan.new(graph, steps, patience)
      size = emitter.emit(edit plan)
      if size < best_size { (best, best_size) = (plan, size) }
    }
  }

  best
}
