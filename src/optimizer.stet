// Looks for the plan that gives a block its shortest code.

import ./block { Block }
import ./emitter { Emitter }
import ./graph { Graph }
import ./instruction { Reach }
import ./listing { Line }
import ./locals
import ./plan { Plan }

pub fn translate(block: Block, reach: Reach) -> List<Line> {
  graph = Graph.of(block)
  var emitter = Emitter.new(graph, reach), plan = Plan.as_written(graph)
  _ = emitter.emit(edit plan)
  locals.assign(emitter.lines, graph.nodes.size)
}
