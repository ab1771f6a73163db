// The choices that decide a block's size. The emitter works out the instructions that follow from
// them.

import ./block { NodeId }
import ./graph { Graph }

pub data Plan {
  // The statements, in the order that they run.
  steps: List<NodeId>,
  // For each node, how many of its uses the value stays on the stack for. Later ones load it from a
  // local, or push it again if it's a constant.
  kept: List<Size>,
}

// Keeps each value on the stack until it goes more than `patience` steps without a use. One that
// sits there for longer is likely to push busier values out of reach.
pub fn Plan.new(graph: Graph, take steps: List<NodeId>, patience: Size) -> Plan {
  // A value's deadline stops moving once it has been missed.
  var kept = List<Size>.filled(graph.nodes.size, 0)
  var deadlines: List<Int> =
    graph.nodes.map(vertex => if vertex.kind is :input { patience } else { -1 })
  for time in 0..=steps.size {
    uses = if steps.get(time) is some(node) {
      deadlines[node] = time + patience
      graph.nodes[node].operands
    } else {
      graph.outputs
    }

    for node in graph.used[uses.start..uses.end] {
      if time > deadlines[node] { continue }
      kept[node] += 1
      deadlines[node] = time + patience
    }
  }

  Plan { steps, kept }
}
