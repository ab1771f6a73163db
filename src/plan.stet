// The choices that decide a block's size. The emitter works out the instructions that follow from
// them.

import ./block { NodeId }
import ./graph { Graph }

pub data Plan {
  // The statements, in the order that they run.
  steps: List<NodeId>,
  // For each node, how many of its uses the value stays on the stack for. Later ones load it from a
  // local, or push it again if it's a constant.
  kept: List<Size>,
}

// Runs the statements as they were written, and keeps everything but constants on the stack.
pub fn Plan.as_written(graph: Graph) -> Plan {
  kept = graph.nodes.map(node => if node.kind is :constant(_) { 0 } else { node.use_count })
  Plan { steps: graph.statements, kept }
}
