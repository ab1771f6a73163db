// Orders a block's statements. Every order keeps the actions as they were written, and runs a
// statement after those that it uses.

import ./block { NodeId }
import ./graph { Graph, Uses }

// All but the first put off each calculation until just before something needs it, so that its
// result is on top. They differ in which of two swappable operands is worked out first.
pub type Strategy = as_written | left_first | right_first | taller_first

// A statement, or the outputs if `node` is none, and how many of its operands have been visited.
type Visit { node: NodeId?, operands: Uses, position: Size = 0 }

pub fn steps(graph: Graph, strategy: Strategy) -> List<NodeId> {
  match strategy {
    :as_written => graph.statements
    :left_first => on_demand(graph, (_, _) => false)
    :right_first => on_demand(graph, (_, _) => true)
    :taller_first => {
      heights = heights_of(graph)
      on_demand(graph, (left, right) => heights[right] > heights[left])
    }
  }
}

// Walks back from each action and then from the outputs. It doesn't recurse, since a chain of
// statements can be as long as the block.
fn on_demand(graph: Graph, is_right_first: fn(NodeId, NodeId) -> Bool) -> List<NodeId> {
  var visits: List<Visit> = [Visit { node: none, operands: graph.outputs }]
  for node, vertex in reverse graph.nodes {
    if vertex.kind is :call(_) { visits.push(Visit { node, operands: vertex.operands }) }
  }

  var ordered = List<NodeId>(), is_waiting = graph.nodes.map(vertex => vertex.kind is :compute(_))
  while visits.pop() is some(visit) {
    if visit.position == visit.operands.size() {
      if visit.node is some(node) { ordered.push(node) }
      continue
    }

    visits.push(Visit { ..visit, position: visit.position + 1 })
    node = graph.used[visit.operands.at(visit.position)]
    if not replace(edit is_waiting[node], false) { continue }

    operands = graph.nodes[node].operands
    is_reversed = graph.mirror_of(node) is not none
      and is_right_first(graph.used[operands.at(0)], graph.used[operands.at(1)])
    visits.push(Visit { node, operands: Uses { ..operands, is_reversed } })
  }

  ordered
}

// Returns the length of the longest chain of calculations that ends at each node.
fn heights_of(graph: Graph) -> List<Int> {
  var heights = List.filled(graph.nodes.size, 0)
  for node, vertex in graph.nodes {
    if vertex.kind is not :compute(_) { continue }
    for operand in graph.operands_of(node) {
      heights[node] = max(heights[node], heights[operand] + 1)
    }
  }

  heights
}
