// Orders a block's statements. Every order keeps the actions as they were written, and runs a
// statement after those that it uses.

import ./flowchart { NodeId }
import ./graph { Graph, Uses, Vertex }
import ./plan { Step }

// All but the first put off each calculation until just before something needs it, so that its
// result is on top. They differ in which of two swappable operands is worked out first.
pub type Strategy = as_written | left_first | right_first | taller_first

// A statement, or the outputs if `node` is none, and how many of its operands have been visited and
// fetched.
type Visit { node: NodeId?, operands: Uses, position: Size = 0, fetched: Size = 0 }

pub fn steps(graph: Graph, strategy: Strategy) -> List<Step> {
  match strategy {
    :as_written => as_written(graph)
    :left_first => on_demand(graph, (_, _) => false)
    :right_first => on_demand(graph, (_, _) => true)
    :taller_first => {
      heights = heights_of(graph)
      on_demand(graph, (left, right) => heights[right] > heights[left])
    }
  }
}

fn as_written(graph: Graph) -> List<Step> {
  var ordered = List<Step>()
  for node, vertex in graph.nodes {
    if vertex.needs_step() { ordered.push(:run(node)) }
  }

  ordered
}

// Walks back from each root and then from the outputs. It doesn't recurse, since a chain of
// statements can be as long as the block.
fn on_demand(graph: Graph, is_right_first: fn(NodeId, NodeId) -> Bool) -> List<Step> {
  var visits: List<Visit> = [Visit { node: none, operands: graph.outputs }]
  for node, vertex in reverse graph.nodes {
    if is_root(vertex) { visits.push(Visit { node, operands: vertex.operands }) }
  }

  var ordered = List<Step>()
  var is_waiting = graph.nodes.map(vertex => vertex.needs_step() and not is_root(vertex))
  while visits.pop() is some(visit) {
    if visit.position == visit.operands.size() {
      if visit.node is some(node) { ordered.push(:run(node)) }
      continue
    }

    node = graph.used[visit.operands.at(visit.position)]
    if not replace(edit is_waiting[node], false) {
      visits.push(Visit { ..visit, position: visit.position + 1 })
      continue
    }

    // Unless they can be swapped, the operands before this one have to go beneath it.
    if not (visit.node is some(user) and graph.mirror_of(user) is not none) {
      for earlier in visit.fetched..visit.position {
        ordered.push(:fetch(visit.operands.at(earlier)))
      }
    }

    visits.push(Visit { ..visit, position: visit.position + 1, fetched: visit.position })
    operands = graph.nodes[node].operands
    is_reversed = graph.mirror_of(node) is not none
      and is_right_first(graph.used[operands.at(0)], graph.used[operands.at(1)])
    visits.push(Visit { node, operands: Uses { ..operands, is_reversed } })
  }

  ordered
}

// Returns whether a statement has to run without waiting for another to need it. That's so for an
// action, and for a calculation that's only saved for a later segment.
fn is_root(vertex: Vertex) -> Bool {
  vertex.kind is :call(_) or (vertex.needs_step() and vertex.use_count == 0)
}

// Returns the length of the longest chain of calculations that ends at each node.
fn heights_of(graph: Graph) -> List<Int> {
  var heights = List.filled(graph.nodes.size, 0)
  for node, vertex in graph.nodes {
    if vertex.kind is not :compute(_) { continue }
    for operand in graph.operands_of(node) {
      heights[node] = max(heights[node], heights[operand] + 1)
    }
  }

  heights
}
