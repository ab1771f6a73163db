// The choices that decide a block's size. The emitter works out the instructions that follow from
// them.

import ./flowchart { NodeId }
import ./graph { Graph, UseId, Uses }

// An operand is normally put in place just before its statement. A `fetch` does that early, so that
// it ends up beneath a later operand that's still to be worked out. A `raise` moves a value's home
// to the top, which costs a byte but may keep it in reach, or clear the way for others.
pub type Step = run(NodeId) | fetch(UseId) | raise(NodeId)

pub fn Step.uses(self, graph: Graph) -> Uses {
  match self {
    :run(node) => graph.nodes[node].operands
    :fetch(use) => Uses { start: use, end: use + 1 }
    :raise(_) => Uses { start: 0, end: 0 }
  }
}

pub data Plan {
  steps: List<Step>,
  // For each node, how many of its uses the value stays on the stack for. Later ones load it from a
  // local, or push it again if it's a constant.
  kept: List<Size>,
  // An input that isn't kept is normally cleared away as soon as it's in reach. A deferred one is
  // left until it comes to the top, or has to be dug out.
  is_deferred: List<Bool>,
}

// Keeps each value on the stack until it goes more than `patience` steps without a use.
// One that sits there for longer is likely to push busier values out of reach.
pub fn Plan.new(graph: Graph, take steps: List<Step>, patience: Size) -> Plan {
  var kept = List<Size>.filled(graph.nodes.size, 0)

  // A value's deadline stops moving once it has been missed.
  var deadlines = List<Int>.filled(graph.nodes.size, patience)
  for time in 0..=steps.size {
    uses = match steps.get(time) {
      some(:run(node)) => {
        deadlines[node] = time + patience
        graph.nodes[node].operands
      }
      some(:fetch(_) | :raise(_)) => continue  // A use is counted with its statement.
      none => graph.outputs
    }

    for node in graph.used[uses.start..uses.end] {
      if time > deadlines[node] { continue }
      kept[node] += 1
      deadlines[node] = time + patience
    }
  }

  // A constant gains nothing from a home that serves only one use.
  for node, vertex in graph.nodes {
    if vertex.kind is :constant(_) and kept[node] == 1 { kept[node] = 0 }
  }

  Plan { steps, kept, is_deferred: List.filled(graph.input_count, false) }
}

// This reuses the plan's memory, which an assignment wouldn't.
pub fn Plan.copy_from(edit self, other: Plan) {
  @steps.clear()
  @steps.extend(other.steps)
  @kept.copy_from(other.kept)
  @is_deferred.copy_from(other.is_deferred)
}
