// A block's data flow in flat lists, without the calculations that nothing needs.

import ./block { Block, Kind, NodeId }
import ./instruction { Instruction }
import ./operation { Operation }

// A use is one operand of one statement, or one output. This is a position in a graph's `used`.
pub type UseId = Size

// The uses from `start` up to `end`, in the order that they go on the stack.
pub data Uses { start: UseId, end: UseId, is_reversed: Bool = false }

pub fn Uses.size(self) -> Int { @end - @start }
pub fn Uses.has(self, use: UseId) -> Bool { @start <= use < @end }

pub fn Uses.at(self, position: Size) -> UseId {
  if @is_reversed { @end - 1 - position } else { @start + position }
}

// `use_count` is how often the node's own value is used.
pub data Vertex { kind: Kind, operands: Uses, use_count: Size }

pub data Graph {
  input_count: Size,
  nodes: List<Vertex>,
  // The node that each use refers to.
  used: List<NodeId>,
  outputs: Uses,
}

pub fn Graph.of(block: Block) -> Graph {
  use_counts = count_uses(block)
  var nodes = List<Vertex>(), used = List<NodeId>()
  for id, node in block.nodes {
    start = used.size
    if has_to_run(node.kind, use_counts[id]) { used.extend(node.operands) }
    operands = Uses { start, end: used.size }
    nodes.push(Vertex { kind: node.kind, operands, use_count: use_counts[id] })
  }

  outputs = Uses { start: used.size, end: used.size + block.outputs.size }
  used.extend(block.outputs)
  Graph { input_count: block.input_count, nodes, used, outputs }
}

pub fn Graph.operands_of(self, node: NodeId) -> [NodeId] {
  @used[@nodes[node].operands.start..@nodes[node].operands.end]
}

// Returns whether a plan has to say when a node runs. Besides the statements that are needed,
// that's so for a constant that could be cheaper to copy than to push again.
pub fn Vertex.needs_step(self) -> Bool {
  if @kind is :constant(number) {
    return @use_count > 1 and Instruction.push(number).size() > 1
  }

  has_to_run(@kind, @use_count)
}

// If a node's operands can be swapped, returns the operation to use when they are.
pub fn Graph.mirror_of(self, node: NodeId) -> Operation? {
  if @nodes[node].kind is :compute(operation) { operation.mirrored() } else { none }
}

fn count_uses(block: Block) -> List<Size> {
  var counts = List<Size>.filled(block.nodes.size, 0)
  for output in block.outputs { counts[output] += 1 }
  for id, node in reverse block.nodes {
    if not has_to_run(node.kind, counts[id]) { continue }
    for operand in node.operands { counts[operand] += 1 }
  }

  counts
}

fn has_to_run(kind: Kind, use_count: Size) -> Bool {
  match kind {
    :input | :carried | :constant(_) => false
    :compute(_) => use_count > 0
    :call(_) => true
  }
}
