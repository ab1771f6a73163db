// The plain version of a block, which is the size to beat. It keeps the statements in order, gives
// each input and temporary a local of its own, and pushes each constant where it's used.

import ./block { Block, NodeId }
import ./listing { Line }

// The statements in `left_out` are skipped, and the rest keep their locals.
pub fn translate(block: Block, left_out: Set<NodeId> = Set()) -> List<Line> {
  locals = number_locals(block)
  var lines = List<Line>()
  for id in reverse 0..block.input_count {
    lines.push(Line { instruction: :store(locals[id]), node: id })
  }

  for id, node in block.nodes {
    if left_out.has(id) { continue }
    instruction = node.kind.instruction() else continue
    for operand in node.operands { lines.push(get(block, locals, operand)) }
    lines.push(Line { instruction, node: id })
    if node.kind.has_result() {
      lines.push(Line { instruction: :store(locals[id]), node: id })
    }
  }

  for output in block.outputs { lines.push(get(block, locals, output)) }
  lines
}

// Returns, for each node, how many locals the nodes before it take.
fn number_locals(block: Block) -> List<u32> {
  var locals = List<u32>(), count = u32(0)
  for node in block.nodes {
    locals.push(count)
    if node.kind.has_result() and node.kind is not :constant(_) { count += 1 }
  }

  locals
}

fn get(block: Block, locals: [u32], node: NodeId) -> Line {
  if block.nodes[node].kind is :constant(number) {
    return Line { instruction: :push(number), node }
  }

  Line { instruction: :load(locals[node]), node }
}
