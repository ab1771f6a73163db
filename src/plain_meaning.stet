// Says what the plain version of a block is, instruction by instruction. It's only for proofs, and
// is kept apart from plain.stet, so that padding there fails the proof.

import ./block { Block, Node, NodeId }
import ./instruction { Instruction }

// It stores the inputs from the top down, runs each statement as written, and fetches the outputs.
pub spec fn plain_code(block: Block) -> List<Instruction> {
  saved_inputs(block)
    + range_list(0, block.nodes.size).flat_map(id => statement_code(block.nodes, id))
    + fetches(block.nodes, block.outputs)
}

pub spec fn saved_inputs(block: Block) -> List<Instruction> {
  range_list(0, block.input_count)
    .map(at => Instruction.store(local_of(block.nodes, block.input_count - 1 - at)))
}

// A statement fetches its operands, runs, and stores its result if it has one.
pub spec fn statement_code(nodes: [Node], id: Int) -> List<Instruction> {
  node = nodes.get(id) else return []
  operands = fetches(nodes, node.operands)
  save = Instruction.store(local_of(nodes, id))
  match node.kind {
    :input | :carried | :constant(_) => []
    :compute(operation) => operands + [Instruction.compute(operation), save]
    :call(action) if action.has_result => operands + [Instruction.call(action), save]
    :call(action) => operands + [Instruction.call(action)]
  }
}

pub spec fn fetches(nodes: [Node], ids: [NodeId]) -> List<Instruction> {
  ids.map(id => fetch(nodes, id))
}

pub spec fn fetch(nodes: [Node], id: Int) -> Instruction {
  if nodes.get(id)?.kind is some(:constant(number)) {
    :push(number)
  } else {
    :load(local_of(nodes, id))
  }
}

// Inputs and temporaries are numbered in order, with no gaps. This doesn't wrap for any block that
// compiles, since `plain.translate` panics if the numbers run out.
pub spec fn local_of(nodes: [Node], id: Int) -> u32 {
  u32.wrap(nodes[..max(0, min(id, nodes.size))].count(needs_local))
}

pub spec fn needs_local(node: Node) -> Bool {
  match node.kind {
    :input | :carried | :compute(_) => true
    :constant(_) => false
    :call(action) => action.has_result
  }
}
