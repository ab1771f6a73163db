// The plain version of a block, which is the size to beat. It keeps the statements in order, gives
// each input and temporary a local of its own, and pushes each constant where it's used.

import ./block { Block }
import ./instruction { Instruction }

pub fn translate(block: Block) -> List<Instruction> {
  var code = List<Instruction>()
  for input in reverse 0..block.input_count { code.push(:store(u32(input))) }

  // For each node with a result, the instruction that gets it.
  var getters = List<Instruction?>(), next_local = u32(0)
  for node in block.nodes {
    for operand in node.operands { code.push(getter_of(getters, operand)) }
    match node.kind {
      :constant(number) => {
        getters.push(:push(number))
        continue
      }
      :input => {}
      :compute(operation) => code.push(:compute(operation))
      :call(action) => code.push(:call(action))
    }

    if node.kind.has_result() {
      if node.kind is not :input { code.push(:store(next_local)) }
      getters.push(:load(next_local))
      next_local += 1
    } else {
      getters.push(none)
    }
  }

  for output in block.outputs { code.push(getter_of(getters, output)) }
  code
}

fn getter_of(getters: [Instruction?], id: Size) -> Instruction {
  getters[id] else panic("a block only uses nodes that have results")
}
