// Runs a block just as it was written, with no stack. These definitions are only for proofs.

import ./block { Block, Node }
import ./meaning {
  Call, calls_of, can_have, have_same_answers, is_evaluation, number_of, numbers_of,
}

// Whether these are the calls that the block makes and the stack that it leaves, given its inputs
// and the answers that the calls got.
pub spec fn is_outcome(block: Block, inputs: [i32], calls: [Call], stack: [i32]) -> Bool {
  numbers = numbers_for(block, inputs, calls)
  calls == calls_of(block.nodes, numbers) and stack == numbers_of(block.outputs, numbers)
}

// Whether the block starts by making these calls, given its inputs and the answers that they got.
pub spec fn are_first_calls(block: Block, inputs: [i32], calls: [Call]) -> Bool {
  calls.is_prefix_of(calls_of(block.nodes, numbers_for(block, inputs, calls)))
}

// Returns the number that each node has. Only the answers are taken from `calls`.
pub spec fn numbers_for(block: Block, inputs: [i32], calls: [Call]) -> List<i32> {
  evaluate(block.nodes, inputs, calls)
}

spec fn evaluate(nodes: [Node], inputs: [i32], calls: [Call]) -> List<i32> {
  claim result.size == nodes.size
  claim every id, node in nodes {
    result[id] == next_number(node, nodes[..id], result[..id], inputs, calls)
  }

  last = nodes.last() else return []
  earlier = nodes[..nodes.size - 1]
  numbers = evaluate(earlier, inputs, calls)
  numbers + [next_number(last, earlier, numbers, inputs, calls)]
}

spec fn next_number(
  node: Node,
  earlier: [Node],
  numbers: [i32],
  inputs: [i32],
  calls: [Call],
) -> i32 {
  match node.kind {
    :input | :carried => number_of(earlier.size, inputs)
    :constant(number) => number
    :compute(operation) => if node.operands.size == operation.operand_count {
      operation.apply(numbers_of(node.operands, numbers))
    } else {
      0
    }
    :call(_) => answer_after(earlier, calls)
  }
}

spec fn answer_after(earlier: [Node], calls: [Call]) -> i32 {
  calls.get(earlier.count(is_action))?.answer else 0
}

spec fn is_action(node: Node) -> Bool { node.kind is :call(_) }

// Any inputs and answers have an evaluation, so `meaning.implements` leaves out no run.
pub proof fn every_run_is_covered(block: Block, inputs: [i32], calls: [Call], local_count: Int) {
  require inputs.size == block.input_count

  spec numbers = numbers_for(block, inputs, calls)
  spec start = meaning.starting_state(block, numbers, local_count)
  claim is_evaluation(numbers, block)
  claim start.is_fresh(inputs) and have_same_answers(calls, start.due)

  prove every id, node in block.nodes { can_have(node, number_of(id, numbers), numbers) } by {
    prove numbers_of(node.operands, numbers[..id]) == numbers_of(node.operands, numbers)
  }

  answers_are_in_order(block.nodes, numbers, calls)
}

proof fn answers_are_in_order(nodes: [Node], numbers: [i32], calls: [Call]) {
  require every id, node in nodes {
    if is_action(node) { number_of(id, numbers) == answer_after(nodes[..id], calls) }
  }

  claim calls_of(nodes, numbers).size == nodes.count(is_action)
  claim have_same_answers(calls, calls_of(nodes, numbers))

  if not nodes.is_empty() {
    answers_are_in_order(nodes[..nodes.size - 1], numbers, calls)
  }
}
