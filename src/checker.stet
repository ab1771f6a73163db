// Checks generated code against its block, by running it on node ids in place of numbers. Every
// block goes through this, so a bug in the optimizer can't produce wrong code.

import ./block { Block, NodeId }
import ./instruction { Action, Instruction, Reach }
import ./meaning { Call, MachineState, is_evaluation, number_of, numbers_of }
import ./operation { Operation }

// What the machine holds, and how many of the block's actions it has performed.
type State { stack: List<NodeId>, locals: List<NodeId?>, calls_made: Size = 0 }

// Returns whether the code stays within the reach and its locals, performs the block's actions in
// order and leaves its outputs. For each push and calculation, `hints` says which node it's meant
// to be. That only saves a search, and a wrong hint fails the check.
pub fn accepts(
  block: Block,
  reach: Reach,
  local_count: Size,
  code: [Instruction],
  hints: [NodeId],
) -> Bool {
  require hints.size == code.size
  claim if result { meaning.implements(code, block, reach, local_count) }

  if local_count > block.nodes.size { return false }
  calls = calls_in(block)
  var state = State {
    stack: List.filled_by(block.input_count, id => id),
    locals: List.filled(local_count, none),
  }

  for at, next in code {
    invariant every numbers: List<i32> {
      if is_evaluation(numbers, block) {
        meaning.run(code[..at], meaning.starting_state(block, numbers, local_count), reach)
          == state.stands_for(numbers, block, calls)
      }
    }

    if next.reach() > reach or not state.step(next, hints[at], block, calls) { return false }
  }

  state.stack == block.outputs and state.calls_made == calls.size
}

fn State.step(edit self, next: Instruction, hint: NodeId, block: Block, calls: [NodeId]) -> Bool {
  proved require @calls_made <= calls.size
  claim @calls_made <= calls.size
  claim every numbers: List<i32> {
    if result and is_evaluation(numbers, block) {
      meaning.step(next, (old self).stands_for(numbers, block, calls))
        == @stands_for(numbers, block, calls)
    }
  }

  deepest = Size.of(@stack.size - next.reach()) else return false
  match next {
    :push(number) => {
      if block.nodes.get(hint)?.kind != :constant(number) { return false }
      @stack.push(hint)
    }
    :pick(_) => @stack.push(@stack[deepest])
    :roll(_) => @stack.push(@stack.remove(deepest))
    :drop => @stack.truncate(deepest)
    :load(local) => {
      if local >= @locals.size { return false }
      @stack.push(@locals[local] else return false)
    }
    :store(local) | :tee(local) => {
      if local >= @locals.size { return false }
      @locals[local] = @stack[deepest]
      if next is :store(_) { @stack.truncate(deepest) }
    }
    :compute(operation) => {
      if not computes(block, hint, operation, @stack[deepest..]) { return false }
      @stack.truncate(deepest)
      @stack.push(hint)
    }
    :call(action) => {
      id = calls.get(@calls_made) else return false
      node = block.nodes[id]
      if node.kind != :call(action) or node.operands != @stack[deepest..] { return false }
      @calls_made += 1
      @stack.truncate(deepest)
      if action.has_result { @stack.push(id) }
    }
    :jump(_, _) => return false
  }

  true
}

// Returns whether applying the operation to these operands gives a node's value.
fn computes(block: Block, id: NodeId, operation: Operation, operands: [NodeId]) -> Bool {
  proved require operands.size == operation.operand_count
  claim every numbers: List<i32> {
    if result and is_evaluation(numbers, block) {
      operation.apply(numbers_of(operands, numbers)) == number_of(id, numbers)
    }
  }

  node = block.nodes.get(id) else return false
  :compute(written) = node.kind else return false
  if operation == written and operands == node.operands { return true }
  written.mirrored() == operation and operands is [a, b] and node.operands == [b, a]
}

// Returns the nodes that are actions, in order.
fn calls_in(block: Block) -> List<NodeId> {
  claim every numbers: List<i32> {
    meaning.calls_of(block.nodes, numbers) == result.map(id => call_at(id, numbers, block))
  }

  var calls = List<NodeId>()
  for id, node in block.nodes {
    if node.kind is :call(_) { calls.push(id) }
  }

  calls
}

// The real machine's state, when the nodes have these numbers.
spec fn State.stands_for(self, numbers: [i32], block: Block, calls: [NodeId]) -> MachineState {
  MachineState {
    stack: numbers_of(@stack, numbers),
    locals: @locals.map(held => held.map(id => number_of(id, numbers))),
    due: calls[min(@calls_made, calls.size)..].map(id => call_at(id, numbers, block)),
  }
}

// The result only matters for a node that's an action.
spec fn call_at(id: NodeId, numbers: [i32], block: Block) -> Call {
  answer = number_of(id, numbers)
  if block.nodes.get(id) is some(node) and node.kind is :call(action) {
    Call { action, operands: numbers_of(node.operands, numbers), answer }
  } else {
    Call { action: Action { number: 0, operand_count: 0 }, operands: [], answer }
  }
}
