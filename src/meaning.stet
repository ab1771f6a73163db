// What it means for code to implement a block. These definitions are only for proofs.

import ./block { Block, Node, NodeId }
import ./instruction { Action, Instruction }

// Whatever the inputs are and whatever the host answers, the code never faults, performs exactly
// the block's actions in order, and ends with exactly its outputs. It does that with only
// `local_count` locals, which is never more than one for each node.
pub spec fn implements(code: [Instruction], block: Block, reach: Int, local_count: Int) -> Bool {
  local_count <= block.nodes.size and every numbers: List<i32> {
    if is_evaluation(numbers, block) {
      run(code, starting_state(block, numbers, local_count), reach) is some(end)
        and end.stack == numbers_of(block.outputs, numbers)
        and end.due.is_empty()
    }
  }
}

// Whether the nodes could have these numbers when the block is run as it was written. An input or
// an action's result can be anything.
pub spec fn is_evaluation(numbers: [i32], block: Block) -> Bool {
  every id, node in block.nodes { can_have(node, number_of(id, numbers), numbers) }
}

pub spec fn can_have(node: Node, number: i32, numbers: [i32]) -> Bool {
  match node.kind {
    :input | :carried | :call(_) => true
    :constant(written) => number == written
    :compute(operation) => if node.operands.size == operation.operand_count {
      number == operation.apply(numbers_of(node.operands, numbers))
    } else {
      true
    }
  }
}

pub spec fn number_of(id: Int, numbers: [i32]) -> i32 { numbers.get(id) else 0 }

pub spec fn numbers_of(ids: [NodeId], numbers: [i32]) -> [i32] {
  ids.map(id => number_of(id, numbers))
}

// An action that the block performs, and what the host answers.
pub spec data Call { action: Action, operands: List<i32>, answer: i32 }

pub spec fn calls_of(nodes: [Node], numbers: [i32]) -> [Call] {
  last = nodes.last() else return []
  earlier = calls_of(nodes[..nodes.size - 1], numbers)
  :call(action) = last.kind else return earlier
  operands = numbers_of(last.operands, numbers)
  earlier + [Call { action, operands, answer: number_of(nodes.size - 1, numbers) }]
}

// `due` has the calls that are still to be made.
pub spec data MachineState { stack: List<i32>, locals: List<i32?>, due: List<Call> }

pub spec fn starting_state(block: Block, numbers: [i32], local_count: Int) -> MachineState {
  inputs = range_list(0, block.input_count).map(id => number_of(id, numbers))
  fresh_state(inputs, local_count, calls_of(block.nodes, numbers))
}

pub spec fn fresh_state(stack: [i32], local_count: Int, due: [Call]) -> MachineState {
  MachineState { stack, locals: range_list(0, local_count).map(_ => none), due }
}

pub spec fn MachineState.is_fresh(self, inputs: [i32]) -> Bool {
  @stack == inputs and every local in @locals { local is none }
}

// Whether two lists of calls got the same answers, as far as both go.
pub spec fn have_same_answers(calls: [Call], others: [Call]) -> Bool {
  every at in 0..min(calls.size, others.size) { calls[at].answer == others[at].answer }
}

// Returns none if the code faults.
pub spec fn run(code: [Instruction], start: MachineState, reach: Int) -> MachineState? {
  claim if result is some(end) { end.locals.size == start.locals.size }

  last = code.last() else return start
  before = try run(code[..code.size - 1], start, reach)
  if entries_reached(last) > reach { none } else { step(last, before) }
}

// If code doesn't fault, nor do its first instructions.
pub proof fn start_runs_too(code: [Instruction], count: Int, start: MachineState, reach: Int) {
  require 0 <= count <= code.size
  claim if run(code, start, reach) is not none { run(code[..count], start, reach) is not none }
}

// It's a fault to reach below the inputs, to use a local that the machine doesn't have, to load an
// empty one, or to make a call that isn't due.
pub spec fn step(next: Instruction, state: MachineState) -> MachineState? {
  stack = state.stack
  deepest = stack.size - entries_reached(next)
  if deepest < 0 { return none }
  beneath = stack[..deepest]
  reached = stack[deepest..]
  match next {
    :push(number) => MachineState { ..state, stack: stack + [number] }
    :pick(_) => MachineState { ..state, stack: stack + [reached[0]] }
    :roll(_) => MachineState { ..state, stack: beneath + reached[1..] + [reached[0]] }
    :drop | :jump(_, _) => MachineState { ..state, stack: beneath }
    :load(local) => MachineState { ..state, stack: stack + [try try state.locals.get(local)] }
    :store(local) | :tee(local) => {
      if local >= state.locals.size { return none }
      locals = state.locals.with_item_at(local, reached[0])
      MachineState { ..state, locals, stack: if next is :store(_) { beneath } else { stack } }
    }
    :compute(operation) => MachineState { ..state, stack: beneath + [operation.apply(reached)] }
    :call(action) => {
      call = try state.due.first()
      if call.action != action or call.operands != reached { return none }
      answered = if action.has_result { beneath + [call.answer] } else { beneath }
      MachineState { ..state, stack: answered, due: state.due[1..] }
    }
  }
}

// This is kept apart from `Instruction.reach`, so that a slip there fails the proof.
pub spec fn entries_reached(next: Instruction) -> Int {
  match next {
    :push(_) | :load(_) | :jump(:always, _) => 0
    :drop | :store(_) | :tee(_) | :jump(:if_zero | :if_not_zero, _) => 1
    :pick(depth) | :roll(depth) => depth + 1
    :compute(operation) => operation.operand_count
    :call(action) => action.operand_count
  }
}

// Returns one more than the highest local that the code names, or 0 if it names none.
pub spec fn locals_needed(code: [Instruction]) -> Int {
  claim result >= 0 and every next in code { locals_for(next) <= result }
  claim result == 0 or any next in code { locals_for(next) == result }

  last = code.last() else return 0
  max(locals_needed(code[..code.size - 1]), locals_for(last))
}

pub spec fn locals_for(next: Instruction) -> Int {
  if next is :load(local) | :store(local) | :tee(local) { local + 1 } else { 0 }
}
