// An interpreter for the stack machine, which refuses to go beyond its reach.

must only panic explicitly

import ./instruction { Action, Damaged, Instruction, Reach }

pub data Machine { reach: Reach }

// Each case has the position of the instruction, counting instructions from 0.
pub type Fault = out_of_reach(Size) | underflow(Size) | unset_local(Size)

Fault is Shown {
  fn text(self) -> Text {
    match self {
      :out_of_reach(at) => "instruction {at} reaches deeper than the machine allows"
      :underflow(at) => "instruction {at} reaches below the bottom of the stack"
      :unset_local(at) => "instruction {at} loads a local that has no value"
    }
  }
}

// Runs bytecode on a stack of inputs, bottom first, and returns the stack that it leaves. The host
// is given each action and its operands, and its answer is used only if the action has a result.
pub fn Machine.run<E>(
  self,
  bytes: [u8],
  inputs: [i32],
  host: fn(Action, [i32]) -> i32 fails E,
) -> List<i32> fails Damaged | Fault | E {
  // A Map keeps a large local number in a short program from costing memory.
  var stack = copy inputs, locals = Map<u32, i32>()
  for at, next in instruction.decode(bytes) {
    if next.reach() > @reach { fail Fault.out_of_reach(at) }
    deepest = Size.of(stack.size - next.reach()) else fail Fault.underflow(at)
    match next {
      :push(number) => stack.push(number)
      :pick(_) => stack.push(stack[deepest])
      :roll(_) => stack.push(stack.remove(deepest))
      :drop => stack.truncate(deepest)
      :load(local) => stack.push(locals.get(local) else fail Fault.unset_local(at))
      :store(local) => locals[local] = stack.remove(deepest)
      :tee(local) => locals[local] = stack[deepest]
      :compute(operation) => {
        answer = operation.apply(stack[deepest..])
        stack.truncate(deepest)
        stack.push(answer)
      }
      :call(action) => {
        answer = host(action, stack[deepest..])
        stack.truncate(deepest)
        if action.has_result { stack.push(answer) }
      }
    }
  }

  stack
}
