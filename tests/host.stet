// The host that the tests run code with. It records its calls.

import stackgen { Action, Fault, Machine }

pub data Call { action: Action, operands: List<i32> }

pub data Recorder { calls: List<Call> = [] }

// Each answer is different, so that one that's used in the wrong place shows.
pub fn Recorder.answer(edit self, action: Action, operands: [i32]) -> i32 {
  @calls.push(Call { action, operands })
  i32.wrap(@calls.size * 2_654_435_761)
}

// All that can be seen of a run. One that's stopped by its limit on jumps has no stack.
pub data Outcome { stack: List<i32>?, calls: List<Call> }

pub fn outcome_of(
  bytes: [u8],
  machine: Machine,
  inputs: [i32],
  jump_limit: Size = 1_000_000,
) -> Outcome {
  var recorder = Recorder {}
  stack = machine.run(
    bytes,
    inputs,
    (action, operands) => recorder.answer(action, operands),
    jump_limit,
  ) catch Fault.too_many_jumps(_) {
    return Outcome { stack: none, calls: recorder.calls }
  }

  Outcome { stack, calls: recorder.calls }
}
