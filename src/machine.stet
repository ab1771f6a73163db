// An interpreter for the stack machine, which refuses to go beyond its reach.

must only panic explicitly

import ./instruction { Action, Damaged, Instruction, Reach, When }
import ./meaning { Call, MachineState, fresh_state, have_same_answers, locals_needed }
import ./program as programs

pub data Machine { reach: Reach }

// Each case has the position of the instruction, counting instructions from 0.
pub type Fault = out_of_reach(Size) | underflow(Size) | unset_local(Size) | too_many_jumps(Size)

Fault is Shown {
  fn text(self) -> Text {
    match self {
      :out_of_reach(at) => "instruction {at} reaches deeper than the machine allows"
      :underflow(at) => "instruction {at} reaches below the bottom of the stack"
      :unset_local(at) => "instruction {at} loads a local that has no value"
      :too_many_jumps(at) => "instruction {at} would exceed the limit on jumps backward"
    }
  }
}

// Runs bytecode on a stack of inputs, bottom first, and returns the stack that it leaves. The host
// is given each action and its operands, and its answer is used only if the action has a result.
// It faults rather than take more than `jump_limit` jumps backward, so every run ends.
pub fn Machine.run<E>(
  self,
  bytes: [u8],
  inputs: [i32],
  host: fn(Action, [i32]) -> i32 fails E,
  jump_limit: Size = 1_000_000,
) -> List<i32> fails Damaged | Fault | E {
  // Code that runs on the machine in meaning.stet runs here too, with the same calls and stack.
  claim if programs.load(bytes) returns program {
    every start: MachineState {
      if start.is_fresh(inputs)
          and meaning.run(program.code, start, @reach) is some(end)
          and have_same_answers(host_calls(), start.due) {
        if succeeds {
          result == end.stack and start.due == host_calls() + end.due
        } else {
          call_host failed _ and host_calls().is_prefix_of(start.due)
        }
      }
    }
  } except [host]

  // And code that runs here runs there, so this faults wherever that machine does.
  claim if succeeds {
    code = programs.load(bytes).code
    meaning.run(code, fresh_state(inputs, locals_needed(code), host_calls()), @reach) is not none
  } except [host]

  program = programs.load(bytes)
  code = program.code
  var memory = Memory { stack: inputs }, at: Size = 0, jumps_left = jump_limit
  spec var made: List<Call> = []
  while code.get(at) is some(next) {
    invariant made == host_calls()

    // These are the two claims, for the instructions so far.
    invariant every start: MachineState {
      if start.is_fresh(inputs)
          and meaning.run(code[..at], start, @reach) is some(state)
          and have_same_answers(made, start.due) {
        memory.matches(state) and start.due == made + state.due
      }
    }

    invariant every start: MachineState {
      if start.is_fresh(inputs)
          and start.locals.size == locals_needed(code)
          and made.is_prefix_of(start.due) {
        meaning.run(code[..at], start, @reach) is not none
      }
    }

    prove every start: MachineState {
      if meaning.run(code, start, @reach) is not none {
        meaning.run(code[..at + 1], start, @reach) is not none
      }
    } by {
      meaning.start_runs_too(code, at + 1, start, @reach)
    }

    if next.reach() > @reach { fail Fault.out_of_reach(at) }
    is_taken = next is :jump(when, _) and memory.meets(when)
    calls = memory.step(next, at, host)
    prove every start: MachineState {
      if start.is_fresh(inputs)
          and start.locals.size == locals_needed(code)
          and (made + calls).is_prefix_of(start.due) {
        meaning.run(code[..at + 1], start, @reach) is not none
      }
    } by {
      // This lets both invariants apply.
      prove made.is_prefix_of(start.due) and have_same_answers(made, start.due)
      if meaning.run(code[..at], start, @reach) is some(state) {
        prove calls.is_prefix_of(state.due)
        prove meaning.step(next, state) is not none
      }
    }

    spec made = made + calls
    target = if is_taken {
      program.targets.get(at) else panic("a jump has no target")
    } else {
      at + 1
    }

    if target <= at {
      jumps_left = Size.of(jumps_left - 1) else fail Fault.too_many_jumps(at)
    }

    at = target
  }

  memory.stack
}

// A Map keeps a large local number in a short program from costing memory.
type Memory { stack: List<i32>, locals: Map<u32, i32> = Map() }

spec fn Memory.matches(self, state: MachineState) -> Bool {
  @stack == state.stack and every local: u32 {
    @locals.get(local) == if local < state.locals.size { state.locals[local] } else { none }
  }
}

fn Memory.meets(self, when: When) -> Bool {
  match when {
    :always => true
    :if_zero => @stack.last() == 0
    :if_not_zero => @stack.last() != 0
  }
}

// Carries out one instruction. For proofs, it returns the call that it made, if any.
fn Memory.step<E>(
  edit self,
  next: Instruction,
  at: Size,
  host: fn(Action, [i32]) -> i32 fails E,
) -> ProofOnly<List<Call>> fails Fault | E {
  claim every state: MachineState {
    if succeeds
        and (old self).matches(state)
        and meaning.locals_for(next) <= state.locals.size
        and result.is_prefix_of(state.due) {
      meaning.step(next, state) is not none
    }
  }

  deepest = Size.of(@stack.size - next.reach()) else fail Fault.underflow(at)
  match next {
    :push(number) => @stack.push(number)
    :pick(_) => @stack.push(@stack[deepest])
    :roll(_) => @stack.push(@stack.remove(deepest))
    :drop | :jump(_, _) => @stack.truncate(deepest)
    :load(local) => @stack.push(@locals.get(local) else fail Fault.unset_local(at))
    :store(local) => @locals[local] = @stack.remove(deepest)
    :tee(local) => @locals[local] = @stack[deepest]
    :compute(operation) => {
      answer = operation.apply(@stack[deepest..])
      @stack.truncate(deepest)
      @stack.push(answer)
    }
    :call(action) => {
      reply = call_host(action, @stack[deepest..], host)
      @stack.truncate(deepest)
      if action.has_result { @stack.push(reply.answer) }
      return proof_only([reply.call])
    }
  }

  proof_only([])
}

type Reply { answer: i32, call: ProofOnly<Call> }

// A claim can't name a closure's calls, so the host is only ever called through this.
fn call_host<E>(action: Action, operands: [i32], host: fn(Action, [i32]) -> i32 fails E) -> Reply
    fails E {
  answer = host(action, operands)
  Reply { answer, call: proof_only(Call { action, operands, answer }) }
}

// The calls that the host has answered so far.
pub spec fn host_calls() -> List<Call> {
  call_host.calls.flat_map(each => if each.result is some(reply) { [reply.call] } else { [] })
}
