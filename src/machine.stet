// An interpreter for the stack machine, which refuses to go beyond its reach.

must only panic explicitly

import ./instruction { Action, Damaged, Instruction, Reach, When }
import ./loader
import ./meaning { Call, Host, MachineState }

pub data Machine { reach: Reach }

// Each case has the position of the instruction, counting instructions from 0.
pub type Fault =
  | out_of_reach(Size)
  | underflow(Size)
  | unset_local(Size)
  | too_many_jumps(Size)
  | overflow(Size)

Fault is Shown {
  fn text(self) -> Text {
    match self {
      :out_of_reach(at) => "instruction {at} reaches deeper than the machine allows"
      :underflow(at) => "instruction {at} reaches below the bottom of the stack"
      :unset_local(at) => "instruction {at} loads a local that has no value"
      :too_many_jumps(at) => "instruction {at} would exceed the limit on jumps backward"
      :overflow(at) => "instruction {at} would overflow the stack"
    }
  }
}

// A run's stack has room for its inputs, an entry for each instruction, and this many more.
const spare_room = 65_536

// Runs bytecode on a stack of inputs, bottom first, and returns the stack that it leaves. The host
// is given each action and its operands, and its answer is used only if the action has a result.
// It faults rather than take more than `jump_limit` jumps backward, so every run ends. It also
// faults rather than grow the stack past its room.
pub fn Machine.run<E>(
  self,
  bytes: [u8],
  inputs: [i32],
  host: fn(Action, [i32]) -> i32 fails E,
  jump_limit: Size = 1_000_000,
) -> List<i32> fails Damaged | Fault | E {
  // It makes the same calls as the machine in meaning.stet, and ends in the same way, unless the
  // host cuts it short.
  claim if loader.load(bytes) returns decoded {
    every model: Host {
      if model.gave(host_calls(), 0) {
        outcome = meaning.run(decoded, inputs, jump_limit, @reach, model)
        if succeeds {
          outcome.calls == host_calls() and outcome.ending is :finished(stack) and result == stack
        } else if call_host failed _ {
          host_calls().is_prefix_of(outcome.calls)
        } else {
          outcome.calls == host_calls() and outcome.ending is not :finished(_)
        }
      }
    }
  } except [host]

  claim if succeeds { loader.load(bytes) succeeds }

  decoded = loader.load(bytes)
  room = inputs.size + decoded.code.size + spare_room
  var memory = Memory { stack: inputs, room }, at: Size = 0, jumps_left = jump_limit
  spec var state = meaning.fresh_state(inputs)
  while decoded.code.get(at) is some(next) {
    invariant state.calls == host_calls() and memory.matches(state)

    // No bytes can grow the stack past its room.
    invariant memory.stack.size <= meaning.room_for(decoded, inputs)
    invariant every model: Host {
      if model.gave(state.calls, 0) {
        meaning.run(decoded, inputs, jump_limit, @reach, model)
          == meaning.run_from(decoded, at, state, jumps_left, @reach, model, room)
      }
    }

    if next.reach() > @reach { fail Fault.out_of_reach(at) }
    is_taken = next is :jump(when, _) and memory.meets(when)
    calls = memory.step(next, at, host)
    spec after = MachineState {
      stack: memory.stack,
      locals: locals_after(next, state),
      calls: state.calls + calls,
    }

    prove every model: Host {
      if model.gave(after.calls, 0) {
        model.gave(state.calls, 0) and identical(meaning.step(next, state, @reach, model), after)
      }
    }

    spec state = after
    target = if is_taken { decoded.target_of(at) } else { at + 1 }
    if target <= at {
      jumps_left = Size.of(jumps_left - 1) else fail Fault.too_many_jumps(at)
    }

    at = target
  }

  memory.stack
}

spec fn locals_after(next: Instruction, state: MachineState) -> SpecMap<u32, i32> {
  if next is :store(local) | :tee(local) and state.stack.last() is some(top) {
    state.locals.with_entry(local, top)
  } else {
    state.locals
  }
}

// A Map keeps a large local number in short code from costing memory.
type Memory { stack: List<i32>, room: Int, locals: Map<u32, i32> = Map() }

spec fn Memory.matches(self, state: MachineState) -> Bool {
  @stack == state.stack and every local: u32 { @locals.get(local) == state.locals.get(local) }
}

fn Memory.meets(self, when: When) -> Bool {
  match when {
    :always => true
    :if_zero => @stack.last() == 0
    :if_not_zero => @stack.last() != 0
  }
}

// Carries out one instruction. For proofs, it returns the call that it made, if any.
fn Memory.step<E>(
  edit self,
  next: Instruction,
  at: Size,
  host: fn(Action, [i32]) -> i32 fails E,
) -> ProofOnly<List<Call>> fails Fault | E {
  claim every state: MachineState {
    if succeeds and (old self).matches(state) {
      every model: Host {
        meaning.step(next, state, instruction.max_reach, model) is not none
      }
    }
  }

  deepest = Size.of(@stack.size - next.reach()) else fail Fault.underflow(at)
  match next {
    :push(number) => @grow(number, at)
    :pick(_) => @grow(@stack[deepest], at)
    :roll(_) => @stack.push(@stack.remove(deepest))
    :drop | :jump(_, _) => @stack.truncate(deepest)
    :load(local) => @grow(@locals.get(local) else fail Fault.unset_local(at), at)
    :store(local) => @locals[local] = @stack.remove(deepest)
    :tee(local) => @locals[local] = @stack[deepest]
    :compute(operation) => {
      answer = operation.apply(@stack[deepest..])
      @stack.truncate(deepest)
      @stack.push(answer)
    }
    :call(action) => {
      if action.has_result and deepest >= @room { fail Fault.overflow(at) }
      reply = call_host(action, @stack[deepest..], host)
      @stack.truncate(deepest)
      if action.has_result { @stack.push(reply.answer) }
      return proof_only([reply.call])
    }
  }

  proof_only([])
}

inline fn Memory.grow(edit self, number: i32, at: Size) fails Fault {
  if @stack.size >= @room { fail Fault.overflow(at) }
  @stack.push(number)
}

type Reply { answer: i32, call: ProofOnly<Call> }

// A claim can't name a closure's calls, so the host is only ever called through this.
fn call_host<E>(action: Action, operands: [i32], host: fn(Action, [i32]) -> i32 fails E) -> Reply
    fails E {
  answer = host(action, operands)
  Reply { answer, call: proof_only(Call { action, operands, answer }) }
}

// The calls that the host has answered so far.
pub spec fn host_calls() -> List<Call> {
  call_host.calls.flat_map(each => if each.result is some(reply) { [reply.call] } else { [] })
}
