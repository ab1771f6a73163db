// What the machine does with some code. These definitions are only for proofs.

import ./instruction { Action, Instruction, When }
import ./loader { Decoded }

// An action that's performed, and what the host answers.
pub spec data Call { action: Action, operands: List<i32>, answer: i32 }

// Whatever a real host answers in one run, one of these answers too.
pub spec data Host { answers: List<i32> }

pub spec fn Host.answer(self, calls_before: Int) -> i32 { @answers.get(calls_before) else 0 }

// Whether these calls got the host's answers, if they came after that many others.
pub spec fn Host.gave(self, calls: [Call], calls_before: Int) -> Bool {
  every at, call in calls { call.answer == @answer(calls_before + at) }
}

pub spec type Ending = finished(List<i32>) | out_of_jumps | faulted

// All that can be seen of a run.
pub spec data Outcome { calls: List<Call>, ending: Ending }

pub spec data MachineState { stack: List<i32>, locals: SpecMap<u32, i32>, calls: List<Call> }

pub spec fn fresh_state(inputs: [i32]) -> MachineState {
  MachineState { stack: inputs, locals: SpecMap<u32, i32>(), calls: [] }
}

// The most entries that a run's stack may hold.
pub spec fn room_for(decoded: Decoded, inputs: [i32]) -> Int {
  inputs.size + decoded.code.size + 65_536
}

pub spec fn run(
  decoded: Decoded,
  inputs: [i32],
  jump_limit: Int,
  reach: Int,
  host: Host,
) -> Outcome {
  run_from(decoded, 0, fresh_state(inputs), jump_limit, reach, host, room_for(decoded, inputs))
}

// If the room is none, the stack is endless.
pub spec fn run_from(
  decoded: Decoded,
  at: Int,
  state: MachineState,
  jumps_left: Int,
  reach: Int,
  host: Host,
  room: Int?,
) -> Outcome {
  decreases (max(jumps_left, 0), max(decoded.code.size - at, 0))
  claim state.calls.is_prefix_of(result.calls)

  faulted = Outcome { calls: state.calls, ending: :faulted }
  next = decoded.code.get(at) else return Outcome { ..faulted, ending: :finished(state.stack) }
  after = step(next, state, reach, host) else return faulted
  if room is some(most) and after.stack.size > most { return faulted }
  is_taken = next is :jump(when, _) and is_met(when, state.stack)
  if not is_taken {
    return run_from(decoded, at + 1, after, jumps_left, reach, host, room)
  }

  target = decoded.targets.get(at) else return faulted
  if target > at {
    return run_from(decoded, target, after, jumps_left, reach, host, room)
  }

  if jumps_left <= 0 { return Outcome { calls: after.calls, ending: :out_of_jumps } }
  run_from(decoded, target, after, jumps_left - 1, reach, host, room)
}

pub spec fn is_met(when: When, stack: [i32]) -> Bool {
  when == :always or (when == :if_zero) == (stack.last() == 0)
}

// It's a fault to reach too deep or below the inputs, or to load an empty local.
pub spec fn step(next: Instruction, state: MachineState, reach: Int, host: Host) -> MachineState? {
  stack = state.stack
  deepest = stack.size - entries_reached(next)
  if deepest < 0 or entries_reached(next) > reach { return none }
  beneath = stack[..deepest]
  reached = stack[deepest..]
  match next {
    :push(number) => MachineState { ..state, stack: stack + [number] }
    :pick(_) => MachineState { ..state, stack: stack + [reached[0]] }
    :roll(_) => MachineState { ..state, stack: beneath + reached[1..] + [reached[0]] }
    :drop | :jump(_, _) => MachineState { ..state, stack: beneath }
    :load(local) => MachineState { ..state, stack: stack + [try state.locals.get(local)] }
    :store(local) | :tee(local) => {
      locals = state.locals.with_entry(local, reached[0])
      MachineState { ..state, locals, stack: if next is :store(_) { beneath } else { stack } }
    }
    :compute(operation) => MachineState { ..state, stack: beneath + [operation.apply(reached)] }
    :call(action) => {
      call = Call { action, operands: reached, answer: host.answer(state.calls.size) }
      answered = if action.has_result { beneath + [call.answer] } else { beneath }
      MachineState { ..state, stack: answered, calls: state.calls + [call] }
    }
  }
}

// Whether each position has one depth, counted from the start's, that every step keeps to. That
// covers each way that a jump could go, even one that no input takes. No depth is more than the
// count of instructions before it.
pub spec fn has_fixed_depths(decoded: Decoded) -> Bool {
  any depths: List<Int?> { keeps_to(decoded, depths) }
}

pub spec fn keeps_to(decoded: Decoded, depths: [Int?]) -> Bool {
  has_depth(depths, 0, 0) and every at in 0..decoded.code.size { keeps_to_at(decoded, depths, at) }
}

pub spec fn keeps_to_at(decoded: Decoded, depths: [Int?], at: Int) -> Bool {
  next = decoded.code.get(at) else return true
  some(some(depth)) = depths.get(at) else return false
  if depth > at { return false }
  after = depth + growth(next)
  (next is :jump(:always, _) or has_depth(depths, at + 1, after))
    and (next is not :jump(_, _)
      or (decoded.targets.get(at) is some(target) and has_depth(depths, target, after)))
}

pub spec fn has_depth(depths: [Int?], at: Int, depth: Int) -> Bool {
  depths.get(at) is some(some(found)) and found == depth
}

// Whether the stack holds this many entries somewhere on some path, and more on none.
pub spec fn is_greatest_depth(decoded: Decoded, input_count: Int, depth: Int) -> Bool {
  stays_within(decoded, input_count, depth) and any path: Route {
    growth_along(decoded, path) is some(grown) and input_count + grown == depth
  }
}

pub spec fn stays_within(decoded: Decoded, input_count: Int, stack_limit: Int) -> Bool {
  every path: Route {
    if growth_along(decoded, path) is some(grown) { input_count + grown <= stack_limit }
  }
}

// The positions that a path goes to in turn, from the start. It may stop anywhere.
pub spec data Route { positions: List<Size> }

pub spec fn Route.end(self) -> Size { @positions.last() else 0 }

// How much deeper the stack is at a path's end, or none if the code doesn't lead that way. A test
// may go either way.
pub spec fn growth_along(decoded: Decoded, path: Route) -> Int? {
  decreases path.positions.size

  to = path.positions.last() else return 0
  earlier = Route { positions: path.positions[..path.positions.size - 1] }
  next = try decoded.code.get(earlier.end())
  if not can_go(decoded, earlier.end(), to) { return none }
  (try growth_along(decoded, earlier)) + growth(next)
}

pub spec fn can_go(decoded: Decoded, from: Size, to: Size) -> Bool {
  next = decoded.code.get(from) else return false
  (next is not :jump(:always, _) and to == from + 1)
    or (next is :jump(_, _) and decoded.targets.get(from) == to)
}

// How much deeper an instruction leaves the stack.
pub spec fn growth(next: Instruction) -> Int {
  match next {
    :push(_) | :pick(_) | :load(_) => 1
    :roll(_) | :tee(_) | :jump(:always, _) => 0
    :drop | :store(_) | :jump(:if_zero | :if_not_zero, _) => -1
    :compute(operation) => 1 - operation.operand_count
    :call(action) => Int(action.has_result) - action.operand_count
  }
}

pub proof fn growth_is_right(next: Instruction, state: MachineState, reach: Int, host: Host) {
  claim if step(next, state, reach, host) is some(after) {
    after.stack.size == state.stack.size + growth(next)
  }
}

// This is kept apart from `Instruction.reach`, so that a slip there fails the proof.
pub spec fn entries_reached(next: Instruction) -> Int {
  match next {
    :push(_) | :load(_) | :jump(:always, _) => 0
    :drop | :store(_) | :tee(_) | :jump(:if_zero | :if_not_zero, _) => 1
    :pick(depth) | :roll(depth) => depth + 1
    :compute(operation) => operation.operand_count
    :call(action) => action.operand_count
  }
}

// Returns one more than the highest local that the code names, or 0 if it names none.
pub spec fn locals_needed(code: [Instruction]) -> Int {
  claim result >= 0 and every next in code { locals_for(next) <= result }
  claim result == 0 or any next in code { locals_for(next) == result }

  last = code.last() else return 0
  max(locals_needed(code[..code.size - 1]), locals_for(last))
}

pub spec fn locals_for(next: Instruction) -> Int {
  if next is :load(local) | :store(local) | :tee(local) { local + 1 } else { 0 }
}
