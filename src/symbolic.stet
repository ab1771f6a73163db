// Runs the code for one segment on node ids in place of numbers, for the checker.

import ./evaluation { is_evaluation, number_of, numbers_of }
import ./flowchart { Flowchart, NodeId, Segment, SegmentId }
import ./instruction { Instruction, Reach }
import ./meaning { Call, Host, MachineState }
import ./operation { Operation }
import ./owners { Owners }
import ./scopes { Scopes }
import ./stretches { call_at, calls_of }

// What's the same for all of a block's segments. The code may not reach the untouched inputs,
// and a stack here only lists what's above them.
pub data Context {
  chart: read Flowchart,
  reach: Reach,
  scopes: Scopes,
  owners: Owners,
  untouched_count: Size,
}

// The real machine's stack, when the nodes have these numbers.
spec fn Context.whole_stack(self, stack: [NodeId], numbers: [i32]) -> [i32] {
  range_list(0, @untouched_count).map(id => number_of(id, numbers)) + numbers_of(stack, numbers)
}

// Returns whether a value has been made by the time that a segment starts. If so, and it has a
// local of its own, that's where it is.
pub fn Context.is_ready(self, id: NodeId, segment: SegmentId) -> Bool {
  node = @chart.nodes.get(id) else return false
  @scopes.covers(node.segment, segment) or (node.segment == segment and node.kind is :carried)
}

// What's on the stack, what the segment has written to locals, and how many of its actions it has
// performed.
pub data State {
  segment: SegmentId,
  stack: List<NodeId>,
  written: Map<u32, NodeId> = Map(),
  calls_made: Size = 0,
}

// Returns the value that a local is known to hold.
pub fn State.held_in(self, local: u32, context: Context) -> NodeId? {
  if @written.get(local) is some(id) { return id }
  owner = try context.owners.owner_of(local)
  if context.is_ready(owner, @segment) { owner } else { none }
}

// Whether the real machine could be in a state, when the nodes have these numbers.
pub spec fn State.describes(self, real: MachineState, numbers: [i32], context: Context) -> Bool {
  real.stack == context.whole_stack(@stack, numbers) and every local: u32 {
    if @held_in(local, context) is some(id) { real.locals.get(local) == number_of(id, numbers) }
  }
}

// One time that a segment runs: the machine's state at its start, and the numbers at its end.
pub spec data Visit { start: MachineState, numbers: List<i32>, host: Host }

pub spec fn Visit.calls(self, chart: Flowchart, segment: SegmentId) -> List<Call> {
  nodes = chart.segments.get(segment) else return []
  calls_of(chart, nodes.body, nodes.end, @numbers)
}

pub spec fn Visit.is_possible(
  self,
  context: Context,
  segment: SegmentId,
  stack: List<NodeId>,
) -> Bool {
  is_evaluation(@numbers, context.chart, segment)
    and @host.gave(@calls(context.chart, segment), @start.calls.size)
    and context.is_stocked(segment, stack, @start, @numbers)
}

// Whether the machine has what a segment expects, on the stack and in locals.
pub spec fn Context.is_stocked(
  self,
  segment: SegmentId,
  stack: [NodeId],
  real: MachineState,
  numbers: [i32],
) -> Bool {
  real.stack == @whole_stack(stack, numbers) and every local: u32 {
    if @owners.owner_of(local) is some(id) and @is_ready(id, segment) {
      real.locals.get(local) == number_of(id, numbers)
    }
  }
}

// Returns the state that the code leaves, if it has no jump, stays within the reach and performs
// just the segment's actions, in order. For each push and calculation, `hints` says which node it's
// meant to be. That only saves a search, and a wrong hint fails the check.
pub fn run(
  context: Context,
  segment: SegmentId,
  stack: [NodeId],
  code: [Instruction],
  hints: [NodeId],
) -> State? {
  require hints.size == code.size
  claim if result is some(end) { end.segment == segment }
  claim every visit: Visit {
    if result is some(end) and visit.is_possible(context, segment, stack) {
      stretches.run(code, visit.start, context.reach, visit.host) is some(real)
        and end.describes(real, visit.numbers, context)
        and real.calls == visit.start.calls + visit.calls(context.chart, segment)
    }
  }

  calls = calls_in(context.chart, context.chart.segments[segment])
  var state = State { segment, stack }
  for at, next in code {
    invariant state.segment == segment and state.calls_made <= calls.size
    invariant every visit: Visit {
      if visit.is_possible(context, segment, stack) {
        stretches.run(code[..at], visit.start, context.reach, visit.host) is some(real)
          and state.follows(visit, real, context, calls)
      }
    }

    if next.reach() > context.reach or not state.step(next, hints[at], context, calls) {
      return none
    }
  }

  if state.calls_made == calls.size { state } else { none }
}

spec fn State.follows(
  self,
  visit: Visit,
  real: MachineState,
  context: Context,
  calls: [NodeId],
) -> Bool {
  made = calls[..min(@calls_made, calls.size)].map(id => call_at(id, visit.numbers, context.chart))
  @describes(real, visit.numbers, context) and real.calls == visit.start.calls + made
}

fn State.step(
  edit self,
  next: Instruction,
  hint: NodeId,
  context: Context,
  calls: [NodeId],
) -> Bool {
  proved require @calls_made <= calls.size and next.reach() <= context.reach
  claim @calls_made <= calls.size
  claim @segment == old @segment
  claim every visit: Visit {
    every real: MachineState {
      if result
          and is_evaluation(visit.numbers, context.chart, @segment)
          and visit.host.gave(
            calls.map(id => call_at(id, visit.numbers, context.chart)),
            visit.start.calls.size,
          )
          and (old self).follows(visit, real, context, calls) {
        meaning.step(next, real, context.reach, visit.host) is some(after)
          and @follows(visit, after, context, calls)
      }
    }
  }

  chart = context.chart
  deepest = Size.of(@stack.size - next.reach()) else return false
  match next {
    :push(number) => {
      if chart.nodes.get(hint)?.kind != :constant(number) { return false }
      @stack.push(hint)
    }
    :pick(_) => @stack.push(@stack[deepest])
    :roll(_) => @stack.push(@stack.remove(deepest))
    :drop => @stack.truncate(deepest)
    :load(local) => @stack.push(@held_in(local, context) else return false)
    :store(local) | :tee(local) => {
      @written[local] = @stack[deepest]
      if next is :store(_) { @stack.truncate(deepest) }
    }
    :compute(operation) => {
      if not computes(chart, @segment, hint, operation, @stack[deepest..]) { return false }
      @stack.truncate(deepest)
      @stack.push(hint)
    }
    :call(action) => {
      id = calls.get(@calls_made) else return false
      node = chart.nodes[id]
      if node.kind != :call(action) or node.operands != @stack[deepest..] { return false }
      @calls_made += 1
      @stack.truncate(deepest)
      if action.has_result { @stack.push(id) }
    }
    :jump(_, _) => return false
  }

  true
}

// Returns whether applying the operation to these operands gives the value of a segment's node.
fn computes(
  chart: Flowchart,
  segment: SegmentId,
  id: NodeId,
  operation: Operation,
  operands: [NodeId],
) -> Bool {
  proved require operands.size == operation.operand_count
  claim every visit: Visit {
    if result and is_evaluation(visit.numbers, chart, segment) {
      operation.apply(numbers_of(operands, visit.numbers)) == number_of(id, visit.numbers)
    }
  }

  node = chart.nodes.get(id) else return false
  :compute(written) = node.kind else return false
  if node.segment != segment { return false }
  if operation == written and operands == node.operands { return true }
  written.mirrored() == operation and operands is [a, b] and node.operands == [b, a]
}

// Returns a segment's actions, in order.
fn calls_in(chart: Flowchart, segment: Segment) -> List<NodeId> {
  claim every visit: Visit {
    calls_of(chart, segment.body, segment.end, visit.numbers)
      == result.map(id => call_at(id, visit.numbers, chart))
  }

  var calls = List<NodeId>()
  for id in segment.body..segment.end {
    if chart.nodes[id].kind is :call(_) { calls.push(id) }
  }

  calls
}
