// Facts about a stretch of statements or instructions with no jump, for the checker's proofs.

import ./evaluation { Progress, evaluate, has_constants, is_evaluation, number_of, numbers_of }
import ./flowchart { Flowchart, NodeId, SegmentId }
import ./instruction { Action, Instruction }
import ./loader { Decoded }
import ./meaning { Call, Host, MachineState }

// Returns none if the code faults or has a jump.
pub spec fn run(code: [Instruction], start: MachineState, reach: Int, host: Host) -> MachineState? {
  last = code.last() else return start
  before = try run(code[..code.size - 1], start, reach, host)
  if last is :jump(_, _) { none } else { meaning.step(last, before, reach, host) }
}

// The machine goes through such code from one end to the other.
pub proof fn machine_gets_through(
  decoded: Decoded,
  start: Int,
  end: Int,
  state: MachineState,
  jumps_left: Int,
  reach: Int,
  host: Host,
) {
  require 0 <= start <= end <= decoded.code.size
  decreases end - start
  claim if run(decoded.code[start..end], state, reach, host) is some(after) {
    meaning.run_from(decoded, start, state, jumps_left, reach, host, none)
      == meaning.run_from(decoded, end, after, jumps_left, reach, host, none)
  }

  if start < end {
    machine_gets_through(decoded, start, end - 1, state, jumps_left, reach, host)
  }
}

// The calls that the nodes from `start` up to `end` make, if they have these numbers.
pub spec fn calls_of(chart: Flowchart, start: Int, end: Int, numbers: [i32]) -> List<Call> {
  decreases max(end - start, 0)

  if end <= start { return [] }
  earlier = calls_of(chart, start, end - 1, numbers)
  is_action = chart.nodes.get(end - 1)?.kind is some(:call(_))
  if is_action { earlier + [call_at(end - 1, numbers, chart)] } else { earlier }
}

// The result only matters for a node that's an action.
pub spec fn call_at(id: Int, numbers: [i32], chart: Flowchart) -> Call {
  answer = number_of(id, numbers)
  if chart.nodes.get(id) is some(node) and node.kind is :call(action) {
    Call { action, operands: numbers_of(node.operands, numbers), answer }
  } else {
    Call { action: Action { number: 0, operand_count: 0 }, operands: [], answer }
  }
}

// The numbers that a stretch ends with account for all that it did, since no statement changes
// another's operands.
pub proof fn last_numbers_tell_all(
  chart: Flowchart,
  start: Int,
  end: Int,
  before: Progress,
  host: Host,
) {
  require 0 <= start <= end <= chart.nodes.size, before.numbers.size == chart.nodes.size
  decreases end - start

  spec now = evaluate(chart, start, end, before, host)
  claim every id, number in before.numbers { start <= id < end or now.numbers[id] == number }
  claim every id in start..end {
    match chart.nodes[id].kind {
      :compute(operation) =>
        now.numbers[id] == operation.apply(numbers_of(chart.nodes[id].operands, now.numbers))
      :call(_) => true
      else => now.numbers[id] == before.numbers[id]
    }
  }

  claim now.calls == before.calls + calls_of(chart, start, end, now.numbers)
  claim host.gave(calls_of(chart, start, end, now.numbers), before.calls.size)

  if start < end {
    spec earlier = evaluate(chart, start, end - 1, before, host)
    last_numbers_tell_all(chart, start, end - 1, before, host)
    prove every id in start..end {
      numbers_of(chart.nodes[id].operands, now.numbers)
        == numbers_of(chart.nodes[id].operands, earlier.numbers)
    }

    same_numbers_same_calls(chart, start, end - 1, earlier.numbers, now.numbers)
  }
}

proof fn same_numbers_same_calls(
  chart: Flowchart,
  start: Int,
  end: Int,
  numbers: [i32],
  others: [i32],
) {
  require 0 <= start <= end <= chart.nodes.size
  require every id in 0..end { number_of(id, numbers) == number_of(id, others) }
  decreases end - start
  claim calls_of(chart, start, end, numbers) == calls_of(chart, start, end, others)

  if start < end {
    same_numbers_same_calls(chart, start, end - 1, numbers, others)
  }
}
