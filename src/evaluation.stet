// Runs a block just as it was written, with no stack, and says what it means for code to implement
// it. These definitions are only for proofs.

import ./flowchart { Flowchart, NodeId, SegmentId }
import ./loader { Decoded }
import ./meaning { Call, Host, Outcome, locals_needed }

// Whatever the inputs are and whatever the host answers, the code makes the block's calls and ends
// as it does, with one jump backward for each pass of a loop. It does that with only `local_count`
// locals, which is never more than one for each node.
pub spec fn implements(decoded: Decoded, chart: Flowchart, reach: Int, local_count: Int) -> Bool {
  locals_needed(decoded.code) <= local_count <= chart.nodes.size and every inputs: List<i32> {
    every jump_limit: Size {
      every host: Host {
        if inputs.size == chart.input_count {
          outcome = meaning.run(decoded, inputs, jump_limit, reach, host)
          outcome == run(chart, inputs, jump_limit, host) and outcome.ending is not :faulted
        }
      }
    }
  }
}

// The number that each node was given last, and the calls so far.
pub spec data Progress { numbers: List<i32>, calls: List<Call> }

pub spec fn number_of(id: Int, numbers: [i32]) -> i32 { numbers.get(id) else 0 }

pub spec fn numbers_of(ids: [NodeId], numbers: [i32]) -> [i32] {
  ids.map(id => number_of(id, numbers))
}

// Its loops may finish `pass_limit` passes in all.
pub spec fn run(chart: Flowchart, inputs: [i32], pass_limit: Int, host: Host) -> Outcome {
  run_from(
    chart,
    0,
    Progress { numbers: first_numbers(chart, inputs), calls: [] },
    pass_limit,
    host,
  )
}

// Inputs and constants have their numbers from the start.
pub spec fn first_numbers(chart: Flowchart, inputs: [i32]) -> List<i32> {
  range_list(0, chart.nodes.size).map(id => {
    if chart.nodes.get(id)?.kind is some(:constant(number)) {
      number
    } else {
      number_of(id, inputs)
    }
  })
}

pub spec fn run_from(
  chart: Flowchart,
  id: Int,
  before: Progress,
  passes_left: Int,
  host: Host,
) -> Outcome {
  decreases (max(passes_left, 0), max(chart.segments.size - id, 0))

  segment = chart.segments.get(id) else return Outcome { calls: before.calls, ending: :faulted }
  now = evaluate(chart, segment.body, segment.end, before, host)
  way = way_out(chart, id, now.numbers) else return Outcome {
    calls: now.calls,
    ending: :finished(numbers_of(chart.outputs, now.numbers)),
  }

  next = Progress { ..now, numbers: carry(chart, way, now.numbers) }
  if way.target > id { return run_from(chart, way.target, next, passes_left, host) }
  if passes_left <= 0 { return Outcome { calls: now.calls, ending: :out_of_jumps } }
  run_from(chart, way.target, next, passes_left - 1, host)
}

// A segment to go to, and the values for it to carry.
pub spec data Way { target: SegmentId, values: List<NodeId> }

pub spec fn way_out(chart: Flowchart, id: Int, numbers: [i32]) -> Way? {
  segment = try chart.segments.get(id)
  match segment.exit {
    :finish => none
    :test(condition, otherwise) => {
      Way {
        target: if number_of(condition, numbers) == 0 { otherwise } else { id + 1 },
        values: [],
      }
    }
    :go_to(target, values) => Way { target, values }
  }
}

// Gives all of a segment's carried values their numbers at once.
pub spec fn carry(chart: Flowchart, way: Way, numbers: [i32]) -> List<i32> {
  range_list(0, numbers.size).map(id => number_of(source_of(chart, way, id), numbers))
}

pub spec fn source_of(chart: Flowchart, way: Way, id: Int) -> Int {
  target = chart.segments.get(way.target) else return id
  if way.values.get(id - target.start) is some(source) { source } else { id }
}

// Runs the statements from `start` up to `end`, in order.
pub spec fn evaluate(
  chart: Flowchart,
  start: Int,
  end: Int,
  before: Progress,
  host: Host,
) -> Progress {
  decreases max(end - start, 0)
  claim result.numbers.size == before.numbers.size

  if end <= start { return before }
  now = evaluate(chart, start, end - 1, before, host)
  node = chart.nodes.get(end - 1) else return now
  if end > now.numbers.size { return now }
  operands = numbers_of(node.operands, now.numbers)
  match node.kind {
    :input | :carried | :constant(_) => now
    :compute(operation) => {
      Progress { ..now, numbers: now.numbers.with_item_at(end - 1, operation.apply(operands)) }
    }
    :call(action) => {
      call = Call { action, operands, answer: host.answer(now.calls.size) }
      Progress {
        numbers: now.numbers.with_item_at(end - 1, call.answer),
        calls: now.calls + [call],
      }
    }
  }
}

// Whether a segment's nodes could have these numbers once it has run. Any other node but a constant
// can have any number, and so can an action.
pub spec fn is_evaluation(numbers: [i32], chart: Flowchart, segment: Int) -> Bool {
  has_constants(numbers, chart) and every id, node in chart.nodes {
    if node.segment == segment and node.kind is :compute(operation) {
      number_of(id, numbers) == operation.apply(numbers_of(node.operands, numbers))
    }
  }
}

pub spec fn has_constants(numbers: [i32], chart: Flowchart) -> Bool {
  numbers.size == chart.nodes.size and every id, node in chart.nodes {
    if node.kind is :constant(number) { number_of(id, numbers) == number }
  }
}
