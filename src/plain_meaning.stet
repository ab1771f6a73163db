// Says what the plain version of a block is, instruction by instruction. It's only for proofs, and
// is kept apart from plain.stet, so that padding there fails the proof.

import ./flowchart { Exit, Flowchart, Node, NodeId }
import ./instruction { Instruction }

// `offsets` has the offset of each segment's jump. This leaves them open, since code that's right
// on every path has no choice of where they lead.
pub spec fn plain_code(chart: Flowchart, offsets: [i32]) -> List<Instruction> {
  range_list(0, chart.segments.size)
    .flat_map(id => segment_code(chart, id) + jump_code(chart, id, offsets.get(id) else 0))
}

// The first segment stores the inputs. Each runs its statements as written, and then fetches what
// its exit needs.
pub spec fn segment_code(chart: Flowchart, id: Int) -> List<Instruction> {
  segment = chart.segments.get(id) else return []
  stores(chart.nodes, 0, if id == 0 { chart.input_count } else { 0 })
    + range_list(segment.body, segment.end).flat_map(at => statement_code(chart.nodes, at))
    + exit_code(chart, segment.exit)
}

pub spec fn exit_code(chart: Flowchart, exit: Exit) -> List<Instruction> {
  match exit {
    :finish => fetches(chart.nodes, chart.outputs)
    :test(condition, _) => fetches(chart.nodes, [condition])
    :go_to(target, values) => {
      first_carried = chart.segments.get(target)?.start else 0
      fetches(chart.nodes, values) + stores(chart.nodes, first_carried, values.size)
    }
  }
}

pub spec fn jump_code(chart: Flowchart, id: Int, offset: i32) -> List<Instruction> {
  segment = chart.segments.get(id) else return []
  match segment.exit {
    :finish => []
    :test(_, _) => [Instruction.jump(:if_zero, offset)]
    :go_to(target, _) if skips_nothing(chart, id, target) => []
    :go_to(_, _) => [Instruction.jump(:always, offset)]
  }
}

pub spec fn skips_nothing(chart: Flowchart, from: Int, to: Int) -> Bool {
  from < to <= chart.segments.size and every id in from + 1..to { is_silent(chart, id) }
}

pub spec fn is_silent(chart: Flowchart, id: Int) -> Bool {
  segment_code(chart, id).is_empty() and chart.segments.get(id)?.exit is not some(:test(_, _))
}

// Stores a run of nodes, from the last one down.
pub spec fn stores(nodes: [Node], first: Int, count: Int) -> List<Instruction> {
  range_list(0, count).map(at => Instruction.store(local_of(nodes, first + count - 1 - at)))
}

// A statement fetches its operands, runs, and stores its result if it has one.
pub spec fn statement_code(nodes: [Node], id: Int) -> List<Instruction> {
  node = nodes.get(id) else return []
  operands = fetches(nodes, node.operands)
  save = Instruction.store(local_of(nodes, id))
  match node.kind {
    :input | :carried | :constant(_) => []
    :compute(operation) => operands + [Instruction.compute(operation), save]
    :call(action) if action.has_result => operands + [Instruction.call(action), save]
    :call(action) => operands + [Instruction.call(action)]
  }
}

pub spec fn fetches(nodes: [Node], ids: [NodeId]) -> List<Instruction> {
  ids.map(id => fetch(nodes, id))
}

pub spec fn fetch(nodes: [Node], id: Int) -> Instruction {
  if nodes.get(id)?.kind is some(:constant(number)) {
    :push(number)
  } else {
    :load(local_of(nodes, id))
  }
}

// Inputs, temporaries and carried values are numbered in order, with no gaps. This doesn't wrap for
// any block that compiles, since `plain.translate` panics if the numbers run out.
pub spec fn local_of(nodes: [Node], id: Int) -> u32 {
  u32.wrap(nodes[..max(0, min(id, nodes.size))].count(needs_local))
}

pub spec fn needs_local(node: Node) -> Bool {
  match node.kind {
    :input | :carried | :compute(_) => true
    :constant(_) => false
    :call(action) => action.has_result
  }
}
