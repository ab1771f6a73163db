// A segment's data flow in flat lists, without the calculations that nothing needs.

import ./dependencies
import ./flowchart { Flowchart, Kind, NodeId, SegmentId }
import ./instruction { Instruction }
import ./operation { Operation }

// A use is one operand of one statement, or one output. This is a position in a graph's `used`.
pub type UseId = Size

// The uses from `start` up to `end`, in the order that they go on the stack.
pub data Uses { start: UseId, end: UseId, is_reversed: Bool = false }

pub fn Uses.size(self) -> Int { @end - @start }
pub fn Uses.has(self, use: UseId) -> Bool { @start <= use < @end }

pub fn Uses.at(self, position: Size) -> UseId {
  if @is_reversed { @end - 1 - position } else { @start + position }
}

// Whatever is on the stack at the start counts as an input here, and whatever an earlier segment
// left in a local counts as carried. `use_count` is how often the segment uses the node's value.
pub data Vertex {
  kind: Kind,
  has_own_local: Bool,
  operands: Uses = Uses { start: 0, end: 0 },
  use_count: Size = 0,
}

// A graph numbers its nodes for itself, with each one after its operands.
pub data Graph {
  input_count: Size,
  nodes: List<Vertex>,
  // Each node's id in the block.
  ids: List<NodeId>,
  // The node that each use refers to.
  used: List<NodeId>,
  outputs: Uses,
  capacity: Int?,
}

// What a segment finds on top of the stack, and what it has to leave in place of that. `capacity`
// is its share of any stack limit: how many entries it may hold at once, counting those. That has
// to be enough for the inputs, for the outputs, and for each statement by itself.
pub data Task {
  segment: SegmentId,
  inputs: List<NodeId>,
  outputs: List<NodeId>,
  capacity: Int? = none,
}

// The values in `saved` go from one segment to another in locals of their own.
pub fn Graph.of(chart: Flowchart, task: Task, saved: Set<NodeId> = Set()) -> Graph {
  numbering = Numbering.of(chart, task, saved)
  var nodes = List<Vertex>()
  for node, id in numbering.ids {
    kind = chart.nodes[id].kind
    is_made_here = id >= numbering.body or kind is :constant(_)
    nodes.push(Vertex {
      kind: if node < task.inputs.size { :input } else if is_made_here { kind } else { :carried },
      has_own_local: saved.has(id),
    })
  }

  for id in task.outputs { nodes[numbering.node_of(id)].use_count += 1 }
  for node, id in reverse numbering.ids {
    if not nodes[node].has_to_run() { continue }
    for operand in chart.nodes[id].operands { nodes[numbering.node_of(operand)].use_count += 1 }
  }

  var used = List<NodeId>()
  for node, id in numbering.ids {
    start = used.size
    if nodes[node].has_to_run() {
      for operand in chart.nodes[id].operands { used.push(numbering.node_of(operand)) }
    }

    nodes[node].operands = Uses { start, end: used.size }
  }

  outputs = Uses { start: used.size, end: used.size + task.outputs.size }
  for id in task.outputs { used.push(numbering.node_of(id)) }
  Graph {
    input_count: task.inputs.size,
    nodes,
    ids: take numbering.ids,
    used,
    outputs,
    capacity: task.capacity,
  }
}

// `ids` has a task's inputs, then the saved values and constants that it takes from before its
// segment's body, and then that body. `moved` has those before the body whose numbers change.
type Numbering { ids: List<NodeId>, moved: Map<NodeId, NodeId>, body: NodeId, earlier_count: Size }

fn Numbering.of(chart: Flowchart, task: Task, saved: Set<NodeId>) -> Numbering {
  segment = chart.segments[task.segment]

  // The first segment finds all the inputs on the stack, even those that it has to save.
  used = if task.segment == 0 {
    []
  } else {
    dependencies.earlier_operands(chart, task.segment) + task.outputs
  }

  taken =
    used.filter(id => id < segment.body and (saved.has(id) or chart.nodes[id].kind is :constant(_)))
  var ids = task.inputs + Set.of(taken).keys(), moved = Map<NodeId, NodeId>()
  for node, id in ids {
    if node != id { moved[id] = node }
  }

  earlier_count = ids.size
  for id in segment.body..segment.end { ids.push(id) }
  Numbering { ids, moved, body: segment.body, earlier_count }
}

fn Numbering.node_of(self, id: NodeId) -> NodeId {
  if id < @body { @moved.get(id) else id } else { @earlier_count + id - @body }
}

// This is a measure of the work that it takes to emit the graph.
pub fn Graph.length(self) -> Int { 1 + @nodes.size + @used.size }

pub fn Graph.operands_of(self, node: NodeId) -> [NodeId] {
  @used[@nodes[node].operands.start..@nodes[node].operands.end]
}

// Returns whether a plan has to say when a node runs. Besides the statements that are needed,
// that's so for a constant that could be cheaper to copy than to push again.
pub fn Vertex.needs_step(self) -> Bool {
  if @kind is :constant(number) {
    return @use_count > 1 and Instruction.push(number).size() > 1
  }

  @has_to_run()
}

// If a node's operands can be swapped, returns the operation to use when they are.
pub fn Graph.mirror_of(self, node: NodeId) -> Operation? {
  if @nodes[node].kind is :compute(operation) { operation.mirrored() } else { none }
}

fn Vertex.has_to_run(self) -> Bool {
  match @kind {
    :input | :carried | :constant(_) => false
    :compute(_) => @use_count > 0 or @has_own_local
    :call(_) => true
  }
}
