// A block's statements and the ways between them, which is what the generator compiles.
//
// It's a list of straight-line segments, in the order that they were written. An `if` is a segment
// that ends with a test, two arms, and a segment that both arms go to. A `while` is a segment that
// only has a test, a body that goes back to it, and a segment for when the test fails.

import ./instruction { Action, Instruction }
import ./operation { Operation }

// A position in a flowchart's `nodes`.
pub type NodeId = Size

// A position in a flowchart's `segments`.
pub type SegmentId = Size

// A carried value is given to its segment by whichever one goes there.
pub type Kind = input | carried | constant(i32) | compute(Operation) | call(Action)
pub data Node { kind: Kind, operands: List<NodeId> = [], segment: SegmentId }

pub type Exit =
  | finish
  | test(NodeId, SegmentId)  // Goes to this segment if the value is 0, and otherwise to the next.
  | go_to(SegmentId, List<NodeId>)  // Has a value for each that the segment carries.

// A segment's inputs or carried values are the nodes from `start` up to `body`, and its constants
// and statements run from there up to `end`. Its `controller` has the test of the innermost `if`
// or `while` that it's inside.
pub data Segment {
  start: NodeId,
  body: NodeId,
  end: NodeId,
  controller: SegmentId?,
  exit: Exit = :finish,
}

// Returns the node whose value another has, just after going to this segment with some values.
pub fn Segment.source_of(self, id: NodeId, values: [NodeId]) -> NodeId {
  values.get(id - @start) else id
}

pub fn Kind.operand_count(self) -> Int {
  match self {
    :input | :carried | :constant(_) => 0
    :compute(operation) => operation.operand_count
    :call(action) => action.operand_count
  }
}

pub fn Kind.has_result(self) -> Bool {
  if self is :call(action) { action.has_result } else { true }
}

// Returns how many stack entries a node takes, for its operands or its value.
pub fn Kind.entries_needed(self) -> Int { max(@operand_count(), Int(@has_result())) }

// Returns the instruction for a statement. Only calculations and actions are statements.
pub fn Kind.instruction(self) -> Instruction? {
  match self {
    :input | :carried | :constant(_) => none
    :compute(operation) => :compute(operation)
    :call(action) => :call(action)
  }
}

pub type Flowchart {
  pub readonly input_count: Size,
  // The inputs come first, and then the rest in the order that they were written.
  pub readonly nodes: List<Node>,
  pub readonly outputs: List<NodeId> = [],
  pub readonly segments: List<Segment>,
}
  // Each statement has all its operands, and they come before it, so any block can be evaluated.
  claim every id, node in @nodes {
    node.operands.size == node.kind.operand_count()
      and every operand in node.operands { operand < id }
  }

  claim every output in @outputs { output < @nodes.size }
  claim @input_count <= @nodes.size
  claim every id, node in @nodes { (node.kind is :input) == (id < @input_count) }

  // Each node is in just one segment, whose inputs or carried values come first.
  claim @segments.first() is some(first) and first.start == 0 and first.body == @input_count
  claim @segments.last()?.end == @nodes.size
  claim every segment in @segments { segment.start <= segment.body <= segment.end <= @nodes.size }
  claim every node in @nodes { node.segment < @segments.size }
  claim every at, segment in @segments {
    every id, node in @nodes { (node.segment == at) == (segment.start <= id < segment.end) }
  }

  claim every id, node in @nodes {
    (node.kind is :input | :carried) == (id < @segments[node.segment].body)
  }

pub fn Flowchart.new(input_count: Size) -> Flowchart {
  Flowchart {
    input_count,
    nodes: List.filled(input_count, Node { kind: :input, segment: 0 }),
    segments: [Segment { start: 0, body: input_count, end: input_count, controller: none }],
  }
}

// Adds a constant or a statement to the last segment.
internal fn Flowchart.add_node(edit self, take node: Node) {
  proved require node.kind is not :input | :carried and node.segment == @segments.size - 1
  proved require node.operands.size == node.kind.operand_count()
  proved require every operand in node.operands { operand < @nodes.size }

  @nodes.push(node)
  @segments[@segments.size - 1].end = @nodes.size
}

// Adds a segment, along with a node for each value that it carries.
internal fn Flowchart.add_segment(edit self, controller: SegmentId?, carried_count: Size) {
  start = @nodes.size
  end = start + carried_count
  @nodes.grow_by(carried_count, Node { kind: :carried, segment: @segments.size })
  @segments.push(Segment { start, body: end, end, controller })
}

internal fn Flowchart.set_exit(edit self, segment: SegmentId, take exit: Exit) {
  @segments[segment].exit = exit
}

internal fn Flowchart.set_outputs(edit self, take outputs: List<NodeId>) {
  proved require every output in outputs { output < @nodes.size }

  @outputs = outputs
}

pub fn Flowchart.inputs(self) -> List<NodeId> { List.filled_by(@input_count, id => id) }

pub fn Flowchart.is_straight(self) -> Bool { @segments.size == 1 and @segments[0].exit is :finish }

// Returns the most operands that one statement has, or 1 if that's more.
pub fn Flowchart.reach_needed(self) -> Int {
  claim every node in @nodes { node.kind.operand_count() <= result }
  claim result == 1 or any node in @nodes { node.kind.operand_count() == result }

  var needed = 1
  for node in @nodes { needed = max(needed, node.kind.operand_count()) }
  needed
}

// Returns the first segment after the arm or body that holds this one, where its values go out of
// scope. If that hasn't ended, it's the number of segments.
pub fn Flowchart.scope_end(self, segment: SegmentId) -> SegmentId {
  test = @segments[segment].controller else return @segments.size
  :test(_, otherwise) = @segments[test].exit else return @segments.size
  if segment < otherwise { return otherwise }
  if @segments[otherwise - 1].exit is :go_to(after, _) { after } else { @segments.size }
}

// Returns the flowchart without its first inputs and as many outputs. Nothing else may use those
// inputs.
pub fn Flowchart.without_inputs(self, count: Size) -> Flowchart {
  require count <= @input_count

  Flowchart {
    input_count: @input_count - count,
    nodes: @nodes[count..].map(node => Node { ..node, operands: lowered(node.operands, count) }),
    outputs: lowered(@outputs[count..], count),
    segments: @segments.map(segment => segment.lowered(count)),
  }
}

fn Segment.lowered(self, count: Size) -> Segment {
  exit: Exit = match @exit {
    :finish => :finish
    :test(condition, otherwise) => :test(condition - count, otherwise)
    :go_to(target, values) => :go_to(target, lowered(values, count))
  }

  // The first segment held the inputs, so it still starts at 0.
  Segment { ..self, start: max(@start - count, 0), body: @body - count, end: @end - count, exit }
}

fn lowered(ids: [NodeId], count: Size) -> List<NodeId> { ids.map(id => NodeId(id - count)) }
