// A block of register-style code, which is what the generator compiles.
//
// It's a list of straight-line segments, in the order that they were written. An `if` is a segment
// that ends with a test, two arms, and a segment that both arms go to. A `while` is a segment that
// only has a test, a body that goes back to it, and a segment for when the test fails.

import ./history { History }
import ./instruction { Action, Instruction }
import ./operation { Operation }

// A position in a block's `nodes`.
pub type NodeId = Size

// A position in a block's `segments`.
pub type SegmentId = Size

// A carried value is given to its segment by whichever one goes there.
pub type Kind = input | carried | constant(i32) | compute(Operation) | call(Action)
pub data Node { kind: Kind, operands: List<NodeId> = [], segment: SegmentId }

pub type Exit =
  | finish
  | test(NodeId, SegmentId)  // Goes to this segment if the value is 0, and otherwise to the next.
  | go_to(SegmentId, List<NodeId>)  // Has a value for each that the segment carries.

// A segment's inputs or carried values are the nodes from `start` up to `body`, and its constants
// and statements run from there up to `end`. Its `controller` has the test of the innermost `if`
// or `while` that it's inside.
pub data Segment {
  start: NodeId,
  body: NodeId,
  end: NodeId,
  controller: SegmentId?,
  exit: Exit = :finish,
}

// Returns the node whose value another has, just after going to this segment with some values.
pub fn Segment.source_of(self, id: NodeId, values: [NodeId]) -> NodeId {
  values.get(id - @start) else id
}

// An arm or a loop's body that hasn't been ended yet. A second arm has its first segment, and the
// others have their condition.
type Open = first_arm(NodeId) | second_arm(SegmentId) | loop_body(NodeId)

pub fn Kind.operand_count(self) -> Int {
  match self {
    :input | :carried | :constant(_) => 0
    :compute(operation) => operation.operand_count
    :call(action) => action.operand_count
  }
}

pub fn Kind.has_result(self) -> Bool {
  if self is :call(action) { action.has_result } else { true }
}

// Returns how many stack entries a node takes, for its operands or its value.
pub fn Kind.entries_needed(self) -> Int { max(@operand_count(), Int(@has_result())) }

// Returns the instruction for a statement. Only calculations and actions are statements.
pub fn Kind.instruction(self) -> Instruction? {
  match self {
    :input | :carried | :constant(_) => none
    :compute(operation) => :compute(operation)
    :call(action) => :call(action)
  }
}

// An input, a constant or a temporary. Use it only with the block that it came from, or a
// later copy of that, and only inside the arm or loop that made it.
pub type Value { id: NodeId, fingerprint: History }

// What a loop reads before each pass: the value that it carries at a position, or one that never
// changes.
pub type Condition = carried(Size) | fixed(Value)

// The node that a value stands for.
pub spec fn Value.node(self) -> NodeId { @id }

// The node that records a statement.
internal spec fn Block.node_for(self, kind: Kind, operands: [Value]) -> Node {
  Node { kind, operands: operands.map(value => value.node()), segment: @segments.size - 1 }
}

pub type Block {
  pub readonly input_count: Size,
  // The inputs come first, and then the rest in the order that they were written.
  internal readonly nodes: List<Node>,
  internal readonly outputs: List<NodeId> = [],
  internal readonly segments: List<Segment>,
  // The first node that the block's text gives another name, which adds no statement.
  internal readonly lowest_renamed: NodeId? = none,
  // The innermost is last.
  open: List<Open> = [],
  constants: Map<i32, NodeId> = Map(),
  // Every step that has built the block so far, apart from its promises.
  history: History,
  // For each node, the history when it was made. A value has to match it to be accepted.
  fingerprints: List<History>,
}
  // Each statement has all its operands, and they come before it, so any block can be evaluated.
  claim every id, node in @nodes {
    node.operands.size == node.kind.operand_count()
      and every operand in node.operands { operand < id }
  }

  claim every output in @outputs { output < @nodes.size }
  claim @input_count <= @nodes.size
  claim @fingerprints.size == @nodes.size
  claim every id, node in @nodes { (node.kind is :input) == (id < @input_count) }
  claim every number, id in @constants { id < @nodes.size and @nodes[id].kind == :constant(number) }

  // Each node is in just one segment, whose inputs or carried values come first.
  claim @segments.first() is some(first) and first.start == 0 and first.body == @input_count
  claim @segments.last()?.end == @nodes.size
  claim every segment in @segments { segment.start <= segment.body <= segment.end <= @nodes.size }
  claim every node in @nodes { node.segment < @segments.size }
  claim every at, segment in @segments {
    every id, node in @nodes { (node.segment == at) == (segment.start <= id < segment.end) }
  }

  claim every id, node in @nodes {
    (node.kind is :input | :carried) == (id < @segments[node.segment].body)
  }

  // Nothing that's been recorded is ever changed, apart from the promise, and the exits of an `if`
  // or a `while` as it goes on.
  claim every method {
    @input_count == old @input_count and (old @nodes).is_prefix_of(@nodes)
  }
  claim every method { (old @fingerprints).is_prefix_of(@fingerprints) }
  claim every method except [promise] { @outputs == old @outputs }
  claim every pub method except [begin_if, begin_else, end_if, begin_while, end_while] {
    @segments.map(segment => segment.exit) == (old @segments).map(segment => segment.exit)
  }

// Starts a block that finds this many values on the stack, and so far promises to leave none.
pub fn Block.new(input_count: Size) -> Block {
  claim result.input_count == input_count and result.nodes.size == input_count
  claim result.outputs.is_empty() and result.is_straight()

  start = History.new(input_count)
  Block {
    input_count,
    nodes: List.filled(input_count, Node { kind: :input, segment: 0 }),
    segments: [Segment { start: 0, body: input_count, end: input_count, controller: none }],
    history: start,
    fingerprints: List.filled(input_count, start),
  }
}

// Input 0 is the deepest, and the last one is on top.
pub fn Block.input(self, position: Size) -> Value {
  require position < @input_count
  claim result.node() == position

  @value_at(position)
}

// Equal constants share a node, so that a long one can be pushed once and then copied.
pub fn Block.constant(edit self, number: i32) -> Value {
  claim @nodes.get(result.node())?.kind == :constant(number)
  claim @nodes == old @nodes or @nodes == old @nodes + [@node_for(:constant(number), [])]

  if @constants.get(number) is some(id) and @is_in_scope(id, @current()) { return @value_at(id) }
  value = @add(:constant(number), [])
  @constants[number] = value.id
  value
}

// Adds a calculation. It may be moved, or left out if nothing needs its result.
pub fn Block.compute(edit self, operation: Operation, operands: [Value]) -> Value {
  require operands.size == operation.operand_count
  claim @nodes == old @nodes + [@node_for(:compute(operation), operands)]
  claim result.node() == old @nodes.size

  @add(:compute(operation), operands)
}

// Adds an action, and returns its result.
pub fn Block.ask(edit self, action: Action, operands: [Value]) -> Value {
  require action.has_result, operands.size == action.operand_count
  claim @nodes == old @nodes + [@node_for(:call(action), operands)]
  claim result.node() == old @nodes.size

  @add(:call(action), operands)
}

// Adds an action, and discards its result if it has one.
pub fn Block.perform(edit self, action: Action, operands: [Value]) {
  require operands.size == action.operand_count
  claim @nodes == old @nodes + [@node_for(:call(action), operands)]

  _ = @add(:call(action), operands)
}

// Starts the arm that runs if the condition isn't 0.
pub fn Block.begin_if(edit self, condition: Value) {
  test = @current()
  @open.push(:first_arm(@ids_of([condition], test)[0]))
  @history.record(:begin_if, [], [condition.id])
  _ = @begin_segment(test, 0)
}

// Ends an `if`'s first arm, and starts the one that runs otherwise.
pub fn Block.begin_else(edit self) {
  some(:first_arm(condition)) = @open.pop() else panic("no first arm is open")
  (test, otherwise) = (@innermost_test(), @segments.size)
  @segments[test].exit = :test(condition, otherwise)
  @open.push(:second_arm(otherwise))
  @history.record(:begin_else, [], [])
  _ = @begin_segment(test, 0)
}

// Ends an `if`, with or without a second arm. For each pair, it returns a value that's the first if
// the first arm ran, and otherwise the second.
pub fn Block.end_if(edit self, carried: [(Value, Value)] = []) -> ignorable List<Value> {
  if @open.last() is some(:first_arm(_)) { @begin_else() }
  some(:second_arm(otherwise)) = @open.pop() else panic("no `if` is open")
  (first, second, after) = (otherwise - 1, @current(), @segments.size)
  from_first = @ids_of(carried.map(pair => pair.0), first)
  from_second = @ids_of(carried.map(pair => pair.1), second)
  @history.record(:end_if, [], from_first + from_second)
  @segments[first].exit = :go_to(after, from_first)
  @segments[second].exit = :go_to(after, from_second)
  @begin_segment(@segments[@innermost_test()].controller, carried.size)
}

// Starts a loop that repeats while the condition isn't 0, and returns the values that it carries.
// They start as `initial`, and are still there after the loop, as its last pass left them.
pub fn Block.begin_while(
  edit self,
  condition: Condition,
  initial: [Value] = [],
) -> ignorable List<Value> {
  (before, test) = (@current(), @segments.size)
  sources = @ids_of(initial, before)
  details: [Int; 2] = match condition {
    :carried(position) => [0, position]
    :fixed(value) => [1, value.id]
  }

  @history.record(:begin_while, details, sources)
  @segments[before].exit = :go_to(test, sources)
  carried = @begin_segment(@segments[before].controller, initial.size)
  tested = match condition {
    :carried(position) => carried[position]
    :fixed(value) => value
  }

  @open.push(:loop_body(@ids_of([tested], test)[0]))
  _ = @begin_segment(test, 0)
  carried
}

// Ends a loop, and says what each value that it carries becomes at the end of a pass.
pub fn Block.end_while(edit self, next: [Value] = []) {
  some(:loop_body(condition)) = @open.pop() else panic("no loop is open")
  (test, last) = (@innermost_test(), @current())
  if next.size != @segments[test].body - @segments[test].start {
    panic("a loop needs a next value for each that it carries")
  }

  sources = @ids_of(next, last)
  @history.record(:end_while, [], sources)
  @segments[last].exit = :go_to(test, sources)
  @segments[test].exit = :test(condition, @segments.size)
  _ = @begin_segment(@segments[test].controller, 0)
}

// Returns whether every `if` and `while` has been ended.
pub fn Block.is_complete(self) -> Bool { @open.is_empty() }

// Says what the block leaves on the stack in place of its inputs, bottom first. This replaces any
// earlier promise.
pub fn Block.promise(edit self, outputs: [Value]) {
  require @is_complete()
  claim @outputs == outputs.map(value => value.node()) and @nodes == old @nodes

  @outputs = @ids_of(outputs, @current())
}

// Returns the least reach that a machine needs to run the block, which is the most operands that
// one statement has.
pub fn Block.reach_needed(self) -> Int {
  claim every node in @nodes { node.kind.operand_count() <= result }
  claim result == 1 or any node in @nodes { node.kind.operand_count() == result }

  var needed = 1
  for node in @nodes { needed = max(needed, node.kind.operand_count()) }
  needed
}

// Returns what a stack limit has to allow, which is the block's count of inputs, of outputs, or of
// one statement's operands, whichever is largest.
pub fn Block.depth_needed(self) -> Int {
  claim @input_count <= result and @outputs.size <= result
  claim every node in @nodes { node.operands.size <= result }
  claim result == @input_count
    or result == @outputs.size
    or any node in @nodes { node.operands.size == result }

  var needed: Int = max(@input_count, @outputs.size)
  for node in @nodes { needed = max(needed, node.kind.operand_count()) }
  needed
}

// Returns whether the block has no `if` or `while`.
pub fn Block.is_straight(self) -> Bool { @segments.size == 1 and @segments[0].exit is :finish }

internal fn Block.inputs(self) -> List<NodeId> { List.filled_by(@input_count, id => id) }

internal fn Block.note_renaming(edit self, value: Value) {
  @lowest_renamed = min(value.id, @lowest_renamed else value.id)
}

// Returns the block without its first inputs and as many outputs, to compile and not to build on.
// Nothing else may use those inputs.
internal fn Block.without_inputs(self, count: Size) -> Block {
  require count <= @input_count

  Block {
    input_count: @input_count - count,
    nodes: @nodes[count..].map(node => Node { ..node, operands: lowered(node.operands, count) }),
    outputs: lowered(@outputs[count..], count),
    segments: @segments.map(segment => segment.lowered(count)),
    history: @history,
    fingerprints: @fingerprints[count..],
  }
}

fn Segment.lowered(self, count: Size) -> Segment {
  exit: Exit = match @exit {
    :finish => :finish
    :test(condition, otherwise) => :test(condition - count, otherwise)
    :go_to(target, values) => :go_to(target, lowered(values, count))
  }

  // The first segment held the inputs, so it still starts at 0.
  Segment { ..self, start: max(@start - count, 0), body: @body - count, end: @end - count, exit }
}

fn lowered(ids: [NodeId], count: Size) -> List<NodeId> { ids.map(id => NodeId(id - count)) }

// Returns the first segment after the arm or body that holds this one, where its values go out of
// scope. If that hasn't ended, it's the number of segments.
internal fn Block.scope_end(self, segment: SegmentId) -> SegmentId {
  test = @segments[segment].controller else return @segments.size
  :test(_, otherwise) = @segments[test].exit else return @segments.size
  if segment < otherwise { return otherwise }
  if @segments[otherwise - 1].exit is :go_to(after, _) { after } else { @segments.size }
}

fn Block.is_in_scope(self, id: NodeId, segment: SegmentId) -> Bool {
  @nodes[id].segment <= segment < @scope_end(@nodes[id].segment)
}

fn Block.current(self) -> SegmentId { @segments.size - 1 }

fn Block.innermost_test(self) -> SegmentId {
  @segments[@current()].controller else panic("an open arm or body has a test")
}

// Returns the values that the new segment carries.
fn Block.begin_segment(edit self, controller: SegmentId?, carried_count: Size) -> List<Value> {
  start = @nodes.size
  end = start + carried_count
  @fingerprints.grow_by(carried_count, @history)
  @nodes.grow_by(carried_count, Node { kind: :carried, segment: @segments.size })
  @segments.push(Segment { start, body: end, end, controller })
  List.filled_by(carried_count, at => @value_at(start + at))
}

fn Block.add(edit self, kind: Kind, operands: [Value]) -> Value {
  proved require kind is not :input | :carried and operands.size == kind.operand_count()

  segment = @current()
  node = Node { kind, operands: @ids_of(operands, segment), segment }
  @history.record_node(node)
  @fingerprints.push(@history)
  @nodes.push(node)
  @segments[segment].end = @nodes.size
  @value_at(@nodes.size - 1)
}

fn Block.value_at(self, id: NodeId) -> Value { Value { id, fingerprint: @fingerprints[id] } }

// Returns the nodes of some values that are used in a segment.
fn Block.ids_of(self, values: [Value], segment: SegmentId) -> List<NodeId> {
  require values.all(value => value.id < @nodes.size and @nodes[value.id].kind.has_result())
  require values.all(value => value == @value_at(value.id))
  require values.all(value => @is_in_scope(value.id, segment))

  values.map(value => value.id)
}
