// The builder, which records a block of register-style code as a flowchart, and catches misuse.

import ./flowchart { Flowchart, Kind, Node, NodeId, SegmentId }
import ./history { History }
import ./instruction { Action }
import ./operation { Operation }
import ./untouched { Renamings }

// An arm or a loop's body that hasn't been ended yet. A second arm has its first segment, and the
// others have their condition.
type Open = first_arm(NodeId) | second_arm(SegmentId) | loop_body(NodeId)

// An input, a constant or a temporary. Use it only with the block that it came from, or a
// later copy of that, and only inside the arm or loop that made it.
pub type Value { internal readonly id: NodeId, fingerprint: History }

// What a loop reads before each pass: the value that it carries at a position, or one that never
// changes.
pub type Condition = carried(Size) | fixed(Value)

// The node that a value stands for.
pub spec fn Value.node(self) -> NodeId { @id }

// The node that records a statement.
internal spec fn Block.node_for(self, kind: Kind, operands: [Value]) -> Node {
  Node { kind, operands: operands.map(value => value.node()), segment: @chart.segments.size - 1 }
}

pub type Block {
  pub readonly input_count: Size,
  internal readonly chart: Flowchart,
  internal renamings: Renamings = Renamings {},
  // The innermost is last.
  open: List<Open> = [],
  constants: Map<i32, NodeId> = Map(),
  // Every step that has built the block so far, apart from its promises.
  history: History,
  // For each node, the history when it was made. A value has to match it to be accepted.
  fingerprints: List<History>,
}
  claim @input_count == @chart.input_count
  claim @fingerprints.size == @chart.nodes.size
  claim every number, id in @constants {
    id < @chart.nodes.size and @chart.nodes[id].kind == :constant(number)
  }

  // Nothing that's been recorded is ever changed, apart from the promise, and the exits of an `if`
  // or a `while` as it goes on.
  claim every method {
    @input_count == old @input_count and (old @chart.nodes).is_prefix_of(@chart.nodes)
  }
  claim every method { (old @fingerprints).is_prefix_of(@fingerprints) }
  claim every method except [promise] { @chart.outputs == old @chart.outputs }
  claim every pub method except [begin_if, begin_else, end_if, begin_while, end_while] {
    @chart.segments.map(segment => segment.exit)
      == (old @chart.segments).map(segment => segment.exit)
  }

// This is how code outside src/ gets the flowchart. A field or a method would be public to users.
pub fn chart_of(block: Block) -> read Flowchart { block.chart }

// Starts a block that finds this many values on the stack, and so far promises to leave none.
pub fn Block.new(input_count: Size) -> Block {
  claim result.input_count == input_count and result.chart.nodes.size == input_count
  claim result.chart.outputs.is_empty() and result.is_straight()

  start = History.new(input_count)
  Block {
    input_count,
    chart: Flowchart.new(input_count),
    history: start,
    fingerprints: List.filled(input_count, start),
  }
}

// Input 0 is the deepest, and the last one is on top.
pub fn Block.input(self, position: Size) -> Value {
  require position < @input_count
  claim result.node() == position

  @value_at(position)
}

// Equal constants share a node, so that a long one can be pushed once and then copied.
pub fn Block.constant(edit self, number: i32) -> Value {
  claim @chart.nodes.get(result.node())?.kind == :constant(number)
  claim @chart.nodes == old @chart.nodes
    or @chart.nodes == old @chart.nodes + [@node_for(:constant(number), [])]

  if @constants.get(number) is some(id) and @is_in_scope(id, @current()) { return @value_at(id) }
  value = @add(:constant(number), [])
  @constants[number] = value.id
  value
}

// Adds a calculation. It may be moved, or left out if nothing needs its result.
pub fn Block.compute(edit self, operation: Operation, operands: [Value]) -> Value {
  require operands.size == operation.operand_count
  claim @chart.nodes == old @chart.nodes + [@node_for(:compute(operation), operands)]
  claim result.node() == old @chart.nodes.size

  @add(:compute(operation), operands)
}

// Adds an action, and returns its result.
pub fn Block.ask(edit self, action: Action, operands: [Value]) -> Value {
  require action.has_result, operands.size == action.operand_count
  claim @chart.nodes == old @chart.nodes + [@node_for(:call(action), operands)]
  claim result.node() == old @chart.nodes.size

  @add(:call(action), operands)
}

// Adds an action, and discards its result if it has one.
pub fn Block.perform(edit self, action: Action, operands: [Value]) {
  require operands.size == action.operand_count
  claim @chart.nodes == old @chart.nodes + [@node_for(:call(action), operands)]

  _ = @add(:call(action), operands)
}

// Starts the arm that runs if the condition isn't 0.
pub fn Block.begin_if(edit self, condition: Value) {
  test = @current()
  @open.push(:first_arm(@ids_of([condition], test)[0]))
  @history.record(:begin_if, [], [condition.id])
  _ = @begin_segment(test, 0)
}

// Ends an `if`'s first arm, and starts the one that runs otherwise.
pub fn Block.begin_else(edit self) {
  some(:first_arm(condition)) = @open.pop() else panic("no first arm is open")
  (test, otherwise) = (@innermost_test(), @chart.segments.size)
  @chart.set_exit(test, :test(condition, otherwise))
  @open.push(:second_arm(otherwise))
  @history.record(:begin_else, [], [])
  _ = @begin_segment(test, 0)
}

// Ends an `if`, with or without a second arm. For each pair, it returns a value that's the first if
// the first arm ran, and otherwise the second.
pub fn Block.end_if(edit self, carried: [(Value, Value)] = []) -> ignorable List<Value> {
  if @open.last() is some(:first_arm(_)) { @begin_else() }
  some(:second_arm(otherwise)) = @open.pop() else panic("no `if` is open")
  (first, second, after) = (otherwise - 1, @current(), @chart.segments.size)
  from_first = @ids_of(carried.map(pair => pair.0), first)
  from_second = @ids_of(carried.map(pair => pair.1), second)
  @history.record(:end_if, [], from_first + from_second)
  @chart.set_exit(first, :go_to(after, from_first))
  @chart.set_exit(second, :go_to(after, from_second))
  @begin_segment(@chart.segments[@innermost_test()].controller, carried.size)
}

// Starts a loop that repeats while the condition isn't 0, and returns the values that it carries.
// They start as `initial`, and are still there after the loop, as its last pass left them.
pub fn Block.begin_while(
  edit self,
  condition: Condition,
  initial: [Value] = [],
) -> ignorable List<Value> {
  (before, test) = (@current(), @chart.segments.size)
  sources = @ids_of(initial, before)
  details: [Int; 2] = match condition {
    :carried(position) => [0, position]
    :fixed(value) => [1, value.id]
  }

  @history.record(:begin_while, details, sources)
  @chart.set_exit(before, :go_to(test, sources))
  carried = @begin_segment(@chart.segments[before].controller, initial.size)
  tested = match condition {
    :carried(position) => carried[position]
    :fixed(value) => value
  }

  @open.push(:loop_body(@ids_of([tested], test)[0]))
  _ = @begin_segment(test, 0)
  carried
}

// Ends a loop, and says what each value that it carries becomes at the end of a pass.
pub fn Block.end_while(edit self, next: [Value] = []) {
  some(:loop_body(condition)) = @open.pop() else panic("no loop is open")
  (test, last) = (@innermost_test(), @current())
  if next.size != @chart.segments[test].body - @chart.segments[test].start {
    panic("a loop needs a next value for each that it carries")
  }

  sources = @ids_of(next, last)
  @history.record(:end_while, [], sources)
  @chart.set_exit(last, :go_to(test, sources))
  @chart.set_exit(test, :test(condition, @chart.segments.size))
  _ = @begin_segment(@chart.segments[test].controller, 0)
}

// Returns whether every `if` and `while` has been ended.
pub fn Block.is_complete(self) -> Bool { @open.is_empty() }

// Says what the block leaves on the stack in place of its inputs, bottom first. This replaces any
// earlier promise.
pub fn Block.promise(edit self, outputs: [Value]) {
  require @is_complete()
  claim @chart.outputs == outputs.map(value => value.node()) and @chart.nodes == old @chart.nodes

  @chart.set_outputs(@ids_of(outputs, @current()))
}

// Returns the least reach that a machine needs to run the block, which is the most operands that
// one statement has.
pub fn Block.reach_needed(self) -> Int {
  claim every node in @chart.nodes { node.kind.operand_count() <= result }
  claim result == 1 or any node in @chart.nodes { node.kind.operand_count() == result }

  @chart.reach_needed()
}

// Returns what a stack limit has to allow, which is the block's count of inputs, of outputs, or of
// one statement's operands, whichever is largest.
pub fn Block.depth_needed(self) -> Int {
  claim @input_count <= result and @chart.outputs.size <= result
  claim every node in @chart.nodes { node.operands.size <= result }
  claim result == @input_count
    or result == @chart.outputs.size
    or any node in @chart.nodes { node.operands.size == result }

  var needed: Int = max(@input_count, @chart.outputs.size)
  for node in @chart.nodes { needed = max(needed, node.kind.operand_count()) }
  needed
}

// Returns whether the block has no `if` or `while`.
pub fn Block.is_straight(self) -> Bool { @chart.is_straight() }

fn Block.is_in_scope(self, id: NodeId, segment: SegmentId) -> Bool {
  @chart.nodes[id].segment <= segment < @chart.scope_end(@chart.nodes[id].segment)
}

fn Block.current(self) -> SegmentId { @chart.segments.size - 1 }

fn Block.innermost_test(self) -> SegmentId {
  @chart.segments[@current()].controller else panic("an open arm or body has a test")
}

// Returns the values that the new segment carries.
fn Block.begin_segment(edit self, controller: SegmentId?, carried_count: Size) -> List<Value> {
  start = @chart.nodes.size
  @fingerprints.grow_by(carried_count, @history)
  @chart.add_segment(controller, carried_count)
  List.filled_by(carried_count, at => @value_at(start + at))
}

fn Block.add(edit self, kind: Kind, operands: [Value]) -> Value {
  proved require kind is not :input | :carried and operands.size == kind.operand_count()

  segment = @current()
  node = Node { kind, operands: @ids_of(operands, segment), segment }
  @history.record_node(node)
  @fingerprints.push(@history)
  @chart.add_node(node)
  @value_at(@chart.nodes.size - 1)
}

fn Block.value_at(self, id: NodeId) -> Value { Value { id, fingerprint: @fingerprints[id] } }

// Returns the nodes of some values that are used in a segment.
fn Block.ids_of(self, values: [Value], segment: SegmentId) -> List<NodeId> {
  require values.all(
    value => value.id < @chart.nodes.size and @chart.nodes[value.id].kind.has_result()
  )
  require values.all(value => value == @value_at(value.id))
  require values.all(value => @is_in_scope(value.id, segment))

  values.map(value => value.id)
}
