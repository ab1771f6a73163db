// A block of straight-line, register-style code, which is what the generator compiles.

import splitmix
import ./instruction { Action, Instruction }
import ./operation { Operation }

// A position in a block's `nodes`.
pub type NodeId = Size

pub type Kind = input | constant(i32) | compute(Operation) | call(Action)
pub data Node { kind: Kind, operands: List<NodeId> = [] }

pub fn Kind.operand_count(self) -> Int {
  match self {
    :input | :constant(_) => 0
    :compute(operation) => operation.operand_count
    :call(action) => action.operand_count
  }
}

pub fn Kind.has_result(self) -> Bool {
  if self is :call(action) { action.has_result } else { true }
}

// Returns the instruction for a statement. Inputs and constants aren't statements.
pub fn Kind.instruction(self) -> Instruction? {
  match self {
    :input | :constant(_) => none
    :compute(operation) => :compute(operation)
    :call(action) => :call(action)
  }
}

// An input, a constant or a temporary. Use it only with the block that it came from, or a
// later copy of that.
pub type Value { id: NodeId, fingerprint: u64 }

// The node that a value stands for.
pub spec fn Value.node(self) -> NodeId { @id }

// The node that records a statement.
pub spec fn node_for(kind: Kind, operands: [Value]) -> Node {
  Node { kind, operands: operands.map(value => value.node()) }
}

pub type Block {
  pub readonly input_count: Size,
  // The inputs come first, and then the rest in the order that they were written.
  internal readonly nodes: List<Node>,
  internal readonly outputs: List<NodeId> = [],
  constants: Map<i32, NodeId> = Map(),
  // For each node, a hash of the block up to there. A block can be copied and has no identity, so
  // this is what tells its values from another block's.
  fingerprints: List<u64>,
}
  // Each statement has all its operands, and they come before it, so any block can be evaluated.
  claim every id, node in @nodes {
    node.operands.size == node.kind.operand_count()
      and every operand in node.operands { operand < id }
  }

  claim every output in @outputs { output < @nodes.size }
  claim @input_count <= @nodes.size
  claim @fingerprints.size == @nodes.size
  claim every id, node in @nodes { (node.kind is :input) == (id < @input_count) }
  claim every number, id in @constants { id < @nodes.size and @nodes[id].kind == :constant(number) }

  // Nothing that's been recorded is ever changed, apart from the promise.
  claim every method {
    @input_count == old @input_count and (old @nodes).is_prefix_of(@nodes)
  }
  claim every method { (old @fingerprints).is_prefix_of(@fingerprints) }
  claim every method except [promise] { @outputs == old @outputs }

// Starts a block that finds this many values on the stack, and so far promises to leave none.
pub fn Block.new(input_count: Size) -> Block {
  claim result.input_count == input_count and result.nodes.size == input_count
  claim result.outputs.is_empty()

  Block {
    input_count,
    nodes: List.filled(input_count, Node { kind: :input }),
    fingerprints: List.filled(input_count, u64(input_count)),
  }
}

// Input 0 is the deepest, and the last one is on top.
pub fn Block.input(self, position: Size) -> Value {
  require position < @input_count
  claim result.node() == position

  @value_at(position)
}

// Equal constants share a node, so that a long one can be pushed once and then copied.
pub fn Block.constant(edit self, number: i32) -> Value {
  claim @nodes.get(result.node())?.kind == :constant(number)
  claim @nodes == old @nodes or @nodes == old @nodes + [node_for(:constant(number), [])]

  if @constants.get(number) is some(id) { return @value_at(id) }
  value = @add(:constant(number), [])
  @constants[number] = value.id
  value
}

// Adds a calculation. It may be moved, or left out if nothing needs its result.
pub fn Block.compute(edit self, operation: Operation, operands: [Value]) -> Value {
  require operands.size == operation.operand_count
  claim @nodes == old @nodes + [node_for(:compute(operation), operands)]
  claim result.node() == old @nodes.size

  @add(:compute(operation), operands)
}

// Adds an action, and returns its result.
pub fn Block.ask(edit self, action: Action, operands: [Value]) -> Value {
  require action.has_result, operands.size == action.operand_count
  claim @nodes == old @nodes + [node_for(:call(action), operands)]
  claim result.node() == old @nodes.size

  @add(:call(action), operands)
}

// Adds an action, and discards its result if it has one.
pub fn Block.perform(edit self, action: Action, operands: [Value]) {
  require operands.size == action.operand_count
  claim @nodes == old @nodes + [node_for(:call(action), operands)]

  _ = @add(:call(action), operands)
}

// Says what the block leaves on the stack in place of its inputs, bottom first. This replaces any
// earlier promise.
pub fn Block.promise(edit self, outputs: [Value]) {
  claim @outputs == outputs.map(value => value.node()) and @nodes == old @nodes

  @outputs = @ids_of(outputs)
}

// Returns the least reach that a machine needs to run the block, which is the most operands that
// one statement has.
pub fn Block.reach_needed(self) -> Int {
  claim every node in @nodes { node.kind.operand_count() <= result }
  claim result == 1 or any node in @nodes { node.kind.operand_count() == result }

  var needed = 1
  for node in @nodes { needed = max(needed, node.kind.operand_count()) }
  needed
}

fn Block.add(edit self, kind: Kind, operands: [Value]) -> Value {
  proved require kind is not :input and operands.size == kind.operand_count()

  node = Node { kind, operands: @ids_of(operands) }
  @fingerprints.push(node.fingerprint_after(@fingerprints.last() else 0))
  @nodes.push(node)
  @value_at(@nodes.size - 1)
}

fn Block.value_at(self, id: NodeId) -> Value { Value { id, fingerprint: @fingerprints[id] } }

fn Block.ids_of(self, values: [Value]) -> List<NodeId> {
  require values.all(value => value.id < @nodes.size and @nodes[value.id].kind.has_result())
  require values.all(value => value == @value_at(value.id))

  values.map(value => value.id)
}

fn Node.fingerprint_after(self, earlier: u64) -> u64 {
  parts: [Int; 3] = match @kind {
    :input => [0, 0, 0]
    :constant(number) => [1, number, 0]
    :compute(operation) => [2, Int(operation), 0]
    :call(action) => [3 + Int(action.has_result), action.number, action.operand_count]
  }

  var hash = earlier
  for part in parts { hash = mixed(hash, part) }
  for operand in @operands { hash = mixed(hash, operand) }
  hash
}

fn mixed(hash: u64, part: Int) -> u64 { splitmix.mix(hash +% splitmix.increment) ^ u64.wrap(part) }
