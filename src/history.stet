// A hash of the steps that have built a block. A block can be copied and has no identity, so this
// is what tells its values from another block's.

import splitmix
import ./flowchart { Kind, Node, NodeId }

pub type History { hash: u64 }

// A kind of step in building a block.
pub type Event = node | begin_if | begin_else | end_if | begin_while | end_while

pub fn History.new(input_count: Size) -> History { History { hash: mixed(0, input_count) } }

// Adds a step. Each kind has to have a fixed count of details, and the nodes that it uses are
// counted, so that no two histories hash the same numbers.
pub fn History.record(edit self, event: Event, details: [Int], used: [NodeId]) {
  var hash = mixed(@hash, Int(event))
  for detail in details { hash = mixed(hash, detail) }
  hash = mixed(hash, used.size)
  for id in used { hash = mixed(hash, id) }
  @hash = hash
}

pub fn History.record_node(edit self, node: Node) {
  @record(:node, details_of(node.kind), node.operands)
}

fn details_of(kind: Kind) -> [Int; 3] {
  match kind {
    :input | :carried => [0, 0, 0]
    :constant(number) => [1, number, 0]
    :compute(operation) => [2, Int(operation), 0]
    :call(action) => [3 + Int(action.has_result), action.number, action.operand_count]
  }
}

// The scrambling comes last, so that a small change in a later part can't undo one in this.
fn mixed(hash: u64, part: Int) -> u64 {
  splitmix.mix((hash ^ u64.wrap(part)) +% splitmix.increment)
}
