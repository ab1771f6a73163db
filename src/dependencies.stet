// What a segment depends on: the segments that lead to it, and the values that it takes from them.

import ./block { Block, NodeId, SegmentId }

// Returns, for each segment, those that lead straight to it.
pub fn predecessors(block: Block) -> List<List<SegmentId>> {
  var found = block.segments.map(_ => List<SegmentId>())
  for id, segment in block.segments {
    if segment.exit is :test(_, _) { found[id + 1].push(id) }
    if segment.exit is :test(_, next) | :go_to(next, _) { found[next].push(id) }
  }

  found
}

// Returns the operands that a segment's statements take from before its body.
pub fn earlier_operands(block: Block, id: SegmentId) -> List<NodeId> {
  segment = block.segments[id]
  var found = List<NodeId>()
  for node in block.nodes[segment.body..segment.end] {
    for operand in node.operands {
      if operand < segment.body { found.push(operand) }
    }
  }

  found
}
