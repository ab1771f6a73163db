// What a segment depends on: the segments that lead to it, and the values that it takes from them.

import ./flowchart { Flowchart, NodeId, SegmentId }

// Returns, for each segment, those that lead straight to it.
pub fn predecessors(chart: Flowchart) -> List<List<SegmentId>> {
  var found = chart.segments.map(_ => List<SegmentId>())
  for id, segment in chart.segments {
    if segment.exit is :test(_, _) { found[id + 1].push(id) }
    if segment.exit is :test(_, next) | :go_to(next, _) { found[next].push(id) }
  }

  found
}

// Returns the operands that a segment's statements take from before its body.
pub fn earlier_operands(chart: Flowchart, id: SegmentId) -> List<NodeId> {
  segment = chart.segments[id]
  var found = List<NodeId>()
  for node in chart.nodes[segment.body..segment.end] {
    for operand in node.operands {
      if operand < segment.body { found.push(operand) }
    }
  }

  found
}
