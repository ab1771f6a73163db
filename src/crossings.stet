// Finds the values that cross from one segment into another. Constants never do, since each segment
// can push them again.

import ./dependencies
import ./flowchart { Flowchart, NodeId, SegmentId }
import ./instruction { max_reach }
import ./needs { Unneeded }

// Every value could cross into every segment, which would take time and memory in the square of a
// block's length. So each segment lists only its share of this many, or twice what any machine
// reaches if that's more. A value that finds a list full has to go in a local.
const list_budget = 1_000_000

// Both of the segments that follow a test have the same list, since they start with the same stack.
pub data Crossings { into: List<List<NodeId>>, crowded_out: Set<NodeId> }

pub fn Crossings.of(chart: Flowchart, unneeded: Unneeded, budget: Size = list_budget) -> Crossings {
  share = max(budget / chart.segments.size, 2 * max_reach)
  predecessors = dependencies.predecessors(chart)
  var into = chart.segments.map(_ => List<NodeId>()), crowded_out = Set<NodeId>()

  // This walks back from each use to where the value was made. A value's uses are taken together,
  // so if a list has it, it's the last one there.
  for (value, user) in sorted_uses(chart, unneeded) {
    var pending: List<SegmentId> = [user]
    node = chart.nodes[value]
    while pending.pop() is some(segment) and not crowded_out.has(value) {
      if into[segment].last() == value or value >= chart.segments[segment].body { continue }
      if into[segment].size < share { into[segment].push(value) } else { crowded_out.add(value) }
      if segment != node.segment { pending.extend(predecessors[segment]) }
    }
  }

  for edit values in into { values.retain(value => not crowded_out.has(value)) }
  for id, segment in chart.segments {
    :test(_, otherwise) = segment.exit else continue
    var both = copy into[id + 1]
    both.extend(into[otherwise])
    both.sort()
    both.dedup()
    into[id + 1] = both
    into[otherwise] = both
  }

  Crossings { into, crowded_out }
}

// Returns each value with the segments that it crosses into to be used. The newest come first, so
// that it's the long-lived ones that are crowded out.
fn sorted_uses(chart: Flowchart, unneeded: Unneeded) -> List<(NodeId, SegmentId)> {
  var uses = List<(NodeId, SegmentId)>()
  for id, node in chart.nodes {
    if unneeded.nodes.has(id) { continue }
    for operand in node.operands { add_use(edit uses, chart, operand, node.segment) }
  }

  for id, segment in chart.segments {
    used: List<NodeId> = match segment.exit {
      :finish => chart.outputs
      :test(condition, _) => if unneeded.tests.has(id) { [] } else { [condition] }
      :go_to(target, values) => unneeded.fills(chart, target, values).map(fill => fill.source)
    }

    for value in used { add_use(edit uses, chart, value, id) }
  }

  uses.sort_by_int(((value, _)) => -value)
  uses
}

fn add_use(edit uses: List<(NodeId, SegmentId)>, chart: Flowchart, value: NodeId, user: SegmentId) {
  if value < chart.segments[user].body and chart.nodes[value].kind is not :constant(_) {
    uses.push((value, user))
  }
}
