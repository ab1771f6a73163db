// Finds the parts of a block that no action, loop or output depends on.

import ./dependencies
import ./flowchart { Flowchart, NodeId, SegmentId }

// `nodes` has calculations and carried values, and `tests` has the segment before each `if`.
pub data Unneeded { nodes: Set<NodeId> = Set(), tests: Set<SegmentId> = Set() }

pub fn Unneeded.is_empty(self) -> Bool { @nodes.is_empty() and @tests.is_empty() }

// A segment is needed if it matters whether it runs.
type Need = value(NodeId) | segment(SegmentId)

type Marks {
  chart: read Flowchart,
  predecessors: List<List<SegmentId>>,
  is_needed: List<Bool>,
  is_tested: List<Bool>,
  pending: List<Need> = [],
}

pub fn unneeded(chart: Flowchart) -> Unneeded {
  var marks = Marks {
    chart,
    predecessors: dependencies.predecessors(chart),
    is_needed: List.filled(chart.nodes.size, false),
    is_tested: List.filled(chart.segments.size, false),
  }

  for output in chart.outputs { marks.spread(:value(output)) }
  for id, node in chart.nodes {
    if node.kind is :call(_) { marks.spread(:value(id)) }
  }

  for id, segment in chart.segments {
    if segment.exit is :go_to(target, _) and target <= id { marks.spread(:segment(id)) }
  }

  var found = Unneeded {}
  for id, node in chart.nodes {
    if node.kind is :compute(_) | :carried and not marks.is_needed[id] { found.nodes.add(id) }
  }

  for id, segment in chart.segments {
    if segment.exit is :test(_, _) and not marks.is_tested[id] { found.tests.add(id) }
  }

  found
}

// A value that a segment carries, and the one that it's given.
pub data Fill { carried: NodeId, source: NodeId }

// Returns what has to be filled on going to a segment with these values.
pub fn Unneeded.fills(self, chart: Flowchart, target: SegmentId, values: [NodeId]) -> List<Fill> {
  claim if @is_empty() {
    result.size == values.size and every at, fill in result {
      fill.carried == chart.segments[target].start + at and fill.source == values[at]
    }
  }

  start = chart.segments[target].start
  List
    .filled_by(values.size, at => Fill { carried: start + at, source: values[at] })
    .filter(fill => not @nodes.has(fill.carried))
}

// Marks something as needed, along with all that it depends on.
fn Marks.spread(edit self, first: Need) {
  @pending.push(first)
  while @pending.pop() is some(need) {
    match need {
      :value(id) => @mark_value(id)
      :segment(id) => @mark_segment(id)
    }
  }
}

fn Marks.mark_value(edit self, id: NodeId) {
  if replace(edit @is_needed[id], true) { return }
  node = @chart.nodes[id]
  @mark_segment(node.segment)
  for operand in node.operands { @pending.push(:value(operand)) }
  if node.kind is not :carried { return }

  for from in @predecessors[node.segment] {
    :go_to(_, values) = @chart.segments[from].exit else panic("a test carries nothing")
    @pending.push(:value(@chart.segments[node.segment].source_of(id, values)))
    @pending.push(:segment(from))
  }
}

fn Marks.mark_segment(edit self, id: SegmentId) {
  test = @chart.segments[id].controller else return
  if replace(edit @is_tested[test], true) { return }
  :test(condition, _) = @chart.segments[test].exit else panic("a controller ends with a test")
  @pending.push(:value(condition))
  @pending.push(:segment(test))
}
