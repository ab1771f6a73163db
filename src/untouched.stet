// The inputs at the bottom of the stack that a block only hands on, as its first outputs. Code for
// the block without them does just as well above them.

import ./depths { lowest_stack_limit }
import ./flowchart { Flowchart, NodeId }
import ./listing { Listing }

// The parser adds each value that a block's text gives a second name, as `t = u` does. That makes
// no node, so such an input looks unused in the flowchart, though README.md doesn't call it
// untouched.
//
// It can still be left out. But that search may end worse by chance, and README.md promises code as
// short as with just the untouched inputs left out. So it matters where those stop.
pub data Renamings { lowest: NodeId? = none }

pub fn Renamings.add(edit self, id: NodeId) { @lowest = min(id, @lowest else id) }

// Returns the counts of inputs to try leaving out: as many as can be, and then just the untouched
// ones if those are fewer. Each leaves a stack limit that the rest still fits.
pub fn counts_to_try(chart: Flowchart, renamings: Renamings, stack_limit: Int) -> List<Size> {
  least_left = max(chart.reach_needed(), lowest_stack_limit)
  most: Size = min(unused_count(chart), stack_limit - least_left)
  var counts: List<Size> = [most]
  if renamings.lowest is some(id) and id < most { counts.push(id) }
  counts.filter(count => count > 0)
}

// Returns how many inputs, from the bottom up, have no use but as the output in their place.
fn unused_count(chart: Flowchart) -> Size {
  var count: Size = 0
  while count < chart.input_count and chart.outputs.get(count) == count { count += 1 }
  count = lowest(count, chart.outputs[count..])
  for node in chart.nodes { count = lowest(count, node.operands) }
  for segment in chart.segments {
    match segment.exit {
      :finish => {}
      :test(condition, _) => count = min(count, condition)
      :go_to(_, values) => count = lowest(count, values)
    }
  }

  count
}

fn lowest(first: NodeId, others: [NodeId]) -> NodeId { min(first, others.min() else first) }

// Turns the listing for `chart.without_inputs(count)` into one for the flowchart itself.
pub fn put_back(take code: Listing, count: Size) -> Listing {
  for edit line in code.lines { line.node += count }
  for edit span in code.spans {
    for edit id in span.stack { id += count }
  }

  code.own_locals = List<u32?>.filled(count, none) + code.own_locals
  code.untouched_count += count
  code
}
