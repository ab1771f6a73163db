// The inputs at the bottom of the stack that a block only hands on, as its first outputs. Code for
// the block without them does just as well above them.

import ./block { Block }
import ./copies
import ./flowchart { Flowchart, NodeId }
import ./listing { Listing }

// Returns the counts of inputs to try leaving out. Each leaves a limit that the rest still fits.
//
// An input with a second name can be left out, though README.md doesn't call it untouched. A search
// without it may end worse by chance, so the count that stops there is tried too.
pub fn counts_to_try(block: Block, stack_limit: Int) -> List<Size> {
  most: Size =
    min(unused_count(block.chart), stack_limit - max(block.reach_needed(), copies.entries_needed))
  var counts: List<Size> = [most]
  if block.lowest_renamed is some(id) and id < most { counts.push(id) }
  counts.filter(count => count > 0)
}

// Returns how many inputs, from the bottom up, have no use but as the output in their place.
fn unused_count(chart: Flowchart) -> Size {
  var count: Size = 0
  while count < chart.input_count and chart.outputs.get(count) == count { count += 1 }
  count = lowest(count, chart.outputs[count..])
  for node in chart.nodes { count = lowest(count, node.operands) }
  for segment in chart.segments {
    match segment.exit {
      :finish => {}
      :test(condition, _) => count = min(count, condition)
      :go_to(_, values) => count = lowest(count, values)
    }
  }

  count
}

fn lowest(first: NodeId, others: [NodeId]) -> NodeId { min(first, others.min() else first) }

// Turns the listing for `chart.without_inputs(count)` into one for the flowchart itself.
pub fn put_back(take code: Listing, count: Size) -> Listing {
  for edit line in code.lines { line.node += count }
  for edit span in code.spans {
    for edit id in span.stack { id += count }
  }

  code.own_locals = List<u32?>.filled(count, none) + code.own_locals
  code.untouched_count += count
  code
}
