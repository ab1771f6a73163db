// Writes a block's code in each way that might be the shortest, and chooses between them.

import ./arranger
import ./block { Block }
import ./copies
import ./flowchart { Flowchart }
import ./instruction { Reach }
import ./listing { Listing }
import ./needs
import ./optimizer { Effort }
import ./plain
import ./untouched

// Returns the code, and the plain version's size.
pub fn generate(block: Block, reach: Reach, effort: Effort, stack_limit: Int?) -> (Listing, Int) {
  claim listing.size(result.0.lines) <= result.1
  claim result.1 == listing.size(plain.translate(block.chart).lines)

  chart = block.chart
  var (best, plain_size) = search_or_fall_back(chart, reach, effort, stack_limit)
  most = stack_limit else return (best, plain_size)
  for count in untouched.counts_to_try(chart, block.renamings, most) {
    (above, _) = search_or_fall_back(chart.without_inputs(count), reach, effort, most - count)
    best = listing.shorter(best, untouched.put_back(above, count))
  }

  (best, plain_size)
}

fn search_or_fall_back(
  chart: Flowchart,
  reach: Reach,
  effort: Effort,
  stack_limit: Int?,
) -> (Listing, Int) {
  claim listing.size(result.0.lines) <= result.1
  claim result.1 == listing.size(plain.translate(chart).lines)

  unneeded = needs.unneeded(chart)
  var best = arranger.translate(chart, unneeded, reach, effort, stack_limit)
  if not unneeded.is_empty() {
    pruned = plain.translate(chart, unneeded)
    best = listing.shorter(best, copies.within(stack_limit, pruned, chart, unneeded))
  }

  whole = plain.translate(chart)
  plain_size = listing.size(whole.lines)
  (listing.shorter(best, copies.within(stack_limit, whole, chart)), plain_size)
}
