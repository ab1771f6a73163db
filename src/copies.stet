// Fills any number of locals with only two entries of the stack.

import ./flowchart { Flowchart }
import ./listing { Line, Listing }
import ./needs { Unneeded }

// How many entries `interleaved` code may hold at once.
pub const entries_needed = 2

// Brings a plain version within a stack limit that its block fits, in just as many bytes. Only its
// fills can be too deep.
pub fn within(
  stack_limit: Int?,
  take plain: Listing,
  chart: Flowchart,
  left_out: Unneeded = Unneeded {},
) -> Listing {
  claim size_of(result.lines) == size_of(old plain.lines)

  most = stack_limit else return plain
  for id, segment in chart.segments {
    invariant size_of(plain.lines) == size_of(old plain.lines)

    :go_to(target, values) = segment.exit else continue
    count = left_out.fills(chart, target, values).size
    if count <= most { continue }

    last = plain.spans[id].end - 1
    end = if plain.lines[last].instruction is :jump(_, _) { last } else { last + 1 }
    fill = interleaved(plain.lines[end - 2 * count..end])
    plain.lines[end - 2 * count..end].copy_from(fill)
  }

  plain
}

spec fn size_of(lines: [Line]) -> Int { lines.sum(line => line.instruction.size()) }

// Takes lines that fetch some values and then store them all, and reorders them so that each is
// stored as soon as it can be.
pub fn interleaved(lines: [Line]) -> List<Line> {
  claim size_of(result) == size_of(lines)

  var turns = List.filled(lines.size, 0)
  for turn, at in safe_order(lines) { turns[at] = turn }
  List
    .filled_by(lines.size, at => (turns[at], lines[at]))
    .sorted_by(pair => pair.0)
    .map(pair => pair.1)
}

// Returns the lines' positions, with no local stored before its last load. A copy goes by the
// position of its fetch, and its store is as far from the other end.
fn safe_order(lines: [Line]) -> List<Int> {
  (count, last) = (lines.size / 2, lines.size - 1)
  by_target = Map.of_pairs(List.filled_by(count, at => (lines[last - at].node, at)))

  // For each copy, the one that overwrites its source, and how many it has to wait for.
  overwriters = lines[..count].map(fetch => by_target.get(fetch.node))
  var waits = List.filled(count, 0)
  for overwriter in overwriters {
    if overwriter is some(at) { waits[at] += 1 }
  }

  var order = List<Int>(), ready = List.filled_by(count, at => at).filter(at => waits[at] == 0)
  while ready.pop() is some(at) {
    order.extend([at, last - at])
    next = overwriters[at] else continue
    waits[next] -= 1
    if waits[next] == 0 { ready.push(next) }
  }

  // The rest wait for each other in rings. One value stays on the stack while its ring goes round.
  for first in 0..count {
    if waits[first] == 0 { continue }
    order.push(first)
    var next = overwriters[first]
    while next is some(at) and at != first {
      order.extend([at, last - at])
      waits[at] = 0
      next = overwriters[at]
    }

    order.push(last - first)
  }

  order
}
