// Chooses a placement for a block, has the optimizer write each segment, and puts them together.

import ./crossings { Crossings }
import ./depths
import ./flowchart { Flowchart, NodeId, SegmentId }
import ./instruction { Reach }
import ./linker { Jump, Piece }
import ./listing { Listing }
import ./loader
import ./needs { Unneeded }
import ./optimizer { Effort }
import ./placement { Placement }
import ./placer

pub fn translate(
  chart: Flowchart,
  unneeded: Unneeded,
  reach: Reach,
  effort: Effort,
  stack_limit: Int?,
) -> Listing {
  crossings = Crossings.of(chart, unneeded)
  all_kept = Placement.new(chart, unneeded, crossings)
  most = stack_limit else return search(all_kept, reach, effort)
  search_within(most, all_kept, reach, effort)
}

// A stack limit sends a search another way, which may end better or worse. So code that fits
// without it is taken as it is, and each lower effort is tried too, in case it would give shorter
// code.
fn search_within(stack_limit: Int, all_kept: Placement, reach: Reach, effort: Effort) -> Listing {
  var best: Listing? = none, has_used_limit = false
  for level in reverse Effort.all[..Int(effort) + 1] {
    var code = search(all_kept, reach, level)
    if depth_of(code, all_kept.chart) > stack_limit {
      // Of two searches that both have the limit, the longer is never worse.
      if replace(edit has_used_limit, true) { continue }
      code = search(Placement { ..all_kept, stack_limit }, reach, level)
    }

    best = if take best is some(earlier) { listing.shorter(earlier, code) } else { code }
  }

  best else panic("the first level always gives code")
}

fn depth_of(code: Listing, chart: Flowchart) -> Size {
  decoded = loader.load(listing.encode(code.lines)) catch _ { panic("the code doesn't decode") }
  depths.greatest(decoded, chart.input_count)
}

fn search(take all_kept: Placement, reach: Reach, effort: Effort) -> Listing {
  if all_kept.chart.is_straight() { return assemble(all_kept, reach, effort) }

  // The placer only estimates the final size, so each effort's code has to beat the last one's.
  var placement = placer.best_first_guess(all_kept, reach)
  var best = assemble(placement, reach, :quick)
  for level in Effort.all[1..Int(effort) + 1] {
    placer.improve(edit placement, reach, level)
    best = listing.shorter(best, assemble(placement, reach, level))
  }

  best
}

pub fn assemble(placement: Placement, reach: Reach, effort: Effort) -> Listing {
  chart = placement.chart
  graphs = List.filled_by(chart.segments.size, segment => placement.graph_for(segment))
  whole_length = graphs.sum(graph => graph.length())
  var pieces = List<Piece>()
  for segment, graph in take graphs {
    var lines = optimizer.translate(graph, reach, effort.tries(graph.length(), whole_length))
    for edit line in lines { line.node = graph.ids[line.node] }
    lines.append(placement.lines_after(segment))
    jump = linker.jump_after(chart, segment, placement.unneeded)
    pieces.push(Piece { stack: placement.stack_at(segment), lines, jump })
  }

  skip_empty_first_arms(edit pieces)
  own_locals = number_own_locals(edit pieces, placement)
  linker.link(chart, pieces, own_locals)
}

// If only an `if`'s second arm has code, one jump around that does for two.
fn skip_empty_first_arms(edit pieces: [Piece]) {
  for test in 0..pieces.size {
    some(Jump { when: :if_zero, target: otherwise }) = pieces[test].jump else continue
    some(Jump { target: after, .. }) = pieces[otherwise - 1].jump else continue
    if after > otherwise and not pieces[test + 1..otherwise].any(piece => piece.has_code()) {
      pieces[test].jump = Jump { when: :if_not_zero, target: after }
      pieces[otherwise - 1].jump = none
    }
  }
}

// Numbers the saved values' locals, after those that the segments share for their own use.
fn number_own_locals(edit pieces: [Piece], placement: Placement) -> List<u32?> {
  if placement.saved.is_empty() { return [] }
  var count: Size = 0
  for piece in pieces {
    count = max(
      count,
      listing.local_count(piece.lines.filter(line => not placement.saved.has(line.node))),
    )
  }

  var own_locals = List<u32?>.filled(placement.chart.nodes.size, none)
  for at, value in placement.saved.keys().sorted() { own_locals[value] = u32(count + at) }
  for edit piece in pieces {
    for edit line in piece.lines {
      local = own_locals[line.node] else continue
      line.instruction = match line.instruction {
        :load(_) => :load(local)
        :store(_) => :store(local)
        :tee(_) => :tee(local)
        else => continue
      }
    }
  }

  own_locals
}
