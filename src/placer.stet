// Looks for the placement that gives a block its shortest code. It judges one by the optimizer's
// first guess for each segment.

import random { Rng }
import ./dependencies
import ./flowchart { Flowchart, NodeId, SegmentId }
import ./graph { Graph }
import ./instruction { Instruction, Reach }
import ./listing
import ./optimizer { Effort }
import ./placement { Placement }

// Tries keeping all that fits on the stack, and then less and less of it.
pub fn best_first_guess(take all_kept: Placement, reach: Reach) -> Placement {
  all_kept.save_to_fit()
  var best = copy all_kept, best_size = size_of(best, reach), guess = all_kept
  for depth in [reach + 1, reach - 1, reach / 2, 0].sorted().reversed() {
    saved_before = guess.saved.size
    guess.save_below(depth)
    if guess.saved.size == saved_before { continue }
    size = size_of(guess, reach)
    if size < best_size { (best, best_size) = (guess, size) }
  }

  best
}

fn size_of(placement: Placement, reach: Reach) -> Int {
  var total = 0
  for segment in 0..placement.chart.segments.size {
    total += segment_size(placement, segment, placement.graph_for(segment), reach)
  }

  total
}

fn segment_size(placement: Placement, segment: SegmentId, graph: Graph, reach: Reach) -> Int {
  size = optimizer.first_size(graph, reach) + listing.size(placement.lines_after(segment))

  // An arm with no code saves a jump too.
  needs_jump = size > 0 and is_whole_arm(placement.chart, segment)
  size + if needs_jump { Instruction.jump(:always, 0).size() } else { 0 }
}

fn is_whole_arm(chart: Flowchart, id: SegmentId) -> Bool {
  test = chart.segments[id].controller else return false
  chart.segments[test].exit is :test(_, otherwise)
    and (id == test + 1 or id == otherwise)
    and chart.segments[id].exit is :go_to(after, _)
    and after >= chart.scope_end(id)
}

// Making a change a second time undoes it.
type Change = toggle_saved(NodeId) | swap_ranks(NodeId, NodeId)

type Search {
  reach: Reach,
  // For each value that crosses, the segments whose tasks depend on where it is.
  touched_by: Map<NodeId, List<SegmentId>>,
  // The sizes of the segments that have been measured, for the best placement so far.
  sizes: Map<SegmentId, Int> = Map(),
  work: Int = 0,
}

// Tries random changes, and keeps each that makes the code no longer.
pub fn improve(edit placement: Placement, reach: Reach, effort: Effort) {
  var search = Search { reach, touched_by: segments_touched(placement) }, rng = random.new(0)
  for _ in 0..effort.tries_per_use * search.touched_by.size {
    if search.work > effort.max_work { break }
    values = placement.crossings.into[rng.between(1, placement.chart.segments.size - 1)]
    if values.is_empty() { continue }

    // Some changes only help together.
    var changes: List<Change> = [draw_change(edit rng, values)]
    while rng.chance(0.3) { changes.push(draw_change(edit rng, values)) }
    search.try_changes(edit placement, changes)
  }
}

fn segments_touched(placement: Placement) -> Map<NodeId, List<SegmentId>> {
  var touched = Map<NodeId, List<SegmentId>>()
  for segment, predecessors in dependencies.predecessors(placement.chart) {
    if segment == 0 { continue }
    for value in placement.crossings.into[segment] {
      touched.get_or_insert(value, []).extend(predecessors + [Size(segment)])
    }
  }

  touched
}

fn draw_change(edit rng: Rng, values: [NodeId]) -> Change {
  (first, second) = (values[rng.below(values.size)], values[rng.below(values.size)])
  if first == second or rng.chance(0.4) { :toggle_saved(first) } else { :swap_ranks(first, second) }
}

fn Search.try_changes(edit self, edit placement: Placement, changes: [Change]) {
  var touched = Set<SegmentId>()
  for change in changes {
    match change {
      :toggle_saved(value) => touched.extend(@touched_by[value])
      :swap_ranks(first, second) => touched.extend(@touched_by[first] + @touched_by[second])
    }
  }

  segments = touched.keys()
  for segment in segments {
    if not @sizes.has(segment) { @sizes[segment] = @measure(placement, segment) }
  }

  for change in changes { apply(edit placement, change) }
  if segments.all(segment => placement.fits_after(segment)) {
    sizes = segments.map(segment => @measure(placement, segment))
    if sizes.sum() <= segments.sum(segment => @sizes[segment]) {
      for at, segment in segments { @sizes[segment] = sizes[at] }
      return
    }
  } else {
    @work += segments.sum(segment => placement.crossings.into[segment].size)
  }

  for change in reverse changes { apply(edit placement, change) }
}

fn Search.measure(edit self, placement: Placement, segment: SegmentId) -> Int {
  graph = placement.graph_for(segment)
  @work += optimizer.first_guess_count * graph.length() + placement.crossings.into[segment].size
  segment_size(placement, segment, graph, @reach)
}

fn apply(edit placement: Placement, change: Change) {
  match change {
    :toggle_saved(value) => if not placement.saved.add(value) {
      _ = placement.saved.swap_remove(value)
    }
    :swap_ranks(first, second) => placement.ranks.swap(first, second)
  }
}
