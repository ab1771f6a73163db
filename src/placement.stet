// Where values are between segments: on the stack, and in what order, or in locals of their own.
// That decides each segment's task.

import ./copies
import ./crossings { Crossings }
import ./dependencies
import ./flowchart { Flowchart, NodeId, SegmentId }
import ./graph { Graph, Task }
import ./listing { Line }
import ./needs { Fill, Unneeded }

pub data Placement {
  chart: read Flowchart,
  unneeded: read Unneeded,
  crossings: read Crossings,
  // The values that have locals of their own.
  saved: Set<NodeId>,
  // Between segments, a value with a higher rank is higher on the stack.
  ranks: List<Int>,
  // The most entries that the stack may hold.
  stack_limit: Int? = none,
}

// Keeps all that it can on the stack, with newer values on top. A carried value takes the place of
// the oldest that it's given, so that a path that leaves it alone needs no code.
pub fn Placement.new(chart: Flowchart, unneeded: Unneeded, crossings: Crossings) -> Placement {
  var ranks: List<Int> = List.filled_by(chart.nodes.size, id => id)
  for id, segment in chart.segments {
    :go_to(target, values) = segment.exit else continue
    for fill in unneeded.fills(chart, target, values) {
      if target > id and chart.nodes[fill.source].kind is not :constant(_) {
        ranks[fill.carried] = min(ranks[fill.carried], ranks[fill.source])
      }
    }
  }

  Placement { chart, unneeded, crossings, saved: crossings.crowded_out, ranks }
}

// Saves values until no segment has to get at one beneath the top `depth` that it's handed.
pub fn Placement.save_below(edit self, depth: Size) {
  for segment in 1..@chart.segments.size {
    inputs = @task_for(segment).inputs
    @saved.extend(inputs[..max(inputs.size - depth, 0)])
  }
}

// Saves values, from the bottom up, until the end of every segment fits. Saving more after that
// never takes more entries.
pub fn Placement.save_to_fit(edit self) {
  most = @stack_limit else return
  for id, segment in @chart.segments {
    :test(_, next) | :go_to(next, _) = segment.exit else continue
    fills = @fills_after(id)
    if fills.size > most {
      for fill in fills[most - copies.entries_needed..] {
        @saved.add(fill.carried)
        if @chart.nodes[fill.source].kind is not :constant(_) { @saved.add(fill.source) }
      }
    }

    // Saving a value that's filled here would only put its source in its place.
    filled = Set.of(fills.map(fill => fill.carried))
    others = @stack_at(next).filter(value => not filled.has(value))
    @saved.extend(others[..max(@depth_after(id) - most, 0)])
  }
}

// Returns whether a segment's end is within the stack limit. If they all are, the rest of each can
// be.
pub fn Placement.fits_after(self, segment: SegmentId) -> Bool {
  most = @stack_limit else return true
  @depth_after(segment) <= most
}

fn Placement.depth_after(self, segment: SegmentId) -> Int {
  has_copies = not @stores_after(segment).copied.is_empty()
  @stack_after(segment).size + if has_copies { copies.entries_needed } else { 0 }
}

// Returns the whole stack at the start of a segment.
pub fn Placement.stack_at(self, segment: SegmentId) -> List<NodeId> {
  if segment == 0 { return @chart.inputs() }
  var stack = @crossings.into[segment].filter(value => not @saved.has(value))
  stack.sort_by(value => (@ranks[value], value))
  stack
}

// The saved values that a segment has to fill at its end. Its task leaves the sources of those that
// are `stacked` on top, since storing one any sooner could overwrite another's source. If it has
// more fills than the stack holds, any whose source is saved or constant is `copied` instead.
type Stores { stacked: List<Fill> = [], copied: List<Fill> = [] }

fn Placement.stores_after(self, segment: SegmentId) -> Stores {
  fills = @fills_after(segment)
  are_too_many = @stack_limit is some(most) and fills.size > most
  var stores = Stores {}
  for fill in fills {
    if not @saved.has(fill.carried) { continue }
    is_copied =
      are_too_many and (@saved.has(fill.source) or @chart.nodes[fill.source].kind is :constant(_))
    if is_copied { stores.copied.push(fill) } else { stores.stacked.push(fill) }
  }

  stores
}

fn Placement.fills_after(self, segment: SegmentId) -> List<Fill> {
  :go_to(target, values) = @chart.segments[segment].exit else return []
  @unneeded.fills(@chart, target, values).filter(fill => fill.carried != fill.source)
}

// Returns the code that follows a segment's task, with its locals all numbered 0.
pub fn Placement.lines_after(self, segment: SegmentId) -> List<Line> {
  Stores { stacked, copied } = @stores_after(segment)
  if copied.is_empty() { return store_all(stacked) }
  fetches = copied.map(fill => Line {
    instruction: if @chart.nodes[fill.source].kind is :constant(n) { :push(n) } else { :load(0) },
    node: fill.source,
  })

  copies.interleaved(fetches + store_all(copied)) + store_all(stacked)
}

fn store_all(fills: [Fill]) -> List<Line> {
  fills.reversed().map(fill => Line { instruction: :store(0), node: fill.carried })
}

pub fn Placement.graph_for(self, segment: SegmentId) -> Graph {
  Graph.of(@chart, @task_for(segment), @saved)
}

fn Placement.task_for(self, segment: SegmentId) -> Task {
  (inputs, outputs) = (@stack_at(segment), @stack_after(segment))
  if segment == 0 {
    return Task { segment, inputs, outputs, capacity: @stack_limit }
  }

  // A later segment needn't know of the entries at the bottom that only pass through it.
  var same = 0
  while same < min(inputs.size, outputs.size) and inputs[same] == outputs[same] { same += 1 }
  used = Set.of(dependencies.earlier_operands(@chart, segment) + outputs[same..])
  var passing = inputs[..same].find_where(value => used.has(value)) else same

  // But it's handed any that it has to put aside, to make space for a statement.
  if @stack_limit is some(most) { passing = min(passing, most - @entries_needed(segment)) }
  capacity = @stack_limit.map(most => most - passing)
  Task { segment, inputs: inputs[passing..], outputs: outputs[passing..], capacity }
}

fn Placement.entries_needed(self, segment: SegmentId) -> Int {
  var needed = 0
  for id in @chart.segments[segment].body..@chart.segments[segment].end {
    if not @unneeded.nodes.has(id) { needed = max(needed, @chart.nodes[id].kind.entries_needed()) }
  }

  needed
}

fn Placement.stack_after(self, segment: SegmentId) -> List<NodeId> {
  match @chart.segments[segment].exit {
    :finish => @chart.outputs
    :test(_, _) if @unneeded.tests.has(segment) => @stack_at(segment + 1)
    :test(condition, _) => @stack_at(segment + 1) + [condition]
    :go_to(target, values) => {
      @stack_at(target).map(value => @chart.segments[target].source_of(value, values))
        + @stores_after(segment).stacked.map(fill => fill.source)
    }
  }
}
