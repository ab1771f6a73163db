// Where values are between segments: on the stack, and in what order, or in locals of their own.
// That decides each segment's task.

import ./block { Block, NodeId, SegmentId }
import ./crossings { Crossings }
import ./graph { Graph, Task }
import ./needs { Fill, Unneeded }

pub data Placement {
  block: read Block,
  unneeded: read Unneeded,
  crossings: read Crossings,
  // The values that have locals of their own.
  saved: Set<NodeId>,
  // Between segments, a value with a higher rank is higher on the stack.
  ranks: List<Int>,
}

// Keeps all that it can on the stack, with newer values on top. A carried value takes the place of
// the oldest that it's given, so that a path that leaves it alone needs no code.
pub fn Placement.new(block: Block, unneeded: Unneeded, crossings: Crossings) -> Placement {
  var ranks: List<Int> = List.filled_by(block.nodes.size, id => id)
  for id, segment in block.segments {
    :go_to(target, values) = segment.exit else continue
    for fill in unneeded.fills(block, target, values) {
      if target > id and block.nodes[fill.source].kind is not :constant(_) {
        ranks[fill.carried] = min(ranks[fill.carried], ranks[fill.source])
      }
    }
  }

  Placement { block, unneeded, crossings, saved: crossings.crowded_out, ranks }
}

// Saves values until no segment has to get at one beneath the top `depth` that it's handed.
pub fn Placement.save_below(edit self, depth: Size) {
  for segment in 1..@block.segments.size {
    inputs = @task_for(segment).inputs
    @saved.extend(inputs[..max(inputs.size - depth, 0)])
  }
}

// Returns the whole stack at the start of a segment.
pub fn Placement.stack_at(self, segment: SegmentId) -> List<NodeId> {
  if segment == 0 { return @block.inputs() }
  var stack = @crossings.into[segment].filter(value => not @saved.has(value))
  stack.sort_by(value => (@ranks[value], value))
  stack
}

// Returns the saved values that a segment has to fill at its end. Its task leaves their sources on
// top, since storing one any sooner could overwrite another's source.
pub fn Placement.stores_after(self, segment: SegmentId) -> List<Fill> {
  :go_to(target, values) = @block.segments[segment].exit else return []
  @unneeded.fills(@block, target, values)
    .filter(fill => @saved.has(fill.carried) and fill.carried != fill.source)
}

pub fn Placement.graph_for(self, segment: SegmentId) -> Graph {
  Graph.of(@block, @task_for(segment), @saved)
}

fn Placement.task_for(self, segment: SegmentId) -> Task {
  (inputs, outputs) = (@stack_at(segment), @stack_after(segment))
  if segment == 0 { return Task { segment, inputs, outputs } }

  // A later segment needn't know of the entries at the bottom that only pass through it.
  var same = 0
  while same < min(inputs.size, outputs.size) and inputs[same] == outputs[same] { same += 1 }
  used = Set.of(@block.earlier_operands(segment) + outputs[same..])
  passing = inputs[..same].find_where(value => used.has(value)) else same
  Task { segment, inputs: inputs[passing..], outputs: outputs[passing..] }
}

fn Placement.stack_after(self, segment: SegmentId) -> List<NodeId> {
  match @block.segments[segment].exit {
    :finish => @block.outputs
    :test(_, _) if @unneeded.tests.has(segment) => @stack_at(segment + 1)
    :test(condition, _) => @stack_at(segment + 1) + [condition]
    :go_to(target, values) => {
      @stack_at(target).map(value => @block.segments[target].source_of(value, values))
        + @stores_after(segment).map(fill => fill.source)
    }
  }
}
