// Checks generated code against its block. It runs each segment's code once, from what the listing
// says that it starts with, and checks that each way out leaves what the next segment starts with.
// Every block goes through this, so a bug in the optimizer can't produce wrong code.

import ./block { Block, NodeId, SegmentId }
import ./depths
import ./instruction { Reach }
import ./listing { Listing }
import ./meaning
import ./owners { Owners }
import ./program { Program }
import ./scopes { Scopes }
import ./symbolic { Context, State }

// Returns whether, on every path, the code stays within the reach and its locals, performs the
// block's actions in order and leaves its outputs. The listing only says how the code is meant to
// work, and a wrong one fails the check.
pub fn accepts(
  block: Block,
  reach: Reach,
  local_count: Size,
  program: Program,
  listing: Listing,
) -> Bool {
  require listing.lines.size == program.code.size, listing.spans.size == block.segments.size
  claim if result { meaning.implements(program.code, block, reach, local_count) }

  if local_count > block.nodes.size or not depths.are_fixed(program) { return false }
  if program.code.any(
    next => next is :load(local) | :store(local) | :tee(local) and local >= local_count
  ) {
    return false
  }

  if listing.spans[0].start != 0 or listing.spans[0].stack != block.inputs() { return false }
  scopes = Scopes.of(block) else return false
  owners = Owners.of(listing.own_locals, local_count) else return false
  context = Context { block, reach, scopes, owners }
  for id in 0..block.segments.size {
    if not accepts_segment(context, program, listing, id) { return false }
  }

  true
}

fn accepts_segment(context: Context, program: Program, listing: Listing, id: SegmentId) -> Bool {
  (segment, span) = (context.block.segments[id], listing.spans[id])
  if span.stack.any(node => node >= segment.body) { return false }

  // Any jump comes last.
  when = if program.code[span.start..span.end].last() is some(:jump(kind, _)) { kind } else { none }
  last = if when is none { span.end } else { span.end - 1 }
  hints = listing.lines[span.start..last].map(line => line.node)
  var state =
    symbolic.run(context, id, span.stack, program.code[span.start..last], hints) else return false

  // Where the code goes on if the top is 0, and if it isn't.
  on_zero = if when is some(:always | :if_zero) { program.targets[last] } else { span.end }
  on_other = if when is some(:always | :if_not_zero) { program.targets[last] } else { span.end }
  is_test = when is some(:if_zero | :if_not_zero)
  match segment.exit {
    :finish =>
      when is none and span.end == program.code.size and state.stack == context.block.outputs
    :go_to(target, values) =>
      not is_test and leads_to(context, listing, state, on_zero, target, values)
    :test(condition, otherwise) => {
      // The code needs no test if the same code does for both ways.
      if is_test and state.stack.pop() != condition { return false }
      leads_to(context, listing, state, on_zero, otherwise, [])
        and leads_to(context, listing, state, on_other, id + 1, [])
    }
  }
}

// Returns whether going on from `landing` in this state starts the target, carrying these values.
fn leads_to(
  context: Context,
  listing: Listing,
  state: State,
  landing: Size,
  target: SegmentId,
  values: [NodeId],
) -> Bool {
  (from, to) = (context.block.segments[state.segment], context.block.segments[target])
  if landing != listing.spans[target].start
      or (landing < listing.spans[state.segment].end) != (target <= state.segment)
      or not context.scopes.allows(state.segment, target)
      or values.size != to.body - to.start
      or state.stack != listing.spans[target].stack.map(id => to.source_of(id, values)) {
    return false
  }

  // Any other value that's ready there was ready here, and its local is as it was.
  for id in from.start..from.end {
    if not is_delivered(context, state, id, target, values) { return false }
  }

  for id in to.start..to.body {
    if not is_delivered(context, state, id, target, values) { return false }
  }

  for local, _ in state.written {
    owner = context.owners.owner_of(local) else continue
    if not is_delivered(context, state, owner, target, values) { return false }
  }

  true
}

// Returns whether a value is in its own local, if the target may look for it there.
fn is_delivered(
  context: Context,
  state: State,
  id: NodeId,
  target: SegmentId,
  values: [NodeId],
) -> Bool {
  local = context.owners.local_of(id) else return true
  not context.is_ready(id, target)
    or state.held_in(local, context) == context.block.segments[target].source_of(id, values)
}
