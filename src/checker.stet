// Checks generated code against its block. It runs each segment's code once, from what the listing
// says that it starts with, and checks that each way out leaves what the next segment starts with.
// Every block goes through this, so a bug in the optimizer can't produce wrong code.

part in_step

import ./depths
import ./evaluation { Progress, Way, carry, has_constants, number_of, numbers_of, source_of }
import ./flowchart { Flowchart, NodeId, SegmentId }
import ./instruction { Reach }
import ./listing { Listing, Span }
import ./loader { Decoded }
import ./meaning { Host, MachineState, Outcome }
import ./owners { Owners }
import ./routes
import ./scopes { Scopes }
import ./stretches
import ./symbolic { Context, State, Visit }

// What's being checked.
type Subject { context: Context, decoded: read Decoded, listing: read Listing }

// Returns whether, on every path, the code stays within the reach and its locals, performs the
// block's actions in order and leaves its outputs. The listing only says how the code is meant to
// work, and a wrong one fails the check.
pub fn accepts(
  chart: Flowchart,
  reach: Reach,
  local_count: Size,
  decoded: Decoded,
  listing: Listing,
) -> Bool {
  require listing.lines.size == decoded.code.size, listing.spans.size == chart.segments.size
  claim if result { evaluation.implements(decoded, chart, reach, local_count) }
  claim if result { meaning.has_fixed_depths(decoded) }

  if local_count > chart.nodes.size or not depths.are_fixed(decoded) { return false }
  if decoded.code.any(
    next => next is :load(local) | :store(local) | :tee(local) and local >= local_count
  ) {
    return false
  }

  untouched_count = listing.untouched_count
  if untouched_count > chart.input_count or listing.spans[0].start != 0 { return false }
  if listing.spans[0].stack != chart.inputs()[untouched_count..] { return false }
  scopes = Scopes.of(chart) else return false
  owners = Owners.of(listing.own_locals, local_count) else return false
  subject = Subject {
    context: Context { chart, reach, scopes, owners, untouched_count },
    decoded,
    listing,
  }

  for id in 0..chart.segments.size {
    // Each segment is checked by itself, and in_step.stet puts them together.
    invariant every done in 0..id { subject.is_sound_at(done) }

    if not subject.accepts_segment(id) { return false }
  }

  prove every inputs: List<i32> {
    every jump_limit: Size {
      every host: Host {
        if inputs.size == chart.input_count {
          outcome = meaning.run(decoded, inputs, jump_limit, reach, host)
          outcome == evaluation.run(chart, inputs, jump_limit, host)
            and outcome.ending is not :faulted
        }
      }
    }
  } by {
    whole_runs_end_alike(subject, inputs, jump_limit, host)
  }

  true
}

// How a span ends. `last` is the position of its jump, or its end if it has none. The code goes on
// from `on_zero` if the top is 0, and otherwise from `on_other`.
type Ways { last: Size, is_test: Bool, on_zero: Size, on_other: Size }

fn Ways.of(decoded: Decoded, span: Span) -> Ways {
  claim result.are_of(decoded, span)

  some(:jump(when, _)) = decoded.code[span.start..span.end].last()
    else return Ways { last: span.end, is_test: false, on_zero: span.end, on_other: span.end }

  target = decoded.target_of(span.end - 1)
  Ways {
    last: span.end - 1,
    is_test: when != :always,
    on_zero: if when == :if_not_zero { span.end } else { target },
    on_other: if when == :if_zero { span.end } else { target },
  }
}

fn Subject.accepts_segment(self, id: SegmentId) -> Bool {
  claim if result { @is_sound_at(id) }

  (segment, span) = (@context.chart.segments[id], @listing.spans[id])
  if segment.body < @context.untouched_count or span.stack.any(node => node >= segment.body) {
    return false
  }

  ways = Ways.of(@decoded, span)
  hints = @listing.lines[span.start..ways.last].map(line => line.node)
  state = symbolic.run(@context, id, span.stack, @decoded.code[span.start..ways.last], hints)
    else return false
  prove every meeting: Meeting {
    if meeting.is_in_step(self, id) { meeting.gets_to(self, ways, state) }
  } by {
    visit_is_possible(self, id, meeting)
  }

  @exits_well(ways, state)
}

fn Subject.exits_well(self, ways: Ways, take state: State) -> Bool {
  proved require @listing.spans.get(state.segment) is some(span) and ways.are_of(@decoded, span)
  claim every meeting: Meeting {
    if result and meeting.gets_to(self, ways, old state) {
      meeting.keeps_up(self, old state.segment)
    }
  }

  spec arriving = state
  id = state.segment
  is_right = match @context.chart.segments[id].exit {
    :finish => ways.last == @decoded.code.size and leaves_outputs(@context, state)
    :go_to(target, values) => not ways.is_test and @leads_to(state, ways.on_zero, target, values)

    // The code needs no test if the same code does for both ways.
    :test(condition, otherwise) => (not ways.is_test or state.stack.pop() == condition)
      and @leads_to(state, ways.on_zero, otherwise, [])
      and @leads_to(state, ways.on_other, id + 1, [])
  }

  prove every meeting: Meeting {
    if is_right and meeting.gets_to(self, ways, arriving) { meeting.keeps_up(self, id) }
  } by {
    if meeting.way_out(@context.chart, id) is some(way) {
      keeps_up_by(self, meeting, ways, arriving, state, way)
    } else {
      stretches.machine_gets_through(
        @decoded,
        @listing.spans[id].start,
        ways.last,
        meeting.real,
        meeting.jumps_left,
        @context.reach,
        meeting.host,
      )
    }
  }

  is_right
}

fn leaves_outputs(context: Context, state: State) -> Bool {
  context.chart.inputs()[..context.untouched_count] + state.stack == context.chart.outputs
}

// Returns whether going on from `landing` in this state starts the target, carrying these values.
fn Subject.leads_to(
  self,
  state: State,
  landing: Size,
  target: SegmentId,
  values: [NodeId],
) -> Bool {
  spec way = Way { target, values }
  claim if result { @hands_over(state, landing, way) }

  (from, to) = (@context.chart.segments[state.segment], @context.chart.segments[target])
  expected = @listing.spans[target].stack
  if landing != @listing.spans[target].start
      or (landing < @listing.spans[state.segment].end) != (target <= state.segment)
      or not @context.scopes.allows(state.segment, target)
      or to.start < @context.untouched_count
      or values.size != to.body - to.start
      or expected.any(id => id >= to.body)
      or state.stack != expected.map(id => to.source_of(id, values)) {
    return false
  }

  // These loops show that every value is delivered. Any that they skip and that's ready there was
  // ready here, and its local is as it was.
  for id in from.start..from.end {
    invariant every done in from.start..id { delivers(@context, state, done, way) }

    if not is_delivered(@context, state, id, target, values) { return false }
  }

  for id in to.start..to.body {
    invariant every done in to.start..id { delivers(@context, state, done, way) }

    if not is_delivered(@context, state, id, target, values) { return false }
  }

  for local, _ in state.written {
    owner = @context.owners.owner_of(local) else continue
    if not is_delivered(@context, state, owner, target, values) { return false }
  }

  true
}

// Returns whether a value is in its own local, if the target may look for it there.
fn is_delivered(
  context: Context,
  state: State,
  id: NodeId,
  target: SegmentId,
  values: [NodeId],
) -> Bool {
  claim if result { delivers(context, state, id, Way { target, values }) }

  local = context.owners.local_of(id) else return true
  not context.is_ready(id, target)
    or state.held_in(local, context) == context.chart.segments[target].source_of(id, values)
}
