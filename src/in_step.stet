// Why the checker is sound: the machine and the block are in step whenever a segment starts.

part of checker

// The machine and the block, as one of the segments starts.
spec data Meeting { real: MachineState, progress: Progress, jumps_left: Int, host: Host }

spec fn Meeting.is_in_step(self, subject: Subject, id: SegmentId) -> Bool {
  subject.listing.spans.get(id) is some(span)
    and has_constants(@progress.numbers, subject.context.chart)
    and @real.calls == @progress.calls
    and subject.context.is_stocked(id, span.stack, @real, @progress.numbers)
}

spec fn Meeting.machine_outcome(self, subject: Subject, id: Int) -> Outcome {
  start = subject.listing.spans.get(id)?.start else 0
  meaning.run_from(subject.decoded, start, @real, @jumps_left, subject.context.reach, @host, none)
}

// The block's progress once the segment's statements have run.
spec fn Meeting.evaluated(self, chart: Flowchart, id: Int) -> Progress {
  segment = chart.segments.get(id) else return @progress
  evaluation.evaluate(chart, segment.body, segment.end, @progress, @host)
}

spec fn Meeting.visit(self, chart: Flowchart, id: Int) -> Visit {
  Visit { start: @real, numbers: @evaluated(chart, id).numbers, host: @host }
}

spec fn Meeting.way_out(self, chart: Flowchart, id: Int) -> Way? {
  evaluation.way_out(chart, id, @evaluated(chart, id).numbers)
}

// The machine's state once the segment's code has run, if it doesn't fault.
spec fn Meeting.real_after(self, subject: Subject, id: Int) -> MachineState {
  span = subject.listing.spans.get(id) else return @real
  if not span.start <= span.end <= subject.decoded.code.size { return @real }
  code = subject.decoded.code[span.start..span.end]
  reach = subject.context.reach
  some(:jump(when, offset)) = code.last() else {
    return stretches.run(code, @real, reach, @host) else @real
  }

  before = stretches.run(code[..code.size - 1], @real, reach, @host) else @real
  meaning.step(:jump(when, offset), before, reach, @host) else @real
}

spec fn Meeting.next(self, subject: Subject, id: Int, way: Way) -> Meeting {
  now = @evaluated(subject.context.chart, id)
  Meeting {
    real: @real_after(subject, id),
    progress: Progress { ..now, numbers: carry(subject.context.chart, way, now.numbers) },
    jumps_left: if way.target > id { @jumps_left } else { @jumps_left - 1 },
    host: @host,
  }
}

// Whether the machine either ends in this segment as the block does, or meets it at the next.
spec fn Meeting.keeps_up(self, subject: Subject, id: SegmentId) -> Bool {
  chart = subject.context.chart
  now = @evaluated(chart, id)
  outcome = @machine_outcome(subject, id)
  way = @way_out(chart, id) else {
    stack = numbers_of(chart.outputs, now.numbers)
    return outcome == Outcome { calls: now.calls, ending: :finished(stack) }
  }

  if way.target <= id and @jumps_left <= 0 {
    return outcome == Outcome { calls: now.calls, ending: :out_of_jumps }
  }

  next = @next(subject, id, way)
  next.is_in_step(subject, way.target) and outcome == next.machine_outcome(subject, way.target)
}

spec fn Subject.is_sound_at(self, id: SegmentId) -> Bool {
  opaque
  every meeting: Meeting {
    if meeting.is_in_step(self, id) { meeting.keeps_up(self, id) }
  }
}

// If each segment keeps the two in step, they end alike.
proof fn end_alike(subject: Subject, id: SegmentId, meeting: Meeting) {
  require subject.listing.spans.size == subject.context.chart.segments.size
  require every at in 0..subject.listing.spans.size { subject.is_sound_at(at) }
  require meeting.is_in_step(subject, id)
  decreases (max(meeting.jumps_left, 0), subject.listing.spans.size - id)

  spec chart = subject.context.chart
  spec outcome = evaluation.run_from(chart, id, meeting.progress, meeting.jumps_left, meeting.host)
  claim meeting.machine_outcome(subject, id) == outcome and outcome.ending is not :faulted

  prove subject.is_sound_at(id)
  if meeting.way_out(chart, id) is some(way) and (way.target > id or meeting.jumps_left > 0) {
    end_alike(subject, way.target, meeting.next(subject, id, way))
  }
}

proof fn whole_runs_end_alike(subject: Subject, inputs: [i32], jump_limit: Int, host: Host) {
  spec chart = subject.context.chart

  require subject.listing.spans.size == chart.segments.size
  require every at in 0..subject.listing.spans.size { subject.is_sound_at(at) }
  require subject.listing.spans[0].start == 0
  require subject.context.untouched_count + subject.listing.spans[0].stack.size == inputs.size
  require inputs.size == chart.input_count
  require every at, id in subject.listing.spans[0].stack {
    id == subject.context.untouched_count + at
  }

  require meaning.has_fixed_depths(subject.decoded)

  spec outcome = meaning.run(subject.decoded, inputs, jump_limit, subject.context.reach, host)
  claim outcome == evaluation.run(chart, inputs, jump_limit, host)
    and outcome.ending is not :faulted

  routes.never_overflows(subject.decoded, inputs, jump_limit, subject.context.reach, host)
  spec progress = Progress { numbers: evaluation.first_numbers(chart, inputs), calls: [] }
  end_alike(subject, 0, Meeting {
    real: meaning.fresh_state(inputs),
    progress,
    jumps_left: jump_limit,
    host,
  })
}

// A segment changes none of the values that it starts with.
proof fn visit_is_possible(subject: Subject, id: SegmentId, meeting: Meeting) {
  spec chart = subject.context.chart

  require id < chart.segments.size and meeting.is_in_step(subject, id)
  require every node in subject.listing.spans[id].stack { node < chart.segments[id].body }
  require subject.context.untouched_count <= chart.segments[id].body

  spec visit = meeting.visit(chart, id)
  claim visit.is_possible(subject.context, id, subject.listing.spans[id].stack)
  claim meeting.evaluated(chart, id).calls == meeting.real.calls + visit.calls(chart, id)

  spec segment = chart.segments[id]
  stretches.last_numbers_tell_all(chart, segment.body, segment.end, meeting.progress, meeting.host)
}

// What `leads_to` checks.
spec fn Subject.hands_over(self, state: State, landing: Int, way: Way) -> Bool {
  chart = @context.chart
  from = @listing.spans.get(state.segment) else return false
  to = @listing.spans.get(way.target) else return false
  target = chart.segments.get(way.target) else return false
  landing == to.start
    and (landing < from.end) == (way.target <= state.segment)
    and @context.untouched_count <= target.start
    and way.values.size == target.body - target.start
    and state.stack.size == to.stack.size
    and (every at, id in to.stack {
      id < chart.nodes.size and state.stack[at] == source_of(chart, way, id)
    })
    and every id: NodeId { delivers(@context, state, id, way) }
}

spec fn delivers(context: Context, state: State, id: NodeId, way: Way) -> Bool {
  if context.owners.local_of(id) is some(local) and context.is_ready(id, way.target) {
    state.held_in(local, context) is some(held) and held == source_of(context.chart, way, id)
  } else {
    true
  }
}

proof fn next_is_stocked(
  subject: Subject,
  state: State,
  landing: Int,
  way: Way,
  real: MachineState,
  numbers: [i32],
) {
  spec chart = subject.context.chart

  require subject.hands_over(state, landing, way)
  require state.describes(real, numbers, subject.context) and has_constants(numbers, chart)

  spec carried = carry(chart, way, numbers)
  claim has_constants(carried, chart)
  claim subject.context.is_stocked(
    way.target,
    subject.listing.spans[way.target].stack,
    real,
    carried,
  )
}

// Whether the machine gets to the segment's jump, or its end, in a state that this one describes.
spec fn Meeting.gets_to(self, subject: Subject, ways: Ways, state: State) -> Bool {
  span = subject.listing.spans.get(state.segment) else return false
  if not span.start <= ways.last <= subject.decoded.code.size { return false }
  now = @evaluated(subject.context.chart, state.segment)
  code = subject.decoded.code[span.start..ways.last]
  stretches.run(code, @real, subject.context.reach, @host) is some(real)
    and state.describes(real, now.numbers, subject.context)
    and real.calls == now.calls
    and has_constants(now.numbers, subject.context.chart)
}

spec fn Ways.are_of(self, decoded: Decoded, span: Span) -> Bool {
  if not span.start <= span.end <= decoded.code.size { return false }
  some(:jump(when, _)) = decoded.code[span.start..span.end].last()
    else return @last == span.end
      and not @is_test
      and @on_zero == span.end
      and @on_other == span.end

  target = decoded.targets.get(@last) else return false
  @last == span.end - 1
    and @is_test == (when != :always)
    and @on_zero == (if when == :if_not_zero { span.end } else { target })
    and @on_other == (if when == :if_zero { span.end } else { target })
}

// `leaving` is the state after any test has popped its condition.
proof fn keeps_up_by(
  subject: Subject,
  meeting: Meeting,
  ways: Ways,
  state: State,
  leaving: State,
  way: Way,
) {
  spec id = state.segment
  spec numbers = meeting.evaluated(subject.context.chart, id).numbers
  spec is_zero = state.stack.last() is some(top) and number_of(top, numbers) == 0
  spec landing = if is_zero { ways.on_zero } else { ways.on_other }

  require meeting.gets_to(subject, ways, state)
  require ways.are_of(subject.decoded, subject.listing.spans[id])
  require has_constants(numbers, subject.context.chart)
  require meeting.way_out(subject.context.chart, id) == way
  require identical(leaving, State { ..state, stack: leaving.stack })
  require leaving.stack.is_prefix_of(state.stack)
    and leaving.stack.size == state.stack.size - Int(ways.is_test)
  require subject.hands_over(leaving, landing, way)

  claim meeting.keeps_up(subject, id)

  spec span = subject.listing.spans[id]
  spec reach = subject.context.reach
  spec after = meeting.real_after(subject, id)
  stretches.machine_gets_through(
    subject.decoded, span.start, ways.last, meeting.real, meeting.jumps_left, reach, meeting.host,
  )
  prove leaving.describes(after, numbers, subject.context)
  prove after.calls == meeting.evaluated(subject.context.chart, id).calls
  next_is_stocked(subject, leaving, landing, way, after, numbers)
}
