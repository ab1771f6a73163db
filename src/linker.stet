// Joins the code for a block's segments, with the shortest jumps between them.

import ./flowchart { Flowchart, NodeId, SegmentId }
import ./instruction { Instruction, When }
import ./listing { Line, Listing, Span, code_of }
import ./needs { Unneeded }

pub data Jump { when: When, target: SegmentId }

// Returns the jump that a segment's exit calls for.
pub fn jump_after(chart: Flowchart, segment: SegmentId, left_out: Unneeded) -> Jump? {
  match chart.segments[segment].exit {
    :finish => none
    :test(_, _) if left_out.tests.has(segment) => none
    :test(_, target) => Jump { when: :if_zero, target }
    :go_to(target, _) => Jump { when: :always, target }
  }
}

// The code for one segment, and the stack that it expects.
pub data Piece { stack: List<NodeId>, lines: List<Line>, jump: Jump? }

// A jump that's always taken doesn't count, since it may yet be dropped.
pub fn Piece.has_code(self) -> Bool {
  not @lines.is_empty() or (@jump is some(jump) and jump.when != :always)
}

// Whether a piece's jump is always taken, and would skip nothing.
pub spec fn is_idle(pieces: [Piece], at: Int) -> Bool {
  some(Piece { jump: some(Jump { when: :always, target }), .. }) = pieces.get(at) else return false
  at < target <= pieces.size and every between in at + 1..target { not pieces[between].has_code() }
}

pub spec fn needed_jump(pieces: [Piece], at: Int) -> Jump? {
  piece = try pieces.get(at)
  if is_idle(pieces, at) { none } else { piece.jump }
}

pub spec fn linked_code(pieces: [Piece], offsets: [i32], at: Int) -> List<Instruction> {
  piece = pieces.get(at) else return []
  if needed_jump(pieces, at) is some(jump) {
    code_of(piece.lines) + [Instruction.jump(jump.when, offsets.get(at) else 0)]
  } else {
    code_of(piece.lines)
  }
}

// The code for the first `count` pieces.
pub spec fn joined(pieces: [Piece], offsets: [i32], count: Int) -> List<Instruction> {
  range_list(0, count).flat_map(at => linked_code(pieces, offsets, at))
}

// Returns each piece's jump, unless it's idle.
fn needed_jumps(pieces: [Piece]) -> List<Jump?> {
  claim result.size == pieces.size and every at, jump in result { jump == needed_jump(pieces, at) }

  var jumps = List<Jump?>.filled(pieces.size, none), next_with_code = pieces.size
  for at in reverse 0..pieces.size {
    invariant at <= next_with_code <= pieces.size
    invariant next_with_code == pieces.size or pieces[next_with_code].has_code()
    invariant every between in at..next_with_code { not pieces[between].has_code() }

    jump = pieces[at].jump
    skips_nothing = jump is some(Jump { when: :always, target }) and at < target <= next_with_code
    jumps[at] = if skips_nothing { none } else { jump }
    if pieces[at].has_code() { next_with_code = at }
  }

  jumps
}

pub fn link(chart: Flowchart, take pieces: List<Piece>, take own_locals: List<u32?>) -> Listing {
  claim code_of(result.lines) == joined(old pieces, result.offsets, old pieces.size)

  jumps = needed_jumps(pieces)
  offsets = offsets_for(pieces.map(piece => listing.size(piece.lines)), jumps)
  var lines = List<Line>(), spans = List<Span>()
  for at, piece in take pieces {
    invariant code_of(lines) == joined(old pieces, offsets, at)

    start = lines.size
    lines.append(take piece.lines)
    if jumps[at] is some(jump) {
      lines.push(Line { instruction: :jump(jump.when, offsets[at]), node: 0 })
    }

    spans.push(Span { start, end: lines.size, stack: take piece.stack })
  }

  place_empty_spans(edit spans, chart)
  Listing { lines, spans, offsets, own_locals }
}

// Starts with every jump at its shortest, and widens them until they all fit. That takes few
// rounds, since a jump around one that's widened is nearly always widened along with it.
fn offsets_for(sizes: [Int], jumps: [Jump?]) -> List<i32> {
  var offsets = List.filled(jumps.size, i32(0))
  loop {
    var starts: List<Int> = [0]
    for at, size in sizes {
      jump_size = jumps[at].map(jump => Instruction.jump(jump.when, offsets[at]).size()) else 0
      starts.push(starts[at] + size + jump_size)
    }

    measured = List.filled_by(jumps.size, at => {
      i32(jumps[at].map(jump => starts[jump.target] - starts[at + 1]) else 0)
    })

    if measured == offsets { return offsets }
    offsets = measured
  }
}

// Going to a segment that has no code is the same as going to the one that it leads to.
fn place_empty_spans(edit spans: [Span], chart: Flowchart) {
  for at, segment in reverse chart.segments {
    if spans[at].start < spans[at].end { continue }
    next = match segment.exit {
      :finish => continue
      :test(_, _) => at + 1
      :go_to(target, _) => target
    }

    start = spans[next].start
    (spans[at].start, spans[at].end) = (start, start)
  }
}
