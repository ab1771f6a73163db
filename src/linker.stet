// Joins the code for a block's segments, with the shortest jumps between them.

import ./block { Block, NodeId, SegmentId }
import ./instruction { Instruction, When }
import ./listing { Line, Listing, Span }
import ./needs { Unneeded }

pub data Jump { when: When, target: SegmentId }

// Returns the jump that a segment's exit calls for.
pub fn jump_after(block: Block, segment: SegmentId, left_out: Unneeded) -> Jump? {
  match block.segments[segment].exit {
    :finish => none
    :test(_, _) if left_out.tests.has(segment) => none
    :test(_, target) => Jump { when: :if_zero, target }
    :go_to(target, _) => Jump { when: :always, target }
  }
}

// The code for one segment, and the stack that it expects.
pub data Piece { stack: List<NodeId>, lines: List<Line>, jump: Jump? }

// A jump that's always taken doesn't count, since it may yet be dropped.
pub fn Piece.has_code(self) -> Bool {
  not @lines.is_empty() or (@jump is some(jump) and jump.when != :always)
}

// Removes each jump that's always taken and would skip nothing.
fn drop_idle_jumps(edit pieces: [Piece]) {
  var next_with_code = pieces.size
  for at in reverse 0..pieces.size {
    if pieces[at].jump is some(Jump { when: :always, target }) and at < target <= next_with_code {
      pieces[at].jump = none
    }

    if pieces[at].has_code() { next_with_code = at }
  }
}

pub fn link(block: Block, take pieces: List<Piece>, take own_locals: List<u32?>) -> Listing {
  drop_idle_jumps(edit pieces)
  offsets = offsets_for(pieces)
  var lines = List<Line>(), spans = List<Span>()
  for at, piece in take pieces {
    start = lines.size
    lines.append(take piece.lines)
    if piece.jump is some(jump) {
      lines.push(Line { instruction: :jump(jump.when, offsets[at]), node: 0 })
    }

    spans.push(Span { start, end: lines.size, stack: take piece.stack })
  }

  place_empty_spans(edit spans, block)
  Listing { lines, spans, own_locals }
}

// Starts with every jump at its shortest, and widens them until they all fit. That takes few
// rounds, since a jump around one that's widened is nearly always widened along with it.
fn offsets_for(pieces: [Piece]) -> List<i32> {
  sizes = pieces.map(piece => listing.size(piece.lines))
  var offsets = List.filled(pieces.size, i32(0))
  loop {
    var starts: List<Int> = [0]
    for at, piece in pieces {
      jump_size = piece.jump.map(jump => Instruction.jump(jump.when, offsets[at]).size()) else 0
      starts.push(starts[at] + sizes[at] + jump_size)
    }

    measured = List.filled_by(pieces.size, at => {
      i32(pieces[at].jump.map(jump => starts[jump.target] - starts[at + 1]) else 0)
    })

    if measured == offsets { return offsets }
    offsets = measured
  }
}

// Going to a segment that has no code is the same as going to the one that it leads to.
fn place_empty_spans(edit spans: [Span], block: Block) {
  for at, segment in reverse block.segments {
    if spans[at].start < spans[at].end { continue }
    next = match segment.exit {
      :finish => continue
      :test(_, _) => at + 1
      :go_to(target, _) => target
    }

    start = spans[next].start
    (spans[at].start, spans[at].end) = (start, start)
  }
}
