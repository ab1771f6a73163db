// Generated code before it's encoded.

import ./flowchart { NodeId }
import ./instruction { Instruction }
import ./meaning { locals_needed }
import ./opcodes { bytes_of_all }

// An instruction, and the node that it carries out or whose value it moves. A jump has no use
// for one.
pub data Line { instruction: Instruction, node: NodeId }

// The lines for one segment, and the stack that they start with.
pub data Span { start: Size, end: Size, stack: List<NodeId> }

// The code for a whole block, with a span and a jump's offset for each segment. A value that isn't
// on the stack between segments is in a local of its own, and `own_locals` has that for each node.
pub data Listing {
  lines: List<Line>,
  spans: List<Span>,
  offsets: List<i32>,
  own_locals: List<u32?>,
  // How many inputs stay at the bottom throughout. The spans' stacks leave those out, or they'd
  // take memory for each such input in each segment.
  untouched_count: Size = 0,
}

pub spec fn code_of(lines: [Line]) -> List<Instruction> { lines.map(line => line.instruction) }

pub fn size(lines: [Line]) -> Int {
  claim result == bytes_of_all(code_of(lines)).size

  lines.sum(line => line.instruction.size())
}

// Returns the first if they're the same length.
pub fn shorter(take first: Listing, take second: Listing) -> Listing {
  if size(first.lines) <= size(second.lines) { first } else { second }
}

// Returns one more than the highest local that's named.
pub fn local_count(lines: [Line]) -> Size {
  claim result == locals_needed(code_of(lines))

  var count: Size = 0
  for line in lines {
    if line.instruction is :load(local) | :store(local) | :tee(local) {
      count = max(count, Int(local) + 1)
    }
  }

  count
}

pub fn encode(lines: [Line]) -> List<u8> {
  claim result == bytes_of_all(code_of(lines))
  claim result.size == size(lines)

  instruction.encode(lines.map(line => line.instruction))
}
