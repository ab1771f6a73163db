// Generated code before it's encoded.

import ./block { NodeId }
import ./instruction { Instruction }

// An instruction, and the node that it carries out or whose value it moves.
pub data Line { instruction: Instruction, node: NodeId }

pub fn size(lines: [Line]) -> Int { lines.sum(line => line.instruction.size()) }

pub fn encode(lines: [Line]) -> List<u8> {
  claim result.size == size(lines)

  instruction.encode(lines.map(line => line.instruction))
}
