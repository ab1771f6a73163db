// Bytecode that's ready to run: its instructions, and where each jump lands.

must only panic explicitly

import ./instruction { Damaged, Instruction }

// `targets` leads from each jump's position in `code` to the one where it lands. The position after
// the last instruction is the code's end.
pub data Program { code: List<Instruction>, targets: Map<Size, Size> }

pub fn load(bytes: [u8]) -> Program fails Damaged {
  decoded = instruction.decode(bytes)
  var targets = Map<Size, Size>()
  for at, next in decoded.code {
    :jump(_, offset) = next else continue
    landing = decoded.starts[at + 1] + offset
    target = decoded.starts.partition_point(start => start < landing)
    if decoded.starts.get(target) != landing { fail :bad_jump(decoded.starts[at]) }
    targets[at] = target
  }

  Program { code: take decoded.code, targets }
}
