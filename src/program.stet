// Bytecode that's ready to run: its instructions, and where each jump lands.

must only panic explicitly

import ./instruction { Damaged, Instruction }

// `targets` leads from each jump's position in `code` to the one where it lands. The position after
// the last instruction is the code's end.
pub data Program { code: List<Instruction>, targets: Map<Size, Size> }

pub fn Program.target_of(self, jump: Size) -> Size {
  @targets.get(jump) else panic("only a jump has a target")
}

pub fn load(bytes: [u8]) -> Program fails Damaged {
  code = instruction.decode(bytes)
  has_jumps = code.any(next => next is :jump(_, _))
  targets = if has_jumps { targets_in(code, instruction.starts_in(bytes)) } else { Map() }
  Program { code, targets }
}

fn targets_in(code: [Instruction], starts: [Size]) -> Map<Size, Size> fails Damaged {
  var targets = Map<Size, Size>()
  for at, next in code {
    :jump(_, offset) = next else continue
    landing = (starts.get(at + 1) else panic("a jump has no end")) + offset
    target = starts.partition_point(start => start < landing)
    if starts.get(target) != landing { fail :bad_jump(starts[at]) }
    targets[at] = target
  }

  targets
}
