// Bytecode that's ready to run: its instructions, and where each jump lands.

must only panic explicitly

import ./instruction { Damaged, Instruction }
import ./opcodes { bytes_of_all, start_of }

// `targets` leads from each jump's position in `code` to the one where it lands. The position after
// the last instruction is the code's end.
pub data Decoded { code: List<Instruction>, targets: Map<Size, Size> }

pub fn Decoded.target_of(self, jump: Size) -> Size {
  @targets.get(jump) else panic("only a jump has a target")
}

pub fn load(bytes: [u8]) -> Decoded fails Damaged {
  // Each jump lands as many bytes from its end as its offset says.
  claim every code: List<Instruction> {
    if succeeds and bytes == bytes_of_all(code) {
      result.code == code and every at, next in code {
        if next is :jump(_, offset) {
          result.targets.get(at) is some(target)
            and target <= code.size
            and start_of(code, target) == start_of(code, at + 1) + offset
        }
      }
    }
  }

  // Without jumps, this is just decoding.
  claim if instruction.decode(bytes) returns code and not code.any(next => next is :jump(_, _)) {
    succeeds and result.code == code
  }

  code = instruction.decode(bytes)
  has_jumps = code.any(next => next is :jump(_, _))
  targets = if has_jumps { targets_in(code, instruction.starts_in(bytes)) } else { Map() }
  Decoded { code, targets }
}

fn targets_in(code: [Instruction], starts: [Size]) -> Map<Size, Size> fails Damaged {
  claim if succeeds {
    every at in 0..code.size { has_target(code, starts, result, at) }
  }

  var targets = Map<Size, Size>()
  for at, next in code {
    :jump(_, offset) = next else continue
    landing = (starts.get(at + 1) else panic("a jump has no end")) + offset
    target = starts.partition_point(start => start < landing)
    if starts.get(target) != landing { fail :bad_jump(starts[at]) }
    targets[at] = target
  }

  targets
}

spec fn has_target(
  code: [Instruction],
  starts: [Size],
  targets: Map<Size, Size>,
  at: Size,
) -> Bool {
  some(:jump(_, offset)) = code.get(at) else return true
  targets.get(at) is some(target)
    and max(target, at + 1) < starts.size
    and starts[target] == starts[at + 1] + offset
}
