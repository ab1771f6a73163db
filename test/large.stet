// Compiles blocks far larger than a font's, which need the widest local numbers and jumps, and
// checks that each runs just as its plain version does.

import stackgen { Machine, StackLimit }
import ../bench/shapes { Shape }
import ../tests/entries
import ../tests/host

fn compiles_well(shape: Shape, size: Size, machine: Machine, is_cramped: Bool = false) -> Bool {
  block = shape.block(size)
  stack_limit: StackLimit? = if is_cramped { block.depth_needed() } else { none }
  code = stackgen.compile(block, machine, stack_limit: stack_limit)
  bytes = code.bytes
  plain = stackgen.compile_plain(block, machine)
  inputs = List.filled_by(block.input_count, at => i32(at * 37 + 1000))
  outcome = host.outcome_of(bytes, machine, inputs)
  if bytes.size > plain.size
      or code.greatest_depth != entries.most(bytes, block.input_count)
      or (stack_limit is some(most) and code.greatest_depth > most)
      or outcome.stack is none
      or outcome != host.outcome_of(plain, machine, inputs) {
    Log.line(
      "at reach {machine.reach}, the {shape.name} block of {size} has the wrong size or behavior"
    )
    return false
  }

  true
}

fn main() -> u8 {
  for shape in Shape.all {
    size = if shape is :hints | :deep | :spanning { 30_000 } else { 100_000 }
    if not compiles_well(shape, size, Machine { reach: 4 }) { return 1 }
    if not compiles_well(shape, 10_000, Machine { reach: 4 }, is_cramped: true) { return 1 }

    // These shapes all have statements with two operands, apart from the reversal.
    for reach in (if shape == :reversal { 1 } else { 2 })..=16 {
      if not compiles_well(shape, 1000, Machine { reach }) { return 1 }
    }
  }

  0
}
