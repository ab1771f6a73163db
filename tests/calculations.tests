import random
import stackgen { Effort, Machine, Reach }

test "a calculation that's repeated, merged or unused is noticed" {
  program = Program {
    input_count: 1,
    statements: [:compute(:neg, [0]), :compute(:neg, [0]), :compute(:abs, [0])],
    outputs: [1, 2],
  }

  twice: List<Instruction> = [:pick(0), :compute(:neg), :roll(1), :compute(:neg)]
  extra: List<Instruction> = [:pick(0), :compute(each(Operation.neg, :abs)), :drop]
  expect are_exact(twice, program)
  expect not are_exact(extra + twice, program)
  expect not are_exact([:compute(:neg), :pick(0)], program)
}

test "compiled code carries out each needed calculation once, and no other" (
  seed: u64,
  size: u8,
  reach: Reach,
) {
  var rng = random.new(seed)
  program = model.random_program(edit rng, size, reach)
  code = stackgen.compile(model.block_of(program), Machine { reach }, :quick)
  expect are_exact(stackgen.disassemble(code.bytes), program)
}

test "so does the code for a shuffle, where `compile` often falls back" (seed: u64, reach: Reach) {
  var rng = random.new(seed)
  program = model.shuffling_program(edit rng, reach)
  code = stackgen.compile(model.block_of(program), Machine { reach }, :quick)
  expect are_exact(stackgen.disassemble(code.bytes), program)
}
