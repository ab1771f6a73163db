fn passes(code: [Instruction]) -> Bool { are_fixed(loader.load(instruction.encode(code))) }

test "a loop may neither grow the stack nor shrink it" {
  expect passes([:push(1), :drop, :jump(:always, -4)])
  expect not passes([each(Instruction.push(1), :drop), :jump(:always, -3)])
  expect not passes([:jump(:if_zero, -2)])
}

test "both arms have to leave it equally deep, even at the code's end" {
  expect passes([:jump(:if_zero, 3), :push(1), :jump(:always, 1), :push(2)])
  expect not passes([:jump(:if_not_zero, 1), :push(7)])
}

test "the greatest depth is that of the deeper arm, and not of both together" {
  first: List<Instruction> = [:push(1), :jump(:always, 3)]
  second: List<Instruction> = [:push(2), :push(3), :compute(:add)]
  bytes = instruction.encode([Instruction.jump(:if_zero, 3)] + first + second)
  expect greatest(loader.load(bytes), 5) == 6
}
