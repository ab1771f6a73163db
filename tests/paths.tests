// The rules in NOTES.md, tried on random programs with branches and loops.

import random
import stackgen { Machine, Reach }
import ./host { Outcome }
import ./model { FewStatements }
import ./nested_draws
import ./nested_locals

test "the plain version does what its program says, in as many bytes as it should" (
  seed: u64,
  size: FewStatements,
  reach: Reach,
) {
  var rng = random.new(seed)
  program = nested_draws.program(edit rng, size, reach)
  (inputs, jump_limit) = (nested_draws.inputs(edit rng, program), rng.below(30))
  machine = Machine { reach }
  bytes = stackgen.compile_plain(program.block(), machine)
  expect host.outcome_of(bytes, machine, inputs, jump_limit) == program.run(inputs, jump_limit).0
  expect bytes.size == program.plain_size() or stackgen.disassemble(bytes).has(:store(256))
}

test "so does compiled code, in no more bytes, and above entries that it leaves alone" (
  seed: u64,
  size: FewStatements,
  reach: Reach,
  beneath: List<i32>,
) {
  var rng = random.new(seed)
  program = nested_draws.program(edit rng, size, reach)
  (inputs, jump_limit) = (nested_draws.inputs(edit rng, program), rng.below(30))
  machine = Machine { reach }
  code = stackgen.compile(program.block(), machine, :quick)
  expected = program.run(inputs, jump_limit).0
  expect host.outcome_of(code.bytes, machine, beneath + inputs, jump_limit)
    == Outcome { ..expected, stack: expected.stack.map(stack => beneath + stack) }
  expect code.bytes.size <= code.plain_size
  expect code.plain_size == stackgen.compile_plain(program.block(), machine).size
}

test "the plain version numbers every local in the order of the text" {
  set_time_limit(120s)
  for seed in 0..2000 {
    var rng = random.new(seed)
    program = nested_draws.program(edit rng, 40, 3)
    code = stackgen.disassemble(stackgen.compile_plain(program.block(), Machine { reach: 3 }))
    expect code.filter(next => next is :load(_) | :store(_)) == nested_locals.accesses(program)
  }
}
