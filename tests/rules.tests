// The rules in NOTES.md, tried on random programs. The interpreter fails if an instruction reaches
// too deep.

import random
import stackgen { Action, Block, Effort, Machine, Reach, TooManyOperands }
import ./host { Outcome }
import ./model { Program, Statement }

fn expect_rules_hold(seed: u64, size: Size, reach: Reach, effort: Effort) {
  var rng = random.new(seed)
  program = model.random_program(edit rng, size, reach)
  inputs = model.random_inputs(edit rng, program)
  machine = Machine { reach }
  block = model.block_of(program)
  code = stackgen.compile(block, machine, effort)
  expect host.outcome_of(code.bytes, machine, inputs) == model.expected_outcome(program, inputs)
  expect code.bytes.size <= code.plain_size
  expect code.plain_size == stackgen.compile_plain(block, machine).size
  for instruction in stackgen.disassemble(code.bytes) {
    if instruction is :load(local) | :store(local) | :tee(local) { expect local < code.local_count }
  }
}

test "compiled code does what its program says, in no more bytes" (
  seed: u64,
  size: u8,
  reach: Reach,
) {
  expect_rules_hold(seed, size, reach, :quick)
}

test "so does the code that a search finds" (seed: u64, size: model.FewStatements, reach: Reach) {
  set_time_limit(120s)
  expect_rules_hold(seed, size, reach, :normal)
}

test "an operand that was fetched early gives way to a buried input" {
  expect_rules_hold(27, 11, 2, each(Effort.all))
}

test "the plain version does what its program says" (seed: u64, size: u8, reach: Reach) {
  var rng = random.new(seed)
  program = model.random_program(edit rng, size, reach)
  inputs = model.random_inputs(edit rng, program)
  machine = Machine { reach }
  bytes = stackgen.compile_plain(model.block_of(program), machine)
  expect host.outcome_of(bytes, machine, inputs) == model.expected_outcome(program, inputs)
}

test "the plain version saves every input and temporary, and does nothing more" {
  var block = Block.new(2)
  difference = block.compute(:sub, [block.input(0), block.input(1)])
  five = block.constant(5)
  block.perform(Action { number: 7, operand_count: 1 }, [difference])
  product = block.compute(:mul, [difference, five])
  block.promise([product, five])

  code = stackgen.disassemble(stackgen.compile_plain(block, Machine { reach: 2 }))
  expect "{code}"
    == "[store 1, store 0, load 0, load 1, sub, store 2, load 2, call 7, "
      + "load 2, push 5, mul, store 3, load 3, push 5]"
}

test "a statement with more operands than the machine reaches is refused" {
  var block = Block.new(1)
  _ = block.compute(:select, [block.input(0); 3])
  machine = Machine { reach: 2 }
  expect stackgen.compile(block, machine) fails TooManyOperands { operand_count: 3, reach: 2 }
  expect stackgen.compile_plain(block, machine) fails TooManyOperands { operand_count: 3, reach: 2 }
}

test "blocks can be joined end to end, above entries that they leave alone" {
  machine = Machine { reach: 2 }
  first = stackgen.parse("inputs a b c\nt = sub a c\noutputs b t a")
  second = stackgen.parse("inputs a b c\nt = mul a c\noutputs t b")
  bytes = stackgen.compile(first, machine).bytes + stackgen.compile(second, machine).bytes
  expect machine.run(bytes, [99, 10, 5, 3], (_, _) => 0) == [99, 50, 7]
}

test "joined blocks don't overflow, however many entries they leave" {
  machine = Machine { reach: 1 }
  bytes = stackgen.compile(stackgen.parse("outputs 1 1 1 1 1 1 1"), machine).bytes
  joined = List.filled(20_000, bytes).flat_map(part => part)
  expect machine.run(joined, [], (_, _) => 0).size == 140_000
}

test "a block leaves the entries beneath it alone, and ignores an earlier block's locals" (
  seed: u64,
  size: model.FewStatements,
  reach: Reach,
  beneath: List<i32>,
) {
  var rng = random.new(seed)
  program = model.crowded_program(edit rng, size, reach)
  inputs = model.random_inputs(edit rng, program)
  machine = Machine { reach }

  // The earlier block puts the whole stack in locals, and then puts it back.
  input_count = beneath.size + inputs.size
  earlier = Program { input_count, statements: [], outputs: List.filled_by(input_count, at => at) }
  bytes = stackgen.compile_plain(model.block_of(earlier), machine)
    + stackgen.compile(model.block_of(program), machine, :quick).bytes
  expected = model.expected_outcome(program, inputs)
  expect host.outcome_of(bytes, machine, beneath + inputs)
    == Outcome { ..expected, stack: expected.stack.map(stack => beneath + stack) }
}

test "the result says how much shorter it is" {
  code = stackgen.compile(stackgen.parse("inputs a\nt = neg a\noutputs t"), Machine { reach: 1 })
  expect code.plain_size == 9 and code.bytes_saved() == 8 and code.local_count == 0
}

test "the plain version is returned if the optimizer's code is longer" {
  block = stackgen.parse("inputs a b c d e f g h i j k l m\noutputs m j i g l h e k")
  machine = Machine { reach: 2 }
  code = stackgen.compile(block, machine, :quick)
  expect code.bytes == stackgen.compile_plain(block, machine) and code.local_count == 13
}

test "it's returned without the calculations that nothing uses" {
  (inputs, outputs) = ("inputs a b c d e f g h i j k l m", "outputs l e b f c h a g i k m d j")
  machine = Machine { reach: 2 }
  code = stackgen.compile(stackgen.parse("{inputs}\nunused = neg 1\n{outputs}"), machine, :quick)
  expect code.bytes == stackgen.compile_plain(stackgen.parse("{inputs}\n{outputs}"), machine)
  expect code.bytes_saved() == 4 and code.local_count == 13
}

test "an unused calculation doesn't let longer code through" {
  (inputs, outputs) = ("inputs a b c d e f g h i j k l m", "outputs m j i g l h e k")
  machine = Machine { reach: 2 }
  code = stackgen.compile(stackgen.parse("{inputs}\nunused = neg 1\n{outputs}"), machine, :quick)
  expect code.bytes.size
    <= stackgen.compile_plain(stackgen.parse("{inputs}\n{outputs}"), machine).size
}

// Enough to push the later locals past those that one byte can name.
type UnusedCount = Int where 0 <= it <= 400

// Puts calculations that nothing uses before a program's statements.
fn with_unused(program: Program, count: UnusedCount) -> Program {
  moved = List.filled_by(
    program.input_count + program.statements.size,
    at => if at < program.input_count { at } else { at + count },
  )

  unused = List.filled_by(count, at => Statement.compute(:neg, [at]))
  statements = program.statements.map(statement => match statement {
    :constant(number) => Statement.constant(number)
    :compute(operation, from) => :compute(operation, from.map(at => moved[at]))
    :call(action, from) => :call(action, from.map(at => moved[at]))
  })

  outputs: List<Int> = program.outputs.map(at => moved[at])
  Program { ..program, statements: unused + statements, outputs }
}

test "with unused calculations, code is still within the plain version without them" (
  seed: u64,
  count: UnusedCount,
) {
  var rng = random.new(seed)

  // `compile` falls back most often for a shuffle on a cramped machine.
  for reach in 1..=4 {
    machine = Machine { reach }
    program = model.shuffling_program(edit rng, reach)
    code = stackgen.compile(model.block_of(with_unused(program, count)), machine, :quick)
    expect code.bytes.size <= stackgen.compile_plain(model.block_of(program), machine).size
    expect code.local_count <= program.input_count + program.statements.size
  }
}
