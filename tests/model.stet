// Register-style programs, and what they mean. The model runs them on a list of registers, and
// shares only the operations' arithmetic with the package.

import random { Rng }
import stackgen { Action, Block, Operation, Reach, Value }
import ./host { Outcome, Recorder }

// The inputs are the first registers, and each statement with a result adds one.
pub type Statement = constant(i32) | compute(Operation, List<Int>) | call(Action, List<Int>)
pub data Program { input_count: Size, statements: List<Statement>, outputs: List<Int> }

pub fn Statement.has_result(self) -> Bool {
  if self is :call(action, _) { action.has_result } else { true }
}

// Returns the count of inputs, of outputs, or of one statement's operands, whichever is largest.
pub fn Program.largest_count(self) -> Int {
  var largest = max(@input_count, @outputs.size)
  for statement in @statements {
    if statement is :compute(_, from) | :call(_, from) { largest = max(largest, from.size) }
  }

  largest
}

pub type FewStatements = Int where 0 <= it <= 40

pub fn expected_outcome(program: Program, inputs: [i32]) -> Outcome {
  var registers = copy inputs, recorder = Recorder {}
  for statement in program.statements {
    match statement {
      :constant(number) => registers.push(number)
      :compute(operation, from) => registers.push(operation.apply(from.map(at => registers[at])))
      :call(action, from) => {
        reply = recorder.answer(action, from.map(at => registers[at]))
        if action.has_result { registers.push(reply) }
      }
    }
  }

  Outcome { stack: program.outputs.map(at => registers[at]), calls: recorder.calls }
}

pub fn block_of(program: Program) -> Block {
  var block = Block.new(program.input_count)
  var values: List<Value> = List.filled_by(program.input_count, at => block.input(at))
  for statement in program.statements {
    match statement {
      :constant(number) => values.push(block.constant(number))
      :compute(operation, from) => values.push(block.compute(operation, from.map(at => values[at])))
      :call(action, from) if action.has_result => {
        values.push(block.ask(action, from.map(at => values[at])))
      }
      :call(action, from) => block.perform(action, from.map(at => values[at]))
    }
  }

  block.promise(program.outputs.map(at => values[at]))
  block
}

pub fn random_inputs(edit rng: Rng, program: Program) -> List<i32> {
  List.filled_by(program.input_count, _ => i32.wrap(rng.next()))
}

// Hands out operands. Real code mostly uses a recent result that nothing has used yet, and uniform
// choices would leave most of a program dead.
type Registers { count: Size, unused: List<Int>, reuse_chance: F64 }

fn Registers.pick(edit self, edit rng: Rng, count: Size) -> List<Int> {
  List.filled_by(count, _ => if @unused.is_empty() or rng.chance(@reuse_chance) {
    @count - 1 - rng.below(if rng.chance(0.7) { min(@count, 6) } else { @count })
  } else {
    @unused.remove(@unused.size - 1 - rng.below(min(@unused.size, 4)))
  })
}

// Returns a program of `size` statements, none of which has more operands than the reach.
pub fn random_program(edit rng: Rng, size: Size, reach: Reach) -> Program {
  input_count = random_count(edit rng)
  var registers = Registers {
    count: input_count,
    unused: List.filled_by(input_count, at => at),
    reuse_chance: rng.float() * 0.6,
  }

  statements = random_statements(edit rng, edit registers, size, reach)
  output_count = if registers.count == 0 { 0 } else { random_count(edit rng) }
  Program { input_count, statements, outputs: registers.pick(edit rng, output_count) }
}

// Usually a few, and sometimes more than any machine can reach.
fn random_count(edit rng: Rng) -> Size {
  rng.below(if rng.chance(0.15) { 24 } else { 5 })
}

fn random_statements(
  edit rng: Rng,
  edit registers: Registers,
  count: Size,
  reach: Reach,
) -> List<Statement> {
  List.filled_by(count, _ => {
    statement = random_statement(edit rng, edit registers, reach)
    if statement.has_result() {
      registers.unused.push(registers.count)
      registers.count += 1
    }

    statement
  })
}

fn random_statement(edit rng: Rng, edit registers: Registers, reach: Reach) -> Statement {
  if registers.count == 0 or rng.chance(0.15) {
    constants: [i32; 8] = [0, 1, 7, -100, 1000, -5000, 100_000, -2_147_483_648]
    return :constant(constants[rng.below(constants.size)])
  }

  operation = Operation.all[rng.below(Operation.all.size)]
  if operation.operand_count <= reach and rng.chance(0.75) {
    return :compute(operation, registers.pick(edit rng, operation.operand_count))
  }

  operand_count = u8(min(random_count(edit rng), reach))
  action = Action { number: u8(rng.below(3)), operand_count, has_result: rng.chance(0.5) }
  :call(action, registers.pick(edit rng, operand_count))
}

// Returns a program whose few values are used again and again, so that they compete for the top of
// the stack. None of its statements has more operands than the reach.
pub fn crowded_program(edit rng: Rng, size: Size, reach: Reach) -> Program {
  input_count = rng.between(1, reach + 3)
  var statements = List<Statement>(), count = input_count
  for _ in 0..size {
    from = List.filled_by(rng.between(0, reach), _ => rng.below(count))
    action = Action { number: 0, operand_count: u8(from.size), has_result: rng.chance(0.5) }
    statement: Statement = match from.size {
      _ if rng.chance(0.3) => :call(action, from)
      0 => :constant(i32(7 << (8 * rng.below(3))))  // These take 1, 3 and 5 bytes to push.
      1 => :compute(:neg, from)
      2 => :compute(if rng.chance(0.5) { :sub } else { :lt }, from)
      3 => :compute(:select, from)
      else => :call(action, from)
    }

    count += Int(statement.has_result())
    statements.push(statement)
  }

  outputs = List.filled_by(rng.below(reach + 6), _ => rng.below(count))
  Program { input_count, statements, outputs }
}

// Returns a program that leaves more inputs than the machine reaches in a new order, after a few
// statements. The optimizer's code for one is often longer than the plain version.
pub fn shuffling_program(edit rng: Rng, reach: Reach) -> Program {
  input_count = rng.between(2, 4) * reach + 6
  var registers = Registers { count: input_count, unused: [], reuse_chance: 0.5 }
  size = rng.below(5)
  statements = random_statements(edit rng, edit registers, size, reach)
  every_register: List<Int> = List.filled_by(registers.count, at => at)
  output_count = rng.between(registers.count / 2, registers.count)
  Program { input_count, statements, outputs: rng.sample(every_register, output_count) }
}
