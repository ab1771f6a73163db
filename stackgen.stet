// Turns calculations on named temporaries into compact bytecode for a stack machine that can reach
// only its top few entries.

pub module

import ./src/block as blocks { chart_of }
import ./src/checker
import ./src/depths
import ./src/generator
import ./src/instruction
import ./src/listing { Listing }
import ./src/loader { Decoded }
import ./src/machine as machines
import ./src/evaluation { implements }
import ./src/meaning { has_fixed_depths, is_greatest_depth, locals_needed, stays_within }
import ./src/opcodes { bytes_of_all }
import ./src/operation
import ./src/optimizer
import ./src/plain
import ./src/plain_meaning { plain_code }
import ./src/source

pub type Block = blocks.Block
pub type Value = blocks.Value
pub type Condition = blocks.Condition
pub type Operation = operation.Operation
pub type Action = instruction.Action
pub type OperandCount = instruction.OperandCount
pub type ParseError = source.ParseError
pub type Mistake = source.Mistake

pub type Effort = optimizer.Effort
pub type Machine = machines.Machine
pub type Reach = instruction.Reach
pub type Fault = machines.Fault

pub type Instruction = instruction.Instruction
pub type Depth = instruction.Depth
pub type When = instruction.When
pub type Damaged = instruction.Damaged

// `local_count` is how many locals the code needs, and `plain_size` is the length of what
// `compile_plain` gives for the same block. `greatest_depth` is the most entries on the stack, at
// the start or after any instruction on any path. It counts the inputs, and nothing beneath them.
pub data Bytecode { bytes: List<u8>, local_count: Size, greatest_depth: Size, plain_size: Size }

pub fn Bytecode.bytes_saved(self) -> Int { @plain_size - @bytes.size }

// One of the block's statements has more operands than the machine can reach.
pub data TooManyOperands { operand_count: Int, reach: Reach }

TooManyOperands is Shown {
  fn text(self) -> Text {
    "a statement has {@operand_count} operands, but the machine reaches only {@reach}"
  }
}

// The most entries that compiled code may have on the stack, counting its inputs. It's 2 or more.
pub type StackLimit = Int where it >= depths.lowest_stack_limit

// The block has more inputs, more outputs, or more operands in one statement than its stack limit
// allows. `depth_needed` is the largest of those counts.
pub data TooDeep { depth_needed: Int, stack_limit: StackLimit }

TooDeep is Shown {
  fn text(self) -> Text {
    "the block needs {@depth_needed} stack entries, but the limit is {@stack_limit}"
  }
}

// Reads a block from text, in which `call NAME` means the action of that name.
pub fn parse(text: Str, actions: Map<Text, Action> = Map()) -> Block fails ParseError {
  source.parse(text, actions)
}

// Returns compact code for a block. It uses no ports, so the same block always gives the same
// bytes.
pub fn compile(
  block: Block,
  machine: Machine,
  effort: Effort = :normal,
  stack_limit: StackLimit? = none,
) -> Bytecode fails TooManyOperands | TooDeep uses nothing {
  claim fails
    == (block.reach_needed() > machine.reach
      or (stack_limit is some(most) and block.depth_needed() > most))
  claim if block.reach_needed() > machine.reach { fails TooManyOperands }
  claim if fails TooDeep(refusal) {
    refusal.depth_needed == block.depth_needed() and refusal.stack_limit == stack_limit
  }

  claim if succeeds {
    is_greatest_depth(loader.load(result.bytes), block.input_count, result.greatest_depth)
  }

  claim if succeeds and stack_limit is some(most) {
    stays_within(loader.load(result.bytes), block.input_count, most)
  }

  claim if succeeds {
    implements(loader.load(result.bytes), chart_of(block), machine.reach, result.local_count)
  }

  claim if succeeds {
    result.local_count == locals_needed(disassemble(result.bytes))
  }

  claim if succeeds { has_fixed_depths(loader.load(result.bytes)) }
  claim if succeeds { result.bytes == bytes_of_all(disassemble(result.bytes)) }
  claim if succeeds { result.bytes.size <= result.plain_size }
  claim if succeeds {
    any offsets: List<i32> {
      result.plain_size == bytes_of_all(plain_code(chart_of(block), offsets)).size
    }
  }

  claim if succeeds and compile_plain(block, machine) returns other {
    result.plain_size == other.size
  }

  check_fits(block, machine)
  if stack_limit is some(most) and block.depth_needed() > most {
    fail TooDeep { depth_needed: block.depth_needed(), stack_limit: most }
  }

  (best, plain_size) = generator.generate(block, machine.reach, effort, stack_limit)
  (bytes, decoded) = encode_checked(block, machine, best)
  greatest_depth = depths.greatest(decoded, block.input_count)
  if stack_limit is some(most) and greatest_depth > most {
    panic("the generated code is deeper than its limit")
  }

  Bytecode { bytes, local_count: listing.local_count(best.lines), greatest_depth, plain_size }
}

// Returns the plain version of a block, which saves every input and temporary in a local.
pub fn compile_plain(block: Block, machine: Machine) -> List<u8> fails TooManyOperands {
  claim fails == (block.reach_needed() > machine.reach)
  claim if succeeds {
    implements(
      loader.load(result),
      chart_of(block),
      machine.reach,
      locals_needed(disassemble(result)),
    )
  }

  claim if succeeds { has_fixed_depths(loader.load(result)) }
  claim if succeeds {
    any offsets: List<i32> { result == bytes_of_all(plain_code(chart_of(block), offsets)) }
  }

  check_fits(block, machine)
  encode_checked(block, machine, plain.translate(chart_of(block))).0
}

// Returns the instructions in some bytecode. Each prints as its name, as in "pick 2".
pub fn disassemble(bytes: [u8]) -> List<Instruction> fails Damaged { loader.load(bytes).code }

fn check_fits(block: Block, machine: Machine) {
  require block.is_complete()

  operand_count = block.reach_needed()
  if operand_count > machine.reach { fail TooManyOperands { operand_count, reach: machine.reach } }
}

// The check is of the bytes themselves, so it covers the encoder too.
fn encode_checked(block: Block, machine: Machine, code: Listing) -> (List<u8>, Decoded) {
  bytes = listing.encode(code.lines)
  decoded = loader.load(bytes) catch _ { panic("the generated bytes don't decode") }
  if not checker.accepts(
    chart_of(block),
    machine.reach,
    listing.local_count(code.lines),
    decoded,
    code,
  ) {
    panic("the generated code doesn't do what its block says")
  }

  (bytes, decoded)
}
