// Helpers for blocks that are written on one line, where a semicolon stands for a line break.

import stackgen { Action, Block, Bytecode, Effort, Machine, Reach, StackLimit }
import ./host { Recorder }

pub const plot = Action { number: 0, operand_count: 1 }
pub const next_key = Action { number: 1, operand_count: 0, has_result: true }
const box = Action { number: 2, operand_count: 4 }

const actions = Map<Text, Action>.of_pairs([("plot", plot), ("next_key", next_key), ("box", box)])

pub fn with_line_breaks(text: Str) -> Text { text.replace(";", "\n") }

pub fn parse(text: Str) -> Block { stackgen.parse(with_line_breaks(text), actions) }

pub fn compile(
  text: Str,
  reach: Reach = 4,
  effort: Effort = :normal,
  stack_limit: StackLimit? = none,
) -> Bytecode {
  stackgen.compile(parse(text), Machine { reach }, effort, stack_limit)
}

// Returns the compiled instructions, as in "dup, mul".
pub fn code(text: Str, reach: Reach = 4, effort: Effort = :normal) -> Text {
  stackgen.disassemble(compile(text, reach, effort).bytes).map(next => "{next}").join(", ")
}

// Runs some bytes, and says what operands the actions get and what stack is left.
pub fn story(bytes: [u8], inputs: [i32], reach: Reach = 4, jump_limit: Size = 100) -> Text {
  var recorder = Recorder {}
  stack = Machine { reach }.run(
    bytes,
    inputs,
    (action, operands) => recorder.answer(action, operands),
    jump_limit,
  )

  "plots {recorder.calls.flat_map(call => call.operands)}, leaves {stack}"
}
