// Reads and compiles text that nests very deeply, or has very many names or outputs, for a machine
// that reaches only its top entry.

import stackgen { Machine, StackLimit }
import ../tests/short

const count = 20_000

fn numbered(before: Str, after: Str) -> Text {
  List.filled_by(count, at => "{before}{at}{after}").join("")
}

fn leaves(
  title: Str,
  text: Str,
  input: i32,
  expected: [i32],
  stack_limit: StackLimit? = none,
) -> Bool {
  machine = Machine { reach: 1 }
  block = short.parse(text)
  inputs = List.filled(block.input_count, input)
  code = stackgen.compile(block, machine, :quick, stack_limit)
  is_right = machine.run(code.bytes, inputs, (_, _) => 0) == expected
    and machine.run(stackgen.compile_plain(block, machine), inputs, (_, _) => 0) == expected
  if not is_right { Log.line("the block of {title} runs wrongly") }
  is_right
}

fn main() -> u8 {
  ends = "end;".repeat(count)
  loops = List.filled_by(count, at => "n{at} = 1; while n{at}; n{at} = 0;").join("")
  nested = "inputs x; {loops} x = neg x; {ends} outputs x"
  chain = "inputs c; {numbered("if c; x = ", "; else;")} x = -1; {ends}"
  shifts = List.filled_by(count, at => "v{at} = v{at + 1};").join("")
  wide = "inputs v{count}; {numbered("v", " = 7;")} while v{count}; {shifts} v{count} = 0; end;"
  shifted = List.filled(count - 1, i32(7)) + [i32(5)]
  others = numbered("u", " ")
  above = "inputs {others} x; {"if x; x = neg x; end;".repeat(count)} outputs {others} x"
  passes = leaves("nested loops", nested, 5, [-5])
    and leaves("chained ifs", "{chain} outputs x", 0, [-1])
    and leaves("unneeded ifs", chain, 0, [])
    and leaves("carried names", "{wide} outputs {numbered("v", " ")}", 5, shifted)
    and leaves("cramped loops", nested, 5, [-5], stack_limit: 2)
    and leaves("cramped names", "{wide} outputs v0 v{count - 1}", 5, [7, 5], stack_limit: 2)
    and leaves("untouched inputs", above, 5, List.filled(count + 1, i32(5)), stack_limit: count + 2)
    and leaves("many outputs", "outputs {"1 ".repeat(70_000)}", 0, List.filled(70_000, i32(1)))
  u8(not passes)
}
