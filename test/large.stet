// Compiles blocks far larger than a font's, which need the widest local numbers, and checks that
// each runs just as its plain version does.

import stackgen { Machine }
import ../bench/shapes { Shape }

const machine = Machine { reach: 4 }

// Returns the final stack, and the number and operands of each action.
fn observe(bytes: [u8], input_count: Size) -> (List<i32>, List<i32>) {
  var calls = List<i32>()
  inputs = List.filled_by(input_count, at => i32(at * 37 + 1000))
  stack = machine.run(bytes, inputs, (action, operands) => {
    calls.push(action.number)
    calls.extend(operands)
    i32(calls.size)
  })

  (stack, calls)
}

fn main() -> u8 {
  for shape in Shape.all {
    block = shape.block(100_000)
    bytes = stackgen.compile(block, machine).bytes
    plain = stackgen.compile_plain(block, machine)
    if bytes.size > plain.size
        or observe(bytes, block.input_count) != observe(plain, block.input_count) {
      Log.line("the {shape.name} block is longer than its plain version, or runs differently")
      return 1
    }
  }

  0
}
