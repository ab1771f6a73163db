// Times the generator on each shape of block, at the sizes given as arguments. It tries each with
// no stack limit, with a font's, and with the lowest that the block allows.

import stackgen { Block, Effort, Machine, StackLimit }
import ./shapes { Shape }

fn main() -> u8 {
  for argument in Env.args() {
    size = argument.parse_digits(10) else {
      Log.line("each argument has to be a number of statements")
      return 2
    }

    for shape in Shape.all { measure(shape, size) }
  }

  0
}

fn measure(shape: Shape, size: Size) {
  block = shape.block(size)
  time("{size} {shape.name}", block, none)
  for wanted in [48, 2] {
    stack_limit = max(wanted, block.depth_needed())
    time("{size} {shape.name} within {stack_limit}", block, stack_limit)
  }
}

fn time(title: Str, block: Block, stack_limit: StackLimit?) {
  for effort in [Effort.quick, :normal] {
    start = Clock.monotonic()
    code = stackgen.compile(block, Machine { reach: 4 }, effort, stack_limit)
    elapsed = Clock.monotonic() - start
    sizes = "{code.bytes.size} of {code.plain_size} bytes, {code.greatest_depth} deep"
    Console.print("{title} {effort.name}: {sizes}, {elapsed}")
  }
}
