// Times the generator on each shape of block, at the sizes given as arguments.

import stackgen { Effort, Machine }
import ./shapes { Shape }

fn main() -> u8 {
  for argument in Env.args() {
    size = argument.parse_digits(10) else {
      Log.line("each argument has to be a number of statements")
      return 2
    }

    for shape in Shape.all { measure(shape, size) }
  }

  0
}

fn measure(shape: Shape, size: Size) {
  block = shape.block(size)
  for effort in [Effort.quick, :normal] {
    start = Clock.monotonic()
    code = stackgen.compile(block, Machine { reach: 4 }, effort)
    elapsed = Clock.monotonic() - start
    Console.print(
      "{size} {shape.name} {effort.name}: {code.bytes.size} of {code.plain_size} bytes, {elapsed}"
    )
  }
}
