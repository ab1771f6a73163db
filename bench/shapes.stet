// Blocks of any size, in shapes that each strain the generator in a different way.

import random
import stackgen { Action, Block, Value }

pub type Shape =
  | outline   // Typical of a font: points that are scaled, moved and drawn.
  | nested    // One expression, with each calculation as the right operand of the next.
  | queue     // Values that are all alive at once, and are used oldest first.
  | reversal  // Inputs that have to be left in the opposite order.
  | tangle    // Operands and outputs that come from anywhere earlier in the block.
  | hints     // Many small branches and loops, with a few values that go through them all.
  | deep      // Branches and loops, each inside the last.
  | spanning  // Values that are all alive at once, across as many branches.

const line_to = Action { number: 0, operand_count: 2 }
const next_number = Action { number: 1, operand_count: 0, has_result: true }

// Returns a block with about `size` statements, or for a reversal that many inputs.
pub fn Shape.block(self, size: Size) -> Block {
  match self {
    :outline => outline(size)
    :nested => nested(size)
    :queue => queue(size)
    :reversal => reversal(size)
    :tangle => tangle(size)
    :hints => hints(size)
    :deep => deep(size)
    :spanning => spanning(size)
  }
}

fn outline(size: Size) -> Block {
  var block = Block.new(3)
  var point = [block.input(1), block.input(2)]
  for _ in 0..size / 9 {
    for edit coordinate in point {
      step = block.ask(next_number, [])
      scaled = block.compute(:mul, [step, block.input(0)])
      units = block.constant(2048)
      offset = block.compute(:div, [scaled, units])
      coordinate = block.compute(:add, [coordinate, offset])
    }

    block.perform(line_to, point)
  }

  block.promise(point)
  block
}

fn nested(size: Size) -> Block {
  var block = Block.new(2)
  var total = block.input(1)
  for _ in 0..size { total = block.compute(:sub, [block.input(0), total]) }
  block.promise([total])
  block
}

fn queue(size: Size) -> Block {
  var block = Block.new(0)
  numbers = List.filled_by(size / 3 * 2, _ => block.ask(next_number, []))
  for pair in numbers.chunks(2) { block.perform(line_to, pair) }
  block
}

fn reversal(size: Size) -> Block {
  var block = Block.new(size)
  block.promise(List.filled_by(size, at => block.input(size - 1 - at)))
  block
}

fn tangle(size: Size) -> Block {
  var block = Block.new(20), rng = random.new(1)
  var values: List<Value> = List.filled_by(20, at => block.input(at))
  for _ in 0..size { values.push(block.compute(:sub, rng.sample(values, 2))) }
  block.promise(rng.sample(values, size / 2))
  block
}

fn hints(size: Size) -> Block {
  var block = Block.new(3)
  var x = block.input(1), y = block.input(2)
  (one, three) = (block.constant(1), block.constant(3))
  for _ in 0..size / 10 {
    is_small = block.compute(:lt, [x, y])
    block.begin_if(is_small)
    moved = block.compute(:add, [x, block.input(0)])
    x = block.end_if([(moved, x)])[0]

    rows = block.compute(:bit_and, [x, three])
    carried = block.begin_while(:carried(1), [y, rows])
    y = carried[0]
    block.perform(line_to, [x, y])
    next = [block.compute(:add, [y, x]), block.compute(:sub, [carried[1], one])]
    block.end_while(next)
  }

  block.promise([x, y])
  block
}

fn deep(size: Size) -> Block {
  var block = Block.new(2)
  (zero, one) = (block.constant(0), block.constant(1))

  // Each level has the total from before its `if`, and the one that its loop carries.
  var levels = List<(Value, Value)>(), total = block.input(1)
  for _ in 0..size / 5 {
    block.begin_if(block.input(0))
    carried = block.begin_while(:carried(0), [one, total])[1]
    levels.push((total, carried))
    total = block.compute(:sub, [carried, block.input(0)])
  }

  for (before, carried) in reverse levels {
    block.end_while([zero, total])
    total = block.end_if([(carried, before)])[0]
  }

  block.promise([total])
  block
}

fn spanning(size: Size) -> Block {
  var block = Block.new(0)
  numbers = List.filled_by(size / 5 * 2, _ => block.ask(next_number, []))
  for pair in numbers.chunks(2) {
    block.begin_if(pair[0])
    block.perform(line_to, pair)
    block.end_if()
  }

  block
}
