// Compiles a block from a font and two from a page template, for a roomy machine and a cramped one,
// and runs them.

import stackgen { Action, Block, Machine, StackLimit }

const move_to = Action { number: 0, operand_count: 2 }
const line_to = Action { number: 1, operand_count: 2 }
const measure = Action { number: 2, operand_count: 1, has_result: true }
const action_names: List<Text> = ["move_to", "line_to", "measure"]

// Draws a letter's stem, with its sides on whole pixels. A pixel is 64 units.
const stem_source = """
  inputs center width height
  rounded = add width 32
  snapped = bit_and rounded -64
  width = max 64 snapped
  half = shr width 1
  edge = sub center half
  left = bit_and edge -64
  right = add width left
  call move_to left 0
  call line_to left height
  call line_to right height
  call line_to right 0
  outputs right
  """

// Finds where a centered heading starts. A compiler would build its blocks this way, without text.
fn centered_heading() -> Block {
  var block = Block.new(3)
  (margin, page_width, heading) = (block.input(0), block.input(1), block.input(2))
  width = block.ask(measure, [heading])
  spare = block.compute(:sub, [page_width, width])
  two = block.constant(2)
  indent = block.compute(:div, [spare, two])
  start = block.compute(:max, [indent, margin])
  block.promise([start])
  block
}

// Draws a line for every other row of a table, and leaves the position below it.
fn ruled_table() -> Block {
  var block = Block.new(2)
  (one, spacing, width) = (block.constant(1), block.constant(14), block.constant(90))
  carried = block.begin_while(:carried(1), [block.input(0), block.input(1)])
  (y, rows) = (carried[0], carried[1])

  is_odd = block.compute(:bit_and, [rows, one])
  block.begin_if(is_odd)
  block.perform(line_to, [width, y])
  block.end_if()

  next_y = block.compute(:add, [y, spacing])
  rows_left = block.compute(:sub, [rows, one])
  block.end_while([next_y, rows_left])
  block.promise([y])
  block
}

fn show(
  title: Str,
  block: Block,
  machine: Machine,
  inputs: [i32],
  stack_limit: StackLimit? = none,
) {
  code = stackgen.compile(block, machine, stack_limit: stack_limit)
  Console.print(
    "{title}, reaching {machine.reach}: {code.bytes.size} bytes in place of {code.plain_size}"
  )
  Console.print("  needs {code.greatest_depth} stack entries")
  Console.print("  {stackgen.disassemble(code.bytes)}")
  stack = machine.run(code.bytes, inputs, (action, operands) => {
    Console.print("  {action_names[action.number]} {operands}")
    if action == measure { 180 } else { 0 }
  })

  Console.print("  leaves {stack}")
}

fn main() {
  stem = stackgen.parse(stem_source, Map.of_pairs([("move_to", move_to), ("line_to", line_to)]))
  show("A stem", stem, Machine { reach: 4 }, [300, 110, 700])
  show("A stem", stem, Machine { reach: 2 }, [300, 110, 700])
  show("A heading", centered_heading(), Machine { reach: 2 }, [36, 612, 1])
  show("A table", ruled_table(), Machine { reach: 4 }, [10, 3])
  show("A table on a short stack", ruled_table(), Machine { reach: 4 }, [10, 3], stack_limit: 2)
}
