// The greatest depth of small blocks.

import stackgen { Action, Block, Bytecode, Machine, Reach }

const plot = Action { number: 0, operand_count: 1 }
const box = Action { number: 1, operand_count: 4 }

// A semicolon stands for a line break.
fn parse(text: Str) -> Block {
  stackgen.parse(text.replace(";", "\n"), Map.of_pairs([("plot", plot), ("box", box)]))
}

fn compile(text: Str, reach: Reach = 4) -> Bytecode {
  stackgen.compile(parse(text), Machine { reach })
}

fn story(code: Bytecode, inputs: [i32], reach: Reach = 4) -> Text {
  var plotted = List<i32>()
  stack = Machine { reach }.run(code.bytes, inputs, (_, operands) => {
    plotted.extend(operands)
    0
  })

  "plots {plotted}, leaves {stack}"
}

fn sizes(code: Bytecode) -> Text {
  "{code.bytes.size} of {code.plain_size} bytes, {code.greatest_depth} deep"
}

const circle = "inputs x y; xx = mul x x; yy = mul y y; total = add xx yy; "
  + "is_inside = gt 100 total; call plot is_inside; outputs total"

test "a copy counts toward the depth" {
  code = compile(circle, reach: 2)
  expect sizes(code) == "12 of 38 bytes, 3 deep"
  expect story(code, [3, 4], reach: 2) == "plots [1], leaves [25]"
}

fn subtractions() -> Text {
  "inputs t; {List.filled_by(90, at => "t = sub {at + 1} t;").join("")} outputs t"
}

test "90 subtractions go 91 deep" {
  code = compile(subtractions())
  expect sizes(code) == "184 of 544 bytes, 91 deep"
  expect story(code, [7]) == "plots [], leaves [52]"
}

test "a block with no code is as deep as its inputs" {
  expect sizes(compile("")) == "0 of 0 bytes, 0 deep"
  expect sizes(compile("inputs a b c; outputs a b c")) == "0 of 12 bytes, 3 deep"
}

test "the start counts, and so does the end" {
  expect compile(each("inputs a b c", "outputs 1 2 3")).greatest_depth == 3
}

test "a path that no input takes counts too" {
  code = compile("if 0; call box 1 2 3 4; end")
  expect code.greatest_depth == 4 and story(code, []) == "plots [], leaves []"
  expect compile("while 1; end; outputs 1 2 3").greatest_depth == 3
}

const rows =
  "inputs y rows; while rows; call plot y; y = add y 14; rows = sub rows 1; end; outputs y"

test "a loop is as deep as one pass" {
  code = compile(rows)
  expect sizes(code) == "15 of 44 bytes, 3 deep"
  expect story(code, [10, 3]) == "plots [10, 24, 38], leaves [52]"
}
