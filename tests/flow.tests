// Small blocks with branches and loops.

import sim
import stackgen { Block, Fault, Machine }
import tasks
import ./host
import ./short { code, compile, parse, plot, story }

test "a stem is snapped only at small sizes" {
  text = "inputs x ppem; small = lt ppem 12; if small; t = add x 32; x = bit_and t -64; "
    + "call plot x; end"
  stem = compile("{text}; outputs x")
  expect story(stem.bytes, [100, 9]) == "plots [128], leaves [128]"
  expect story(stem.bytes, [100, 12]) == "plots [], leaves [100]"
  expect stem.plain_size == 43 and stem.bytes.size == 12 and stem.local_count == 0
  expect parse("{text}; outputs t") fails stackgen.ParseError {
    line_number: 8,
    mistake: :unknown_name("t"),
  }
}

const row = "call plot y; y = add y 14; rows = sub rows 1"

test "a line is drawn for each row" {
  rows = compile("inputs y rows; while rows; {row}; end; outputs y")
  expect story(rows.bytes, [10, 3], jump_limit: 3) == "plots [10, 24, 38], leaves [52]"
  expect story(rows.bytes, [10, 0], jump_limit: 0) == "plots [], leaves [10]"
  expect Machine { reach: 4 }.run(rows.bytes, [10, -1], (_, _) => 0) fails Fault.too_many_jumps(_)
  expect rows.plain_size == 44 and rows.bytes.size == 15 and rows.local_count == 0
}

test "a calculation that only feeds itself is left out" {
  text = "inputs y rows; k = 1; while rows; k = mul k y; {row}; end; outputs y"
  expect not code(text).contains("mul") and compile(text).bytes.size == 15
}

test "a loop can exchange two names, and a copy from before it stays as it was" {
  reach = each(2, 4)
  text =
    "inputs a b n; first = a; while n; t = a; a = b; b = t; n = sub n 1; end; outputs a b first"
  swaps = compile(text, reach)
  expect story(swaps.bytes, [1, 2, 3], reach) == "plots [], leaves [2, 1, 1]"
  expect story(swaps.bytes, [1, 2, 2], reach) == "plots [], leaves [1, 2, 1]"
  expect swaps.plain_size == 48
}

test "a loop's condition is a name, and not the value that it starts with" {
  endless = compile("inputs n; copied = n; while copied; n = sub n 1; call plot n; end")
  expect story(endless.bytes, [1]) fails Fault.too_many_jumps(_)
}

fn odd_and_even() -> Block {
  var block = Block.new(1)
  (zero, one) = (block.constant(0), block.constant(1))
  carried = block.begin_while(:carried(0), [block.input(0), zero])
  (n, total) = (carried[0], carried[1])
  odd = block.compute(:bit_and, [n, one])
  block.begin_if(odd)
  block.perform(plot, [n])
  block.begin_else()
  added = block.compute(:add, [total, n])
  next_total = block.end_if([(total, added)])[0]
  next_n = block.compute(:sub, [n, one])
  block.end_while([next_n, next_total])
  block.promise([total])
  block
}

test "a branch nests in a loop, from text or from the builder" {
  text = "inputs n; total = 0; while n; odd = bit_and n 1; if odd; call plot n; else; "
    + "total = add total n; end; n = sub n 1; end; outputs total"
  sums = stackgen.compile(if each(true, false) { parse(text) } else { odd_and_even() }, Machine {
    reach: 4,
  })

  expect story(sums.bytes, [5]) == "plots [5, 3, 1], leaves [6]"
  expect sums.plain_size == 62 and sums.local_count == 0
}

test "a copy of a block accepts what that block had carried" {
  var block = Block.new(2)
  (a, b) = (block.input(0), block.input(1))
  size = block.compute(:abs, [a])
  block.begin_if(a)
  chosen = block.end_if([(size, b)])
  var twin = copy block
  twin.promise(chosen)
  expect story(stackgen.compile(twin, Machine { reach: 4 }).bytes, [3, 5]) == "plots [], leaves [3]"
}

test "neither a promise nor an empty else makes two blocks differ" {
  var first = Block.new(2), second = Block.new(2)
  (a, b) = (first.input(0), first.input(1))
  first.begin_if(a)
  chosen = first.end_if([(a, b)])

  second.promise([b])
  second.begin_if(a)
  second.begin_else()
  second.end_if([(a, b)])
  second.promise(chosen)

  choice = stackgen.compile(second, Machine { reach: 4 })
  expect choice.plain_size == 20
  expect story(choice.bytes, [3, 5]) == "plots [], leaves [3]"
  expect story(choice.bytes, [0, 5]) == "plots [], leaves [5]"
}

test "compiling a block that has something open is a panic" {
  var block = Block.new(1)
  block.begin_if(block.input(0))
  is_plain = each(true, false)
  sim.allow_panics(1)
  expect tasks.isolated(() => if is_plain {
    stackgen.compile_plain(block, Machine { reach: 4 })
  } else {
    stackgen.compile(block, Machine { reach: 4 }).bytes
  }) fails tasks.StopReport { reason: :panic, .. }
}

test "a name can get its first value in both arms, even at reach 1" {
  choice = compile("inputs c; if c; w = 10; else; w = 20; end; outputs w", reach: 1)
  expect story(choice.bytes, [-1], reach: 1) == "plots [], leaves [10]"
  expect story(choice.bytes, [0], reach: 1) == "plots [], leaves [20]"
  expect choice.plain_size == 16
}

test "an if that nothing needs is left out" {
  text = "inputs a c; if c; a = neg a; end"
  expect code(text) == "drop, drop" and compile(text).plain_size == 23
}

test "a loop is always kept, and no condition is folded" {
  expect code("while 0; end") == "push 0, jump_if_zero 2, jump -5"
  expect code("if 1; call plot 2; end") == "push 1, jump_if_zero 3, push 2, call 0"
}

test "an empty first arm costs no jump" {
  expect code("inputs c; if c; else; call plot 2; end") == "jump_if_not_zero 3, push 2, call 0"
}

test "values beyond reach stay on the stack while a loop runs above them" {
  expect code("inputs a b c n; while n; n = invert n; end; outputs a b c n", reach: 1)
    == "dup, jump_if_zero 3, invert, jump -6"
}

test "a value that a loop can't reach is saved once, before the loop" {
  block = parse("inputs n x; while n; call plot x; n = invert n; end")
  bytes = stackgen.compile(block, Machine { reach: 1 }).bytes
  expect "{stackgen.disassemble(bytes)}"
    == "[store 0, dup, jump_if_zero 7, load 0, call 0, invert, jump -10, drop]"
}

test "values are put in the order that suits a loop, before it starts" {
  expect code("inputs n x; while n; n = invert n; end; outputs x n")
    == "swap, dup, jump_if_zero 3, invert, jump -6"
}

test "the new words aren't reserved" {
  expect story(compile("if = 1; end = 2; if if; end = 3; end; outputs end").bytes, [])
    == "plots [], leaves [3]"
  text = "while = 2; else = 0; while while; end = while; while = sub end 1; else = end; end"
  expect story(compile("{text}; outputs else").bytes, []) == "plots [], leaves [1]"
}

test "blocks that jump to their own start and end can be joined" {
  bytes = compile("inputs n; while n; call plot n; n = sub n 1; end; outputs n").bytes
  expect story(bytes + compile("outputs 1").bytes + bytes, [9, 2])
    == "plots [2, 1, 1], leaves [9, 0, 0]"
}

test "joined blocks share one limit on jumps" {
  once = compile("n = 2; while n; call plot n; n = sub n 1; end").bytes
  (twice, machine) = (once + once, Machine { reach: 4 })
  expect once.size == 12
  expect story(twice, [], jump_limit: 4) == "plots [2, 1, 2, 1], leaves []"
  expect story(twice, [], jump_limit: 3) fails Fault.too_many_jumps(16)
  expect "{Fault.too_many_jumps(16)}" == "instruction 16 would exceed the limit on jumps backward"
  expect host.outcome_of(twice, machine, [], 3).calls
    == host.outcome_of(twice, machine, [], 4).calls
}

test "a loop numbers its carried names by their first assignments, even in an inner if" {
  text = "inputs n; a = 1; b = 2; while n; if n; b = 3; end; a = 4; n = 0; end; outputs a b"
  plain = stackgen.compile_plain(parse(text), Machine { reach: 4 })
  expect plain.size == 45 and stackgen.disassemble(plain).last_items(2) == [:load(2), :load(1)]

  bytes = each(plain, compile(text).bytes)
  expect story(bytes, [1]) == "plots [], leaves [4, 3]"
  expect story(bytes, [0]) == "plots [], leaves [1, 2]"
}

test "a loop doesn't carry a name that was assigned earlier but has no value" {
  (earlier, plain_size) = each(("if c; x = 1; end", 22), ("x = 1", 24))
  plots = compile("inputs c; {earlier}; while c; x = 2; call plot x; c = 0; end")
  expect plots.plain_size == plain_size and story(plots.bytes, [7]) == "plots [2], leaves []"
}
