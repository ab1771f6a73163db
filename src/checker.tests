import ./instruction { Action }
import ./source

const emit = Action { number: 0, operand_count: 1 }
const next_key = Action { number: 1, operand_count: 0, has_result: true }

// Each push and calculation in the code is said to be the block's last node.
fn passes(text: Str, code: [Instruction], reach: Reach = 3, local_count: Size? = none) -> Bool {
  block = source.parse(text, Map.of_pairs([("emit", emit), ("next_key", next_key)]))
  hints = List<NodeId>.filled(code.size, block.nodes.size - 1)
  accepts(block, reach, local_count else block.nodes.size, code, hints)
}

test "code may not reach too deep, or below its inputs" {
  text = "inputs a b c\noutputs b c a"
  expect passes(text, [:roll(2)]) and not passes(text, [:roll(2)], reach: 2)
  expect not passes("inputs a\noutputs a", [:pick(1), :drop])
}

test "the stack has to be exactly the promised one" {
  text = "inputs a b\noutputs b a"
  expect passes(text, [:roll(1)])
  expect not passes(text, [])
  expect not passes(text, [:pick(1)])
  expect not passes(text, [:roll(1), :drop])
}

test "actions can't be reordered, lost, repeated or exchanged" {
  text = "inputs a b\ncall emit a\ncall emit b"
  expect passes(text, [:roll(1), :call(emit), :call(emit)])
  expect not passes(text, [:call(emit), :call(emit)])
  expect not passes(text, [:roll(1), :call(emit), :drop])
  expect not passes(text, [:roll(1), :call(emit), :pick(0), :call(emit), :call(emit)])
  expect not passes(text, [:roll(1), :call(emit), :call(Action { ..emit, number: 9 })])
}

test "two answers from the same action aren't the same value" {
  text = "a = call next_key\nb = call next_key\noutputs b a"
  expect passes(text, [:call(next_key), :call(next_key), :roll(1)])
  expect not passes(text, [:call(next_key), :call(next_key)])
}

test "operands may be swapped only along with the operation" {
  less = "inputs a b\nc = lt b a\noutputs c"
  expect passes(less, [:compute(:gt)]) and passes(less, [:roll(1), :compute(:lt)])
  expect not passes(less, [:compute(each(Operation.lt, :ge))])
  expect not passes("inputs a b\nc = sub b a\noutputs c", [:compute(:sub)])
}

test "a local holds only what was last stored in it" {
  text = "inputs a b\noutputs b"
  expect passes(text, [:store(0), :store(1), :load(0)])
  expect passes(text, [:tee(0), :drop, :drop, :load(0)])
  expect not passes(text, [:store(0), :store(0), :load(each(u32(0), 1, 99))])
}

test "code may use only the locals that it's given, and no more than one for each node" {
  text = "inputs a b\noutputs b"
  code: List<Instruction> = [:store(1), :drop, :load(1)]
  expect passes(text, code, local_count: 2)
  expect not passes(text, code, local_count: Size(each(0, 1, 3)))
}

expect passes("outputs 5", [:push(5)]) and not passes("outputs 5", [:push(6)])
