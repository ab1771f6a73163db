import ./instruction { Action, Instruction, When }
import ./linker { Jump, Piece }
import ./listing { Line }
import ./operation { Operation }
import ../tests/short { next_key, parse, plot }

// Each push and calculation in the code is said to be the node `hint`.
fn piece(stack: [NodeId], code: [Instruction], jump: Jump? = none, hint: NodeId = 0) -> Piece {
  Piece { stack, lines: code.map(instruction => Line { instruction, node: hint }), jump }
}

fn passes(text: Str, code: [Instruction], reach: Reach = 3, local_count: Size? = none) -> Bool {
  chart = parse(text).chart
  linked = linker.link(chart, [piece(chart.inputs(), code, hint: chart.nodes.size - 1)], [])
  decoded = loader.load(listing.encode(linked.lines))
  accepts(chart, reach, local_count else chart.nodes.size, decoded, linked)
}

test "code may not reach too deep, or below its inputs" {
  text = "inputs a b c; outputs b c a"
  expect passes(text, [:roll(2)]) and not passes(text, [:roll(2)], reach: 2)
  expect not passes("inputs a; outputs a", [:pick(1), :drop])
}

test "the stack has to be exactly the promised one" {
  text = "inputs a b; outputs b a"
  expect passes(text, [:roll(1)])
  expect not passes(text, [])
  expect not passes(text, [:pick(1)])
  expect not passes(text, [:roll(1), :drop])
}

test "actions can't be reordered, lost, repeated or exchanged" {
  text = "inputs a b; call plot a; call plot b"
  expect passes(text, [:roll(1), :call(plot), :call(plot)])
  expect not passes(text, [:call(plot), :call(plot)])
  expect not passes(text, [:roll(1), :call(plot), :drop])
  expect not passes(text, [:roll(1), :call(plot), :pick(0), :call(plot), :call(plot)])
  expect not passes(text, [:roll(1), :call(plot), :call(Action { ..plot, number: 9 })])
}

test "two answers from the same action aren't the same value" {
  text = "a = call next_key; b = call next_key; outputs b a"
  expect passes(text, [:call(next_key), :call(next_key), :roll(1)])
  expect not passes(text, [:call(next_key), :call(next_key)])
}

test "operands may be swapped only along with the operation" {
  less = "inputs a b; c = lt b a; outputs c"
  expect passes(less, [:compute(:gt)]) and passes(less, [:roll(1), :compute(:lt)])
  expect not passes(less, [:compute(each(Operation.lt, :ge))])
  expect not passes("inputs a b; c = sub b a; outputs c", [:compute(:sub)])
}

test "a local holds only what was last stored in it" {
  text = "inputs a b; outputs b"
  expect passes(text, [:store(0), :store(1), :load(0)])
  expect passes(text, [:tee(0), :drop, :drop, :load(0)])
  expect not passes(text, [:store(0), :store(0), :load(each(u32(0), 1, 99))])
}

test "code may use only the locals that it's given, and no more than one for each node" {
  text = "inputs a b; outputs b"
  code: List<Instruction> = [:store(1), :drop, :load(1)]
  expect passes(text, code, local_count: 2)
  expect not passes(text, code, local_count: Size(each(0, 1, 3)))
}

expect passes("outputs 5", [:push(5)]) and not passes("outputs 5", [:push(6)])

fn passes_above(untouched_count: Size, text: Str, code: [Instruction]) -> Bool {
  chart = parse(text).chart
  stack = chart.inputs().filter(input => input >= untouched_count)
  linked = Listing { ..linker.link(chart, [piece(stack, code)], []), untouched_count }
  accepts(chart, 3, 0, loader.load(listing.encode(linked.lines)), linked)
}

test "untouched inputs have to be the first outputs, and can't be reached" {
  expect passes_above(1, "inputs a b c; outputs a c b", [:roll(1)])
  expect not passes_above(1, "inputs a b c; outputs {each("c b", "b c b", "a a c b")}", [:roll(1)])
  expect not passes_above(Size(each(2, 4)), "inputs a b c; outputs a b c", [:roll(1), :roll(1)])
}

fn pieces_pass(text: Str, pieces: [Piece], own_locals: [u32?] = []) -> Bool {
  chart = parse(text).chart
  linked = linker.link(chart, pieces, own_locals)
  accepts(chart, 3, chart.nodes.size, loader.load(listing.encode(linked.lines)), linked)
}

fn to(target: SegmentId, when: When = :always) -> Jump { Jump { when, target } }

test "a test has to be of the condition, and the right way round" {
  (when, depth) = (each(When.all), each(0, 1))
  pieces = [
    piece([0, 1], [:pick(depth)], to(2, when)),
    piece([0, 1], [:pick(1), :call(plot)]),
    piece([0, 1], []),
    piece([0, 1], [:drop, :drop]),
  ]

  expect pieces_pass("inputs a c; if c; call plot a; end", pieces)
    == (when == :if_zero and depth == 0)
}

test "it can be left out only if the arms do the same" {
  pieces = [piece([0, 1], [:drop]), piece([0], []), piece([0], []), piece([2], [])]
  expect pieces_pass("inputs a c; if c; a = a; end; outputs a", pieces)
  expect not pieces_pass("inputs a c; if c; a = c; end; outputs a", pieces)
}

test "a pass has to leave the values that the next one starts with" {
  depth = each(0, 1)
  pieces = [
    piece([0, 1], []),
    piece([2, 3], [:pick(1)], to(3, :if_zero)),
    piece([2, 3], [:roll(depth)], to(1)),
    piece([2, 3], [:drop, :drop]),
  ]

  expect pieces_pass("inputs a b; while a; t = a; a = b; b = t; end", pieces) == (depth == 1)
}

test "a value's own local has to be written, and then left alone" {
  (first, later) = (u32(each(0, 1)), u32(each(0, 1)))
  pieces = [
    piece([0], [:store(first)]),
    piece([], [:load(0)], to(3, :if_zero)),
    piece([], [:call(next_key), :store(later)], to(1)),
    piece([], []),
  ]

  expect pieces_pass("inputs a; while a; call next_key; end", pieces, [0])
    == (first == 0 and later == 1)
}

test "a local that only one arm writes can't be read after the end" {
  is_read = each(false, true)
  pieces = [
    piece([0], [], to(2, :if_zero)),
    piece([], [:call(next_key), :store(0)]),
    piece([], []),
    if is_read { piece([], [:load(0), :drop]) } else { piece([], []) },
  ]

  expect pieces_pass("inputs c; if c; call next_key; end", pieces, [none, 0]) == not is_read
}
