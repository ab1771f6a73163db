// Draws programs with branches and loops.

import random { Rng }
import stackgen { Action, Operation, Reach }
import ./nested { Nested, Statement }

const constants: List<Text> = ["0", "1", "2", "-100", "1000", "100000"]

// With few names, most are assigned again, and with many, a lot of values are alive at once.
type Drawer { rng: Rng, reach: Reach, name_count: Size }

// Returns a program of about `size` statements, none of which has more operands than the reach.
pub fn program(edit rng: Rng, size: Size, reach: Reach) -> Nested {
  name_count = rng.between(1, if rng.chance(0.8) { 7 } else { 45 })
  var drawer = Drawer { rng: random.new(rng.next()), reach, name_count }
  inputs = List.filled_by(rng.below(name_count + 1), at => "v{at}")
  var known = copy inputs
  statements = drawer.statements(edit known, size)
  Nested { inputs, statements, outputs: drawer.operands(known, rng.below(2 * name_count)) }
}

// Returns a program and a stack limit that it only just fits. It has few inputs and outputs, and
// its other names start as constants and end in actions, so it may carry many more than that limit.
pub fn cramped(edit rng: Rng, size: Size, reach: Reach) -> (Nested, Int) {
  var drawn = program(edit rng, size, reach)
  most = rng.below(8)
  starts = drawn.inputs.split_off(min(most, drawn.inputs.size))
    .map(name => Statement.assign(name, :operand("{rng.below(200)}")))
  ends = drawn.outputs.split_off(min(most, drawn.outputs.size))
    .map(word => Statement.perform(Action { number: 3, operand_count: 1 }, [word]))
  drawn.statements = starts + drawn.statements + ends
  stack_limit = max(drawn.largest_count(), 2) + rng.below(3)
  (drawn, stack_limit)
}

// Small numbers let conditions go both ways, and loops end.
pub fn inputs(edit rng: Rng, program: Nested) -> List<i32> {
  program.inputs.map(_ => if rng.chance(0.5) { i32(rng.below(3)) } else { i32.wrap(rng.next()) })
}

// `known` has the names that have a value on every path.
// allow(may-not-terminate): what's inside a statement is drawn with a smaller size.
fn Drawer.statements(edit self, edit known: List<Text>, size: Size) -> List<Statement> {
  var drawn = List<Statement>(), left: Int = size
  while left > 0 {
    left -= 1
    if @rng.chance(0.7) {
      drawn.push(@simple(edit known))
      continue
    }

    inside = @rng.below(left + 1)
    left -= inside
    if @rng.chance(0.6) {
      drawn.push(@branch(edit known, inside))
    } else {
      drawn.append(@repeat(known, inside))
    }
  }

  drawn
}

fn Drawer.simple(edit self, edit known: List<Text>) -> Statement {
  name = "v{@rng.below(@name_count)}"
  operation = Operation.all[@rng.below(Operation.all.size)]
  operand_count = u8(@rng.between(0, @reach))
  action = Action { number: u8(@rng.below(3)), operand_count, has_result: @rng.chance(0.5) }
  statement: Statement = match @rng.below(10) {
    0..=1 => :assign(name, :operand(@operand(known)))
    2..=7 if operation.operand_count <= @reach => {
      :assign(name, :compute(operation, @operands(known, operation.operand_count)))
    }
    _ if action.has_result and @rng.chance(0.8) => {
      :assign(name, :call(action, @operands(known, operand_count)))
    }
    else => return :perform(action, @operands(known, operand_count))
  }

  known.push_unique(name)
  statement
}

fn Drawer.branch(edit self, edit known: List<Text>, size: Size) -> Statement {
  condition = @operand(known)
  second_size = if @rng.chance(0.5) { 0 } else { @rng.below(size + 1) }
  var in_second = copy known
  first = @statements(edit known, size - second_size)
  second = @statements(edit in_second, second_size)
  known.retain(name => in_second.has(name))
  :branch(condition, first, second)
}

// A loop on any condition seldom ends, so most count their passes. They do that by shifting names
// along, which works at any reach.
fn Drawer.repeat(edit self, known: [Text], size: Size) -> List<Statement> {
  var inside = copy known
  body = @statements(edit inside, size)
  if @rng.chance(0.2) { return [:repeat(@operand(known), body)] }

  (now, next) = ("now{size}", "next{size}")
  shift: List<Statement> = [:assign(now, :operand(next)), :assign(next, :operand("0"))]
  [
    :assign(now, :operand(@operand(known))),
    :assign(next, :operand(@operand(known))),
    :repeat(now, body + shift),
  ]
}

fn Drawer.operands(edit self, known: [Text], count: Size) -> List<Text> {
  List.filled_by(count, _ => @operand(known))
}

fn Drawer.operand(edit self, known: [Text]) -> Text {
  words = if known.is_empty() or @rng.chance(0.15) { constants[..] } else { known }
  words[@rng.below(words.size)]
}
