// The statements that a block's text is read as, and how they're put to the builder. By now the
// text is known to have no mistake, so each name that's used has a value.

import ./block { Block, Condition, Value }
import ./instruction { Action }
import ./names { NameId }
import ./operation { Operation }

pub type Operand = name(NameId) | number(i32)

pub type Expression =
  | operand(Operand)
  | compute(Operation, List<Operand>)
  | call(Action, List<Operand>)

// An `if` or a `while` has its condition, and the names that it carries.
pub type Statement =
  | inputs(Size)  // Has their count. They're the first names.
  | assign(NameId, Expression)
  | perform(Action, List<Operand>)
  | begin_if(Operand, List<NameId>)
  | begin_while(Operand, List<NameId>)
  | begin_else
  | end
  | outputs(List<Operand>)

// Each case has the names that are carried.
type Open =
  | first_arm(List<NameId>, List<Value?>)  // Has their values from before the `if`.
  | second_arm(List<NameId>, List<Value>)  // Has those that the first arm left.
  | loop_body(List<NameId>, List<Value>)   // Has their values after the loop.

// A block that's being built from statements.
pub type Draft {
  pub readonly block: Block,
  // The value that each name was given last. One that has gone out of scope is never used.
  values: List<Value?>,
  // The innermost is last.
  open: List<Open> = [],
}

pub fn Draft.new(line_count: Size) -> Draft {
  var values = List<Value?>()
  values.reserve(line_count)  // Apart from the inputs, a line has at most one new name.
  Draft { block: Block.new(0), values }
}

pub fn Draft.add(edit self, statement: Statement) {
  match statement {
    :inputs(count) => {
      @block = Block.new(count)
      @values.reserve(count)
      for position in 0..count { @assign(position, @block.input(position)) }
    }
    :assign(id, expression) => {
      value = @evaluate(expression)
      @assign(id, value)
    }
    :perform(action, operands) => {
      values = @values_of(operands)
      @block.perform(action, values)
    }
    :begin_if(condition, carried) => @begin_if(condition, carried)
    :begin_while(condition, carried) => @begin_while(condition, carried)
    :begin_else => @begin_else()
    :end => @end()
    :outputs(operands) => {
      values = @values_of(operands)
      @block.promise(values)
    }
  }
}

fn Draft.evaluate(edit self, expression: Expression) -> Value {
  match expression {
    :operand(operand) => {
      value = @value_of(operand)
      if operand is :name(_) { @block.renamings.add(value.id) }
      value
    }
    :compute(operation, operands) => {
      values = @values_of(operands)
      @block.compute(operation, values)
    }
    :call(action, operands) => {
      values = @values_of(operands)
      @block.ask(action, values)
    }
  }
}

fn Draft.begin_if(edit self, condition: Operand, carried: [NameId]) {
  value = @value_of(condition)
  @block.begin_if(value)
  @open.push(:first_arm(carried, carried.map(id => try @values.get(id))))
}

fn Draft.begin_else(edit self) {
  some(:first_arm(carried, before)) = @open.pop() else panic("no first arm is open")
  from_first = carried.map(id => @named(id))
  for at, id in carried { @values[id] = before[at] }
  @block.begin_else()
  @open.push(:second_arm(carried, from_first))
}

fn Draft.begin_while(edit self, condition: Operand, carried: [NameId]) {
  tested: Condition = if condition is :name(id) and carried.find(id) is some(position) {
    :carried(position)
  } else {
    :fixed(@value_of(condition))
  }

  initial = carried.map(id => @named(id))
  values = @block.begin_while(tested, initial)
  @assign_all(carried, values)
  @open.push(:loop_body(carried, values))
}

fn Draft.end(edit self) {
  if @open.last() is some(:first_arm(_, _)) { @begin_else() }
  match @open.pop() {
    some(:second_arm(carried, from_first)) => {
      pairs = List.filled_by(carried.size, at => (from_first[at], @named(carried[at])))
      values = @block.end_if(pairs)
      @assign_all(carried, values)
    }
    some(:loop_body(carried, values)) => {
      next = carried.map(id => @named(id))
      @block.end_while(next)
      @assign_all(carried, values)
    }
    else => panic("nothing is open")
  }
}

fn Draft.assign(edit self, id: NameId, value: Value) {
  @values.grow_to(id + 1, none)
  @values[id] = value
}

fn Draft.assign_all(edit self, ids: [NameId], values: [Value]) {
  for at, id in ids { @assign(id, values[at]) }
}

fn Draft.named(self, id: NameId) -> Value { @values[id] else panic("a name has no value") }

fn Draft.value_of(edit self, operand: Operand) -> Value {
  match operand {
    :name(id) => @named(id)
    :number(number) => @block.constant(number)
  }
}

fn Draft.values_of(edit self, operands: [Operand]) -> List<Value> {
  operands.map(operand => @value_of(operand))
}
