// Programs with branches and loops, and what they mean. The model works on a tree of statements and
// their names, and shares only the operations' arithmetic with the package.

import stackgen { Action, Block, Operation }
import ./host { Outcome, Recorder }

// An operand is a name or a decimal integer.
pub type Expression = operand(Text) | compute(Operation, List<Text>) | call(Action, List<Text>)

pub type Statement =
  | assign(Text, Expression)
  | perform(Action, List<Text>)
  | branch(Text, List<Statement>, List<Statement>)
  | repeat(Text, List<Statement>)

pub data Nested { inputs: List<Text>, statements: List<Statement>, outputs: List<Text> }

pub fn Expression.operands(self) -> List<Text> {
  match self {
    :operand(word) => [word]
    :compute(_, words) | :call(_, words) => words
  }
}

// Returns the count of inputs, of outputs, or of one statement's operands, whichever is largest.
pub fn Nested.largest_count(self) -> Int {
  max(max(@inputs.size, @outputs.size), most_operands(@statements))
}

fn most_operands(statements: [Statement]) -> Int {
  var most = 0
  for statement in statements {
    most = max(most, match statement {
      :assign(_, expression) => expression.operands().size
      :perform(_, words) => words.size
      :branch(_, first, second) => max(most_operands(first), most_operands(second))
      :repeat(_, body) => most_operands(body)
    })
  }

  most
}

// Returns how many inputs, from the bottom up, are only named again as the output in their place.
pub fn Nested.untouched_count(self) -> Size {
  for at, name in @inputs {
    if @outputs.get(at) != name
        or @outputs.count(output => output == name) > 1
        or @statements.any(statement => statement.names(name)) {
      return at
    }
  }

  @inputs.size
}

// allow(may-not-terminate): it only goes further into the tree.
fn Statement.names(self, name: Text) -> Bool {
  match self {
    :assign(assigned, expression) => assigned == name or expression.operands().has(name)
    :perform(_, words) => words.has(name)
    :branch(condition, first, second) =>
      condition == name or (first + second).any(inner => inner.names(name))
    :repeat(condition, body) => condition == name or body.any(inner => inner.names(name))
  }
}

type Writer { text: Text = "", actions: Map<Text, Action> = Map() }

pub fn Nested.block(self) -> Block {
  var writer = Writer { text: "inputs {@inputs.join(" ")}\n" }
  writer.add(@statements)
  stackgen.parse("{writer.text}outputs {@outputs.join(" ")}", writer.actions)
}

fn Writer.add(edit self, statements: [Statement]) {
  for statement in statements {
    if statement is :assign(name, _) { @text.add("{name} = ") }
    match statement {
      :assign(_, :operand(word)) => @text.add("{word}\n")
      :assign(_, :compute(operation, words)) => @text.add("{operation.name} {words.join(" ")}\n")
      :assign(_, :call(action, words)) | :perform(action, words) => {
        action_name = "action{@actions.size}"
        @actions[action_name] = action
        @text.add("call {action_name} {words.join(" ")}\n")
      }
      :branch(condition, first, second) => {
        @text.add("if {condition}\n")
        @add(first)
        if not second.is_empty() { @text.add("else\n") }
        @add(second)
        @text.add("end\n")
      }
      :repeat(condition, body) => {
        @text.add("while {condition}\n")
        @add(body)
        @text.add("end\n")
      }
    }
  }
}

type Run {
  names: Map<Text, i32>,
  passes_left: Size,
  recorder: Recorder = Recorder {},
  calculation_count: Int = 0,
}

// Returns what happens if loops may finish `jump_limit` passes in all, and how many calculations
// run.
pub fn Nested.run(self, inputs: [i32], jump_limit: Size) -> (Outcome, Int) {
  var run = Run { names: Map(), passes_left: jump_limit }
  for at, name in @inputs { run.names[name] = inputs[at] }
  stack = if run.gets_through(@statements) { run.values(@outputs) } else { none }
  (Outcome { stack, calls: run.recorder.calls }, run.calculation_count)
}

fn Run.gets_through(edit self, statements: [Statement]) -> Bool {
  for statement in statements {
    match statement {
      :assign(name, expression) => {
        operands = @values(expression.operands())
        @calculation_count += Int(expression is :compute(_, _))
        @names[name] = match expression {
          :operand(_) => operands[0]
          :compute(operation, _) => operation.apply(operands)
          :call(action, _) => @recorder.answer(action, operands)
        }
      }
      :perform(action, words) => {
        operands = @values(words)
        _ = @recorder.answer(action, operands)
      }
      :branch(condition, first, second) => {
        if not @gets_through(if @value(condition) != 0 { first } else { second }) { return false }
      }
      :repeat(condition, body) => while @value(condition) != 0 {
        if not @gets_through(body) { return false }
        @passes_left = Size.of(@passes_left - 1) else return false
      }
    }
  }

  true
}

fn Run.value(self, word: Str) -> i32 { word.to_int().map(number => i32(number)) else @names[word] }
fn Run.values(self, words: [Text]) -> List<i32> { words.map(word => @value(word)) }

// Returns the plain version's size, as README.md defines it, if it has at most 256 locals.
pub fn Nested.plain_size(self) -> Int {
  var fetches = Map.of(@inputs, name => (name, 2))
  size = size_of(@statements, edit fetches)
  2 * @inputs.size + size + fetch_size(@outputs, fetches)
}

// For each name that has a value, `fetches` has the bytes that it takes to fetch it.
fn size_of(statements: [Statement], edit fetches: Map<Text, Int>) -> Int {
  var size = 0
  for statement in statements {
    match statement {
      :assign(name, :operand(word)) => fetches[name] = fetch_size([word], fetches)
      :assign(name, expression) => {
        size += fetch_size(expression.operands(), fetches) + 3 + Int(expression is :call(_, _))
        fetches[name] = 2
      }
      // A result is stored even if it has no name.
      :perform(action, words) => size += fetch_size(words, fetches) + 2 + 2 * Int(action.has_result)
      :branch(condition, first, second) => {
        var in_first = copy fetches, in_second = copy fetches
        arms = (size_of(first, edit in_first), size_of(second, edit in_second))
        carried = in_first.keys().filter(name => in_second.has(name) and statement.assigns(name))
        second_size = arms.1 + fill_size(carried, in_second)
        skip = if second_size == 0 { 0 } else { wide_size(second_size) }
        first_size = arms.0 + fill_size(carried, in_first) + skip
        size += fetch_size([condition], fetches) + wide_size(first_size) + first_size + second_size
        for name in carried { fetches[name] = 2 }
      }
      :repeat(condition, body) => {
        carried = fetches.keys().filter(name => statement.assigns(name))
        size += fill_size(carried, fetches)
        for name in carried { fetches[name] = 2 }
        var inside = copy fetches
        body_size = size_of(body, edit inside)
        size += loop_size(fetch_size([condition], fetches), body_size + fill_size(carried, inside))
      }
    }
  }

  size
}

fn loop_size(test: Int, body: Int) -> Int {
  for out in [2, 3, 5] {
    for back in [2, 3, 5] {
      size = test + out + body + back
      if wide_size(body + back) == out and wide_size(-size) == back { return size }
    }
  }

  panic("no widths fit the loop")
}

fn Statement.assigns(self, name: Str) -> Bool {
  match self {
    :assign(assigned, _) => assigned == name
    :perform(_, _) => false
    :branch(_, first, second) =>
      first.any(inner => inner.assigns(name)) or second.any(inner => inner.assigns(name))
    :repeat(_, body) => body.any(inner => inner.assigns(name))
  }
}

fn fill_size(carried: [Text], fetches: Map<Text, Int>) -> Int {
  fetch_size(carried, fetches) + 2 * carried.size
}

fn fetch_size(words: [Text], fetches: Map<Text, Int>) -> Int {
  words.sum(word => match word.to_int() {
    none => fetches[word]
    some(-32..=95) => 1
    some(number) => wide_size(number)
  })
}

table wide_size(number: Int) -> Int {
  -128..=127       => 2
  -32_768..=32_767 => 3
  else             => 5
}
