// Reads a block from text with named temporaries. README.md has the syntax.

import ./block { Block, Value }
import ./instruction { Action }
import ./operation { Operation }

pub type Mistake =
  | not_a_statement
  | late_inputs
  | after_outputs
  | bad_name(Text)
  | bad_number(Text)
  | repeated_input(Text)
  | unknown_name(Text)
  | unknown_operation(Text)
  | unknown_action(Text)
  | no_result(Text)
  | needs_operands(Int)

Mistake is Shown {
  fn text(self) -> Text {
    match self {
      :not_a_statement => "expected an assignment, a call, inputs or outputs"
      :late_inputs => "the inputs have to come first"
      :after_outputs => "nothing can follow the outputs"
      :bad_name(word) => "{word} can't be a name"
      :bad_number(word) => "{word} isn't a name or a 32-bit integer"
      :repeated_input(name) => "two inputs are named {name}"
      :unknown_name(name) => "{name} has no value yet"
      :unknown_operation(name) => "there's no operation named {name}"
      :unknown_action(name) => "there's no action named {name}"
      :no_result(name) => "{name} has no result to assign"
      :needs_operands(count) => "expected {count.with_noun("operand")}"
    }
  }
}

pub data ParseError { line_number: Int, mistake: Mistake }

ParseError is Shown {
  fn text(self) -> Text { "line {@line_number}: {@mistake}" }
}

type Section = start | body | end

// `names` has the value that each name was given last.
type Reader { block: Block, names: Map<Text, Value> = Map(), section: Section = :start }

pub fn parse(text: Str, actions: Map<Text, Action>) -> Block fails ParseError {
  // `lines` doesn't split at a lone CR, so a comment would hide the statements after one.
  normalized = text.replace("\r\n", "\n").replace("\r", "\n")
  var reader = Reader { block: Block.new(0) }
  for index, line in normalized.lines() {
    words = line.cut('#').0.words().list()
    if words.is_empty() { continue }
    reader.read_line(words, actions) catch mistake {
      fail ParseError { line_number: index + 1, mistake }
    }
  }

  reader.block
}

fn Reader.read_line(edit self, words: [Str], actions: Map<Text, Action>) fails Mistake {
  if @section == :end { fail :after_outputs }
  is_first = replace(edit @section, :body) == :start
  match words {
    [name, "=", _, ..] => {
      value = @read_expression(words[2..], actions)
      @assign(name, value)
    }
    ["call", name, ..] => {
      action = actions.get(name) else fail :unknown_action(name)
      operands = @read_operands(words[2..], action.operand_count)
      @block.perform(action, operands)
    }
    ["inputs", ..] if is_first => @read_inputs(words[1..])
    ["inputs", ..] => fail :late_inputs
    ["outputs", ..] => {
      outputs = @read_values(words[1..])
      @block.promise(outputs)
      @section = :end
    }
    else => fail :not_a_statement
  }
}

fn Reader.read_inputs(edit self, names: [Str]) fails Mistake {
  @block = Block.new(names.size)
  for position, name in names {
    if @names.has(name) { fail :repeated_input(name) }
    @assign(name, @block.input(position))
  }
}

fn Reader.read_expression(edit self, words: [Str], actions: Map<Text, Action>) -> Value
    fails Mistake {
  require not words.is_empty()

  match words {
    [word] => @read_value(word)
    ["call", name, ..] => {
      action = actions.get(name) else fail :unknown_action(name)
      if not action.has_result { fail :no_result(name) }
      operands = @read_operands(words[2..], action.operand_count)
      @block.ask(action, operands)
    }
    else => {
      operation = Operation.from_name(words[0]) else fail :unknown_operation(words[0])
      operands = @read_operands(words[1..], operation.operand_count)
      @block.compute(operation, operands)
    }
  }
}

fn Reader.read_operands(edit self, words: [Str], count: Int) -> List<Value> fails Mistake {
  if words.size != count { fail :needs_operands(count) }
  @read_values(words)
}

fn Reader.read_values(edit self, words: [Str]) -> List<Value> fails Mistake {
  words.map(word => @read_value(word))
}

fn Reader.read_value(edit self, word: Str) -> Value fails Mistake {
  if is_name(word) { return @names.get(word) else fail :unknown_name(word) }
  number = word.to_int() else fail :bad_number(word)
  @block.constant(i32.of(number) else fail :bad_number(word))
}

fn Reader.assign(edit self, name: Str, value: Value) fails Mistake {
  if not is_name(name) { fail :bad_name(name) }
  @names[name] = value
}

fn is_name(word: Str) -> Bool {
  word.get(0) is some(first)
    and not first.is_digit()
    and word.bytes.all(byte => byte.is_letter() or byte.is_digit() or byte == '_')
}
