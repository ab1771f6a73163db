// Reads a block from text with named temporaries. README.md has the syntax.

import ./block { Block }
import ./instruction { Action }
import ./names { NameId, Names }
import ./operation { Operation }
import ./statements { Draft, Expression, Operand, Statement }

pub type Mistake =
  | not_a_statement
  | late_inputs
  | after_outputs
  | bad_name(Text)
  | bad_number(Text)
  | repeated_input(Text)
  | unknown_name(Text)
  | unknown_operation(Text)
  | unknown_action(Text)
  | no_result(Text)
  | needs_operands(Int)
  | stray_else
  | stray_end
  | outputs_inside
  | missing_end

Mistake is Shown {
  fn text(self) -> Text {
    match self {
      :not_a_statement => "expected an assignment, a call, if, else, while, end, inputs or outputs"
      :late_inputs => "the inputs have to come first"
      :after_outputs => "nothing can follow the outputs"
      :bad_name(word) => "{word} can't be a name"
      :bad_number(word) => "{word} isn't a name or a 32-bit integer"
      :repeated_input(name) => "two inputs are named {name}"
      :unknown_name(name) => "{name} has no value yet"
      :unknown_operation(name) => "there's no operation named {name}"
      :unknown_action(name) => "there's no action named {name}"
      :no_result(name) => "{name} has no result to assign"
      :needs_operands(count) => "expected {count.with_noun("operand")}"
      :stray_else => "an else has to follow the first arm of an if"
      :stray_end => "there's no if or while to end"
      :outputs_inside => "the outputs can't be inside an if or a while"
      :missing_end => "this if or while has no end"
    }
  }
}

pub data ParseError { line_number: Int, mistake: Mistake }

ParseError is Shown {
  fn text(self) -> Text { "line {@line_number}: {@mistake}" }
}

type Section = start | body | end

type Part = first_arm | second_arm | loop_body

// An `if` or a `while` that hasn't ended. `position` is that of its own statement in `pending`.
type Open { line_number: Int, part: Part, position: Size }

type Reader {
  names: Names,
  section: Section = :start,
  // The innermost is last.
  open: List<Open> = [],
  // The statements that have been read but not built. The builder has to be told what a loop
  // carries before its body, and that's only known at its end. So these wait until nothing is open.
  pending: List<Statement> = [],
}

pub fn parse(text: Str, actions: Map<Text, Action>) -> Block fails ParseError {
  if not text.has('\r') { return parse_lines(text.lines(), actions) }

  // `lines` doesn't split at a lone CR, so a comment would hide the statements after one.
  normalized = text.replace("\r\n", "\n").replace("\r", "\n")
  parse_lines(normalized.lines(), actions)
}

fn parse_lines(lines: [Str], actions: Map<Text, Action>) -> Block fails ParseError {
  var reader = Reader { names: Names.new() }, draft = Draft.new(lines.size), words = List<Str>()
  for index, line in lines {
    words.clear()  // One list serves every line, to save allocating.
    for word in line.cut('#').0.words() { words.push(word) }
    if words.is_empty() { continue }
    statement = reader.read_line(words, index + 1, actions) catch mistake {
      fail ParseError { line_number: index + 1, mistake }
    }

    if reader.open.is_empty() {
      for earlier in reader.pending { draft.add(earlier) }
      reader.pending.clear()
      draft.add(statement)
    } else {
      reader.pending.push(statement)
    }
  }

  if reader.open.last() is some(open) {
    fail ParseError { line_number: open.line_number, mistake: :missing_end }
  }

  draft.block
}

fn Reader.read_line(
  edit self,
  words: [Str],
  line_number: Int,
  actions: Map<Text, Action>,
) -> Statement fails Mistake {
  if @section == :end { fail :after_outputs }
  is_first = replace(edit @section, :body) == :start
  match words {
    [name, "=", _, ..] => {
      expression = @read_expression(words[2..], actions)
      :assign(@assign(name, line_number), expression)
    }
    ["call", name, ..] => {
      action = actions.get(name) else fail :unknown_action(name)
      :perform(action, @read_operands(words[2..], action.operand_count))
    }
    ["inputs", ..] if is_first => @read_inputs(words[1..], line_number)
    ["inputs", ..] => fail :late_inputs
    ["if", condition] => :begin_if(@begin(:first_arm, condition, line_number), [])
    ["while", condition] => :begin_while(@begin(:loop_body, condition, line_number), [])
    ["if" | "while", ..] => fail :needs_operands(1)
    ["else"] => @read_else()
    ["end"] => @read_end()
    ["else" | "end", ..] => fail :needs_operands(0)
    ["outputs", ..] => {
      if not @open.is_empty() { fail :outputs_inside }
      @section = :end
      :outputs(words[1..].map(word => @read_operand(word)))
    }
    else => fail :not_a_statement
  }
}

// These are the first names, so each is numbered by its position unless it's repeated.
fn Reader.read_inputs(edit self, words: [Str], line_number: Int) -> Statement fails Mistake {
  for position, name in words {
    if @assign(name, line_number) != position { fail :repeated_input(name) }
  }

  :inputs(words.size)
}

// Starts an `if` or a `while`, and returns its condition.
fn Reader.begin(edit self, part: Part, condition: Str, line_number: Int) -> Operand fails Mistake {
  @open.push(Open { line_number, part, position: @pending.size })
  @names.begin(line_number)
  @read_operand(condition)
}

fn Reader.read_else(edit self) -> Statement fails Mistake {
  open = @open.pop() else fail :stray_else
  if open.part is not :first_arm { fail :stray_else }
  @open.push(Open { ..open, part: :second_arm })
  @names.begin_else()
  :begin_else
}

// This also tells the `if` or the `while` what it carries.
fn Reader.read_end(edit self) -> Statement fails Mistake {
  open = @open.pop() else fail :stray_end
  match edit @pending[open.position] {
    :begin_if(_, carried) | :begin_while(_, carried) => carried = @names.end()
    else => panic("only an if or a while can be open")
  }

  :end
}

fn Reader.read_expression(self, words: [Str], actions: Map<Text, Action>) -> Expression
    fails Mistake {
  require not words.is_empty()

  match words {
    [word] => :operand(@read_operand(word))
    ["call", name, ..] => {
      action = actions.get(name) else fail :unknown_action(name)
      if not action.has_result { fail :no_result(name) }
      :call(action, @read_operands(words[2..], action.operand_count))
    }
    else => {
      operation = Operation.from_name(words[0]) else fail :unknown_operation(words[0])
      :compute(operation, @read_operands(words[1..], operation.operand_count))
    }
  }
}

fn Reader.read_operands(self, words: [Str], count: Int) -> List<Operand> fails Mistake {
  if words.size != count { fail :needs_operands(count) }
  words.map(word => @read_operand(word))
}

fn Reader.read_operand(self, word: Str) -> Operand fails Mistake {
  if is_name(word) {
    return :name(@names.find(word) else fail :unknown_name(word))
  }

  number = word.to_int() else fail :bad_number(word)
  :number(i32.of(number) else fail :bad_number(word))
}

fn Reader.assign(edit self, name: Str, line_number: Int) -> NameId fails Mistake {
  if not is_name(name) { fail :bad_name(name) }
  @names.assign(name, line_number)
}

fn is_name(word: Str) -> Bool {
  word.get(0) is some(first)
    and not first.is_digit()
    and word.bytes.all(byte => byte.is_letter() or byte.is_digit() or byte == '_')
}
