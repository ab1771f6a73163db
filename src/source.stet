// Reads a block from text with named temporaries. README.md has the syntax.

import ./block { Block, Condition, Value }
import ./instruction { Action }
import ./operation { Operation }

pub type Mistake =
  | not_a_statement
  | late_inputs
  | after_outputs
  | bad_name(Text)
  | bad_number(Text)
  | repeated_input(Text)
  | unknown_name(Text)
  | unknown_operation(Text)
  | unknown_action(Text)
  | no_result(Text)
  | needs_operands(Int)
  | stray_else
  | stray_end
  | outputs_inside
  | missing_end

Mistake is Shown {
  fn text(self) -> Text {
    match self {
      :not_a_statement => "expected an assignment, a call, if, else, while, end, inputs or outputs"
      :late_inputs => "the inputs have to come first"
      :after_outputs => "nothing can follow the outputs"
      :bad_name(word) => "{word} can't be a name"
      :bad_number(word) => "{word} isn't a name or a 32-bit integer"
      :repeated_input(name) => "two inputs are named {name}"
      :unknown_name(name) => "{name} has no value yet"
      :unknown_operation(name) => "there's no operation named {name}"
      :unknown_action(name) => "there's no action named {name}"
      :no_result(name) => "{name} has no result to assign"
      :needs_operands(count) => "expected {count.with_noun("operand")}"
      :stray_else => "an else has to follow the first arm of an if"
      :stray_end => "there's no if or while to end"
      :outputs_inside => "the outputs can't be inside an if or a while"
      :missing_end => "this if or while has no end"
    }
  }
}

pub data ParseError { line_number: Int, mistake: Mistake }

ParseError is Shown {
  fn text(self) -> Text { "line {@line_number}: {@mistake}" }
}

type Section = start | body | end

type Part =
  | first_arm
  | second_arm(Map<Text, Value>)  // Has what the first arm assigned.
  | loop_body(List<Text>)         // Has the names that the loop carries.

// An `if` or a `while` that hasn't ended. For each name that its current part has assigned,
// `replaced` has the value from before that part, if there was one.
type Open { line_number: Int, part: Part, replaced: Map<Text, Value?> = Map() }

type Reader {
  block: Block,
  // The value that each name was given last, on the way to this line.
  names: Map<Text, Value> = Map(),
  section: Section = :start,
  // The innermost is last.
  open: List<Open> = [],
  // The names that each loop may have to carry, by its line.
  reassigned: Map<Int, Set<Text>>,
  // The lines that have assigned each name inside an `if` or a `while`, in order.
  assignments: Map<Text, List<Int>> = Map(),
}

pub fn parse(text: Str, actions: Map<Text, Action>) -> Block fails ParseError {
  // `lines` doesn't split at a lone CR, so a comment would hide the statements after one.
  normalized = text.replace("\r\n", "\n").replace("\r", "\n")
  lines = normalized.lines()
  var reader = Reader { block: Block.new(0), reassigned: reassigned_in_loops(lines) }
  for index, line in lines {
    words = words_of(line)
    if words.is_empty() { continue }
    reader.read_line(words, index + 1, actions) catch mistake {
      fail ParseError { line_number: index + 1, mistake }
    }
  }

  if reader.open.last() is some(open) {
    fail ParseError { line_number: open.line_number, mistake: :missing_end }
  }

  reader.block
}

fn words_of(line: Str) -> List<Str> { line.cut('#').0.words().list() }

// A loop has to say what it carries before its body is read. So this looks ahead, and finds the
// names that are assigned both before each loop and inside it. It leaves mistakes to the reader.
fn reassigned_in_loops(lines: [Str]) -> Map<Int, Set<Text>> {
  var found = Map<Int, Set<Text>>()
  if not lines.any(line => line.contains("while")) { return found }

  // Each open loop has its line, and the names that were first assigned in it.
  var loops = List<(Int, List<Str>)>(), openers = List<Str>(), first_lines = Map<Text, Int>()
  for index, line in lines {
    words = words_of(line)
    match words {
      [name, "=", _, ..] => if first_lines.get(name) is some(first_line) {
        for (start, _) in reverse loops {
          if start < first_line or not found.get_or_insert(start, Set()).add(name) { break }
        }
      } else {
        first_lines[name] = index + 1
        if not loops.is_empty() { loops[loops.size - 1].1.push(name) }
      }
      ["inputs", ..] => for name in words[1..] { _ = first_lines.get_or_insert(name, index + 1) }
      ["if" | "while", ..] => {
        openers.push(words[0])
        if words[0] == "while" { loops.push((index + 1, [])) }
      }
      ["end", ..] => if openers.pop() == "while" and loops.pop() is some((_, names)) {
        for name in names { _ = first_lines.swap_remove(name) }
      }
      else => {}
    }
  }

  found
}

fn Reader.read_line(edit self, words: [Str], line_number: Int, actions: Map<Text, Action>)
    fails Mistake {
  if @section == :end { fail :after_outputs }
  is_first = replace(edit @section, :body) == :start
  match words {
    [name, "=", _, ..] => {
      value = @read_expression(words[2..], actions)
      @assign(name, value)
      if not @open.is_empty() { @assignments.get_or_insert(name, []).push(line_number) }
    }
    ["call", name, ..] => {
      action = actions.get(name) else fail :unknown_action(name)
      operands = @read_operands(words[2..], action.operand_count)
      @block.perform(action, operands)
    }
    ["inputs", ..] if is_first => @read_inputs(words[1..])
    ["inputs", ..] => fail :late_inputs
    ["if", ..] => {
      condition = @read_operands(words[1..], 1)[0]
      @block.begin_if(condition)
      @open.push(Open { line_number, part: :first_arm })
    }
    ["while", condition] => @read_while(condition, line_number)
    ["while", ..] => fail :needs_operands(1)
    ["else"] => @read_else()
    ["end"] => @read_end()
    ["else" | "end", ..] => fail :needs_operands(0)
    ["outputs", ..] => {
      if not @open.is_empty() { fail :outputs_inside }
      outputs = @read_values(words[1..])
      @block.promise(outputs)
      @section = :end
    }
    else => fail :not_a_statement
  }
}

fn Reader.read_inputs(edit self, names: [Str]) fails Mistake {
  @block = Block.new(names.size)
  for position, name in names {
    if @names.has(name) { fail :repeated_input(name) }
    @assign(name, @block.input(position))
  }
}

fn Reader.read_while(edit self, word: Str, line_number: Int) fails Mistake {
  value = @read_value(word)
  reassigned = @reassigned.swap_remove(line_number) else Set()
  carried = reassigned.keys().filter(name => @names.has(name))
  position = carried.find_where(name => name == word)
  condition: Condition = if position is some(at) { :carried(at) } else { :fixed(value) }
  initial = carried.map(name => @names[name])
  values = @block.begin_while(condition, initial)
  for at, name in carried { @assign(name, values[at]) }
  @open.push(Open { line_number, part: :loop_body(carried) })
}

fn Reader.read_else(edit self) fails Mistake {
  open = @open.pop() else fail :stray_else
  if open.part is not :first_arm { fail :stray_else }
  assigned = @undo(open.replaced)
  @block.begin_else()
  @open.push(Open { line_number: open.line_number, part: :second_arm(assigned) })
}

fn Reader.read_end(edit self) fails Mistake {
  open = @open.pop() else fail :stray_end
  assigned = @undo(open.replaced)
  match open.part {
    :first_arm => @end_if(open.line_number, assigned, Map())
    :second_arm(first) => @end_if(open.line_number, first, assigned)
    :loop_body(carried) => @block.end_while(carried.map(name => assigned[name]))
  }
}

// Carries each name that either arm assigned, if both leave it with a value.
fn Reader.end_if(edit self, if_line: Int, first: Map<Text, Value>, second: Map<Text, Value>)
    fails Mistake {
  var carried = Map<Text, (Value, Value)>()
  for name in first.keys() + second.keys() {
    after_first = first.get(name) else @names.get(name) else continue
    after_second = second.get(name) else @names.get(name) else continue
    carried[name] = (after_first, after_second)
  }

  in_order = carried.entry_list().sorted_by(entry => @first_assignment_after(if_line, entry.key))
  values = @block.end_if(in_order.map(entry => entry.value))
  for at, entry in in_order { @assign(entry.key, values[at]) }
}

// Returns its line, even if its value didn't outlast an inner `if` or `while`.
fn Reader.first_assignment_after(self, start: Int, name: Str) -> Int {
  lines = @assignments[name]
  lines[lines.partition_point(line => line < start)]
}

// Puts the names back as they were before a part, and returns what that part had assigned.
fn Reader.undo(edit self, replaced: Map<Text, Value?>) -> Map<Text, Value> {
  var assigned = Map<Text, Value>()
  for name, earlier in replaced {
    assigned[name] = @names[name]
    if earlier is some(value) { @names[name] = value } else { _ = @names.swap_remove(name) }
  }

  assigned
}

fn Reader.read_expression(edit self, words: [Str], actions: Map<Text, Action>) -> Value
    fails Mistake {
  require not words.is_empty()

  match words {
    [word] => {
      value = @read_value(word)
      if is_name(word) { @block.renamings.add(value.id) }
      value
    }
    ["call", name, ..] => {
      action = actions.get(name) else fail :unknown_action(name)
      if not action.has_result { fail :no_result(name) }
      operands = @read_operands(words[2..], action.operand_count)
      @block.ask(action, operands)
    }
    else => {
      operation = Operation.from_name(words[0]) else fail :unknown_operation(words[0])
      operands = @read_operands(words[1..], operation.operand_count)
      @block.compute(operation, operands)
    }
  }
}

fn Reader.read_operands(edit self, words: [Str], count: Int) -> List<Value> fails Mistake {
  if words.size != count { fail :needs_operands(count) }
  @read_values(words)
}

fn Reader.read_values(edit self, words: [Str]) -> List<Value> fails Mistake {
  words.map(word => @read_value(word))
}

fn Reader.read_value(edit self, word: Str) -> Value fails Mistake {
  if is_name(word) { return @names.get(word) else fail :unknown_name(word) }
  number = word.to_int() else fail :bad_number(word)
  @block.constant(i32.of(number) else fail :bad_number(word))
}

fn Reader.assign(edit self, name: Str, value: Value) fails Mistake {
  if not is_name(name) { fail :bad_name(name) }
  earlier = @names.put(name, value)
  if not @open.is_empty() {
    _ = @open[@open.size - 1].replaced.get_or_insert(name, earlier)
  }
}

fn is_name(word: Str) -> Bool {
  word.get(0) is some(first)
    and not first.is_digit()
    and word.bytes.all(byte => byte.is_letter() or byte.is_digit() or byte == '_')
}
