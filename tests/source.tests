import random
import stackgen { Action, Machine, ParseError, Reach }
import ./host
import ./model { Program }
import ./short

const actions = Map<Text, Action>.of_pairs([
  ("emit", Action { number: 0, operand_count: 1 }),
  ("size", Action { number: 1, operand_count: 0, has_result: true }),
])

// Runs a block with a host that answers 12.
fn stack_after(text: Str, inputs: [i32] = []) -> List<i32> {
  machine = Machine { reach: 3 }
  bytes = stackgen.compile_plain(stackgen.parse(text, actions), machine)
  machine.run(bytes, inputs, (_, _) => 12)
}

fn complaint(text: Str, named: Map<Text, Action> = actions) -> Text {
  _ = stackgen.parse(text, named) catch e { return "{e}" }
  "accepted"
}

test "a block with every kind of line" {
  text = """
    # Scales a distance.
    inputs from to

    size = call size  # A temporary may share an action's name.
    distance = sub to from
    factor = size
    scaled = mul distance factor
    call emit scaled
    outputs scaled -7 from
    """

  expect stack_after(text, [10, 13]) == [36, -7, 10]
}

test "a name can be assigned again, and a copy keeps the earlier value" {
  expect stack_after("inputs x\nwas = x\nx = add x 1\nx = mul x x\noutputs was x", [4]) == [4, 25]
}

expect stack_after("").is_empty() and stack_after("inputs x\r\ncall size\r\n", [1]).is_empty()
expect stack_after("inputs min\ninputs = min min 3\noutputs inputs", [5]) == [3]

test "an integer may have a sign or leading zeros, but is only ever decimal digits" {
  bytes = short.compile("outputs +5 007 -0").bytes
  expect bytes.size == 3 and short.story(bytes, []) == "plots [], leaves [5, 7, 0]"

  word = each("0x10", "1_000")
  expect complaint("outputs {word}") == "line 1: {word} isn't a name or a 32-bit integer"
}

test "a carriage return ends a line, and a comment" {
  expect stack_after("inputs x # Doubles it.\rx = add x x\routputs x\r", [4]) == [8]
}

const not_a_statement = "expected an assignment, a call, if, else, while, end, inputs or outputs"

test "a mistake is reported with its line" {
  expect complaint("\nx =") == "line 2: {not_a_statement}"
  expect complaint("x = 1\ninputs y") == "line 2: the inputs have to come first"
  expect complaint("outputs\nx = 1") == "line 2: nothing can follow the outputs"
  expect complaint("2x = 1") == "line 1: 2x can't be a name"
  expect complaint("x = 2147483648") == "line 1: 2147483648 isn't a name or a 32-bit integer"
  expect complaint("x = 1.5") == "line 1: 1.5 isn't a name or a 32-bit integer"
  expect complaint("inputs x x") == "line 1: two inputs are named x"
  expect complaint("x = neg x") == "line 1: x has no value yet"
  expect complaint("x = pow 2 3") == "line 1: there's no operation named pow"
  expect complaint("call paint") == "line 1: there's no action named paint"
  expect complaint("x = call emit 1") == "line 1: emit has no result to assign"
  expect complaint("x = add 1") == "line 1: expected 2 operands"
  expect complaint("call emit") == "line 1: expected 1 operand"
}

fn complaint_about(text: Str) -> Text { complaint(short.with_line_breaks(text)) }

test "so is a mistake in the nesting" {
  stray_else = "an else has to follow the first arm of an if"
  expect complaint_about("else") == "line 1: {stray_else}"
  expect complaint_about("if 1; else; else; end") == "line 3: {stray_else}"
  expect complaint_about("while 0; else; end") == "line 2: {stray_else}"
  expect complaint_about("if 1; while 0; else; end; end") == "line 3: {stray_else}"
  expect complaint_about("end") == "line 1: there's no if or while to end"
  expect complaint_about("{each("if", "while")} 1; outputs 1; end")
    == "line 2: the outputs can't be inside an if or a while"
  expect complaint_about("if 1; inputs x; end") == "line 2: the inputs have to come first"
  expect complaint_about("{each("if", "while")} {each("", "1 2")}; end")
    == "line 1: expected 1 operand"
  expect complaint_about("if 1; {each("else", "end")} if; end") == "line 2: expected 0 operands"
}

test "a word from another language is answered with the lines that this one has" {
  expect complaint_about("inputs n; while n; {each("break", "endif")}; end")
    == "line 3: {not_a_statement}"
}

test "text that stops early is a mistake at the innermost open if or while" {
  expect complaint_about("if 1; while 0; x = 1") == "line 2: this if or while has no end"
  expect complaint_about("if 1; while 0; end; else") == "line 1: this if or while has no end"
}

test "a name needs a value on every path, whatever the conditions are" {
  expect complaint_about("while 1; x = 1; end; outputs x") == "line 4: x has no value yet"
  expect complaint_about("while x; x = 1; end") == "line 1: x has no value yet"
  expect complaint_about("while 1; y = x; x = 1; end") == "line 2: x has no value yet"
  expect complaint_about("if 1; x = 1; end; outputs x") == "line 4: x has no value yet"
  expect complaint_about("if 0; else; x = 1; end; outputs x") == "line 5: x has no value yet"
  expect complaint_about("if 1; x = 1; else; y = x; end") == "line 4: x has no value yet"
  expect complaint_about("if 1; x = 1; end; while 1; x = 2; end; outputs x")
    == "line 7: x has no value yet"
  expect complaint_about("if 1; x = 1; else; if 1; x = 2; else; x = 3; end; end; outputs x")
    == "accepted"
}

const vocabulary: List<Text> = [
  "\n", "\nx =", "\ncall", "inputs", "outputs", "call", "emit", "size", "add", "neg", "x", "=", "1",
  "#",
]

test "any jumble of words is refused, or read as a block that runs" (picks: List<u8>) {
  text = picks.map(pick => vocabulary[Int(pick) % vocabulary.size]).join(" ")
  block = stackgen.parse(text, actions) catch ParseError { .. } { return }
  _ = stack_after(text, List.filled(block.input_count, i32(1)))
}

const nesting_lines: List<Text> = [
  "if x", "if y", "while x", "while y", "else", "end", "end", "end", "x = 0", "y = neg x",
  "end = y", "while = 1", "call emit y", "outputs y",
]

test "so is any jumble of lines that nest" (seed: u64) {
  var rng = random.new(seed)
  machine = Machine { reach: 1 }
  for _ in 0..50 {
    lines = List.filled_by(rng.below(9), _ => nesting_lines[rng.below(nesting_lines.size)])
    block = stackgen.parse("inputs x\n{lines.join("\n")}", actions) catch ParseError { .. } {
      continue
    }

    bytes = stackgen.compile(block, machine, :quick).bytes
    expect host.outcome_of(bytes, machine, [1], 5)
      == host.outcome_of(stackgen.compile_plain(block, machine), machine, [1], 5)
  }
}

test "a word in those jumbles can start a statement exactly if the message lists it" {
  listed = complaint("?").replace(",", "")
  for word in (vocabulary + nesting_lines).join(" ").words().filter(word => word != "#") {
    expect listed.words().has(word) == (complaint("{word} x") != complaint("?"))
  }
}

test "no word is reserved" {
  name = each("call", "inputs", "outputs", "if", "else", "while", "end", "neg", "emit", "_", "X_9")
  text = "inputs {name}\n{name} = neg {name}\nx = {name}\ncall emit {name}\noutputs x {name}"
  expect stack_after(text, [5]) == [-5, -5]
}

test "a name has only ASCII letters, digits and underscores" {
  name = each("é", "xé", "x-y", "x.y", "-1")
  expect complaint("{name} = 1") == "line 1: {name} can't be a name"
  expect complaint("inputs {name}") == "line 1: {name} can't be a name"
}

fn names_of(registers: [Int]) -> Text { registers.map(register => "r{register}").join(" ") }

// Returns a program's text, and the actions that it names.
fn text_of(program: Program) -> (Text, Map<Text, Action>) {
  var count = program.input_count, named = Map<Text, Action>()
  var lines: List<Text> = ["inputs {names_of(List.filled_by(count, at => at))}"]
  for statement in program.statements {
    expression = match statement {
      :constant(number) => "{number}"
      :compute(operation, from) => "{operation.name} {names_of(from)}"
      :call(action, from) => {
        name = "action{named.size}"
        named[name] = action
        "call {name} {names_of(from)}"
      }
    }

    lines.push(if statement.has_result() { "r{count} = {expression}" } else { expression })
    count += Int(statement.has_result())
  }

  lines.push("outputs {names_of(program.outputs)}")
  (lines.join("\n"), named)
}

test "a program's text is read as the block that the builder gives" (
  seed: u64,
  size: u8,
  reach: Reach,
) {
  var rng = random.new(seed)
  program = model.random_program(edit rng, size, reach)
  (text, named) = text_of(program)
  machine = Machine { reach }
  expect stackgen.compile_plain(stackgen.parse(text, named), machine)
    == stackgen.compile_plain(model.block_of(program), machine)
}

const line_endings: List<Text> = ["\n", "\r\n", "\r"]
const remarks: List<Text> = ["", " \t", "#", " # call action0 # é"]

test "comments and line endings change neither the block nor a mistake's line" (
  seed: u64,
  size: model.FewStatements,
  reach: Reach,
) {
  var rng = random.new(seed)
  program = model.random_program(edit rng, size, reach)
  (bare, named) = text_of(program)
  var text: Text = if rng.chance(0.5) { "\u{feff}" } else { "" }
  for line in bare.lines() {
    text.add(line + remarks[rng.below(remarks.size)] + line_endings[rng.below(line_endings.size)])
  }

  machine = Machine { reach }
  expect stackgen.compile_plain(stackgen.parse(text, named), machine)
    == stackgen.compile_plain(model.block_of(program), machine)
  expect complaint(text + "x = 1", named)
    == "line {bare.lines().size + 1}: nothing can follow the outputs"
}
