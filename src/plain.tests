import ./machine { Machine }
import ../tests/short

fn lines_for(text: Str) -> List<Line> { translate(short.parse(text).chart).lines }

fn code(text: Str) -> Text { lines_for(text).map(line => "{line.instruction}").join(", ") }

test "an if fills what it carries at the end of each arm" {
  expect code("inputs c; if c; w = 10; else; w = 20; end; outputs w")
    == "store 0, load 0, jump_if_zero 5, push 10, store 1, jump 3, push 20, store 1, load 1"
  expect code("inputs c; if c; c = c; t = 1; end")
    == "store 0, load 0, jump_if_zero 6, load 0, store 1, jump 4, load 0, store 1"
}

test "its jump is omitted only if it would skip nothing" {
  expect code("if 1; call plot 2; {each("", "else;", "else; t = 3;")} end")
    == "push 1, jump_if_zero 3, push 2, call 0"
  expect code("if 1; else; if 2; end; end")
    == "push 1, jump_if_zero 2, jump 3, push 2, jump_if_zero 0"
}

test "a while fills before its test, and after its body" {
  expect code("a = 1; b = 2; while a; t = a; a = b; b = t; end")
    == "push 1, push 2, store 1, store 0, load 0, jump_if_zero 10, "
      + "load 1, load 0, store 1, store 0, jump -14"
  expect code("while 1; end") == "push 1, jump_if_zero 2, jump -5"
}

test "a longer arm takes a wider offset" {
  expect listing.size(lines_for("inputs c; if c; {"call plot 1;".repeat(42)} end")) == 132
  expect listing.size(lines_for("inputs c; if c; {"call plot 1;".repeat(43)} end")) == 136
}

// Returns the jumps of a loop whose body has this many bytes.
fn jumps_around(size: Size) -> Text {
  body = "call plot 100;".repeat(size % 3) + "call plot 1;".repeat(size / 3 - size % 3)
  "{lines_for("while 1; {body} end").map(line => line.instruction).filter(next => next is :jump(_, _))}"
}

test "each of a loop's jumps counts the other's width" {
  expect jumps_around(123) == "[jump_if_zero 125, jump -128]"
  expect jumps_around(124) == "[jump_if_zero 127, jump -130]"
  expect jumps_around(125) == "[jump_if_zero 128, jump -132]"
  expect jumps_around(32_761) == "[jump_if_zero 32764, jump -32768]"
  expect jumps_around(32_762) == "[jump_if_zero 32767, jump -32771]"
  expect jumps_around(32_763) == "[jump_if_zero 32768, jump -32774]"
}

// Returns the code that `compile` would fall back on.
fn fallback(text: Str) -> Text {
  chart = short.parse(text).chart
  translate(chart, needs.unneeded(chart)).lines.map(line => "{line.instruction}").join(", ")
}

test "the fallback leaves out an if that nothing needs, and then its condition" {
  expect fallback("inputs a; c = neg a; if c; if a; a = neg a; end; else; a = 1; end") == "store 0"
}

test "it leaves out a calculation that only feeds itself, but keeps the loop and any if around it" {
  expect fallback("k = 1; if 2; while 3; k = neg k; end; end")
    == "push 2, jump_if_zero 5, push 3, jump_if_zero 2, jump -5"
}

// Assigns x first, though that value doesn't outlast the inner statement.
fn early_x(inner: Str) -> Text {
  "if c; {inner}; x = 1; end; y = 2; x = 3; else; x = 4; y = 5; end"
}

test "every assignment inside an if counts for the order of its carried names" {
  text = "inputs c; {early_x(each("if c", "while 0"))}; outputs x y"
  expect code(text).ends_with("load 1, load 2")

  bytes = listing.encode(lines_for(text))
  expect Machine { reach: 4 }.run(bytes, [1], (_, _) => 0) == [3, 2]
  expect Machine { reach: 4 }.run(bytes, [0], (_, _) => 0) == [4, 5]
}

test "that decides which of them gets the last short local" {
  text = "inputs c; {"t = neg c;".repeat(254)} {early_x("if c")}; outputs x"
  expect listing.size(lines_for(text)) == 1298
}
