// The exact code for small blocks, each of which shows one of the generator's choices.

import stackgen { Effort }
import ./short { code }

test "values that are already in place cost nothing" {
  expect code("") == ""
  expect code("inputs a b c d; outputs a b c d", reach: 1) == ""
  expect code("inputs a b c; t = mul b c; u = sub a t; outputs u") == "mul, sub"
}

test "a value is copied until its last use, which moves it" {
  expect code("inputs a; t = mul a a; outputs t") == "dup, mul"
  expect code("inputs a b; call plot a; call plot a; outputs b") == "pick 1, call 0, swap, call 0"
  expect code("inputs a c b; t = select a b c; outputs t") == "swap, select"
}

test "unused values are dropped, but an action always runs" {
  expect code("inputs a b; t = add a b; outputs b") == "swap, drop"
  expect code("t = call next_key") == "call 1, drop"
}

test "a local is used only when the stack is too deep" {
  text = "inputs a b c; call plot a; call plot c; call plot b"
  expect code(text, reach: 3) == "roll 2, call 0, call 0, call 0"
  expect code(text, reach: 1) == "store 1, store 0, call 0, load 1, call 0, load 0, call 0"
}

test "operands are swapped where the operation allows it" {
  expect code("inputs a b; t = add b a; outputs t") == "add"
  expect code("inputs a b; t = lt b a; outputs t") == "gt"
  expect code("inputs a; t = ge 5 a; outputs t") == "push 5, le"
  expect code("inputs a b; t = sub b a; outputs t") == "swap, sub"
}

test "swapping copies the deeper operand while it's still in reach" {
  expect code("inputs a b; t = le b a; outputs a b t", reach: 2) == "pick 1, pick 1, ge"
}

test "independent calculations are put in the order that they're needed" {
  expect code("inputs a b; x = neg a; y = abs b; call plot y; call plot x")
    == "abs, call 0, neg, call 0"
  expect code("inputs a b; x = neg a; y = abs b; t = lt x y; outputs t") == "abs, swap, neg, gt"
}

test "actions stay in order, even where that costs a shuffle" {
  expect code("a = call next_key; b = call next_key; t = sub b a; outputs t")
    == "call 1, call 1, swap, sub"
}

test "an operand is pushed early if it belongs beneath a calculation" {
  expect code("t = mul 3 4; u = sub 5 t; outputs u") == "push 5, push 3, push 4, mul, sub"
  expect code("t = neg 4; outputs 1 2 3 t", reach: 1) == "push 1, push 2, push 3, push 4, neg"
}

test "an operand isn't pushed early if it would be in the way" {
  expect code("inputs a b; t = div a b; u = sub 5 t; outputs u") == "div, push 5, swap, sub"
}

test "a long constant is copied if it stays in reach" {
  effort = each(Effort.all)
  expect code("call plot 1000; call plot 1000", 4, effort) == "push 1000, dup, call 0, call 0"
}

test "otherwise it goes in a local, but only if that's shorter than pushing it again" {
  expect code("outputs 100000 1 100000", reach: 1) == "push 100000, tee 0, push 1, load 0"
  expect code("outputs 1000 1 1000", reach: 1) == "push 1000, push 1, push 1000"
}

test "an unused input can wait until it comes to the top" {
  expect code("inputs a b; call plot b") == "call 0, drop"
}

test "a value is moved up to keep it in reach, where that's shorter than saving it" {
  expect code("inputs a b; t = neg a; outputs b t a", reach: 2) == "swap, dup, neg, swap"
}
