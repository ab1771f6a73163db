// The greatest depth of small blocks, and limits on it.

import stackgen { Bytecode, Effort, TooDeep, TooManyOperands }
import ./short { compile, story }

fn sizes(code: Bytecode) -> Text {
  "{code.bytes.size} of {code.plain_size} bytes, {code.greatest_depth} deep"
}

const circle = "inputs x y; xx = mul x x; yy = mul y y; total = add xx yy; "
  + "is_inside = gt 100 total; call plot is_inside; outputs total"

test "a copy counts toward the depth" {
  code = compile(circle, reach: 2)
  expect sizes(code) == "12 of 38 bytes, 3 deep"
  expect story(code.bytes, [3, 4], reach: 2) == "plots [1], leaves [25]"
}

test "with no space for a copy, a value goes in a local" {
  (roomy, cramped) =
    (compile(circle, reach: 2, stack_limit: 3), compile(circle, reach: 2, stack_limit: 2))
  expect sizes(roomy) == "12 of 38 bytes, 3 deep"
  expect sizes(cramped) == "22 of 38 bytes, 2 deep"
  expect story(each(roomy, cramped).bytes, [3, 4], reach: 2) == "plots [1], leaves [25]"
}

fn subtractions() -> Text {
  "inputs t; {List.filled_by(90, at => "t = sub {at + 1} t;").join("")} outputs t"
}

test "90 subtractions go 91 deep" {
  code = compile(subtractions())
  expect sizes(code) == "184 of 544 bytes, 91 deep"
  expect story(code.bytes, [7]) == "plots [], leaves [52]"
}

test "they keep to a lower limit for at most a swap each" {
  (stack_limit, most_bytes) = each((91, 184), (48, 270), (2, 270))
  code = compile(subtractions(), stack_limit: stack_limit)
  expect code.greatest_depth <= stack_limit
    and code.bytes.size <= most_bytes
    and code.plain_size == 544
  expect story(code.bytes, [7]) == "plots [], leaves [52]"
}

test "a block with no code is as deep as its inputs" {
  is_limited = each(true, false)
  expect sizes(compile("", stack_limit: if is_limited { 2 } else { none }))
    == "0 of 0 bytes, 0 deep"
  expect sizes(
    compile("inputs a b c; outputs a b c", stack_limit: if is_limited { 3 } else { none })
  ) == "0 of 12 bytes, 3 deep"
}

test "the start counts, and so does the end" {
  expect compile(each("inputs a b c", "outputs 1 2 3")).greatest_depth == 3
}

test "a path that no input takes counts too" {
  code = compile("if 0; call box 1 2 3 4; end")
  expect code.greatest_depth == 4 and story(code.bytes, []) == "plots [], leaves []"
  expect compile("while 1; end; outputs 1 2 3").greatest_depth == 3
}

const rows =
  "inputs y rows; while rows; call plot y; y = add y 14; rows = sub rows 1; end; outputs y"

test "a loop is as deep as one pass" {
  code = compile(rows)
  expect sizes(code) == "15 of 44 bytes, 3 deep"
  expect story(code.bytes, [10, 3]) == "plots [10, 24, 38], leaves [52]"
}

test "a loop's test needs space for its condition" {
  code = compile(rows, stack_limit: 2)
  expect sizes(code) == "28 of 44 bytes, 2 deep"
  expect story(code.bytes, [10, 3]) == "plots [10, 24, 38], leaves [52]"
}

test "a loop can rotate more names than the limit, in no more than the plain size" {
  text = "inputs n; a = 1; b = 2; c = 3; while n; t = a; a = b; b = c; c = t; n = sub n 1; end; "
    + "call plot a; call plot b; call plot c"
  stack_limit = each(2, 3, 4)
  code = compile(text, stack_limit: stack_limit)
  expect code.greatest_depth <= stack_limit and code.bytes.size <= code.plain_size
  expect story(code.bytes, [4]) == "plots [2, 3, 1], leaves []"
}

test "too many inputs or outputs are refused, with the larger count" {
  expect compile("inputs a b c; outputs a b c", stack_limit: 2) fails TooDeep {
    depth_needed: 3,
    stack_limit: 2,
  }

  expect compile("inputs a b c d; outputs a b c", stack_limit: 2) fails TooDeep {
    depth_needed: 4,
    stack_limit: 2,
  }

  text = "inputs a b c; outputs 1 2 3 4 5"
  expect compile(text, stack_limit: 5).greatest_depth == 5
  expect compile(text, stack_limit: 4) fails TooDeep { depth_needed: 5, stack_limit: 4 }
  expect compile(text, stack_limit: 2) fails TooDeep { depth_needed: 5, stack_limit: 2 }
}

test "so are too many operands, even if unused, and the reach's refusal comes first" {
  text = "x = select 1 2 3"
  expect compile(text, stack_limit: 2) fails TooDeep { depth_needed: 3, stack_limit: 2 }
  expect compile(text, reach: 2, stack_limit: 2) fails TooManyOperands {
    operand_count: 3,
    reach: 2,
  }

  expect sizes(compile(text, stack_limit: 3)) == "0 of 6 bytes, 0 deep"
}

expect "{TooDeep { depth_needed: 5, stack_limit: 4 }}"
  == "the block needs 5 stack entries, but the limit is 4"

test "a limit can be as high as any integer" {
  expect compile(rows, stack_limit: Int.max_value()) == compile(rows)
}

test "a limit that's met anyway doesn't lead the search astray" {
  text = "inputs a b c; t = neg b; outputs c b t"
  expect sizes(compile(text, reach: 2)) == "9 of 17 bytes, 3 deep"
  expect compile(text, reach: 2, stack_limit: 3) == compile(text, reach: 2)
}

// Puts 46 names in place of each U.
fn widened(text: Str) -> Text {
  text.replace("U", List.filled_by(46, at => "u{at + 1}").join(" "))
}

const beneath: List<i32> = List.filled_by(46, at => i32(at + 1))

test "a branch above a nearly full stack leaves the entries beneath it alone" {
  set_time_limit(120s)
  text = widened("inputs U a b; if a; b = sub a b; end; outputs U b")
  code = compile(text, effort: each(Effort.all), stack_limit: 48)
  expect sizes(code) == "9 of 211 bytes, 48 deep" and code.local_count == 1
  expect story(code.bytes, beneath + [7, 3]) == "plots [], leaves {beneath + [4]}"
  expect sizes(compile(text)) == "8 of 211 bytes, 49 deep"
}

test "so does a loop" {
  code = compile(widened(rows.replace("puts", "puts U")), stack_limit: 48)
  expect code.bytes.size <= 28 and code.greatest_depth == 48
  expect story(code.bytes, beneath + [10, 3]) == "plots [10, 24, 38], leaves {beneath + [52]}"
}

test "an entry that only gets a second name is left alone too" {
  text = widened("inputs U a b; second = u3; if a; b = sub a b; end; outputs U b")
  expect sizes(compile(text, stack_limit: 48)) == "9 of 211 bytes, 48 deep"
}

test "but the code is still no longer than with that entry kept, and just those beneath left out" {
  text = "inputs U u c f d; f = sub c 1000; second = u; g = neg 0; outputs U u 5 g c f"
  above = compile(widened(text), reach: 3, effort: :quick, stack_limit: 51)
  alone = compile(text.replace("U", ""), reach: 3, effort: :quick, stack_limit: 5)
  expect above.bytes.size <= alone.bytes.size
}

test "only as many untouched inputs are saved as a statement needs space for" {
  code = compile(widened("inputs U c; if c; call box 1 2 3 4; end; outputs U"), stack_limit: 47)
  expect code.local_count <= 4 and code.greatest_depth == 47
  expect story(code.bytes, beneath + [1]) == "plots [1, 2, 3, 4], leaves {beneath}"
}

test "an untouched input isn't left out if the rest would have a limit below 2" {
  text = "inputs u v a; t = sub 1 a; outputs u v t"
  cramped = compile(text, stack_limit: 3)
  roomy = if each(true, false) { compile(text, stack_limit: 4) } else { compile(text) }
  expect cramped.bytes.size == 9 and cramped.local_count == 1 and cramped.greatest_depth == 3
  expect roomy.bytes.size == 3 and roomy.local_count == 0 and roomy.greatest_depth == 4
  expect story(each(cramped, roomy).bytes, [8, 9, 5]) == "plots [], leaves [8, 9, -4]"
}

test "an input that's promised twice isn't untouched" {
  code = compile("inputs u a b; t = sub a b; t = mul t a; outputs u t u", stack_limit: 3)
  expect sizes(code) == "10 of 26 bytes, 3 deep"
  expect story(code.bytes, [9, 7, 3]) == "plots [], leaves [9, 28, 9]"
}
