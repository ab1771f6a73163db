const lowest: i32 = -2_147_483_648
const highest: i32 = 2_147_483_647

test "each operation on ordinary numbers" {
  operands: [i32; 3] = [-14, 3, 9]
  answers = Operation.all.map(operation => {
    "{operation.name}={operation.apply(operands[..operation.operand_count])}"
  })

  expect answers.join(" ")
    == "neg=14 abs=14 invert=13 add=-11 sub=-17 mul=-42 div=-4 rem=-2 "
      + "min=-14 max=3 bit_and=2 bit_or=-13 bit_xor=-15 shl=-112 shr=-2 "
      + "eq=0 ne=1 lt=1 le=1 gt=0 ge=0 select=3"
}

test "comparisons of equal numbers" {
  expect each(Operation.eq, :le, :ge).apply([4, 4]) == 1
  expect each(Operation.ne, :lt, :gt).apply([4, 4]) == 0
}

test "arithmetic wraps" {
  expect Operation.add.apply([highest, 1]) == lowest
  expect Operation.div.apply([lowest, -1]) == lowest
  expect Operation.rem.apply([lowest, -1]) == 0
  expect each(Operation.neg, :abs).apply([lowest]) == lowest
}

expect Operation.div.apply([7, 0]) == 0 and Operation.rem.apply([7, 0]) == 7
expect Operation.shl.apply([1, 33]) == 2 and Operation.shr.apply([lowest, -1]) == -1
expect Operation.select.apply([0, 1, 2]) == 2

// README.md's arithmetic, in wide numbers that haven't been wrapped yet.
fn exact_answer(operation: Operation, a: Int, b: Int, c: Int) -> Int {
  quotient = if b == 0 { 0 } else { a.sign() * b.sign() * (a.abs() / b.abs()) }
  scale = Int(2).pow(b.floor_mod(32))
  match operation {
    :neg => -a
    :abs => a.abs()
    :invert => -a - 1
    :add => a + b
    :sub => a - b
    :mul => a * b
    :div => quotient
    :rem => a - quotient * b
    :min => (a + b - (a - b).abs()) / 2
    :max => (a + b + (a - b).abs()) / 2
    :bit_and => a & b
    :bit_or => a + b - (a & b)
    :bit_xor => a + b - 2 * (a & b)
    :shl => a * scale
    :shr => a.floor_div(scale)
    :eq => Int(a == b)
    :ne => Int(a != b)
    :lt => Int(a < b)
    :le => Int(a <= b)
    :gt => Int(a > b)
    :ge => Int(a >= b)
    :select => if a == 0 { c } else { b }
  }
}

fn expect_exact(a: i32, b: i32, c: i32) {
  for operation in Operation.all {
    expect operation.apply([a, b, c][..operation.operand_count])
      == i32.wrap(exact_answer(operation, a, b, c))
  }
}

test "each operation gives its exact answer, wrapped" (a: i32, b: i32, c: i32) {
  expect_exact(a, b, c)
}

test "it does so at the edges too" {
  edges: List<i32> = [lowest, lowest + 1, -33, -32, -2, -1, 0, 1, 2, 16, 31, 32, highest]
  for a in edges {
    for b in edges { expect_exact(a, b, 7) }
  }
}
