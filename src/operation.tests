const lowest: i32 = -2_147_483_648
const highest: i32 = 2_147_483_647

test "each operation on ordinary numbers" {
  operands: [i32; 3] = [-14, 3, 9]
  answers = Operation.all.map(operation => {
    "{operation.name}={operation.apply(operands[..operation.operand_count])}"
  })

  expect answers.join(" ")
    == "neg=14 abs=14 invert=13 add=-11 sub=-17 mul=-42 div=-4 rem=-2 "
      + "min=-14 max=3 bit_and=2 bit_or=-13 bit_xor=-15 shl=-112 shr=-2 "
      + "eq=0 ne=1 lt=1 le=1 gt=0 ge=0 select=3"
}

test "comparisons of equal numbers" {
  expect each(Operation.eq, :le, :ge).apply([4, 4]) == 1
  expect each(Operation.ne, :lt, :gt).apply([4, 4]) == 0
}

test "arithmetic wraps" {
  expect Operation.add.apply([highest, 1]) == lowest
  expect Operation.div.apply([lowest, -1]) == lowest
  expect Operation.rem.apply([lowest, -1]) == 0
  expect each(Operation.neg, :abs).apply([lowest]) == lowest
}

expect Operation.div.apply([7, 0]) == 0 and Operation.rem.apply([7, 0]) == 7
expect Operation.shl.apply([1, 33]) == 2 and Operation.shr.apply([lowest, -1]) == -1
expect Operation.select.apply([0, 1, 2]) == 2
