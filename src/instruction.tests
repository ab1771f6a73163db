test "the bytes are those in README.md's table" {
  expect encode([:pick(0), :pick(15), :roll(1), :drop]) == [0x00, 0x0f, 0x11, 0x20]
  expect encode([:push(-32), :push(0), :push(95)]) == [0x80, 0xa0, 0xff]
  expect encode([:push(-33), :push(300)]) == [0x21, 0xdf, 0x22, 0x2c, 0x01]
  expect encode([:push(0x1234_5678)]) == [0x23, 0x78, 0x56, 0x34, 0x12]
  expect encode([:load(7), :store(256), :tee(65_536)]) == [0x24, 7, 0x28, 0, 1, 0x2c, 0, 0, 1, 0]
  expect encode([:compute(:neg), :compute(:select)]) == [0x30, 0x45]
  expect encode([:call(Action { number: 9, operand_count: 2 })]) == [0x54, 9]
  expect encode([:call(Action { number: 9, operand_count: 16, has_result: true })]) == [0x71, 9]
}

test "a jump takes its shortest form" {
  (when, opcode) =
    each((When.always, u8(0x2d)), (When.if_zero, u8(0x46)), (When.if_not_zero, u8(0x49)))
  expect encode([:jump(when, 127), :jump(when, -128)]) == [opcode, 0x7f, opcode, 0x80]
  expect encode([:jump(when, 128)]) == [opcode + 1, 0x80, 0]
  expect encode([:jump(when, -32_768)]) == [opcode + 1, 0, 0x80]
  expect encode([:jump(when, 32_768)]) == [opcode + 2, 0, 0x80, 0, 0]
}

expect "{When.all.map(when => Instruction.jump(when, -2))}"
  == "[jump -2, jump_if_zero -2, jump_if_not_zero -2]"

test "instructions read back as they were written" (instructions: List<Instruction>) {
  expect decode(encode(instructions)) == instructions
}

test "numbers on each side of a width's limit read back" {
  edge = each(32, 96, 128, 256, 32_768, 65_536) + each(-1..=1)
  instructions: List<Instruction> = [:push(i32(edge)), :push(i32(-edge)), :load(u32(edge))]
  expect decode(encode(instructions)) == instructions
}

test "an unassigned opcode is refused" {
  expect decode([0x20, each(u8(0x4c), 0x4f, 0x72, 0x7f)]) fails :unknown_opcode(1)
}

expect decode([0x20, 0x22, 1]) fails :truncated(1)
expect decode([0x50]) fails :truncated(0)

test "a number may be written in more bytes than it needs" {
  expect decode([0x21, 0xff, 0x22, 0xff, 0xff, 0x23, 5, 0, 0, 0])
    == [:push(-1), :push(-1), :push(5)]
  expect decode([0x25, 1, 0, 0x29, 2, 0, 0, 0, 0x2b, 3, 0]) == [:load(1), :store(2), :tee(3)]
}

test "every opcode is read as one that's written the same way, unless it's unassigned" {
  opcode = u8(each(0..256))
  bytes: List<u8> = [opcode, 0x80, 0x81, 0x82, 0x83]
  if opcode is 0x4c..=0x4f | 0x72..=0x7f {
    expect decode(bytes) fails :unknown_opcode(0)
  } else {
    expect encode(decode(bytes)) == bytes
  }
}
