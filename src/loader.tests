test "a jump has to land on an instruction, or at the code's end" {
  expect load([0x2d, 0x01]) fails :bad_jump(0)
  expect load([0x2d, 0xfd]) fails :bad_jump(0)
  expect load([0x2d, 0xff]) fails :bad_jump(0)
  expect load([0x2d, 0x01, 0x21, 0x05]) fails :bad_jump(0)
  expect load([0x21, 0x05, 0x48, 0xff, 0xff, 0xff, 0x7f]) fails :bad_jump(2)
  expect load([0x21, 0x05, 0x4b, 0x00, 0x00, 0x00, 0x80]) fails :bad_jump(2)
}

test "an offset counts the bytes that are there, even if a number is wider than it needs to be" {
  // The instructions start at bytes 0, 5 and 8, and the code ends at 11.
  offset = each(-10..=5)
  bytes = concat([[0x23, 1, 0, 0, 0, 0x47], u16.wrap(offset).le_bytes(), [0x25, 1, 0]])
  if [-8, -3, 0, 3].find(offset) is some(target) {
    expect load(bytes).targets[1] == target
  } else {
    expect load(bytes) fails :bad_jump(5)
  }
}
