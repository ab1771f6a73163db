fn stack_after(instructions: [Instruction], inputs: [i32], reach: Reach = 3) -> List<i32> {
  Machine { reach }.run(instruction.encode(instructions), inputs, (_, _) => 0)
}

expect stack_after([:pick(2)], [1, 2, 3]) == [1, 2, 3, 1]
expect stack_after([:roll(2)], [1, 2, 3]) == [2, 3, 1]
expect stack_after([:drop, :push(500)], [1, 2]) == [1, 500]
expect stack_after([:store(0), :tee(1), :load(0), :load(1)], [1, 2]) == [1, 2, 1]
expect stack_after([:compute(:sub)], [9, 5, 3]) == [9, 2]

test "nothing gets beyond the machine's reach" {
  action = Action { number: 0, operand_count: 3 }
  deep = each(Instruction.pick(2), :roll(2), :compute(:select), :call(action))
  expect stack_after([:push(3), deep], [1, 2], reach: 2) fails Fault.out_of_reach(1)
}

expect stack_after([:drop, :drop], [1]) fails Fault.underflow(1)
expect stack_after([:store(0), :load(1)], [1]) fails Fault.unset_local(1)

test "the host gets an action's operands in order, and only a result is pushed" {
  ask = Action { number: 1, operand_count: 2, has_result: true }
  tell = Action { number: 2, operand_count: 1 }
  bytes = instruction.encode([:call(ask), :pick(0), :call(tell)])
  var calls = List<Text>()
  stack = Machine { reach: 2 }.run(bytes, [7, 8], (action, operands) => {
    calls.push("{action.number}: {operands}")
    40
  })

  expect stack == [40] and calls == ["1: [7, 8]", "2: [40]"]
}

data OutOfInk {}

test "the host's failure stops the run" {
  bytes = instruction.encode([:call(Action { number: 0, operand_count: 0 })])
  expect Machine { reach: 1 }.run(bytes, [], (_, _) => fail OutOfInk {}) fails OutOfInk {}
}

// Returns the actions that the host is given, and then why the run stopped.
fn story_of(bytes: [u8]) -> Text {
  var story = ""
  _ = Machine { reach: 2 }.run(bytes, [1, 2, 3], (action, _) => {
    story.add("{action.number}, ")
    0
  }) catch e {
    return "{story}{e}"
  }

  story
}

test "a call that faults never gets to the host, and nor does a later one" {
  expect story_of([0x50, 7, 0x56, 8, 0x50, 9])
    == "7, instruction 1 reaches deeper than the machine allows"
  expect story_of([0x54, 7, 0x54, 8, 0x50, 9])
    == "7, instruction 1 reaches below the bottom of the stack"
}

test "damaged bytes are refused before any action" {
  expect story_of([0x50, 7, 0x7f]) == "byte 2 isn't an opcode"
  expect story_of([0x50, 7, 0x50]) == "the instruction at byte 2 is incomplete"
  expect story_of([0x50, 7, 0x2d, 2, 0x2d, 1])
    == "the jump at byte 4 doesn't land on an instruction"
}

fn run_bytes(bytes: [u8], inputs: [i32]) -> List<i32> {
  Machine { reach: 2 }.run(bytes, inputs, (_, _) => 0)
}

test "a jump that tests the top pops it" {
  expect run_bytes([0x46, 0x01, 0xa7], [0]) == [] and run_bytes([0x46, 0x01, 0xa7], [5]) == [7]
  expect run_bytes([0x49, 0x01, 0xa7], [0]) == [7] and run_bytes([0x49, 0x01, 0xa7], [5]) == []
  expect run_bytes([each(u8(0x46), 0x49), 0x01, 0xa7], []) fails Fault.underflow(0)
  expect run_bytes([0x2d, 0x00], [4]) == [4] and run_bytes([0x2d, 0x00], []) == []
}

expect story_of([0x2d, 0xfe]) == "instruction 0 would exceed the limit on jumps backward"

// Counts the top down to 0, so it jumps back one time fewer than that. It also jumps forward.
const countdown = instruction.encode([
  :jump(:always, 0),
  :push(1),
  :compute(:sub),
  :pick(0),
  :jump(:if_not_zero, -7),
])

test "only a jump backward that's taken counts toward the limit" {
  jump_limit = each(0, 1, 5)
  machine = Machine { reach: 2 }
  expect machine.run(countdown, [i32(jump_limit + 1)], (_, _) => 0, jump_limit) == [0]
  expect machine.run(
    countdown,
    [i32(jump_limit + 2)],
    (_, _) => 0,
    jump_limit,
  ) fails Fault.too_many_jumps(4)
}

test "the limit is a million unless it's given" {
  expect run_bytes(countdown, [1_000_001]) == [0]
  expect run_bytes(countdown, [1_000_002]) fails Fault.too_many_jumps(4)
}

// Returns how many calls a run makes, and how it ends.
fn ending_of(bytes: [u8], inputs: [i32], jump_limit: Size = 1_000_000) -> Text {
  var calls = 0
  stack = Machine { reach: 4 }.run(bytes, inputs, (_, _) => {
    calls += 1
    0
  }, jump_limit) catch e {
    return "{calls} calls, {e}"
  }

  "{calls} calls, {stack.size} entries"
}

test "a loop that only pushes is stopped when the stack's room runs out" {
  bytes = List.filled(126, u8(0xa0)) + [u8(0x2d), 0x80]
  inputs: List<i32> = if each(true, false) { [] } else { [1, 2, 3] }
  expect ending_of(bytes, inputs, each(521, 1_000_000))
    == "0 calls, instruction 17 would overflow the stack"
  expect ending_of(bytes, inputs, 520)
    == "0 calls, instruction 126 would exceed the limit on jumps backward"
}

test "a run may fill its room exactly" {
  bytes: List<u8> = [0x00, 0xa1, 0x34, 0x00, 0x49, 0xfa]
  expect run_bytes(bytes, [3]) == [3, 2, 1, 0]
  expect ending_of(bytes, [65_540]) == "0 calls, 65541 entries"
  expect ending_of(bytes, [65_541]) == "0 calls, instruction 1 would overflow the stack"
}

// Runs two instructions on a stack that has just filled its room. Only local 0 has a value.
fn ending_when_full(first: Instruction, second: Instruction = :drop) -> Text {
  filler: List<u8> = [0x00, 0xa1, 0x34, 0x00, 0x49, 0xfa, 0xa0, 0xa0, 0x2a, 0x00]
  ending_of(filler + instruction.encode([first, second]), [65_544])
}

test "whatever would grow a full stack faults, and performs no action" {
  ask = Action { number: 0, operand_count: 0, has_result: true }
  expect ending_when_full(each(Instruction.push(1000), :pick(3), :load(0), :call(ask)))
    == "0 calls, instruction 8 would overflow the stack"
}

test "anything else runs on a full stack" {
  expect ending_when_full(each(Instruction.roll(3), :tee(1), :compute(:neg), :jump(:always, 0)))
    == "0 calls, 65546 entries"
  expect ending_when_full(:drop, :push(0)) == "0 calls, 65547 entries"
  (operand_count, has_result) = each((u8(0), false), (u8(1), true))
  expect ending_when_full(:call(Action { number: 0, operand_count, has_result }))
    == "1 calls, 65546 entries"
}

test "an instruction's other faults come before an overflow" {
  expect ending_when_full(:pick(4))
    == "0 calls, instruction 8 reaches deeper than the machine allows"
  expect ending_when_full(:load(1)) == "0 calls, instruction 8 loads a local that has no value"
}
