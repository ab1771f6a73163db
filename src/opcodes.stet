// README.md's table of opcodes. It's only for proofs, and shares no constants with the encoder, so
// that a slip there fails the proof.

import ./instruction { Instruction }

pub spec fn bytes_of_all(code: [Instruction]) -> List<u8> { code.flat_map(bytes_of) }

// The offset of an instruction, or of the code's end.
pub spec fn start_of(code: [Instruction], at: Int) -> Int {
  bytes_of_all(code[..max(0, min(at, code.size))]).size
}

// A number takes the fewest bytes that hold it.
pub spec fn bytes_of(instruction: Instruction) -> List<u8> {
  match instruction {
    :pick(depth) => [u8(depth)]
    :roll(depth) => [u8(0x10 + depth)]
    :drop => [0x20]
    :push(number) if -32 <= number <= 95 => [u8(0xa0 + number)]
    :push(number) => with_signed(0x21, number)
    :load(local) => with_local(0x24, local)
    :store(local) => with_local(0x27, local)
    :tee(local) => with_local(0x2a, local)
    :compute(operation) => [u8(0x30 + Int(operation))]
    :call(action) => [u8(0x50 + 2 * action.operand_count + Int(action.has_result)), action.number]
    :jump(:always, offset) => with_signed(0x2d, offset)
    :jump(:if_zero, offset) => with_signed(0x46, offset)
    :jump(:if_not_zero, offset) => with_signed(0x49, offset)
  }
}

spec fn with_signed(first_opcode: u8, number: i32) -> List<u8> {
  if -0x80 <= number < 0x80 { return [first_opcode, u8.wrap(number)] }
  if -0x8000 <= number < 0x8000 { return with_two_bytes(first_opcode +% 1, u32.wrap(number)) }
  with_four_bytes(first_opcode +% 2, u32.wrap(number))
}

spec fn with_local(first_opcode: u8, local: u32) -> List<u8> {
  if local < 0x100 { return [first_opcode, u8(local)] }
  if local < 0x1_0000 { return with_two_bytes(first_opcode +% 1, local) }
  with_four_bytes(first_opcode +% 2, local)
}

spec fn with_two_bytes(opcode: u8, bits: u32) -> List<u8> {
  [opcode, u8.wrap(bits), u8.wrap(bits >> 8)]
}

spec fn with_four_bytes(opcode: u8, bits: u32) -> List<u8> {
  [opcode, u8.wrap(bits), u8.wrap(bits >> 8), u8.wrap(bits >> 16), u8.wrap(bits >> 24)]
}
