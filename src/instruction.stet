// The machine's instructions, and their bytes. README.md has the table of opcodes.

must only panic explicitly

import cursor { Cursor }
import ./opcodes { bytes_of, bytes_of_all, start_of }
import ./operation { Operation }

// An opcode has four bits for a depth.
pub const max_reach = 16

// How many of the stack's top entries a machine can get at.
pub type Reach = Int where 1 <= it <= max_reach

// A position in the stack, where the top is 0.
pub type Depth = Int where 0 <= it < max_reach

pub type OperandCount = u8 where it <= max_reach

// Something that the host does, such as drawing a line or reading a setting. What each number means
// is up to the host.
pub data Action { number: u8, operand_count: OperandCount, has_result: Bool = false }

// When a jump is taken. One that depends on the top entry pops it.
pub table When | operand_count: Size {
  always       | 0
  if_zero      | 1
  if_not_zero  | 1
}

pub type Instruction =
  | push(i32)
  | pick(Depth)  // Copies an entry to the top.
  | roll(Depth)  // Moves an entry to the top.
  | drop
  | load(u32)
  | store(u32)  // Pops the top into a local.
  | tee(u32)    // Copies the top into a local.
  | compute(Operation)
  | call(Action)
  | jump(When, i32)  // The offset counts bytes from the jump's end.

// Each case has the offset at which the instruction starts.
pub type Damaged = unknown_opcode(Size) | truncated(Size) | bad_jump(Size)

Damaged is Shown {
  fn text(self) -> Text {
    match self {
      :unknown_opcode(offset) => "byte {offset} isn't an opcode"
      :truncated(offset) => "the instruction at byte {offset} is incomplete"
      :bad_jump(offset) => "the jump at byte {offset} doesn't land on an instruction"
    }
  }
}

// The first opcode of each group.
const pick_opcode = 0x00
const roll_opcode = 0x10
const drop_opcode = 0x20
const push_opcode = 0x21
const load_opcode = 0x24
const store_opcode = 0x27
const tee_opcode = 0x2a
const jump_opcode = 0x2d
const compute_opcode = 0x30
const jump_if_zero_opcode = 0x46
const jump_if_not_zero_opcode = 0x49
const call_opcode = 0x50
const small_push_opcode = 0x80

// The numbers that are pushed by an opcode alone.
const lowest_small = -32
const highest_small = 95

// Returns how many of the stack's top entries the instruction gets at.
pub fn Instruction.reach(self) -> Int {
  match self {
    :push(_) | :load(_) => 0
    :drop | :store(_) | :tee(_) => 1
    :pick(depth) | :roll(depth) => depth + 1
    :compute(operation) => operation.operand_count
    :call(action) => action.operand_count
    :jump(when, _) => when.operand_count
  }
}

// Returns the instruction's length in bytes.
pub fn Instruction.size(self) -> Int {
  claim result == bytes_of(self).size

  match self {
    :pick(_) | :roll(_) | :drop | :compute(_) => 1
    :call(_) => 2
    :push(number) => if is_small(number) { 1 } else { 1 + number_width(number).size }
    :load(local) | :store(local) | :tee(local) => 1 + local_width(local).size
    :jump(_, offset) => 1 + number_width(offset).size
  }
}

Instruction is Shown {
  fn text(self) -> Text {
    match self {
      :push(number) => "push {number}"
      :pick(0) => "dup"
      :pick(depth) => "pick {depth}"
      :roll(1) => "swap"
      :roll(depth) => "roll {depth}"
      :drop => "drop"
      :load(local) => "load {local}"
      :store(local) => "store {local}"
      :tee(local) => "tee {local}"
      :compute(operation) => operation.name
      :call(action) => "call {action.number}"
      :jump(:always, offset) => "jump {offset}"
      :jump(when, offset) => "jump_{when.name} {offset}"
    }
  }
}

// An instruction that's followed by a number has an opcode for each of these, in this order.
table Width | size: Int {
  byte      | 1
  half      | 2
  word      | 4
}

fn is_small(number: i32) -> Bool { lowest_small <= number <= highest_small }

table number_width(number: i32) -> Width {
  -128..=127       => :byte
  -32_768..=32_767 => :half
  else             => :word
}

table local_width(local: u32) -> Width {
  0..=255      => :byte
  256..=65_535 => :half
  else         => :word
}

table first_opcode_of(when: When) -> u8 {
  :always      => jump_opcode
  :if_zero     => jump_if_zero_opcode
  :if_not_zero => jump_if_not_zero_opcode
}

pub fn encode(instructions: [Instruction]) -> List<u8> {
  claim result == bytes_of_all(instructions)
  claim result.size == instructions.sum(instruction => instruction.size())

  var bytes = List<u8>()
  for instruction in instructions { put_instruction(edit bytes, instruction) }
  bytes
}

fn put_instruction(edit bytes: List<u8>, instruction: Instruction) {
  claim bytes == old bytes + bytes_of(instruction)
  claim bytes.size == old bytes.size + instruction.size()

  match instruction {
    :push(number) if is_small(number) => bytes.push(u8(small_push_opcode + number - lowest_small))
    :push(number) => put_wide(edit bytes, push_opcode, number_width(number), u32.wrap(number))
    :pick(depth) => bytes.push(u8(pick_opcode + depth))
    :roll(depth) => bytes.push(u8(roll_opcode + depth))
    :drop => bytes.push(drop_opcode)
    :load(local) => put_wide(edit bytes, load_opcode, local_width(local), local)
    :store(local) => put_wide(edit bytes, store_opcode, local_width(local), local)
    :tee(local) => put_wide(edit bytes, tee_opcode, local_width(local), local)
    :compute(operation) => bytes.push(u8(compute_opcode + Int(operation)))
    :call(action) => {
      bytes.push(call_opcode + 2 * action.operand_count + u8(action.has_result))
      bytes.push(action.number)
    }
    :jump(when, offset) => {
      put_wide(edit bytes, first_opcode_of(when), number_width(offset), u32.wrap(offset))
    }
  }
}

inline fn put_wide(edit bytes: List<u8>, first_opcode: u8, width: Width, bits: u32) {
  require first_opcode < call_opcode

  bytes.push(first_opcode + u8(Int(width)))
  bytes.extend(bits.le_bytes()[..width.size])
}

// This doesn't look at where jumps land. `loader.load` does.
pub fn decode(bytes: [u8]) -> List<Instruction> fails Damaged {
  // Decoding undoes encoding.
  claim every code: List<Instruction> {
    if bytes == bytes_of_all(code) { succeeds and result == code }
  }

  var instructions = List<Instruction>(), input = cursor.new(bytes)
  while not input.is_at_end() {
    decreases input.remaining()
    invariant every code: List<Instruction> {
      if bytes == bytes_of_all(code) {
        instructions.size <= code.size
          and instructions == code[..instructions.size]
          and input.rest == bytes_of_all(code[instructions.size..])
      }
    }

    offset = input.position()
    next = read_instruction(edit input) catch _ { fail :truncated(offset) }
    instructions.push(next else fail :unknown_opcode(offset))
  }

  instructions
}

// Returns the offset of each instruction in bytes that decode, and then that of their end. A number
// may be wider than it needs to be, so these don't follow from the instructions.
pub fn starts_in(bytes: [u8]) -> List<Size> {
  claim every code: List<Instruction> {
    if bytes == bytes_of_all(code) {
      result.size == code.size + 1 and every at, start in result { start == start_of(code, at) }
    }
  }

  var starts: List<Size> = [0], input = cursor.new(bytes)
  while not input.is_at_end() {
    decreases input.remaining()
    invariant every code: List<Instruction> {
      if bytes == bytes_of_all(code) {
        1 <= starts.size <= code.size + 1
          and input.rest == bytes_of_all(code[starts.size - 1..])
          and every at, start in starts { start == start_of(code, at) }
      }
    }

    _ = read_instruction(edit input) catch _ { panic("the bytes don't decode") }
    starts.push(input.position())
  }

  starts
}

fn read_instruction(edit input: Cursor) -> Instruction? {
  claim if succeeds { input.remaining() < old input.remaining() }
  claim every next: Instruction {
    if (old input.rest).starts_with(bytes_of(next)) {
      succeeds and result == next and old input.rest == bytes_of(next) + input.rest
    }
  }

  opcode = Int(input.u8())
  match opcode {
    _ if opcode < roll_opcode => :pick(opcode - pick_opcode)
    _ if opcode < drop_opcode => :roll(opcode - roll_opcode)
    _ if opcode < push_opcode => :drop
    _ if opcode < load_opcode => :push(read_number(edit input, Width.all[opcode - push_opcode]))
    _ if opcode < store_opcode => :load(read_local(edit input, Width.all[opcode - load_opcode]))
    _ if opcode < tee_opcode => :store(read_local(edit input, Width.all[opcode - store_opcode]))
    _ if opcode < jump_opcode => :tee(read_local(edit input, Width.all[opcode - tee_opcode]))
    _ if opcode < compute_opcode => read_jump(edit input, :always, opcode)
    _ if opcode < jump_if_zero_opcode => :compute(try Operation.all.get(opcode - compute_opcode))
    _ if opcode < jump_if_not_zero_opcode => read_jump(edit input, :if_zero, opcode)
    _ if opcode < call_opcode => read_jump(edit input, :if_not_zero, opcode)
    _ if opcode < small_push_opcode => {
      shape = u8(opcode - call_opcode)
      operand_count = try OperandCount.of(shape / 2)
      :call(Action { number: input.u8(), operand_count, has_result: shape % 2 == 1 })
    }
    else => :push(i32(opcode - small_push_opcode + lowest_small))
  }
}

fn read_jump(edit input: Cursor, when: When, opcode: Size) -> Instruction? {
  :jump(when, read_number(edit input, try Width.all.get(opcode - first_opcode_of(when))))
}

fn read_number(edit input: Cursor, width: Width) -> i32 {
  match width {
    :byte => i8.wrap(input.u8())
    :half => i16.wrap(input.le16())
    :word => i32.wrap(input.le32())
  }
}

fn read_local(edit input: Cursor, width: Width) -> u32 {
  match width {
    :byte => input.u8()
    :half => input.le16()
    :word => input.le32()
  }
}
