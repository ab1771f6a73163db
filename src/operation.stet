// The machine's calculations. Each has an answer for all operands and no side effect, which is what
// lets the generator reorder them, and leave out those that nothing uses.

// An operation's opcode comes from its position here, and the jumps' opcodes follow the last one's.
pub table Operation | operand_count: Size {
  neg               | 1
  abs               | 1
  invert            | 1
  add               | 2
  sub               | 2
  mul               | 2
  div               | 2
  rem               | 2
  min               | 2
  max               | 2
  bit_and           | 2
  bit_or            | 2
  bit_xor           | 2
  shl               | 2
  shr               | 2
  eq                | 2
  ne                | 2
  lt                | 2
  le                | 2
  gt                | 2
  ge                | 2
  select            | 3
}

// The machine's numbers are 32 bits wide, and its arithmetic wraps.
pub fn Operation.apply(self, operands: [i32]) -> i32 {
  require operands.size == @operand_count

  a = operands[0]
  match self {
    :neg => i32(0) -% a
    :abs => if a < 0 { i32(0) -% a } else { a }
    :invert => ~a
    :add => a +% operands[1]
    :sub => a -% operands[1]
    :mul => a *% operands[1]
    :div => if operands[1] == 0 { 0 } else { i32.wrap(Int(a) / operands[1]) }
    :rem => if operands[1] == 0 { a } else { i32(Int(a) % operands[1]) }
    :min => min(a, operands[1])
    :max => max(a, operands[1])
    :bit_and => a & operands[1]
    :bit_or => a | operands[1]
    :bit_xor => a ^ operands[1]
    :shl => a <<% (operands[1] & 31)
    :shr => a >> (operands[1] & 31)
    :eq => i32(a == operands[1])
    :ne => i32(a != operands[1])
    :lt => i32(a < operands[1])
    :le => i32(a <= operands[1])
    :gt => i32(a > operands[1])
    :ge => i32(a >= operands[1])
    :select => if a != 0 { operands[1] } else { operands[2] }
  }
}

// Returns the operation that gives the same answer from two operands in the opposite order.
pub fn Operation.mirrored(self) -> Operation? {
  claim if result is some(mirror) {
    @operand_count == 2 and mirror.operand_count == 2 and every a: i32 {
      every b: i32 { mirror.apply([b, a]) == @apply([a, b]) }
    }
  }

  match self {
    :add | :mul | :min | :max | :bit_and | :bit_or | :bit_xor | :eq | :ne => self
    :lt => :gt
    :le => :ge
    :gt => :lt
    :ge => :le
    :neg | :abs | :invert | :sub | :div | :rem | :shl | :shr | :select => none
  }
}
