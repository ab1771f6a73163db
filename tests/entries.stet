// Counts the stack's entries by following every path through some bytes. It shares only the decoder
// with the package.

import stackgen { Instruction }

// Returns the most entries at the start or after any instruction. No loop may grow the stack.
pub fn most(bytes: [u8], input_count: Size) -> Int {
  code = stackgen.disassemble(bytes) catch _ { panic("the bytes are damaged") }
  var by_offset = Map<Int, Instruction>(), size = 0
  for next in code {
    by_offset[size] = next
    size += next.size()
  }

  // Each of these is an offset, and a count of entries that some path gets there with.
  var pending: List<(Int, Int)> = [(0, input_count)], seen = Set<(Int, Int)>()
  var greatest = 0
  while pending.pop() is some((offset, count)) {
    if not seen.add((offset, count)) { continue }
    greatest = max(greatest, count)
    next = by_offset.get(offset) else continue
    (popped, pushed) = pops_and_pushes(next)
    (end, left) = (offset + next.size(), count - popped + pushed)
    if next is :jump(_, distance) { pending.push((end + distance, left)) }
    if next is not :jump(:always, _) { pending.push((end, left)) }
  }

  greatest
}

fn pops_and_pushes(next: Instruction) -> (Int, Int) {
  match next {
    :push(_) | :pick(_) | :load(_) => (0, 1)
    :roll(_) | :tee(_) | :jump(:always, _) => (0, 0)
    :drop | :store(_) | :jump(_, _) => (1, 0)
    :compute(operation) => (operation.operand_count, 1)
    :call(action) => (action.operand_count, Int(action.has_result))
  }
}
