import ./instruction { Instruction }
import ./machine { Machine }
import ./plain
import ../tests/entries
import ../tests/short

// Locals 0 to 7 start with their own numbers, and a higher source is a constant.
type Source = Int where 0 <= it < 10

fn fetch(node: Source) -> Line {
  Line { instruction: if node < 8 { :load(u32(node)) } else { :push(i32(node)) }, node }
}

test "each local gets its source's old value, with two entries at most" (
  sources: [Source; 8],
  count: Source,
) {
  used = sources.first_items(count)
  stores = List.filled_by(used.size, node => Line { instruction: :store(u32(node)), node })
  bytes = listing.encode(interleaved(used.map(fetch) + stores.reversed()))
  expect entries.most(bytes, 0) <= 2

  numbers = List.filled_by(8, at => i32(at))
  before = instruction.encode(numbers.reversed().map(at => Instruction.store(u32(at))))
  after = instruction.encode(numbers.map(at => Instruction.load(u32(at))))
  expect Machine { reach: 1 }.run(before + bytes + after, numbers, (_, _) => 0)
    == used.map(node => i32(node)) + numbers[used.size..]
}

fn plain_within(stack_limit: Int) -> Text {
  text = "a = 1; b = 2; c = 3; while a; t = a; a = b; b = t; c = t; end"
  chart = short.parse(text).chart
  code = within(stack_limit, plain.translate(chart), chart)
  code.lines.map(line => "{line.instruction}").join(", ")
}

test "the plain version's fills are reordered only if they're too deep" {
  expect plain_within(3)
    == "push 1, push 2, push 3, store 2, store 1, store 0, load 0, jump_if_zero 14, "
      + "load 1, load 0, load 0, store 2, store 1, store 0, jump -18"
  expect plain_within(2)
    == "push 3, store 2, push 2, store 1, push 1, store 0, load 0, jump_if_zero 14, "
      + "load 0, store 2, load 1, load 0, store 1, store 0, jump -18"
}
