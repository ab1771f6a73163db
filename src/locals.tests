import ./instruction { Instruction }

// The instructions that are passed in have a node in place of each local. Node 9 has its own.
fn numbered(code: [Instruction]) -> Text {
  var lines = code.map(instruction => match instruction {
    :load(node) | :store(node) | :tee(node) => Line { instruction, node }
    else => Line { instruction, node: 0 }
  })

  assign(edit lines, 10, node => node == 9)
  "{lines.map(line => line.instruction)} in {listing.local_count(lines)}"
}

test "values that are alive together get different locals" {
  expect numbered([:store(5), :tee(6), :load(5), :load(6)])
    == "[store 1, tee 0, load 1, load 0] in 2"
}

test "a local is reused after its last load" {
  expect numbered([:store(5), :load(5), :load(5), :store(6), :load(6)])
    == "[store 0, load 0, load 0, store 0, load 0] in 1"
}

expect numbered([:tee(5), :store(6)]) == "[drop] in 0"
expect numbered([:tee(9), :store(6), :load(6)]) == "[tee 9, store 0, load 0] in 10"
