import ../tests/short

fn crossings_in(text: Str, budget: Size = list_budget) -> Crossings {
  chart = short.parse(text).chart
  Crossings.of(chart, needs.unneeded(chart), budget)
}

test "a value that only the second arm uses goes no further into the first" {
  // The nodes are a, c, the negation, and a after each end.
  expect crossings_in("inputs a c; if c; a = c; if c; a = neg c; end; end; outputs a").into
    == [[1, 0], [0, 1], [1], [1], [3], [0, 1], [4]]
}

test "a value that a loop uses goes all the way round it" {
  // The nodes are c, a, a in the loop, 1, the negation, and a after the if.
  expect crossings_in("inputs c a; while c; if 1; a = neg a; end; end; outputs a").into
    == [[1, 0], [2, 0], [0, 2], [0, 2], [0, 2], [5, 0], [0, 2]]
}

test "nothing crosses for the sake of what's left out" {
  expect crossings_in("inputs a c; if c; a = neg a; end").into.all(values => values.is_empty())
}

test "the oldest values are crowded out" {
  names = List.filled_by(34, at => "v{at}").join(" ")
  found = crossings_in("inputs {names}; while 1; end; outputs {names}", budget: 0)
  expect found.crowded_out.keys() == [1, 0] and found.into.all(values => values.size == 32)
}
