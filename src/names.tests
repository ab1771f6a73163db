// Assigns each name on a line of its own, starting at this one.
fn Names.assign_all(edit self, first_line: Int, words: Str) -> List<NameId> {
  var ids = List<NameId>()
  for word in words.words() { ids.push(@assign(word, first_line + ids.size)) }
  ids
}

test "without a second arm, only names that already had a value are carried" {
  var names = Names.new()
  expect names.assign_all(1, "a b c") == [0, 1, 2]
  names.begin(4)
  expect names.assign_all(5, "x c a c") == [3, 2, 0, 2]
  expect names.end() == [2, 0]
  expect names.find("b") == 1 and names.find("x") is none
}

test "a new name is carried if both arms assign it" {
  var names = Names.new()
  names.begin(1)
  expect names.assign_all(2, "x y z") == [0, 1, 2]
  names.begin_else()
  expect names.find("x") is none
  expect names.assign_all(6, "w z x") == [3, 2, 0]
  expect names.end() == [0, 2]
  expect ["x", "y", "z", "w"].map(word => names.find(word)) == [0, none, 2, none]
}

test "what an inner if carries is assigned in the outer one, and may be new there" {
  var names = Names.new()
  a = names.assign("a", 1)
  names.begin(2)
  names.begin(3)
  x = names.assign("x", 4)
  names.begin_else()
  _ = names.assign_all(6, "a x")
  expect names.end() == [x, a] and names.find("x") == x
  expect names.end() == [a] and names.find("x") is none
}
