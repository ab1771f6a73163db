// Follows which names have a value at each line of a block's text, and so what each `if` and
// `while` carries. One rule serves both, since a loop may run no times, as an `if` with no `else`
// may.

// A name's position in `Names.has_value`, which lists them as they're first assigned.
pub type NameId = Size

// An `if` or a `while` that hasn't ended.
type Open {
  line_number: Int,
  // The names that are assigned directly inside, or carried by something that is.
  assigned: Set<NameId> = Set(),
  // Those that had no value when the current arm or body began.
  new: List<NameId> = [],
  new_in_first_arm: List<NameId> = [],
}

pub type Names {
  has_value: Map<Text, Bool> = Map(),
  // The lines that have assigned each name inside an `if` or a `while`, in order.
  assignments: Map<NameId, List<Int>> = Map(),
  // The innermost is last.
  open: List<Open> = [],
}

pub fn Names.new() -> Names { Names {} }

// Returns none unless the name has a value on every path to this line.
pub fn Names.find(self, name: Str) -> NameId? {
  id = try @has_value.position(name)
  if @has_value.value_at(id) { id } else { none }
}

pub fn Names.assign(edit self, name: Str, line_number: Int) -> NameId {
  id: NameId = @has_value.position_or_insert(name, false)
  if not @open.is_empty() { @assignments.get_or_insert(id, []).push(line_number) }
  @give_value(id)
  id
}

// Starts an `if` or a `while`.
pub fn Names.begin(edit self, line_number: Int) { @open.push(Open { line_number }) }

pub fn Names.begin_else(edit self) {
  edit open = @open[@open.size - 1]
  for id in open.new { @has_value.value_at(id) = false }
  open.new_in_first_arm = replace(edit open.new, [])
}

// Ends an `if` or a `while`, and returns what it carries: each name that's assigned inside it and
// has a value after it, in the order that they're first assigned inside.
pub fn Names.end(edit self) -> List<NameId> {
  open = @open.pop() else panic("nothing is open")
  new_in_both_arms = open.new_in_first_arm.filter(id => @has_value.value_at(id))
  for id in open.new { @has_value.value_at(id) = false }
  for id in new_in_both_arms { @give_value(id) }

  var carried = open.assigned.keys().filter(id => @has_value.value_at(id))
  carried.sort_by(id => @first_assignment_after(open.line_number, id))

  // What's carried counts as assigned in whatever is around this.
  for id in carried { @give_value(id) }
  carried
}

fn Names.give_value(edit self, id: NameId) {
  had_value = replace(edit @has_value.value_at(id), true)
  if @open.is_empty() { return }
  edit open = @open[@open.size - 1]
  open.assigned.add(id)
  if not had_value { open.new.push(id) }
}

// Returns its line, even if its value didn't outlast an inner `if` or `while`.
fn Names.first_assignment_after(self, start: Int, id: NameId) -> Int {
  lines = @assignments[id]
  lines[lines.partition_point(line => line < start)]
}
