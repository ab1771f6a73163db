// The generator's picture of the machine's stack. It's a linked list, so that an entry can be taken
// out in constant time however deep it has sunk.

import ./instruction { Depth, Reach }

// Names an entry. No two entries have the same label.
pub type Label = Size

type Link { below: u32, above: u32, is_present: Bool = false }

// The links form a ring through an extra one, at `end`, which is above the top and below the
// bottom.
pub type Stack { links: List<Link>, end: u32, reach: Reach, pub readonly size: Size = 0 }

// Returns an empty stack for labels below `label_count`.
pub fn Stack.new(label_count: Size, reach: Reach) -> Stack {
  end = u32(label_count)
  Stack { links: List.filled(label_count + 1, Link { below: end, above: end }), end, reach }
}

pub fn Stack.has(self, label: Label) -> Bool { @links[label].is_present }

pub fn Stack.top(self) -> Label? { @below(@end) }
pub fn Stack.below(self, label: Label) -> Label? { @unless_end(@links[label].below) }
pub fn Stack.above(self, label: Label) -> Label? { @unless_end(@links[label].above) }

fn Stack.unless_end(self, link: u32) -> Label? {
  if link == @end { none } else { Label(link) }
}

// Returns the highest entry within reach that passes a test, and its depth.
pub fn Stack.find(self, matches: fn(Label) -> Bool) -> (Label, Depth)? {
  var label: Label = @end
  for depth in 0..@reach {
    label = try @below(label)
    if matches(label) { return (label, depth) }
  }

  none
}

// Returns an entry's depth, if it's within reach.
pub fn Stack.depth_of(self, label: Label) -> Depth? {
  if @has(label) { (try @find(other => other == label)).1 } else { none }
}

// Returns the entry at the limit of the machine's reach, if the stack is that deep.
pub fn Stack.last_in_reach(self) -> Label? {
  var label: Label = @end
  for _ in 0..@reach { label = try @below(label) }
  label
}

// Returns the entries within reach, from the top down.
pub fn Stack.in_reach(self) -> List<Label> {
  var labels = List<Label>(), next = @top()
  while next is some(label) and labels.size < @reach {
    labels.push(label)
    next = @below(label)
  }

  labels
}

pub inline fn Stack.push(edit self, label: Label) {
  @insert_below(@end, label)
  @size += 1
}

pub inline fn Stack.remove(edit self, label: Label) {
  @unlink(label)
  @size -= 1
}

fn Stack.unlink(edit self, label: Label) {
  require @has(label)

  Link { below, above, .. } = @links[label]
  @links[below].above = above
  @links[above].below = below
  @links[label].is_present = false
}

// Gives an entry a new label, without moving it.
pub fn Stack.relabel(edit self, label: Label, new_label: Label) {
  above = @links[label].above
  @unlink(label)
  @insert_below(above, new_label)
}

fn Stack.insert_below(edit self, above: u32, label: Label) {
  require not @has(label)

  below = @links[above].below
  @links[label] = Link { below, above, is_present: true }
  @links[below].above = u32(label)
  @links[above].below = u32(label)
}
