type SmallLabel = Int where 0 <= it < 8
type Change = toggle(SmallLabel) | relabel(SmallLabel, SmallLabel)

test "it behaves like a list" (changes: List<Change>, reach: Reach) {
  // The model has the top first.
  var stack = Stack.new(8, reach), model = List<Label>()
  for change in changes {
    match change {
      :toggle(label) => if model.find(label) is some(at) {
        stack.remove(label)
        _ = model.remove(at)
      } else {
        stack.push(label)
        model.insert(0, label)
      }
      :relabel(label, new_label) => if model.find(label) is some(at) and not model.has(new_label) {
        stack.relabel(label, new_label)
        model[at] = new_label
      }
    }

    expect stack.top() == model.first() and stack.last_in_reach() == model.get(reach - 1)
    expect stack.size == model.size and stack.in_reach() == model.first_items(reach)
    for label in 0..8 {
      expect stack.has(label) == model.has(label)
      expect stack.depth_of(label) == model.first_items(reach).find(label)
    }

    for at, label in model {
      expect stack.below(label) == model.get(at + 1) and stack.above(label) == model.get(at - 1)
    }
  }
}
