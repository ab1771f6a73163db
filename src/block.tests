import sim
import tasks

type Misuse =
  | missing_input
  | compute_with_too_few
  | ask_with_too_many
  | perform_with_too_few
  | ask_for_no_result
  | use_unknown_value
  | promise_unknown_value

fn commit(misuse: Misuse) {
  var block = Block.new(1)
  (known, unknown) = (block.input(0), Block.new(2).input(1))
  tell = Action { number: 0, operand_count: 1 }
  match misuse {
    :missing_input => _ = block.input(1)
    :compute_with_too_few => _ = block.compute(:add, [known])
    :ask_with_too_many => _ = block.ask(Action { ..tell, has_result: true }, [known, known])
    :perform_with_too_few => block.perform(tell, [])
    :ask_for_no_result => _ = block.ask(tell, [known])
    :use_unknown_value => _ = block.compute(:neg, [unknown])
    :promise_unknown_value => block.promise([unknown])
  }
}

test "misusing the builder is a panic" {
  misuse = each(Misuse.all)
  sim.allow_panics(1)
  expect tasks.isolated(() => commit(misuse)) fails tasks.StopReport { reason: :panic, .. }
}

test "a value from another block isn't taken for the one in the same position" {
  var first = Block.new(0), second = Block.new(0)
  five = first.constant(5)
  _ = second.constant(9)
  expect is_refused(second, five, :promise)
}

type Purpose = compute | ask | perform | promise

fn use(take block: Block, value: Value, purpose: Purpose) {
  action = Action { number: 0, operand_count: 1, has_result: true }
  match purpose {
    :compute => _ = block.compute(:neg, [value])
    :ask => _ = block.ask(action, [value])
    :perform => block.perform(action, [value])
    :promise => block.promise([value])
  }
}

fn is_refused(block: Block, value: Value, purpose: Purpose) -> Bool {
  sim.allow_panics(1)
  tasks.isolated(() => use(block, value, purpose)) catch report { return report.reason is :panic }
  false
}
