import random
import sim
import tasks

type Misuse =
  | missing_input
  | compute_with_too_few
  | ask_with_too_many
  | perform_with_too_few
  | ask_for_no_result
  | use_unknown_value
  | promise_unknown_value

fn commit(misuse: Misuse) {
  var block = Block.new(1)
  (known, unknown) = (block.input(0), Block.new(2).input(1))
  tell = Action { number: 0, operand_count: 1 }
  match misuse {
    :missing_input => _ = block.input(1)
    :compute_with_too_few => _ = block.compute(:add, [known])
    :ask_with_too_many => _ = block.ask(Action { ..tell, has_result: true }, [known, known])
    :perform_with_too_few => block.perform(tell, [])
    :ask_for_no_result => _ = block.ask(tell, [known])
    :use_unknown_value => _ = block.compute(:neg, [unknown])
    :promise_unknown_value => block.promise([unknown])
  }
}

test "misusing the builder is a panic" {
  misuse = each(Misuse.all)
  sim.allow_panics(1)
  expect tasks.isolated(() => commit(misuse)) fails tasks.StopReport { reason: :panic, .. }
}

test "a value from another block isn't taken for the one in the same position" {
  var first = Block.new(0), second = Block.new(0)
  five = first.constant(5)
  _ = second.constant(9)
  expect is_refused(second, five, :promise)
}

type Purpose = compute | ask | perform | promise

fn use(take block: Block, value: Value, purpose: Purpose) {
  action = Action { number: 0, operand_count: 1, has_result: true }
  match purpose {
    :compute => _ = block.compute(:neg, [value])
    :ask => _ = block.ask(action, [value])
    :perform => block.perform(action, [value])
    :promise => block.promise([value])
  }
}

fn is_refused(block: Block, value: Value, purpose: Purpose) -> Bool {
  sim.allow_panics(1)
  tasks.isolated(() => use(block, value, purpose)) catch report { return report.reason is :panic }
  false
}

// Adds one of a few statements, some of which differ in only one part. Returns its value, if any.
fn Block.add_any(edit self, edit rng: random.Rng, values: [Value]) -> Value? {
  operands = List.filled_by(2, _ => values[rng.below(min(values.size, 3))])
  action = Action { number: u8(rng.below(2)), operand_count: 2, has_result: rng.chance(0.5) }
  match rng.below(3) {
    0 => @constant(i32(rng.between(-1, 1)))
    1 => @compute(if rng.chance(0.5) { :add } else { :sub }, operands)
    _ if action.has_result => @ask(action, operands)
    else => {
      @perform(action, operands)
      none
    }
  }
}

// Each seed decides one statement. Returns the block and all its values.
fn drawn_block(input_count: Size, seeds: [Int]) -> (Block, List<Value>) {
  var block = Block.new(input_count)
  var values = List.filled_by(input_count, at => block.input(at))
  for seed in seeds {
    var rng = random.new(seed)
    if block.add_any(edit rng, values) is some(value) { values.push(value) }
  }

  (block, values)
}

test "another block's value is accepted exactly if the two are the same up to it" (seed: u64) {
  var rng = random.new(seed)
  var seeds: List<Int> = List.filled_by(4, _ => rng.below(1000))
  (first, values) = drawn_block(2, seeds)
  seeds[rng.below(seeds.size)] = rng.below(1000)
  (second, _) = drawn_block(if rng.chance(0.9) { 2 } else { 3 }, seeds)

  value = values[rng.below(values.size)]
  is_shared = first.input_count == second.input_count
    and first.nodes.first_items(value.id + 1) == second.nodes.first_items(value.id + 1)
  expect is_refused(second, value, Purpose.all[rng.below(Purpose.all.size)]) == not is_shared
}
