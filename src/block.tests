import random
import sim
import tasks

type Misuse =
  | missing_input
  | compute_with_too_few
  | ask_with_too_many
  | perform_with_too_few
  | ask_for_no_result
  | use_unknown_value
  | promise_unknown_value

fn commit(misuse: Misuse) {
  var block = Block.new(1)
  (known, unknown) = (block.input(0), Block.new(2).input(1))
  tell = Action { number: 0, operand_count: 1 }
  match misuse {
    :missing_input => _ = block.input(1)
    :compute_with_too_few => _ = block.compute(:add, [known])
    :ask_with_too_many => _ = block.ask(Action { ..tell, has_result: true }, [known, known])
    :perform_with_too_few => block.perform(tell, [])
    :ask_for_no_result => _ = block.ask(tell, [known])
    :use_unknown_value => _ = block.compute(:neg, [unknown])
    :promise_unknown_value => block.promise([unknown])
  }
}

test "misusing the builder is a panic" {
  misuse = each(Misuse.all)
  sim.allow_panics(1)
  expect tasks.isolated(() => commit(misuse)) fails tasks.StopReport { reason: :panic, .. }
}

type NestingMisuse =
  | stray_else
  | second_else
  | else_in_loop
  | stray_end
  | end_loop_as_if
  | end_if_as_loop
  | promise_inside
  | missing_condition
  | too_few_next_values
  | carry_from_other_arm

fn nest_wrongly(misuse: NestingMisuse) {
  var flat = Block.new(1), in_if = Block.new(1), in_loop = Block.new(1)
  input = flat.input(0)
  in_if.begin_if(input)
  in_loop.begin_while(:carried(0), [input])
  match misuse {
    :stray_else => flat.begin_else()
    :second_else => for _ in 0..2 { in_if.begin_else() }
    :else_in_loop => in_loop.begin_else()
    :stray_end => flat.end_if()
    :end_loop_as_if => in_loop.end_if()
    :end_if_as_loop => in_if.end_while([input])
    :promise_inside => in_if.promise([input])
    :missing_condition => flat.begin_while(:carried(1), [input])
    :too_few_next_values => in_loop.end_while()
    :carry_from_other_arm => {
      in_if.begin_else()
      second = in_if.compute(:neg, [input])
      in_if.end_if([(second, second)])
    }
  }
}

test "so is nesting wrongly" {
  misuse = each(NestingMisuse.all)
  sim.allow_panics(1)
  expect tasks.isolated(() => nest_wrongly(misuse)) fails tasks.StopReport { reason: :panic, .. }
}

test "a value can't be used outside its arm, unless it's carried out" {
  purpose = each(Purpose.all)
  var block = Block.new(1)
  block.begin_if(block.input(0))
  first = block.compute(:neg, [block.input(0)])
  five = block.constant(5)
  block.begin_else()
  expect is_refused(block, first, purpose)

  second = block.compute(:abs, [block.input(0)])
  carried = block.end_if([(first, second)])
  expect [first, five, second].all(value => is_refused(block, value, purpose))

  five_again = block.constant(5)
  expect not [carried[0], five_again, block.input(0)].any(
    value => is_refused(block, value, purpose)
  )
}

test "or outside its loop" {
  purpose = each(Purpose.all)
  var block = Block.new(1)
  carried = block.begin_while(:carried(0), [block.input(0)])
  next = block.compute(:invert, carried)
  block.end_while([next])
  expect is_refused(block, next, purpose) and not is_refused(block, carried[0], purpose)
}

test "a carried value isn't taken for one that another block carries from elsewhere" {
  var first = Block.new(2), second = Block.new(2)
  (a, b) = (first.input(0), first.input(1))
  first.begin_if(a)
  carried = first.end_if([(a, b)])
  condition = each(a, b)
  pair = (each(a, b), each(a, b))
  second.begin_if(condition)
  second.end_if([pair])
  expect is_refused(second, carried[0], :promise) == (condition != a or pair != (a, b))
}

test "a value from another block isn't taken for the one in the same position" {
  var first = Block.new(0), second = Block.new(0)
  five = first.constant(5)
  _ = second.constant(9)
  expect is_refused(second, five, :promise)
}

// Any block with two inputs may use these.
fn both_inputs() -> (Value, Value) { (Block.new(2).input(0), Block.new(2).input(1)) }

// Returns a block whose `if a` carries a calculation's result or else another value, and what it
// carries.
fn choice_after(operation: Operation, operands: [Value], otherwise: Value) -> (Block, Value) {
  var block = Block.new(2)
  calculated = block.compute(operation, operands)
  block.begin_if(block.input(0))
  carried = block.end_if([(calculated, otherwise)])
  (block, carried[0])
}

test "a difference in a calculation isn't made up for by one in what an if carries" {
  (a, b) = both_inputs()
  operation = each(Operation.all)
  leading = List.filled(operation.operand_count - 1, a)
  (_, chosen) = choice_after(operation, leading + [a], b)
  (second, _) = choice_after(operation, leading + [b], a)
  expect is_refused(second, chosen, :promise)
}

test "or in what a loop carries" {
  (a, b) = both_inputs()
  var first = Block.new(2), second = Block.new(2)
  _ = first.compute(:abs, [a])
  carried = first.begin_while(:fixed(a), [b])
  _ = second.compute(:abs, [b])
  second.begin_while(:fixed(a), [a])
  expect is_refused(second, carried[0], :compute)
}

test "a loop's carried value depends on its condition" {
  (a, b) = both_inputs()
  var first = Block.new(2), second = Block.new(2)
  carried = first.begin_while(:fixed(a), [a])
  second.begin_while(each(Condition.fixed(b), :carried(0)), [a])
  expect is_refused(second, carried[0], :compute)
}

test "a value in an open if isn't taken for one in another if, or in none" {
  (a, b) = both_inputs()
  var first = Block.new(2), second = Block.new(2)
  first.begin_if(a)
  negated = first.compute(:neg, [b])
  if each(true, false) { second.begin_if(b) }
  _ = second.compute(:neg, [b])
  expect is_refused(second, negated, :compute)
}

type Purpose = compute | ask | perform | promise

fn use(take block: Block, value: Value, purpose: Purpose) {
  action = Action { number: 0, operand_count: 1, has_result: true }
  match purpose {
    :compute => _ = block.compute(:neg, [value])
    :ask => _ = block.ask(action, [value])
    :perform => block.perform(action, [value])
    :promise => block.promise([value])
  }
}

fn is_refused(block: Block, value: Value, purpose: Purpose) -> Bool {
  sim.allow_panics(1)
  tasks.isolated(() => use(block, value, purpose)) catch report { return report.reason is :panic }
  false
}

// Adds one of a few statements, some of which differ in only one part. Returns its value, if any.
fn Block.add_any(edit self, edit rng: random.Rng, values: [Value]) -> Value? {
  operands = List.filled_by(2, _ => values[rng.below(min(values.size, 3))])
  action = Action { number: u8(rng.below(2)), operand_count: 2, has_result: rng.chance(0.5) }
  match rng.below(3) {
    0 => @constant(i32(rng.between(-1, 1)))
    1 => @compute(if rng.chance(0.5) { :add } else { :sub }, operands)
    _ if action.has_result => @ask(action, operands)
    else => {
      @perform(action, operands)
      none
    }
  }
}

// Each seed decides one statement. Returns the block and all its values.
fn drawn_block(input_count: Size, seeds: [Int]) -> (Block, List<Value>) {
  var block = Block.new(input_count)
  var values = List.filled_by(input_count, at => block.input(at))
  for seed in seeds {
    var rng = random.new(seed)
    if block.add_any(edit rng, values) is some(value) { values.push(value) }
  }

  (block, values)
}

test "another block's value is accepted exactly if the two are the same up to it" (seed: u64) {
  var rng = random.new(seed)
  var seeds: List<Int> = List.filled_by(4, _ => rng.below(1000))
  (first, values) = drawn_block(2, seeds)
  seeds[rng.below(seeds.size)] = rng.below(1000)
  (second, _) = drawn_block(if rng.chance(0.9) { 2 } else { 3 }, seeds)

  value = values[rng.below(values.size)]
  is_shared = first.input_count == second.input_count
    and first.chart.nodes.first_items(value.id + 1) == second.chart.nodes.first_items(value.id + 1)
  expect is_refused(second, value, Purpose.all[rng.below(Purpose.all.size)]) == not is_shared
}

type Step =
  | constant(i32)
  | compute(Operation, List<Value>)
  | perform(Value)
  | begin_if(Value)
  | begin_else
  | end_if(List<(Value, Value)>)
  | begin_while(Condition, List<Value>)
  | end_while(List<Value>)

fn Block.take_step(edit self, step: Step) {
  match step {
    :constant(number) => _ = @constant(number)
    :compute(operation, operands) => _ = @compute(operation, operands)
    :perform(value) => @perform(Action { number: 0, operand_count: 1 }, [value])
    :begin_if(condition) => @begin_if(condition)
    :begin_else => @begin_else()
    :end_if(pairs) => _ = @end_if(pairs)
    :begin_while(condition, initial) => _ = @begin_while(condition, initial)
    :end_while(next) => @end_while(next)
  }
}

// Returns each kind of step that may come next, with each choice of the block's first two inputs.
// No two lists of these build the same block, so a second arm is never left empty.
fn Block.steps_after(self, taken: [Step]) -> List<Step> {
  inputs = [@input(0), @input(1)]
  can_end_if =
    @open.last() is some(:first_arm(_) | :second_arm(_)) and taken.last() is not some(:begin_else)
  var steps = List<Step>()
  if not @constants.has(0) { steps.push(:constant(0)) }
  if @open.last() is some(:first_arm(_)) { steps.push(:begin_else) }
  if can_end_if { steps.push(:end_if([])) }
  for x in inputs {
    steps.append([:compute(:abs, [x]), :compute(:mul, [inputs[0], x]), :perform(x), :begin_if(x)])
    steps.append([:begin_while(:fixed(x), []), :begin_while(:carried(0), [x])])
    for y in inputs {
      steps.push(:begin_while(:fixed(x), [y]))
      if can_end_if { steps.push(:end_if([(x, y)])) }
    }

    if @open.last() is some(:loop_body(_)) {
      test = @chart.segments[@innermost_test()]
      steps.push_unique(:end_while(List.filled(test.body - test.start, x)))
    }
  }

  steps
}

// `makers` has the steps that led up to each value so far.
fn try_all_steps(block: Block, taken: List<Step>, edit makers: Map<Value, List<Step>>) {
  for step in block.steps_after(taken) {
    var next = copy block
    next.take_step(step)
    steps = taken + [step]
    for id in block.chart.nodes.size..next.chart.nodes.size {
      expect makers.get_or_insert(next.value_at(id), steps) == steps
    }

    if steps.size < 4 { try_all_steps(next, steps, edit makers) }
  }
}

test "no two ways to build a small block give values that could be taken for each other" {
  set_time_limit(120s)
  var makers = Map<Value, List<Step>>()
  try_all_steps(Block.new(2), [], edit makers)
  expect makers.size > 50_000
}
