import random
import stackgen { Effort, Machine }
import ./model
import ./nested_draws

test "a search doesn't give up a short first guess for longer code" {
  block = stackgen.parse("inputs a\nx = neg a\ny = neg a\noutputs x a a y y")
  expect stackgen.compile(block, Machine { reach: 2 }, each(Effort.all)).bytes.size == 7
}

test "more effort never gives longer code, and sometimes gives shorter" {
  set_time_limit(120s)
  var totals = List.filled(Effort.all.size, 0)
  for seed in 0..100 {
    var rng = random.new(seed)
    machine = Machine { reach: rng.between(2, 3) }
    size = rng.below(4)
    block = model.block_of(model.crowded_program(edit rng, size, machine.reach))
    sizes = Effort.all.map(effort => stackgen.compile(block, machine, effort).bytes.size)
    expect sizes.reversed().is_sorted()
    for at, bytes in sizes { totals[at] += bytes }
  }

  expect totals is [quick, normal, thorough] and quick > normal > thorough
}

test "the same goes for branches and loops" {
  set_time_limit(120s)
  var totals = List.filled(Effort.all.size, 0)
  for seed in 0..30 {
    var rng = random.new(seed)
    machine = Machine { reach: rng.between(1, 3) }
    block = nested_draws.program(edit rng, 4, machine.reach).block()
    sizes = Effort.all.map(effort => stackgen.compile(block, machine, effort).bytes.size)
    expect sizes.reversed().is_sorted()
    for at, bytes in sizes { totals[at] += bytes }
  }

  expect totals is [quick, normal, thorough] and quick > normal > thorough
}

test "and for a stack limit that only one of the efforts would have met anyway" {
  (text, reach, stack_limit) = each(
    ("inputs a b\ncall line b b\nx = neg b\nk = 458752\ny = neg b\noutputs x b a y", 3, 4),
    ("inputs a b\nx = lt b b\ny = lt b 7\noutputs 458752 7 y", 2, 3),
  )

  line = stackgen.Action { number: 0, operand_count: 2 }
  block = stackgen.parse(text, Map.of_pairs([("line", line)]))
  sizes = Effort.all.map(
    effort => stackgen.compile(block, Machine { reach }, effort, stack_limit).bytes.size
  )
  expect sizes.reversed().is_sorted()
}
