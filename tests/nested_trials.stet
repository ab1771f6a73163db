// The trials of programs with branches and loops.

import random { Rng }
import ../stackgen { Bytecode, Effort, Machine, Reach, StackLimit }
import ./host
import ./nested { Nested }
import ./nested_draws
import ./nested_work
import ./trial_checks { Broken, check_accepted, check_depth, check_within }
import ../src/arranger
import ../src/block as blocks { chart_of }
import ../src/copies
import ../src/crossings { Crossings }
import ../src/flowchart { NodeId }
import ../src/listing
import ../src/needs
import ../src/placement { Placement }
import ../src/plain

// Compiles a program.
pub fn compile(edit rng: Rng, size: Size, reach: Reach) fails Broken {
  program = nested_draws.program(edit rng, size, reach)
  effort = if rng.chance(0.7) { Effort.quick } else { :normal }
  _ = compile_checked(edit rng, program, reach, effort, none)
}

// Compiles a program with a stack limit, and without it.
pub fn compile_limited(edit rng: Rng, size: Size, reach: Reach) fails Broken {
  (program, stack_limit) = nested_draws.cramped(edit rng, size, reach)
  var sizes = List<Int>()
  for effort in [Effort.quick, :normal] {
    code = compile_checked(edit rng, program, reach, effort, stack_limit)
    unlimited = compile_checked(edit rng, program, reach, effort, none)
    if unlimited.greatest_depth <= stack_limit and code.bytes.size > unlimited.bytes.size {
      fail Broken { reason: "a limit that was met anyway made the code longer" }
    }

    if code.plain_size != unlimited.plain_size {
      fail Broken { reason: "the plain size depends on the limit" }
    }

    sizes.push(code.bytes.size)
  }

  if sizes[1] > sizes[0] { fail Broken { reason: "more effort gave longer code" } }
}

// Puts a program above more inputs. It may give one of those a second name, which isn't used.
pub fn compile_above_others(edit rng: Rng, size: Size, reach: Reach) fails Broken {
  (drawn, own_limit) = nested_draws.cramped(edit rng, size, reach)
  others: List<Text> = List.filled_by(rng.between(1, 50), at => "u{at}")
  var program = Nested { ..drawn, inputs: others + drawn.inputs, outputs: others + drawn.outputs }
  if rng.chance(0.3) {
    program.statements.push(:assign("second", :operand(others[rng.below(others.size)])))
  }

  stack_limit = if rng.chance(0.7) {
    own_limit + others.size
  } else {
    max(program.largest_count(), 2)
  }

  effort = if rng.chance(0.5) { Effort.quick } else { :normal }
  code = compile_checked(edit rng, program, reach, effort, stack_limit)

  count = min(program.untouched_count(), stack_limit - 2)
  upper = Nested { ..program, inputs: program.inputs[count..], outputs: program.outputs[count..] }
  if upper.largest_count() > stack_limit - count { return }
  if code.bytes.size
      > compile_checked(edit rng, upper, reach, effort, stack_limit - count).bytes.size {
    fail Broken { reason: "untouched inputs made the code longer" }
  }
}

fn compile_checked(
  edit rng: Rng,
  program: Nested,
  reach: Reach,
  effort: Effort,
  stack_limit: StackLimit?,
) -> Bytecode {
  code = stackgen.compile(program.block(), Machine { reach }, effort, stack_limit) catch e {
    fail Broken { reason: "{e}" }
  }

  check(edit rng, code.bytes, program, reach)
  check_depth(code, program.inputs.size)
  check_within(code.bytes, program.inputs.size, stack_limit)
  bound = stackgen.compile_plain(nested_work.pruned(program).block(), Machine { reach }) catch e {
    fail Broken { reason: "{e}" }
  }

  if code.bytes.size > bound.size {
    fail Broken { reason: "the code is longer than the plain version of what's needed" }
  }

  code
}

// Writes a program's code with its values in any places.
pub fn draw_placements(edit rng: Rng, size: Size, reach: Reach) fails Broken {
  program = nested_draws.program(edit rng, size, reach)
  try_placements(edit rng, program, reach, none)
}

// Does that within a stack limit.
pub fn draw_cramped_placements(edit rng: Rng, size: Size, reach: Reach) fails Broken {
  (program, stack_limit) = nested_draws.cramped(edit rng, size, reach)
  try_placements(edit rng, program, reach, stack_limit)
}

// Tries the fallback, and placements that are drawn whole.
fn try_placements(edit rng: Rng, program: Nested, reach: Reach, stack_limit: Int?) {
  block = program.block() catch e { fail Broken { reason: "{e}" } }
  chart = chart_of(block)
  unneeded = needs.unneeded(chart)
  crossings = Crossings.of(chart, unneeded, budget: 0)
  fallback = copies.within(stack_limit, plain.translate(chart, unneeded), chart, unneeded)
  var listings: List<listing.Listing> = [fallback]
  for _ in 0..3 {
    var placement = Placement { ..Placement.new(chart, unneeded, crossings), stack_limit }
    rng.shuffle(edit placement.ranks)
    save_chance = rng.float()
    placement.saved.extend(crossing_values(crossings).filter(_ => rng.chance(save_chance)))
    placement.save_to_fit()
    listings.push(arranger.assemble(placement, reach, :quick))
  }

  for code in listings {
    check(edit rng, listing.encode(code.lines), program, reach)
    check_accepted(code, chart, reach)
    check_within(listing.encode(code.lines), program.inputs.size, stack_limit)
  }
}

// Returns the values that may be on the stack between segments. An input that only the first
// segment uses isn't one.
fn crossing_values(crossings: Crossings) -> List<NodeId> {
  var found = Set<NodeId>()
  for values in crossings.into[1..] { found.extend(values) }
  found.keys()
}

fn check(edit rng: Rng, bytes: [u8], program: Nested, reach: Reach) {
  code = stackgen.disassemble(bytes) catch e { fail Broken { reason: "{e}" } }
  needed = nested_work.pruned(program)
  if nested_work.in_code(code) != nested_work.written(needed.statements) {
    fail Broken { reason: "a calculation or a test is repeated, merged or unused" }
  }

  for _ in 0..4 {
    (inputs, jump_limit) = (nested_draws.inputs(edit rng, program), rng.below(30))
    outcome = host.outcome_of(bytes, Machine { reach }, inputs, jump_limit) catch e {
      fail Broken { reason: "{e}" }
    }

    if outcome != program.run(inputs, jump_limit).0 {
      fail Broken { reason: "the code doesn't do what its program says" }
    }

    if nested_work.carried_out(code, inputs, jump_limit) != needed.run(inputs, jump_limit).1 {
      fail Broken { reason: "a calculation doesn't run as often as it should" }
    }
  }
}
