// Random trials of the whole generator, for scripts to run in bulk. A seed decides all of a trial,
// so one that fails can be run again by itself.

import random { Rng }
import tasks
import ../stackgen { Block, Bytecode, Effort, Machine, Reach }
import ./calculations
import ./entries
import ./host
import ./model { Program }
import ./nested_trials
import ../src/checker
import ../src/emitter { Emitter }
import ../src/graph { Graph, Task }
import ../src/linker { Piece }
import ../src/listing { Listing }
import ../src/needs
import ../src/order { Strategy }
import ../src/plain
import ../src/plan { Plan, Step }
import ../src/program as programs
import ../src/variation

pub type Trial =
  | program  // Compiles a program.
  | walk  // Emits each plan on a random walk, including those that the optimizer wouldn't keep.
  | plan  // Emits plans that are drawn whole, however far they are from any first guess.
  | cramped  // Emits such plans with little room on the stack.
  | fallback  // Writes the code that `compile` would fall back on, whether or not it would need to.
  | nested  // Compiles a program with branches and loops.
  | placement  // Writes the code for such a program with its values in any places.
  | cramped_placement  // Does that within a stack limit.
  | limited  // Compiles a program with a stack limit.
  | untouched  // Does that above inputs that it leaves alone.

pub fn Trial.has_limit(self) -> Bool {
  self is :cramped | :cramped_placement | :limited | :untouched
}

pub data Broken { reason: Text }

// Returns whether the trial passes for all the seeds, and logs the first for which it doesn't.
pub fn Trial.passes(self, first_seed: Size, count: Size) -> Bool {
  // A trial takes milliseconds, so the limit only stops one that would never end.
  limits = tasks.Limits { cpu: :total(30s) }
  for seed in first_seed..first_seed + count {
    tasks.isolated(limits: limits, () => @run(seed)) catch e {
      reason = match e {
        Broken(broken) => broken.reason
        tasks.StopReport(report) => "{report}"
      }

      Log.line("the {@name} trial fails for seed {seed}: {reason}")
      return false
    }
  }

  true
}

fn Trial.run(self, seed: Size) fails Broken {
  var rng = random.new(seed)

  // Values sink out of reach most often on a cramped machine.
  reach = rng.between(1, if rng.chance(0.8) { 4 } else { 16 })
  size = rng.below(if rng.chance(0.9) { 12 } else { 60 })
  program = match rng.below(20) {
    0 => model.shuffling_program(edit rng, reach)
    1..=9 => model.random_program(edit rng, size, reach)
    else => model.crowded_program(edit rng, size, reach)
  }

  match self {
    :program => compile(edit rng, program, reach)
    :walk => walk(edit rng, program, reach)
    :plan => draw_plans(edit rng, program, reach, none)
    :cramped => {
      room = program.largest_count() + rng.below(3)
      draw_plans(edit rng, program, reach, max(room, 1))
    }
    :fallback => fall_back(edit rng, program, reach)
    :nested => nested_trials.compile(edit rng, size, reach)
    :placement => nested_trials.draw_placements(edit rng, size, reach)
    :limited => nested_trials.compile_limited(edit rng, size, reach)
    :untouched => nested_trials.compile_above_others(edit rng, size, reach)
    :cramped_placement => nested_trials.draw_cramped_placements(edit rng, size, reach)
  }
}

fn compile(edit rng: Rng, program: Program, reach: Reach) {
  effort = if rng.chance(0.5) { Effort.quick } else { :normal }
  code = stackgen.compile(model.block_of(program), Machine { reach }, effort) catch e {
    fail Broken { reason: "{e}" }
  }

  check(edit rng, code.bytes, program, reach)
  check_depth(code, program.input_count)
}

fn walk(edit rng: Rng, program: Program, reach: Reach) {
  block = model.block_of(program)
  graph = Graph.of(block, Task.whole(block))
  steps = order.steps(graph, Strategy.all[rng.below(Strategy.all.size)])
  var emitter = Emitter.new(graph, reach), plan = Plan.new(graph, steps, rng.below(steps.size + 1))
  for _ in 0..30 {
    for _ in 0..5 { _ = variation.vary(edit plan, graph, edit rng) }
    check_lines(edit rng, emit(edit emitter, edit plan, block), block, program, reach)
  }
}

fn draw_plans(edit rng: Rng, program: Program, reach: Reach, room: Int?) {
  block = model.block_of(program)
  graph = Graph.of(block, Task { ..Task.whole(block), room })
  var emitter = Emitter.new(graph, reach)
  for _ in 0..30 {
    var plan = random_plan(edit rng, graph)
    code = emit(edit emitter, edit plan, block)
    check_lines(edit rng, code, block, program, reach)
    check_within(listing.encode(code.lines), program.input_count, room)
  }
}

fn fall_back(edit rng: Rng, program: Program, reach: Reach) {
  block = model.block_of(program)
  check_lines(edit rng, plain.translate(block, needs.unneeded(block)), block, program, reach)
}

fn random_plan(edit rng: Rng, graph: Graph) -> Plan {
  var steps = random_order(edit rng, graph)

  // An operand can be fetched anywhere between the step that makes it and the one that uses it.
  fetch_chance = rng.float()
  for use, node in graph.used {
    if not rng.chance(fetch_chance) { continue }
    earliest = if steps.find(:run(node)) is some(at) { at + 1 } else { 0 }
    latest = steps.find_where(step => step.uses(graph).has(use)) else steps.size
    steps.insert(rng.between(earliest, latest), :fetch(use))
  }

  while not graph.nodes.is_empty() and rng.chance(0.5) {
    steps.insert(rng.below(steps.size + 1), :raise(rng.below(graph.nodes.size)))
  }

  Plan {
    steps,
    kept: graph.nodes.map(vertex => Size(rng.below(vertex.use_count + 1))),
    is_deferred: List.filled_by(graph.input_count, _ => rng.chance(0.5)),
  }
}

// Puts each statement anywhere after its operands, and each action after the earlier actions.
fn random_order(edit rng: Rng, graph: Graph) -> List<Step> {
  var nodes = List<Size>()
  for node, vertex in graph.nodes {
    if not vertex.needs_step() { continue }
    last_needed = nodes.find_last_where(other => {
      graph.operands_of(node).has(other)
        or (vertex.kind is :call(_) and graph.nodes[other].kind is :call(_))
    })

    nodes.insert(rng.between(if last_needed is some(at) { at + 1 } else { 0 }, nodes.size), node)
  }

  nodes.map(node => Step.run(node))
}

// The optimizer chooses between plans by the size that the emitter reports.
fn emit(edit emitter: Emitter, edit plan: Plan, block: Block) -> Listing {
  size = emitter.emit(edit plan)
  lines = emitter.lines
  if size != listing.encode(lines).size { fail Broken { reason: "a plan's size is misreported" } }
  linker.link(block, [Piece { stack: Task.whole(block).inputs, lines, jump: none }], [])
}

fn check_lines(edit rng: Rng, code: Listing, block: Block, program: Program, reach: Reach) {
  check(edit rng, listing.encode(code.lines), program, reach)
  check_accepted(code, block, reach)
}

pub fn check_depth(code: Bytecode, input_count: Size) fails Broken {
  if code.greatest_depth != entries.most(code.bytes, input_count) {
    fail Broken { reason: "the greatest depth is misreported" }
  }
}

pub fn check_within(bytes: [u8], input_count: Size, limit: Int?) fails Broken {
  if limit is some(most) and entries.most(bytes, input_count) > most {
    fail Broken { reason: "the stack gets deeper than its limit" }
  }
}

// `compile` panics if the checker refuses its code, even if that code is right.
pub fn check_accepted(code: Listing, block: Block, reach: Reach) fails Broken {
  loaded = programs.load(listing.encode(code.lines)) catch e { fail Broken { reason: "{e}" } }
  if not checker.accepts(block, reach, listing.local_count(code.lines), loaded, code) {
    fail Broken { reason: "the checker refuses code that ran correctly" }
  }
}

fn check(edit rng: Rng, bytes: [u8], program: Program, reach: Reach) {
  inputs = model.random_inputs(edit rng, program)
  outcome = host.outcome_of(bytes, Machine { reach }, inputs) catch e {
    fail Broken { reason: "{e}" }
  }

  if outcome != model.expected_outcome(program, inputs) {
    fail Broken { reason: "the code doesn't do what its program says" }
  }

  code = stackgen.disassemble(bytes) catch e { fail Broken { reason: "{e}" } }
  if not calculations.are_exact(code, program) {
    fail Broken { reason: "a calculation is repeated, merged or unused" }
  }
}
