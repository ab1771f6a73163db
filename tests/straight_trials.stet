// The trials of straight-line programs.

import random { Rng }
import ../stackgen { Effort, Machine, Reach }
import ./calculations
import ./graphs
import ./host
import ./model { Program }
import ./trial_checks { Broken, check_accepted, check_depth, check_within }
import ../src/block { chart_of }
import ../src/emitter { Emitter }
import ../src/flowchart { Flowchart }
import ../src/graph { Graph }
import ../src/linker { Piece }
import ../src/listing { Listing }
import ../src/needs
import ../src/order { Strategy }
import ../src/plain
import ../src/plan { Plan, Step }
import ../src/variation

fn draw_program(edit rng: Rng, size: Size, reach: Reach) -> Program {
  match rng.below(20) {
    0 => model.shuffling_program(edit rng, reach)
    1..=9 => model.random_program(edit rng, size, reach)
    else => model.crowded_program(edit rng, size, reach)
  }
}

// Compiles a program.
pub fn compile(edit rng: Rng, size: Size, reach: Reach) fails Broken {
  program = draw_program(edit rng, size, reach)
  effort = if rng.chance(0.5) { Effort.quick } else { :normal }
  code = stackgen.compile(model.block_of(program), Machine { reach }, effort) catch e {
    fail Broken { reason: "{e}" }
  }

  check(edit rng, code.bytes, program, reach)
  check_depth(code, program.input_count)
}

// Emits each plan on a random walk, including those that the optimizer wouldn't keep.
pub fn walk(edit rng: Rng, size: Size, reach: Reach) fails Broken {
  program = draw_program(edit rng, size, reach)
  chart = chart_of(model.block_of(program))
  graph = graphs.whole(chart)
  steps = order.steps(graph, Strategy.all[rng.below(Strategy.all.size)])
  var emitter = Emitter.new(graph, reach), plan = Plan.new(graph, steps, rng.below(steps.size + 1))
  for _ in 0..30 {
    for _ in 0..5 { _ = variation.vary(edit plan, graph, edit rng) }
    check_lines(edit rng, emit(edit emitter, edit plan, chart), chart, program, reach)
  }
}

// Emits plans that are drawn whole, however far they are from any first guess.
pub fn draw_plans(edit rng: Rng, size: Size, reach: Reach) fails Broken {
  program = draw_program(edit rng, size, reach)
  try_plans(edit rng, program, reach, none)
}

// Emits such plans on a stack that the program only just fits.
pub fn draw_cramped_plans(edit rng: Rng, size: Size, reach: Reach) fails Broken {
  program = draw_program(edit rng, size, reach)
  capacity = max(program.largest_count() + rng.below(3), 1)
  try_plans(edit rng, program, reach, capacity)
}

fn try_plans(edit rng: Rng, program: Program, reach: Reach, capacity: Int?) {
  chart = chart_of(model.block_of(program))
  graph = graphs.whole(chart, capacity)
  var emitter = Emitter.new(graph, reach)
  for _ in 0..30 {
    var plan = random_plan(edit rng, graph)
    code = emit(edit emitter, edit plan, chart)
    check_lines(edit rng, code, chart, program, reach)
    check_within(listing.encode(code.lines), program.input_count, capacity)
  }
}

// Writes the code that `compile` would fall back on, whether or not it would need to.
pub fn fall_back(edit rng: Rng, size: Size, reach: Reach) fails Broken {
  program = draw_program(edit rng, size, reach)
  chart = chart_of(model.block_of(program))
  check_lines(edit rng, plain.translate(chart, needs.unneeded(chart)), chart, program, reach)
}

fn random_plan(edit rng: Rng, graph: Graph) -> Plan {
  var steps = random_order(edit rng, graph)

  // An operand can be fetched anywhere between the step that makes it and the one that uses it.
  fetch_chance = rng.float()
  for use, node in graph.used {
    if not rng.chance(fetch_chance) { continue }
    earliest = if steps.find(:run(node)) is some(at) { at + 1 } else { 0 }
    latest = steps.find_where(step => step.uses(graph).has(use)) else steps.size
    steps.insert(rng.between(earliest, latest), :fetch(use))
  }

  while not graph.nodes.is_empty() and rng.chance(0.5) {
    steps.insert(rng.below(steps.size + 1), :raise(rng.below(graph.nodes.size)))
  }

  Plan {
    steps,
    kept: graph.nodes.map(vertex => Size(rng.below(vertex.use_count + 1))),
    is_deferred: List.filled_by(graph.input_count, _ => rng.chance(0.5)),
  }
}

// Puts each statement anywhere after its operands, and each action after the earlier actions.
fn random_order(edit rng: Rng, graph: Graph) -> List<Step> {
  var nodes = List<Size>()
  for node, vertex in graph.nodes {
    if not vertex.needs_step() { continue }
    last_needed = nodes.find_last_where(other => {
      graph.operands_of(node).has(other)
        or (vertex.kind is :call(_) and graph.nodes[other].kind is :call(_))
    })

    nodes.insert(rng.between(if last_needed is some(at) { at + 1 } else { 0 }, nodes.size), node)
  }

  nodes.map(node => Step.run(node))
}

// The optimizer chooses between plans by the size that the emitter reports.
fn emit(edit emitter: Emitter, edit plan: Plan, chart: Flowchart) -> Listing {
  size = emitter.emit(edit plan)
  lines = emitter.lines
  if size != listing.encode(lines).size { fail Broken { reason: "a plan's size is misreported" } }
  linker.link(chart, [Piece { stack: chart.inputs(), lines, jump: none }], [])
}

fn check_lines(edit rng: Rng, code: Listing, chart: Flowchart, program: Program, reach: Reach) {
  check(edit rng, listing.encode(code.lines), program, reach)
  check_accepted(code, chart, reach)
}

fn check(edit rng: Rng, bytes: [u8], program: Program, reach: Reach) {
  inputs = model.random_inputs(edit rng, program)
  outcome = host.outcome_of(bytes, Machine { reach }, inputs) catch e {
    fail Broken { reason: "{e}" }
  }

  if outcome != model.expected_outcome(program, inputs) {
    fail Broken { reason: "the code doesn't do what its program says" }
  }

  code = stackgen.disassemble(bytes) catch e { fail Broken { reason: "{e}" } }
  if not calculations.are_exact(code, program) {
    fail Broken { reason: "a calculation is repeated, merged or unused" }
  }
}
