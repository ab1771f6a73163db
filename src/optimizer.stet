// Looks for the plan that gives a segment its shortest code.

import random
import ./emitter { Emitter }
import ./graph { Graph }
import ./instruction { Instruction, Reach }
import ./listing { Line }
import ./order { Strategy }
import ./plan { Plan }
import ./variation

// How long to search. Each try emits a whole segment, so `max_work` limits the tries times the
// block's length, and keeps the time for a large block from growing with its square.
pub table Effort | tries_per_use: Int | max_work: Int {
  quick          | 0                  | 0
  normal         | 20                 | 2_000_000
  thorough       | 400                | 100_000_000
}

// Returns how many changes to try, for a segment of one length in a block of another.
internal fn Effort.tries(self, length: Int, whole_length: Int) -> Int {
  min(@tries_per_use * length, @max_work / whole_length)
}

// The lines have the graph's nodes, and not the block's.
pub fn translate(graph: Graph, reach: Reach, tries: Int) -> List<Line> {
  var emitter = Emitter.new(graph, reach), plan = best_first_guess(graph, edit emitter, reach).0
  improve(edit plan, graph, edit emitter, tries)
  _ = emitter.emit(edit plan)
  emitter.lines
}

// Returns the size of the code that `translate` gives with no tries.
pub fn first_size(graph: Graph, reach: Reach) -> Int {
  var emitter = Emitter.new(graph, reach)
  best_first_guess(graph, edit emitter, reach).1
}

pub const first_guess_count = 3 * Strategy.all.size

// Tries each order, keeping values on the stack for a short time, a longer one and without limit.
fn best_first_guess(graph: Graph, edit emitter: Emitter, reach: Reach) -> (Plan, Int) {
  least_size = lower_bound(graph)
  var best = Plan { steps: [], kept: [], is_deferred: [] }, best_size = Int.max_value()
  for strategy in Strategy.all {
    steps = order.steps(graph, strategy)
    for patience in [steps.size, 4 * reach, reach] {
      var plan = Plan.new(graph, steps, patience)
      size = emitter.emit(edit plan)
      if size == least_size { return (plan, size) }
      if size < best_size { (best, best_size) = (plan, size) }
    }
  }

  (best, best_size)
}

// Tries random changes, and keeps each that makes the code no longer. Keeping those that make no
// difference lets it find gains that take several changes.
fn improve(edit best: Plan, graph: Graph, edit emitter: Emitter, tries: Int) {
  least_size = lower_bound(graph)

  // The seed is fixed so that builds are repeatable, and a longer search starts as a shorter one
  // does.
  var rng = random.new(0), best_size = emitter.emit(edit best), candidate = copy best
  for _ in 0..tries {
    if best_size == least_size { break }
    if not variation.vary(edit candidate, graph, edit rng) { continue }

    // Some changes only help together.
    while rng.chance(0.5) { _ = variation.vary(edit candidate, graph, edit rng) }
    size = emitter.emit(edit candidate)
    if size <= best_size {
      best.copy_from(candidate)
      best_size = size
    } else {
      candidate.copy_from(best)
    }
  }
}

// Returns the size that the code would have if no value ever had to be moved or saved. That leaves
// a byte to copy a value for each use after its first, or to drop it if it has none. A value's own
// local also has to be written or read once.
fn lower_bound(graph: Graph) -> Int {
  graph.nodes.sum(vertex => {
    upkeep = if vertex.has_own_local {
      Instruction.load(0).size() + max(vertex.use_count - 1, 0)
    } else if vertex.kind.has_result() {
      (vertex.use_count - 1).abs()
    } else {
      0
    }

    match vertex.kind {
      :input => upkeep
      :carried | :constant(_) if vertex.use_count == 0 => 0
      :compute(_) if not vertex.needs_step() => 0
      :carried => upkeep
      :constant(number) => Instruction.push(number).size() + upkeep
      :compute(operation) => Instruction.compute(operation).size() + upkeep
      :call(action) => Instruction.call(action).size() + upkeep
    }
  })
}
