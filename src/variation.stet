// Small random changes to a plan, for the optimizer to try. None changes what the code does.

import random { Rng }
import ./graph { Graph, Vertex }
import ./plan { Plan, Step }

// How many steps a change picks up, and how far it carries them. A longer move can still be made in
// several changes.
const max_moved = 3
const max_distance = 10

// Makes one change. Returns false if the one that it drew leaves the plan as it was.
pub fn vary(edit plan: Plan, graph: Graph, edit rng: Rng) -> Bool {
  match rng.below(8) {
    0..=2 => change_kept(edit plan, graph, edit rng)
    3..=4 => toggle_early_step(edit plan, graph, edit rng)
    else => move_steps(edit plan.steps, graph, edit rng)
  }
}

// Changes how long one value stays on the stack.
fn change_kept(edit plan: Plan, graph: Graph, edit rng: Rng) -> Bool {
  if graph.nodes.is_empty() { return false }
  node = rng.below(graph.nodes.size)
  vertex = graph.nodes[node]
  if not can_have_home(vertex) { return false }
  kept = rng.below(vertex.use_count + 1)
  if replace(edit plan.kept[node], kept) != kept { return true }
  if vertex.kind is not :input or kept > 0 { return false }
  plan.is_deferred[node] = not plan.is_deferred[node]
  true
}

// Adds or removes a step that fetches or raises an operand ahead of its statement.
fn toggle_early_step(edit plan: Plan, graph: Graph, edit rng: Rng) -> Bool {
  edit steps = plan.steps
  user = rng.below(steps.size + 1)
  uses = if user < steps.size { steps[user].uses(graph) } else { graph.outputs }
  if uses.size() == 0 { return false }

  use = uses.at(rng.below(uses.size()))
  node = graph.used[use]
  early = if rng.chance(0.5) { Step.fetch(use) } else { Step.raise(node) }
  if steps.find(early) is some(found) {
    _ = steps.remove(found)
    return true
  }

  earliest = max(0, user - rng.between(1, max_distance))
  var at = user
  while at > earliest and not must_precede(steps[at - 1], early, graph) { at -= 1 }
  steps.insert(at, early)

  // A raise pays only if it lets the value stay on the stack, so the two are tried together.
  if early is :raise(_) and can_have_home(graph.nodes[node]) {
    plan.kept[node] = graph.nodes[node].use_count
  }

  true
}

// Moves a few steps earlier or later, along with any on the way that they can't pass.
fn move_steps(edit steps: List<Step>, graph: Graph, edit rng: Rng) -> Bool {
  if steps.is_empty() { return false }
  from = rng.below(steps.size)
  count = rng.between(1, max_moved)
  span = count + rng.between(1, max_distance)
  if rng.chance(0.5) {
    edit after = steps[from..min(from + span, steps.size)]
    return carry_to_end(edit after, count, (moved, next) => must_precede(moved, next, graph))
  }

  edit before = steps[max(from + 1 - span, 0)..from + 1]
  before.reverse()
  has_moved = carry_to_end(edit before, count, (moved, next) => must_precede(next, moved, graph))
  before.reverse()
  has_moved
}

// Carries the first `count` steps to the end. A step that's tied to one of them joins them.
fn carry_to_end(edit steps: [Step], count: Size, is_tied: fn(Step, Step) -> Bool) -> Bool {
  var passed = 0
  for at in count..steps.size {
    next = steps[at]
    if steps[passed..at].any(moved => is_tied(moved, next)) { continue }
    for to in reverse passed..at { steps.swap(to, to + 1) }
    passed += 1
  }

  passed > 0
}

// Returns whether a step has to stay before one that it's before now.
fn must_precede(first: Step, second: Step, graph: Graph) -> Bool {
  uses = second.uses(graph)
  match first {
    :raise(_) => false
    :fetch(use) => uses.has(use)
    :run(node) => graph.used[uses.start..uses.end].has(node)
      or (is_action(first, graph) and is_action(second, graph))
  }
}

fn is_action(step: Step, graph: Graph) -> Bool {
  step is :run(node) and graph.nodes[node].kind is :call(_)
}

fn can_have_home(vertex: Vertex) -> Bool { vertex.kind is :input or vertex.needs_step() }
