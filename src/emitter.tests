import ./graph { Task }
import ./order
import ../tests/graphs
import ../tests/short

test "an early fetch can be evicted to dig out another operand of the same statement" {
  text = "inputs b a c; x = neg c; y = neg 1; t = sub b a; outputs b x y t"
  chart = short.parse(text).chart
  graph = graphs.whole(chart)
  var emitter = Emitter.new(graph, 3)
  var plan = Plan {
    steps: [:fetch(2), :run(3), :run(5), :run(6)],
    kept: [2, 0, 1, 1, 0, 1, 1],
    is_deferred: [false, true, false],
  }

  _ = emitter.emit(edit plan)
  expect "{emitter.lines.map(line => line.instruction)}"
    == "[neg, push 1, neg, roll 2, store 0, pick 2, load 0, sub]"
}

// The nodes are a, c, b and d, of which a and b have locals of their own.
fn code_for(task: Task) -> Text {
  chart = short.parse("inputs a c; b = neg a; if c; end; d = sub a b; outputs d").chart
  graph = Graph.of(chart, task, Set<NodeId>.of([0, 2]))
  var emitter = Emitter.new(graph, 2)
  var plan = Plan.new(graph, order.steps(graph, each(order.Strategy.all)), 9)
  _ = emitter.emit(edit plan)
  emitter.lines.map(line => "{line.instruction} for {graph.ids[line.node]}").join(", ")
}

test "one segment saves a value in its own local, and a later one loads it" {
  expect code_for(Task { segment: 0, inputs: [0, 1], outputs: [1] })
    == "swap for 0, tee 0 for 0, neg for 2, store 0 for 2"
  expect code_for(Task { segment: 3, inputs: [], outputs: [3] })
    == "load 0 for 0, load 0 for 2, sub for 3"
}

// The plan starts by keeping every value on the stack.
fn code_within(capacity: Int, text: Str) -> Text {
  chart = short.parse(text).chart
  graph = graphs.whole(chart, capacity)
  var emitter = Emitter.new(graph, 4), plan = Plan.new(graph, order.steps(graph, :left_first), 9)
  _ = emitter.emit(edit plan)
  emitter.lines.map(line => "{line.instruction}").join(", ")
}

test "an operand is only fetched early if there's space for it" {
  text = "inputs t; t = sub 1 t; t = sub 2 t; outputs t"
  expect code_within(3, text) == "push 2, push 1, roll 2, sub, sub"
  expect code_within(2, text) == "push 1, swap, sub, push 2, swap, sub"
}

test "a value is saved to make space for a statement's operands" {
  expect code_within(2, "inputs a b; t = sub b 1; outputs t a")
    == "swap, store 0, push 1, sub, load 0"
}

test "an operand that there's no space to copy is saved on its way" {
  expect code_within(2, "inputs a; t = sub a 1; outputs t a") == "tee 0, push 1, sub, load 0"
}
