// Turns a plan into instructions, by following what each one does to the stack.
//
// A value's home is the entry that was pushed when it was made. Each use copies it from there,
// apart from the last that it's kept for, which takes the home itself. That use is free if the home
// is already in the right place.
//
// A plan may keep a value that then sinks out of reach, by which time it's too late to save it. So
// the emitter corrects the plan, finishes the pass to find any other such values, and starts again.
// Taking an entry away only brings the others nearer, so few passes are needed. A plan that would
// overfill the stack is corrected in the same way.

import ./flowchart { NodeId }
import ./graph { Graph, UseId, Uses, Vertex }
import ./instruction { Depth, Instruction, Reach }
import ./listing { Line }
import ./locals
import ./plan { Plan }
import ./stack { Label, Stack }

// Where a value stands in this pass. `fetched` counts the uses that have been put in place, and
// `wanted` also counts the rest of the current statement's.
type Progress { kept: Size, wanted: Size = 0, fetched: Size = 0, is_saved: Bool = false }

// On the stack, a home is labeled by its node, and an operand that's been put in place by its use.
pub type Emitter {
  graph: read Graph,
  stack: Stack,
  values: List<Progress> = [],
  // How many of the inputs that the plan doesn't keep are still on the stack.
  inputs_to_clear: Size = 0,
  // The uses that this pass fetched early, only to find them in the wrong place.
  misplaced: Set<UseId> = Set(),
  is_plan_corrected: Bool = false,
  // The code for the last plan. During a pass, its locals are all numbered 0, and a value's own
  // local stays that way.
  pub readonly lines: List<Line> = [],
}

pub fn Emitter.new(graph: Graph, reach: Reach) -> Emitter {
  Emitter { graph, stack: Stack.new(graph.nodes.size + graph.used.size, reach) }
}

// Corrects whatever the machine can't do in the plan, emits it, and returns its size in bytes.
pub fn Emitter.emit(edit self, edit plan: Plan) -> Int {
  // This ends because each correction keeps a value for fewer uses, or removes a step.
  loop {
    @run_pass(plan)
    if not @is_plan_corrected { break }
    for node, value in @values { plan.kept[node] = value.kept }
    plan.steps.retain(step => not (step is :fetch(use) and @misplaced.has(use)))
  }

  locals.assign(edit @lines, @graph.nodes.size, node => @graph.nodes[node].has_own_local)
  listing.size(@lines)
}

fn Emitter.run_pass(edit self, plan: Plan) {
  @start_pass(plan)
  for step in plan.steps {
    @clear_inputs_in_reach(plan.is_deferred)
    uses = step.uses(@graph)
    @want(uses)
    match step {
      :run(node) if @graph.nodes[node].kind is :constant(_) => @give_constant_a_home(node)
      :run(node) => @run_statement(node)
      :fetch(_) => @gather(uses)
      :raise(node) => @raise(node)
    }

    // Only a statement makes space for itself. An early fetch or a constant's home is given up.
    if not @has_space_for(0) { @evict(@stack.top() else panic("a full stack has a top")) }
  }

  for input in reverse 0..@graph.input_count { @dig_out(input) }
  @want(@graph.outputs)
  @gather(@graph.outputs)
  @consume(@graph.outputs)
}

fn Emitter.start_pass(edit self, plan: Plan) {
  @is_plan_corrected = false
  @misplaced.clear()
  @lines.clear()
  @values.clear()
  for kept in plan.kept { @values.push(Progress { kept }) }
  for input in 0..@graph.input_count { @stack.push(input) }
  @inputs_to_clear = plan.kept[..@graph.input_count].count(kept => kept == 0)
}

fn Emitter.give_constant_a_home(edit self, node: NodeId) {
  if @values[node].kept == 0 { return }
  @fetch_without_home(node)
  @stack.push(node)
}

// Does nothing if the home has gone, or is out of reach.
fn Emitter.raise(edit self, node: NodeId) {
  depth = @stack.depth_of(node) else return
  @take_home(node, depth)
  @stack.push(node)
}

fn Emitter.run_statement(edit self, node: NodeId) {
  vertex = @graph.nodes[node]
  if @graph.capacity is not none { @make_space(vertex) }
  if @graph.mirror_of(node) is some(mirror) and @is_better_swapped(vertex.operands) {
    @gather(Uses { ..vertex.operands, is_reversed: true })
    @add(:compute(mirror), node)
  } else {
    @gather(vertex.operands)
    @add(vertex.kind.instruction() else panic("a plan doesn't run inputs"), node)
  }

  @consume(vertex.operands)
  if not vertex.kind.has_result() { return }

  @stack.push(node)
  if @values[node].kept == 0 { @clear(node, 0) } else if @needs_saving(node) { @save(node, 0) }
}

// Takes entries away until a statement's operands and its result fit. If it doesn't use up all
// those within reach, one of them can go, and if it does, it needs no more space.
fn Emitter.make_space(edit self, vertex: Vertex) {
  while not @has_space_for(vertex.kind.entries_needed()) {
    near = @stack.in_reach()
    staying = near.filter(label => not @is_used_up(label, vertex.operands))
    if @has_space_for(vertex.kind.entries_needed() - (near.size - staying.size)) { return }

    // The cheapest ways come first.
    if @stack.find(label => @is_to_clear(label)) is some((input, depth)) {
      @clear(input, depth)
    } else if staying.first_where(label => @use_at(label) is not none) is some(early) {
      @evict(early)
    } else {
      @give_up_home(staying.last() else panic("a statement needs more than its task's capacity"))
    }
  }
}

// Corrects the plan, so that a home is gone by the time that the current statement has run.
fn Emitter.give_up_home(edit self, node: NodeId) {
  edit value = @values[node]
  if value.wanted == value.fetched { return @evict(node) }
  value.kept = value.wanted
  @is_plan_corrected = true
}

// Counts some uses as under way, which shows the homes that they'll use up.
fn Emitter.want(edit self, operands: Uses) {
  // All the digging comes first, since it can evict an operand that was fetched early.
  if @inputs_to_clear > 0 {
    for use in operands.start..operands.end { @dig_out(@graph.used[use]) }
  }

  for use in operands.start..operands.end {
    if not @is_fetched(use) { @values[@graph.used[use]].wanted += 1 }
  }
}

// Either order leaves the same stack, so the choice needs no search. The operand that should go
// first is one that can stay where it is, or else the deeper one, which the other could push out of
// reach.
fn Emitter.is_better_swapped(self, operands: Uses) -> Bool {
  first = @source_of(operands.at(0))
  second = @source_of(operands.at(1))
  if @lowest_used_up(operands) is some(label) { return label != first }
  second_depth = @stack.depth_of(second) else return false
  first_depth = @stack.depth_of(first) else return true
  second_depth > first_depth
}

// Brings the wanted operands to the top of the stack, in order.
fn Emitter.gather(edit self, operands: Uses) {
  in_place = @leave_in_place(operands)
  for position in in_place..operands.size() {
    use = operands.at(position)
    if @is_fetched(use) {
      // It's cheaper to fetch an operand late than to fetch it early and then move it.
      @cancel_early_fetch(use)
      @stack.remove(@label_of(use))
      @stack.push(@label_of(use))
    } else {
      @fetch(use)
    }
  }
}

// Finds the first operands that don't have to move, and returns how many there are. They have to be
// in order, among entries at the top that the statement uses up, since the others will be rolled
// out from between them.
inline fn Emitter.leave_in_place(edit self, operands: Uses) -> Size {
  var count: Size = 0, next = @lowest_used_up(operands)
  while next is some(label) and count < operands.size() {
    next = @stack.above(label)
    use = operands.at(count)
    if label != @source_of(use) { continue }
    if not @is_fetched(use) { @use_home_in_place(use) }
    count += 1
  }

  count
}

fn Emitter.use_home_in_place(edit self, use: UseId) {
  node = @graph.used[use]
  if @needs_saving(node) {
    if @stack.depth_of(node) is some(depth) and (depth == 0 or @has_space_for(1)) {
      @save(node, depth)
    } else {
      @stop_keeping(node)
    }
  }

  @stack.relabel(node, @label_of(use))
  @values[node].fetched += 1
}

// Returns the bottom of the run of entries at the top that the current statement uses up.
inline fn Emitter.lowest_used_up(self, operands: Uses) -> Label? {
  var lowest: Label? = none, next = @stack.top()
  while next is some(label) and @is_used_up(label, operands) {
    lowest = label
    next = @stack.below(label)
  }

  lowest
}

// Puts one operand on top of the stack.
fn Emitter.fetch(edit self, use: UseId) {
  node = @graph.used[use]
  if @stack.depth_of(node) is some(depth) {
    if @is_last_kept_use(node) { @take_home(node, depth) } else { @add(:pick(depth), node) }
    if @needs_saving(node) { @save(node, 0) }
  } else {
    if @stack.has(node) { @evict(node) }
    @fetch_without_home(node)
  }

  @stack.push(@label_of(use))
  @values[node].fetched += 1
}

fn Emitter.fetch_without_home(edit self, node: NodeId) {
  if @stack.find(label => @node_at(label) == node) is some((_, depth)) {
    @add(:pick(depth), node)
  } else if @graph.nodes[node].kind is :constant(number) and not @values[node].is_saved {
    @add(:push(number), node)
    if @needs_saving(node) { @save(node, 0) }
  } else {
    // In a long list of outputs, a repeated one can sink out of reach after its home has been
    // taken.
    if not @values[node].is_saved and @graph.nodes[node].kind is not :carried {
      @stop_keeping(node)
    }

    @add(:load(0), node)
  }
}

fn Emitter.clear_inputs_in_reach(edit self, is_deferred: [Bool]) {
  while @inputs_to_clear > 0 {
    (input, depth) = @stack.find(label => {
      @is_to_clear(label) and (not is_deferred[label] or label == @stack.top())
    }) else return

    @clear(input, depth)
  }
}

// If a node is an input that's still to be cleared, removes what's above it until it can be.
fn Emitter.dig_out(edit self, node: NodeId) {
  while @is_to_clear(node) {
    if @stack.find(label => @is_to_clear(label)) is some((input, depth)) {
      @clear(input, depth)
    } else {
      @evict(@stack.last_in_reach() else panic("the input is out of reach"))
    }
  }
}

// Takes a home off the stack, into a local if the value has any uses, here or later.
fn Emitter.clear(edit self, node: NodeId, depth: Depth) {
  @take_home(node, depth)
  vertex = @graph.nodes[node]
  @add(if vertex.use_count > 0 or vertex.has_own_local { :store(0) } else { :drop }, node)
  @values[node].is_saved = true
  if node < @graph.input_count { @inputs_to_clear -= 1 }
}

// Moves a home to the top, for the caller to pop or to label as an operand.
fn Emitter.take_home(edit self, node: NodeId, depth: Depth) {
  if depth > 0 { @add(:roll(depth), node) }
  @stack.remove(node)
}

// Copies a value into a local, and leaves the stack as it was.
fn Emitter.save(edit self, node: NodeId, depth: Depth) {
  if depth == 0 {
    @add(:tee(0), node)
  } else {
    @add(:pick(depth), node)
    @add(:store(0), node)
  }

  @values[node].is_saved = true
}

// Corrects the plan so that an entry is no longer on the stack at this point.
fn Emitter.evict(edit self, label: Label) {
  @stack.remove(label)
  use = @use_at(label) else return @stop_keeping(label)
  @cancel_early_fetch(use)
  edit value = @values[@graph.used[use]]
  value.wanted -= 1
  value.fetched -= 1
}

// Corrects the plan, so that a value leaves the stack at the last use that's been fetched. The rest
// of this pass goes on as if it had.
fn Emitter.stop_keeping(edit self, node: NodeId) {
  require @values[node].fetched < @values[node].kept

  edit value = @values[node]
  value.kept = value.fetched
  value.is_saved = true
  @is_plan_corrected = true
}

fn Emitter.cancel_early_fetch(edit self, use: UseId) {
  @misplaced.add(use)
  @is_plan_corrected = true
}

inline fn Emitter.consume(edit self, operands: Uses) {
  for use in operands.start..operands.end { @stack.remove(@label_of(use)) }
}

fn Emitter.add(edit self, instruction: Instruction, node: NodeId) {
  @lines.push(Line { instruction, node })
}

fn Emitter.has_space_for(self, count: Int) -> Bool {
  capacity = @graph.capacity else return true
  @stack.size + count <= capacity
}

fn Emitter.is_fetched(self, use: UseId) -> Bool { @stack.has(@label_of(use)) }

// Returns the label to look for an operand under.
fn Emitter.source_of(self, use: UseId) -> Label {
  if @is_fetched(use) { @label_of(use) } else { @graph.used[use] }
}

fn Emitter.is_used_up(self, label: Label, operands: Uses) -> Bool {
  if @use_at(label) is some(use) { operands.has(use) } else { @is_last_kept_use(label) }
}

fn Emitter.is_last_kept_use(self, node: NodeId) -> Bool {
  0 < @values[node].kept <= @values[node].wanted
}

fn Emitter.needs_saving(self, node: NodeId) -> Bool {
  value = @values[node]
  vertex = @graph.nodes[node]
  if vertex.has_own_local { return not value.is_saved }
  if value.is_saved or value.kept == vertex.use_count { return false }
  :constant(number) = vertex.kind else return true

  // A constant can be pushed again, so it's only saved if its loads would pay for that.
  loads = vertex.use_count - max(value.kept, value.fetched + 1)
  gain_per_load = Instruction.push(number).size() - Instruction.load(0).size()
  loads * gain_per_load > Instruction.tee(0).size()
}

fn Emitter.is_to_clear(self, label: Label) -> Bool {
  label < @graph.input_count and @values[label].kept == 0 and @stack.has(label)
}

fn Emitter.label_of(self, use: UseId) -> Label { @graph.nodes.size + use }

fn Emitter.use_at(self, label: Label) -> UseId? { UseId.of(label - @graph.nodes.size) }

fn Emitter.node_at(self, label: Label) -> NodeId {
  if @use_at(label) is some(use) { @graph.used[use] } else { label }
}
