// Finds the shortest code for a tiny program by trying everything, to measure how close the
// optimizer gets. Like the optimizer, it runs each needed statement once.

import random
import stackgen { Instruction, Machine, Reach }
import ./model { Program }

test "tiny blocks come close to the shortest possible code" {
  set_time_limit(120s)
  var rng = random.new(1), tried = 0, matched = 0, total = 0, shortest_total = 0
  while tried < 400 {
    reach = rng.between(2, 4)
    size = rng.between(2, 6)
    program = model.random_program(edit rng, size, reach)
    if not is_small_enough(program) { continue }

    compiled = stackgen.compile(model.block_of(program), Machine { reach }).bytes.size
    shortest = shortest_size(program, reach)
    expect compiled >= shortest
    tried += 1
    matched += Int(compiled == shortest)
    total += compiled
    shortest_total += shortest
  }

  expect matched >= 360
  expect total * 100 <= shortest_total * 102
}

// A statement that has to run. `result` is its register.
data Job { operands: List<Int>, result: Int?, is_action: Bool, is_swappable: Bool = false }

// `push_sizes` has the registers that are constants.
data Puzzle {
  register_count: Int,
  jobs: List<Job>,
  outputs: List<Int>,
  push_sizes: Map<Int, Int>,
  reach: Reach,
}

// `saved` has a bit for each register that's in a local, and `done` one for each job.
data Position { stack: List<Int>, saved: Int = 0, done: Int = 0 }

fn shortest_size(program: Program, reach: Reach) -> Int {
  puzzle = puzzle_of(program, reach)
  statement_bytes = puzzle.jobs.sum(job => if job.is_action { 2 } else { 1 })

  // An A* search, with a list of positions for each estimate of the total. Statements count as
  // free.
  var queues = Map<Int, List<Position>>(), visited = Set<Position>()
  start = Position { stack: List.filled_by(program.input_count, at => at) }
  var cost = puzzle.least_remaining(start) else panic("nothing is lost at the start")
  queues[cost] = [start]
  loop {
    position = queues.get_or_insert(cost, []).pop() else {
      cost += 1
      continue
    }

    if position.stack == puzzle.outputs and position.done == (1 << puzzle.jobs.size) - 1 {
      return statement_bytes + cost
    }

    if visited.has(position) { continue }
    visited.add(position)
    spent = cost - (puzzle.least_remaining(position) else panic("a dead end isn't queued"))
    for (size, next) in puzzle.moves(position) {
      remaining = puzzle.least_remaining(next) else continue
      queues.get_or_insert(spent + size + remaining, []).push(next)
    }
  }
}

fn puzzle_of(program: Program, reach: Reach) -> Puzzle {
  // Equal constants are treated as the first register that has that number.
  var registers: List<Int> = List.filled_by(program.input_count, at => at)
  var jobs = List<Job>(), constants = Map<i32, Int>(), push_sizes = Map<Int, Int>()
  for statement in program.statements {
    next = registers.size
    match statement {
      :constant(number) => {
        register = constants.get_or_insert(number, next)
        registers.push(register)
        push_sizes[register] = Instruction.push(number).size()
      }
      :compute(operation, from) => {
        operands = from.map(at => registers[at])
        is_swappable = operation.mirrored() is not none
        jobs.push(Job { operands, result: next, is_action: false, is_swappable })
        registers.push(next)
      }
      :call(action, from) => {
        result: Int? = if action.has_result { next } else { none }
        jobs.push(Job { operands: from.map(at => registers[at]), result, is_action: true })
        if action.has_result { registers.push(next) }
      }
    }
  }

  var puzzle = Puzzle {
    register_count: registers.size,
    jobs: [],
    outputs: program.outputs.map(at => registers[at]),
    push_sizes,
    reach,
  }

  for job in reverse jobs {
    if job.is_action or (job.result is some(result) and puzzle.uses_left(result, 0) > 0) {
      puzzle.jobs.insert(0, job)
    }
  }

  puzzle
}

fn has_bit(bits: Int, at: Int) -> Bool { ((bits >> at) & 1) == 1 }

fn Puzzle.uses_left(self, register: Int, done: Int) -> Int {
  var count = @outputs.count(output => output == register)
  for at, job in @jobs {
    if not has_bit(done, at) { count += job.operands.count(operand => operand == register) }
  }

  count
}

// Returns the bytes that it takes just to make missing copies and drop spare ones, or none if a
// value has been lost. No move lowers this by more than it costs.
fn Puzzle.least_remaining(self, position: Position) -> Int? {
  var total = 0
  for register in 0..@register_count {
    is_coming =
      @jobs.find_where(job => job.result == register) is some(at) and not has_bit(position.done, at)
    copies = position.stack.count(entry => entry == register) + Int(is_coming)
    needed = @uses_left(register, position.done)
    total += (needed - copies).abs()
    if copies > 0 or needed == 0 { continue }

    push_size = @push_sizes.get(register)
    first_copy = if has_bit(position.saved, register) {
      min(push_size else 2, 2)
    } else {
      try push_size
    }

    total += first_copy - 1
  }

  total
}

fn Puzzle.wants_another(self, register: Int, position: Position) -> Bool {
  position.stack.count(entry => entry == register) < @uses_left(register, position.done)
}

// Returns each position that one instruction leads to, with what that costs.
fn Puzzle.moves(self, from: Position) -> List<(Int, Position)> {
  stack = from.stack
  var moves = List<(Int, Position)>()
  for at in max(stack.size - @reach, 0)..stack.size {
    entry = stack[at..at + 1]
    moves.push((1, Position { ..from, stack: stack[..at] + stack[at + 1..] + entry }))
    if @wants_another(stack[at], from) {
      moves.push((1, Position { ..from, stack: stack + entry }))
    }
  }

  if stack.last() is some(top) {
    popped = Position { ..from, stack: stack[..stack.size - 1] }
    saved = from.saved | (1 << top)
    moves.extend([(1, popped), (2, Position { ..popped, saved }), (2, Position { ..from, saved })])
  }

  for register in 0..from.saved.bit_width() {
    if has_bit(from.saved, register) and @wants_another(register, from) {
      moves.push((2, Position { ..from, stack: stack + [register] }))
    }
  }

  for register, size in @push_sizes {
    if @wants_another(register, from) {
      moves.push((size, Position { ..from, stack: stack + [register] }))
    }
  }

  for at in 0..@jobs.size {
    if @after_job(at, from) is some(next) { moves.push((0, next)) }
  }

  moves
}

fn Puzzle.after_job(self, at: Int, from: Position) -> Position? {
  job = @jobs[at]
  if has_bit(from.done, at) { return none }
  if job.is_action
      and at.any_below(other => @jobs[other].is_action and not has_bit(from.done, other)) {
    return none
  }

  top = from.stack.last_items(job.operands.size)
  if top != job.operands and not (job.is_swappable and top.reversed() == job.operands) {
    return none
  }

  var stack = copy from.stack[..from.stack.size - top.size]
  if job.result is some(result) { stack.push(result) }
  Position { ..from, stack, done: from.done | (1 << at) }
}

// The search takes time and memory that grow exponentially with the inputs, operands and outputs.
fn is_small_enough(program: Program) -> Bool {
  operand_count = program.statements.sum(statement => match statement {
    :constant(_) => 0
    :compute(_, from) | :call(_, from) => from.size
  })

  program.input_count <= 4 and operand_count + program.outputs.size <= 9
}
