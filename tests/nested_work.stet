// Works out which of a nested program's statements are needed, and counts the calculations that
// some code carries out. An extra one changes no result, so the outcome wouldn't show it.

import stackgen { Instruction }
import ./host { Recorder }
import ./nested { Nested, Statement }

// Returns the program without the assignments and ifs that nothing needs.
pub fn pruned(program: Nested) -> Nested {
  var wanted = Set.of(program.outputs)
  Nested { ..program, statements: needed(program.statements, edit wanted) }
}

// `wanted` has the names that are needed after the statements, and is left with those needed
// before.
fn needed(statements: [Statement], edit wanted: Set<Text>) -> List<Statement> {
  var kept = List<Statement>()
  for statement in reverse statements {
    match statement {
      :assign(name, expression) => {
        is_wanted = wanted.has(name)
        _ = wanted.swap_remove(name)
        if not is_wanted and expression is not :call(_, _) { continue }
        wanted.extend(expression.operands())
        kept.push(statement)
      }
      :perform(_, words) => {
        wanted.extend(words)
        kept.push(statement)
      }
      :branch(condition, first, second) => {
        var in_second = copy wanted
        arms = (needed(first, edit wanted), needed(second, edit in_second))
        if arms.0.is_empty() and arms.1.is_empty() { continue }
        wanted.add_all(in_second)
        wanted.add(condition)
        kept.push(:branch(condition, arms.0, arms.1))
      }
      :repeat(condition, body) => {
        wanted.add(condition)
        kept.push(:repeat(condition, needed_in_loop(body, edit wanted)))
      }
    }
  }

  kept.reversed()
}

fn needed_in_loop(body: [Statement], edit wanted: Set<Text>) -> List<Statement> {
  loop {
    var before = copy wanted
    kept = needed(body, edit before)
    if wanted.has_all(before) { return kept }
    wanted.add_all(before)
  }
}

// Returns how many calculations there are, and how many tests.
// allow(may-not-terminate): it only goes further into the tree.
pub fn written(statements: [Statement]) -> (Int, Int) {
  var calculations = 0, tests = 0
  for statement in statements {
    calculations += Int(statement is :assign(_, :compute(_, _)))
    inside = match statement {
      :assign(_, _) | :perform(_, _) => continue
      :branch(_, first, second) => written(first + second)
      :repeat(_, body) => written(body)
    }

    calculations += inside.0
    tests += inside.1 + 1
  }

  (calculations, tests)
}

pub fn in_code(code: [Instruction]) -> (Int, Int) {
  tests = code.count(next => next is :jump(:if_zero | :if_not_zero, _))
  (code.count(next => next is :compute(_)), tests)
}

// Runs code that's known not to fault, and returns how many calculations it carries out.
pub fn carried_out(code: [Instruction], inputs: [i32], jump_limit: Size) -> Int {
  var by_offset = Map<Int, Instruction>(), size = 0
  for next in code {
    by_offset[size] = next
    size += next.size()
  }

  var stack = copy inputs, locals = Map<u32, i32>(), recorder = Recorder {}
  var at = 0, jumps_back = 0, count = 0
  while by_offset.get(at) is some(next) and jumps_back <= jump_limit {
    at += next.size()
    reached = stack.split_off(stack.size - next.reach())
    if next is :store(local) | :tee(local) { locals[local] = reached[0] }
    count += Int(next is :compute(_))
    match next {
      :push(number) => stack.push(number)
      :pick(_) => stack.extend(reached + reached[..1])
      :roll(_) | :tee(_) => stack.extend(reached[1..] + reached[..1])
      :drop | :store(_) => {}
      :load(local) => stack.push(locals[local])
      :compute(operation) => stack.push(operation.apply(reached))
      :call(action) => {
        reply = recorder.answer(action, reached)
        if action.has_result { stack.push(reply) }
      }
      :jump(when, offset) => if when == :always or (when == :if_zero) == (reached[0] == 0) {
        at += offset
        jumps_back += Int(offset < 0)
      }
    }
  }

  count
}
