// Works out which calculations a program needs, and which ones some code carries out. An extra one
// changes no result, so running the code on numbers wouldn't show it.

import stackgen { Instruction, Operation }
import ./model { Program }

// What a value is. An answer is named by how many came before it, and an operand by its id.
type Term = input(Int) | constant(i32) | answer(Int) | compute(Operation, List<Int>)

// Gives equal terms the same id.
type Terms { ids: Map<Term, Int> = Map() }

fn Terms.id(edit self, take term: Term) -> Int {
  if term is :compute(operation, operands)
      and operation.mirrored() is some(mirror)
      and @ids.get(:compute(mirror, operands.reversed())) is some(id) {
    return id
  }

  next = @ids.size
  @ids.get_or_insert(term, next)
}

// Returns whether the code carries out each calculation that the program needs once, and no other.
// One that's written twice has to be carried out twice.
pub fn are_exact(code: [Instruction], program: Program) -> Bool {
  var terms = Terms {}
  inputs = List.filled_by(program.input_count, at => terms.id(:input(at)))
  expected = needed(edit terms, program, inputs)
  carried_out(edit terms, code, inputs).sorted() == expected.sorted()
}

fn needed(edit terms: Terms, program: Program, inputs: [Int]) -> List<Int> {
  var registers = copy inputs, answer_count = 0
  var operands_of = Map<Int, List<Int>>(), wanted = copy program.outputs
  for statement in program.statements {
    match statement {
      :constant(number) => registers.push(terms.id(:constant(number)))
      :compute(operation, from) => {
        operands_of[registers.size] = from
        registers.push(terms.id(:compute(operation, from.map(at => registers[at]))))
      }
      :call(action, from) => {
        wanted.extend(from)
        if action.has_result { registers.push(terms.id(:answer(answer_count))) }
        answer_count += 1
      }
    }
  }

  var found = List<Int>()
  while wanted.pop() is some(register) {
    wanted.extend(operands_of.swap_remove(register) else continue)
    found.push(registers[register])
  }

  found
}

fn carried_out(edit terms: Terms, code: [Instruction], inputs: [Int]) -> List<Int> {
  var stack = copy inputs, locals = Map<u32, Int>(), answer_count = 0, found = List<Int>()
  for next in code {
    reached = stack.split_off(stack.size - next.reach())
    match next {
      :push(number) => stack.push(terms.id(:constant(number)))
      :pick(_) => stack.extend(reached + reached[..1])
      :roll(_) => stack.extend(reached[1..] + reached[..1])
      :drop => {}
      :jump(_, _) => panic("a straight-line program's code has a jump")
      :load(local) => stack.push(locals[local])
      :store(local) | :tee(local) => {
        locals[local] = reached[0]
        if next is :tee(_) { stack.extend(reached) }
      }
      :compute(operation) => {
        id = terms.id(:compute(operation, reached))
        stack.push(id)
        found.push(id)
      }
      :call(action) => {
        if action.has_result { stack.push(terms.id(:answer(answer_count))) }
        answer_count += 1
      }
    }
  }

  found
}
