// Works out, from a program's names, which locals its plain version loads and stores.

import stackgen { Instruction }
import ./nested { Nested, Statement }

// The local of each name that has a value. A constant has none.
type Names = Map<Text, u32?>

// Returns the plain version's loads and stores, in order.
pub fn accesses(program: Nested) -> List<Instruction> {
  var names = Names(), count = u32(0)
  give_locals(program.inputs, edit names, edit count)
  start = stores(program.inputs, names)
  middle = accesses_of(program.statements, edit names, edit count)
  start + middle + loads(program.outputs, names)
}

fn accesses_of(statements: [Statement], edit names: Names, edit count: u32) -> List<Instruction> {
  var code = List<Instruction>()
  for statement in statements {
    match statement {
      :assign(name, :operand(word)) => names[name] = local_of(word, names)
      :assign(name, expression) => {
        code += loads(expression.operands(), names)
        give_locals([name], edit names, edit count)
        code += stores([name], names)
      }
      :perform(action, words) => {
        code += loads(words, names)
        if action.has_result { code.push(:store(count)) }
        count += u32(action.has_result)
      }
      :branch(condition, first, second) => {
        code += loads([condition], names)
        var in_first = copy names, in_second = copy names
        first_arm = accesses_of(first, edit in_first, edit count)
        second_arm = accesses_of(second, edit in_second, edit count)
        carried = assigned_in(statement).filter(name => in_first.has(name) and in_second.has(name))
        give_locals(carried, edit names, edit count)
        code += first_arm + loads(carried, in_first) + stores(carried, names)
        code += second_arm + loads(carried, in_second) + stores(carried, names)
      }
      :repeat(condition, body) => {
        carried = assigned_in(statement).filter(name => names.has(name))
        code += loads(carried, names)
        give_locals(carried, edit names, edit count)
        code += stores(carried, names) + loads([condition], names)
        var inside = copy names
        code += accesses_of(body, edit inside, edit count)
        code += loads(carried, inside) + stores(carried, names)
      }
    }
  }

  code
}

// Returns the names that a statement assigns, in the order of the text.
// allow(may-not-terminate): it only goes further into the tree.
fn assigned_in(statement: Statement) -> List<Text> {
  inside = match statement {
    :assign(name, _) => return [name]
    :perform(_, _) => return []
    :branch(_, first, second) => first + second
    :repeat(_, body) => body
  }

  Set.of(inside.flat_map(inner => assigned_in(inner))).keys()
}

fn give_locals(words: [Text], edit names: Names, edit count: u32) {
  for word in words {
    names[word] = count
    count += 1
  }
}

fn local_of(word: Str, names: Names) -> u32? { try names.get(word) }

fn loads(words: [Text], names: Names) -> List<Instruction> {
  words.filter_map(word => local_of(word, names)).map(local => Instruction.load(local))
}

fn stores(words: [Text], names: Names) -> List<Instruction> {
  words.reversed().filter_map(word => local_of(word, names)).map(local => Instruction.store(local))
}
