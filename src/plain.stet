// The plain version of a block, which is the size to beat. It keeps the statements in order, gives
// each input and temporary a local of its own, and pushes each constant where it's used.

import ./block { Block, NodeId }
import ./listing { Line, code_of }
import ./opcodes { bytes_of, bytes_of_all }
import ./plain_meaning {
  fetch, fetches, local_of, needs_local, plain_code, saved_inputs, statement_code,
}

// The statements in `left_out` are skipped, and take no locals.
pub fn translate(block: Block, left_out: Set<NodeId> = Set()) -> List<Line> {
  claim if left_out.is_empty() { code_of(result) == plain_code(block) }
  claim bytes_of_all(code_of(result)).size <= bytes_of_all(plain_code(block)).size

  locals = number_locals(block, left_out)
  var lines = List<Line>()
  for id in reverse 0..block.input_count {
    spec whole = saved_inputs(block)[..block.input_count - id]

    invariant if left_out.is_empty() { code_of(lines) == whole }
    invariant bytes_of_all(code_of(lines)).size <= bytes_of_all(whole).size

    lines.push(Line { instruction: :store(locals[id]), node: id })
  }

  for id in 0..block.nodes.size {
    spec whole =
      saved_inputs(block) + range_list(0, id).flat_map(at => statement_code(block.nodes, at))

    invariant if left_out.is_empty() { code_of(lines) == whole }
    invariant bytes_of_all(code_of(lines)).size <= bytes_of_all(whole).size

    if not left_out.has(id) { add_statement(edit lines, block, locals, id) }
  }

  add_fetches(edit lines, block, locals, block.outputs)
  lines
}

// Returns, for each node, how many locals the nodes before it take.
fn number_locals(block: Block, left_out: Set<NodeId>) -> List<u32> {
  require block.nodes.size <= u32.max_value()
  claim is_no_higher(result, block)
  claim if left_out.is_empty() { is_numbering(result, block) }

  var locals = List<u32>(), count = u32(0)
  for id, node in block.nodes {
    invariant count <= block.nodes[..id].count(needs_local)
    invariant locals.size == id and every at, local in locals { local <= local_of(block.nodes, at) }
    invariant if left_out.is_empty() {
      count == block.nodes[..id].count(needs_local)
        and every at, local in locals { local == local_of(block.nodes, at) }
    }

    locals.push(count)
    if node.kind.has_result() and node.kind is not :constant(_) and not left_out.has(id) {
      count += 1
    }
  }

  locals
}

// Whether no node's local has a higher number than it would with nothing left out.
spec fn is_no_higher(locals: [u32], block: Block) -> Bool {
  locals.size == block.nodes.size
    and every id, local in locals { local <= local_of(block.nodes, id) }
}

spec fn is_numbering(locals: [u32], block: Block) -> Bool {
  locals.size == block.nodes.size
    and every id, local in locals { local == local_of(block.nodes, id) }
}

// Adds nothing for an input or a constant.
fn add_statement(edit lines: List<Line>, block: Block, locals: [u32], id: NodeId) {
  proved require is_no_higher(locals, block)
  spec whole = code_of(old lines) + statement_code(block.nodes, id)
  claim if is_numbering(locals, block) { code_of(lines) == whole }
  claim bytes_of_all(code_of(lines)).size <= bytes_of_all(whole).size

  node = block.nodes[id]
  instruction = node.kind.instruction() else return
  add_fetches(edit lines, block, locals, node.operands)
  lines.push(Line { instruction, node: id })
  if node.kind.has_result() {
    lines.push(Line { instruction: :store(locals[id]), node: id })
  }
}

fn add_fetches(edit lines: List<Line>, block: Block, locals: [u32], nodes: [NodeId]) {
  proved require is_no_higher(locals, block)
  spec whole = code_of(old lines) + fetches(block.nodes, nodes)
  claim if is_numbering(locals, block) { code_of(lines) == whole }
  claim bytes_of_all(code_of(lines)).size <= bytes_of_all(whole).size

  for at, node in nodes {
    spec so_far = code_of(old lines) + fetches(block.nodes, nodes[..at])

    invariant if is_numbering(locals, block) { code_of(lines) == so_far }
    invariant bytes_of_all(code_of(lines)).size <= bytes_of_all(so_far).size

    lines.push(get(block, locals, node))
  }
}

fn get(block: Block, locals: [u32], node: NodeId) -> Line {
  proved require is_no_higher(locals, block)
  claim if is_numbering(locals, block) { result.instruction == fetch(block.nodes, node) }
  claim bytes_of(result.instruction).size <= bytes_of(fetch(block.nodes, node)).size

  if block.nodes[node].kind is :constant(number) {
    return Line { instruction: :push(number), node }
  }

  Line { instruction: :load(locals[node]), node }
}
