// The plain version of a block, which is the size to beat. It keeps the statements in order, gives
// each input, temporary and carried value a local of its own, and pushes each constant where it's
// used.

import ./block { Block, Node, NodeId, SegmentId }
import ./linker { Piece }
import ./listing { Line, Listing, code_of }
import ./needs { Unneeded }
import ./opcodes { bytes_of, bytes_of_all }
import ./plain_meaning {
  fetch, fetches, local_of, needs_local, plain_code, saved_inputs, statement_code,
}

// What's in `left_out` is skipped, and takes no locals.
pub fn translate(block: Block, left_out: Unneeded = Unneeded {}) -> Listing {
  claim if block.is_straight() and left_out.nodes.is_empty() {
    code_of(result.lines) == plain_code(block)
  }

  claim if block.is_straight() {
    bytes_of_all(code_of(result.lines)).size <= bytes_of_all(plain_code(block)).size
  }

  locals = number_locals(block, left_out.nodes)
  var pieces = List<Piece>()
  for id in 0..block.segments.size { pieces.push(piece_for(block, locals, left_out, id)) }
  own_locals = List<u32?>.filled_by(block.nodes.size, id => {
    if takes_local(block.nodes[id]) and not left_out.nodes.has(id) { locals[id] } else { none }
  })

  linker.link(block, pieces, own_locals)
}

fn piece_for(block: Block, locals: [u32], left_out: Unneeded, id: SegmentId) -> Piece {
  segment = block.segments[id]
  stack = if id == 0 { block.inputs() } else { [] }
  var lines = List<Line>()
  add_stores(edit lines, block, locals, stack)
  for node in segment.body..segment.end {
    if not left_out.nodes.has(node) { add_statement(edit lines, block, locals, node) }
  }

  match segment.exit {
    :finish => add_fetches(edit lines, block, locals, block.outputs)
    :test(_, _) if left_out.tests.has(id) => {}
    :test(condition, _) => add_fetches(edit lines, block, locals, [condition])
    :go_to(target, values) => {
      fills = left_out.fills(block, target, values)
      add_fetches(edit lines, block, locals, fills.map(fill => fill.source))
      add_stores(edit lines, block, locals, fills.map(fill => fill.carried))
    }
  }

  Piece { stack, lines, jump: linker.jump_after(block, id, left_out) }
}

// Returns, for each node, how many locals the nodes before it take.
fn number_locals(block: Block, left_out: Set<NodeId>) -> List<u32> {
  require block.nodes.size <= u32.max_value()
  claim is_no_higher(result, block)
  claim if left_out.is_empty() { is_numbering(result, block) }

  var locals = List<u32>(), count = u32(0)
  for id, node in block.nodes {
    invariant count <= block.nodes[..id].count(needs_local)
    invariant locals.size == id and every at, local in locals { local <= local_of(block.nodes, at) }
    invariant if left_out.is_empty() {
      count == block.nodes[..id].count(needs_local)
        and every at, local in locals { local == local_of(block.nodes, at) }
    }

    locals.push(count)
    if takes_local(node) and not left_out.has(id) { count += 1 }
  }

  locals
}

fn takes_local(node: Node) -> Bool { node.kind.has_result() and node.kind is not :constant(_) }

// Whether no node's local has a higher number than it would with nothing left out.
spec fn is_no_higher(locals: [u32], block: Block) -> Bool {
  locals.size == block.nodes.size
    and every id, local in locals { local <= local_of(block.nodes, id) }
}

spec fn is_numbering(locals: [u32], block: Block) -> Bool {
  locals.size == block.nodes.size
    and every id, local in locals { local == local_of(block.nodes, id) }
}

// Adds nothing for an input or a constant.
fn add_statement(edit lines: List<Line>, block: Block, locals: [u32], id: NodeId) {
  proved require is_no_higher(locals, block)
  spec whole = code_of(old lines) + statement_code(block.nodes, id)
  claim if is_numbering(locals, block) { code_of(lines) == whole }
  claim bytes_of_all(code_of(lines)).size <= bytes_of_all(whole).size

  node = block.nodes[id]
  instruction = node.kind.instruction() else return
  add_fetches(edit lines, block, locals, node.operands)
  lines.push(Line { instruction, node: id })
  if node.kind.has_result() {
    lines.push(Line { instruction: :store(locals[id]), node: id })
  }
}

fn add_fetches(edit lines: List<Line>, block: Block, locals: [u32], nodes: [NodeId]) {
  proved require is_no_higher(locals, block)
  spec whole = code_of(old lines) + fetches(block.nodes, nodes)
  claim if is_numbering(locals, block) { code_of(lines) == whole }
  claim bytes_of_all(code_of(lines)).size <= bytes_of_all(whole).size

  for at, node in nodes {
    spec so_far = code_of(old lines) + fetches(block.nodes, nodes[..at])

    invariant if is_numbering(locals, block) { code_of(lines) == so_far }
    invariant bytes_of_all(code_of(lines)).size <= bytes_of_all(so_far).size

    lines.push(get(block, locals, node))
  }
}

// Stores the top entries, which are listed bottom first.
fn add_stores(edit lines: List<Line>, block: Block, locals: [u32], nodes: [NodeId]) {
  proved require is_no_higher(locals, block)

  for node in reverse nodes { lines.push(Line { instruction: :store(locals[node]), node }) }
}

fn get(block: Block, locals: [u32], node: NodeId) -> Line {
  proved require is_no_higher(locals, block)
  claim if is_numbering(locals, block) { result.instruction == fetch(block.nodes, node) }
  claim bytes_of(result.instruction).size <= bytes_of(fetch(block.nodes, node)).size

  if block.nodes[node].kind is :constant(number) {
    return Line { instruction: :push(number), node }
  }

  Line { instruction: :load(locals[node]), node }
}
