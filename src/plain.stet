// The plain version of a block, which is the size to beat. It keeps the statements in order, gives
// each input, temporary and carried value a local of its own, and pushes each constant where it's
// used.

import ./block { Block, Node, NodeId, SegmentId }
import ./linker { Piece }
import ./listing { Line, Listing, code_of }
import ./needs { Unneeded }
import ./opcodes { bytes_of, bytes_of_all }
import ./plain_meaning {
  exit_code, fetch, fetches, local_of, needs_local, plain_code, segment_code, statement_code,
  stores,
}

// What's in `left_out` is skipped, and takes no locals.
pub fn translate(block: Block, left_out: Unneeded = Unneeded {}) -> Listing {
  claim if left_out.is_empty() { code_of(result.lines) == plain_code(block, result.offsets) }
  claim if block.is_straight() {
    bytes_of_all(code_of(result.lines)).size <= bytes_of_all(plain_code(block, [])).size
  }

  locals = number_locals(block, left_out.nodes)
  var pieces = List<Piece>()
  for id in 0..block.segments.size { pieces.push(piece_for(block, locals, left_out, id)) }

  own_locals = List<u32?>.filled_by(block.nodes.size, id => {
    if takes_local(block.nodes[id]) and not left_out.nodes.has(id) { locals[id] } else { none }
  })

  spec unlinked = pieces
  linked = linker.link(block, pieces, own_locals)
  proof pieces_make_the_whole(unlinked, block, left_out, linked.offsets)
  linked
}

spec fn is_piece_for(piece: Piece, block: Block, left_out: Unneeded, id: Int) -> Bool {
  segment = block.segments.get(id) else return false
  has_its_jump = match segment.exit {
    :finish => piece.jump is none
    :test(_, _) => piece.jump is some(jump) and jump.when == :if_zero
    :go_to(target, _) => piece.jump is some(jump) and jump.when == :always and jump.target == target
  }

  (if left_out.is_empty() {
    has_its_jump and code_of(piece.lines) == segment_code(block, id)
  })
    and if segment.exit is :finish {
      has_its_jump
        and bytes_of_all(code_of(piece.lines)).size <= bytes_of_all(segment_code(block, id)).size
    }
}

proof fn pieces_make_the_whole(pieces: [Piece], block: Block, left_out: Unneeded, offsets: [i32]) {
  require pieces.size == block.segments.size
  require every id, piece in pieces { is_piece_for(piece, block, left_out, id) }
  claim if left_out.is_empty() {
    linker.joined(pieces, offsets, pieces.size) == plain_code(block, offsets)
  }

  claim if block.is_straight() {
    bytes_of_all(linker.joined(pieces, offsets, pieces.size)).size
      <= bytes_of_all(plain_code(block, [])).size
  }

  if block.is_straight() { prove plain_code(block, []) == segment_code(block, 0) }

  if left_out.is_empty() {
    prove every id, piece in pieces { piece.has_code() != plain_meaning.is_silent(block, id) }
    prove every id in 0..pieces.size {
      linker.linked_code(pieces, offsets, id)
        == segment_code(block, id) + plain_meaning.jump_code(block, id, offsets.get(id) else 0)
    }
  }
}

fn piece_for(block: Block, locals: [u32], left_out: Unneeded, id: SegmentId) -> Piece {
  proved require is_no_higher(locals, block)
  proved require if left_out.is_empty() { is_numbering(locals, block) }
  claim is_piece_for(result, block, left_out, id)

  segment = block.segments[id]
  stack = if id == 0 { block.inputs() } else { [] }
  var lines = List<Line>()
  add_stores(edit lines, block, locals, stack)
  for node in segment.body..segment.end {
    spec whole = stores(block.nodes, 0, stack.size)
      + range_list(segment.body, node).flat_map(at => statement_code(block.nodes, at))

    invariant if left_out.is_empty() { code_of(lines) == whole }
    invariant bytes_of_all(code_of(lines)).size <= bytes_of_all(whole).size

    if not left_out.nodes.has(node) { add_statement(edit lines, block, locals, node) }
  }

  add_exit(edit lines, block, locals, left_out, id)
  Piece { stack, lines, jump: linker.jump_after(block, id, left_out) }
}

// Adds all that comes before any jump.
fn add_exit(
  edit lines: List<Line>,
  block: Block,
  locals: [u32],
  left_out: Unneeded,
  id: SegmentId,
) {
  proved require is_no_higher(locals, block) and id < block.segments.size
  spec exit = block.segments[id].exit
  spec whole = code_of(old lines) + exit_code(block, exit)
  claim if is_numbering(locals, block) and left_out.is_empty() { code_of(lines) == whole }
  claim if exit is :finish {
    bytes_of_all(code_of(lines)).size <= bytes_of_all(whole).size
  }

  match block.segments[id].exit {
    :finish => add_fetches(edit lines, block, locals, block.outputs)
    :test(_, _) if left_out.tests.has(id) => {}
    :test(condition, _) => add_fetches(edit lines, block, locals, [condition])
    :go_to(target, values) => {
      fills = left_out.fills(block, target, values)
      add_fetches(edit lines, block, locals, fills.map(fill => fill.source))
      add_stores(edit lines, block, locals, fills.map(fill => fill.carried))
    }
  }
}

// Returns, for each node, how many locals the nodes before it take.
fn number_locals(block: Block, left_out: Set<NodeId>) -> List<u32> {
  require block.nodes.size <= u32.max_value()
  claim is_no_higher(result, block)
  claim if left_out.is_empty() { is_numbering(result, block) }

  var locals = List<u32>(), count = u32(0)
  for id, node in block.nodes {
    invariant count <= block.nodes[..id].count(needs_local)
    invariant locals.size == id and every at, local in locals { local <= local_of(block.nodes, at) }
    invariant if left_out.is_empty() {
      count == block.nodes[..id].count(needs_local)
        and every at, local in locals { local == local_of(block.nodes, at) }
    }

    locals.push(count)
    if takes_local(node) and not left_out.has(id) { count += 1 }
  }

  locals
}

fn takes_local(node: Node) -> Bool { node.kind.has_result() and node.kind is not :constant(_) }

// Whether no node's local has a higher number than it would with nothing left out.
spec fn is_no_higher(locals: [u32], block: Block) -> Bool {
  locals.size == block.nodes.size
    and every id, local in locals { local <= local_of(block.nodes, id) }
}

spec fn is_numbering(locals: [u32], block: Block) -> Bool {
  locals.size == block.nodes.size
    and every id, local in locals { local == local_of(block.nodes, id) }
}

// Adds nothing for an input or a constant.
fn add_statement(edit lines: List<Line>, block: Block, locals: [u32], id: NodeId) {
  proved require is_no_higher(locals, block)
  spec whole = code_of(old lines) + statement_code(block.nodes, id)
  claim if is_numbering(locals, block) { code_of(lines) == whole }
  claim bytes_of_all(code_of(lines)).size <= bytes_of_all(whole).size

  node = block.nodes[id]
  instruction = node.kind.instruction() else return
  add_fetches(edit lines, block, locals, node.operands)
  lines.push(Line { instruction, node: id })
  if node.kind.has_result() {
    lines.push(Line { instruction: :store(locals[id]), node: id })
  }
}

fn add_fetches(edit lines: List<Line>, block: Block, locals: [u32], nodes: [NodeId]) {
  proved require is_no_higher(locals, block)
  spec whole = code_of(old lines) + fetches(block.nodes, nodes)
  claim if is_numbering(locals, block) { code_of(lines) == whole }
  claim bytes_of_all(code_of(lines)).size <= bytes_of_all(whole).size

  for at, node in nodes {
    spec so_far = code_of(old lines) + fetches(block.nodes, nodes[..at])

    invariant if is_numbering(locals, block) { code_of(lines) == so_far }
    invariant bytes_of_all(code_of(lines)).size <= bytes_of_all(so_far).size

    lines.push(get(block, locals, node))
  }
}

// Stores the top entries, which are listed bottom first.
fn add_stores(edit lines: List<Line>, block: Block, locals: [u32], nodes: [NodeId]) {
  proved require is_no_higher(locals, block)
  spec first = nodes.first() else 0
  spec is_run = every at, node in nodes { node == first + at }
  spec whole = code_of(old lines) + stores(block.nodes, first, nodes.size)
  claim if is_run and is_numbering(locals, block) { code_of(lines) == whole }
  claim if is_run {
    bytes_of_all(code_of(lines)).size <= bytes_of_all(whole).size
  }

  for at, node in reverse nodes {
    spec so_far = code_of(old lines) + stores(block.nodes, first, nodes.size)[..nodes.size - at]

    invariant if is_run {
      bytes_of_all(code_of(lines)).size <= bytes_of_all(so_far).size
    }

    lines.push(Line { instruction: :store(locals[node]), node })
  }
}

fn get(block: Block, locals: [u32], node: NodeId) -> Line {
  proved require is_no_higher(locals, block)
  claim if is_numbering(locals, block) { result.instruction == fetch(block.nodes, node) }
  claim bytes_of(result.instruction).size <= bytes_of(fetch(block.nodes, node)).size

  if block.nodes[node].kind is :constant(number) {
    return Line { instruction: :push(number), node }
  }

  Line { instruction: :load(locals[node]), node }
}
