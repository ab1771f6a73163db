// The plain version of a block, which is the size to beat. It keeps the statements in order, gives
// each input, temporary and carried value a local of its own, and pushes each constant where it's
// used.

import ./flowchart { Flowchart, Node, NodeId, SegmentId }
import ./linker { Piece }
import ./listing { Line, Listing, code_of }
import ./needs { Unneeded }
import ./plain_meaning {
  exit_code, fetch, fetches, local_of, needs_local, plain_code, segment_code, statement_code,
  stores,
}

// What's in `left_out` is skipped, and takes no locals.
pub fn translate(chart: Flowchart, left_out: Unneeded = Unneeded {}) -> Listing {
  claim if left_out.is_empty() { code_of(result.lines) == plain_code(chart, result.offsets) }

  locals = number_locals(chart, left_out.nodes)
  var pieces = List<Piece>()
  for id in 0..chart.segments.size { pieces.push(piece_for(chart, locals, left_out, id)) }

  own_locals = List<u32?>.filled_by(chart.nodes.size, id => {
    if takes_local(chart.nodes[id]) and not left_out.nodes.has(id) { locals[id] } else { none }
  })

  spec unlinked = pieces
  linked = linker.link(chart, pieces, own_locals)
  if left_out.is_empty() {
    proof pieces_make_the_whole(unlinked, chart, linked.offsets)
  }

  linked
}

spec fn is_piece_for(piece: Piece, chart: Flowchart, id: Int) -> Bool {
  segment = chart.segments.get(id) else return false
  has_its_jump = match segment.exit {
    :finish => piece.jump is none
    :test(_, _) => piece.jump is some(jump) and jump.when == :if_zero
    :go_to(target, _) => piece.jump is some(jump) and jump.when == :always and jump.target == target
  }

  has_its_jump and code_of(piece.lines) == segment_code(chart, id)
}

proof fn pieces_make_the_whole(pieces: [Piece], chart: Flowchart, offsets: [i32]) {
  require pieces.size == chart.segments.size
  require every id, piece in pieces { is_piece_for(piece, chart, id) }
  claim linker.joined(pieces, offsets, pieces.size) == plain_code(chart, offsets)

  prove every id in 0..pieces.size {
    linker.linked_code(pieces, offsets, id)
      == segment_code(chart, id) + plain_meaning.jump_code(chart, id, offsets.get(id) else 0)
  }
}

fn piece_for(chart: Flowchart, locals: [u32], left_out: Unneeded, id: SegmentId) -> Piece {
  proved require if left_out.is_empty() { is_numbering(locals, chart) }
  claim if left_out.is_empty() { is_piece_for(result, chart, id) }

  segment = chart.segments[id]
  stack = if id == 0 { chart.inputs() } else { [] }
  var lines = List<Line>()
  add_stores(edit lines, chart, locals, stack)
  for node in segment.body..segment.end {
    spec whole = stores(chart.nodes, 0, stack.size)
      + range_list(segment.body, node).flat_map(at => statement_code(chart.nodes, at))

    invariant if left_out.is_empty() { code_of(lines) == whole }

    if not left_out.nodes.has(node) { add_statement(edit lines, chart, locals, node) }
  }

  add_exit(edit lines, chart, locals, left_out, id)
  Piece { stack, lines, jump: linker.jump_after(chart, id, left_out) }
}

// Adds all that comes before any jump.
fn add_exit(
  edit lines: List<Line>,
  chart: Flowchart,
  locals: [u32],
  left_out: Unneeded,
  id: SegmentId,
) {
  proved require id < chart.segments.size
  spec whole = code_of(old lines) + exit_code(chart, chart.segments[id].exit)
  claim if is_numbering(locals, chart) and left_out.is_empty() { code_of(lines) == whole }

  match chart.segments[id].exit {
    :finish => add_fetches(edit lines, chart, locals, chart.outputs)
    :test(_, _) if left_out.tests.has(id) => {}
    :test(condition, _) => add_fetches(edit lines, chart, locals, [condition])
    :go_to(target, values) => {
      fills = left_out.fills(chart, target, values)
      add_fetches(edit lines, chart, locals, fills.map(fill => fill.source))
      add_stores(edit lines, chart, locals, fills.map(fill => fill.carried))
    }
  }
}

// Returns, for each node, how many locals the nodes before it take.
fn number_locals(chart: Flowchart, left_out: Set<NodeId>) -> List<u32> {
  require chart.nodes.size <= u32.max_value()
  claim if left_out.is_empty() { is_numbering(result, chart) }

  var locals = List<u32>(), count = u32(0)
  for id, node in chart.nodes {
    invariant if left_out.is_empty() {
      count == chart.nodes[..id].count(needs_local)
        and every at, local in locals { local == local_of(chart.nodes, at) }
    }

    locals.push(count)
    if takes_local(node) and not left_out.has(id) { count += 1 }
  }

  locals
}

fn takes_local(node: Node) -> Bool { node.kind.has_result() and node.kind is not :constant(_) }

spec fn is_numbering(locals: [u32], chart: Flowchart) -> Bool {
  locals.size == chart.nodes.size
    and every id, local in locals { local == local_of(chart.nodes, id) }
}

// Adds nothing for an input or a constant.
fn add_statement(edit lines: List<Line>, chart: Flowchart, locals: [u32], id: NodeId) {
  spec whole = code_of(old lines) + statement_code(chart.nodes, id)
  claim if is_numbering(locals, chart) { code_of(lines) == whole }

  node = chart.nodes[id]
  instruction = node.kind.instruction() else return
  add_fetches(edit lines, chart, locals, node.operands)
  lines.push(Line { instruction, node: id })
  if node.kind.has_result() {
    lines.push(Line { instruction: :store(locals[id]), node: id })
  }
}

fn add_fetches(edit lines: List<Line>, chart: Flowchart, locals: [u32], nodes: [NodeId]) {
  spec whole = code_of(old lines) + fetches(chart.nodes, nodes)
  claim if is_numbering(locals, chart) { code_of(lines) == whole }

  for node in nodes { lines.push(get(chart, locals, node)) }
}

// Stores the top entries, which are listed bottom first.
fn add_stores(edit lines: List<Line>, chart: Flowchart, locals: [u32], nodes: [NodeId]) {
  spec first = nodes.first() else 0
  spec is_run = every at, node in nodes { node == first + at }
  spec whole = code_of(old lines) + stores(chart.nodes, first, nodes.size)
  claim if is_run and is_numbering(locals, chart) { code_of(lines) == whole }

  for at, node in reverse nodes { lines.push(Line { instruction: :store(locals[node]), node }) }
}

fn get(chart: Flowchart, locals: [u32], node: NodeId) -> Line {
  claim if is_numbering(locals, chart) { result.instruction == fetch(chart.nodes, node) }

  if chart.nodes[node].kind is :constant(number) {
    return Line { instruction: :push(number), node }
  }

  Line { instruction: :load(locals[node]), node }
}
