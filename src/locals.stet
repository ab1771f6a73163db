// Numbers the locals. A local is reused once its value has been loaded for the last time, which
// keeps the numbers small enough for one byte.

import ./flowchart { NodeId }
import ./listing { Line }

// Gives each load, store and tee a local for its line's node. A value that's never loaded isn't
// saved after all. This leaves alone the values that have locals of their own.
pub fn assign(edit lines: List<Line>, node_count: Size, has_own_local: fn(NodeId) -> Bool) {
  var held_in = List<u32?>.filled(node_count, none), free = List<u32>(), count = u32(0)

  // The lines that stay are packed toward the end, from this position on.
  var first_kept = lines.size

  // Going backward, a value takes a local at its last load and frees it where it's saved.
  for at in reverse 0..lines.size {
    line = lines[at]
    var instruction = line.instruction
    edit holder = held_in[line.node]
    match instruction {
      :load(_) | :store(_) | :tee(_) if has_own_local(line.node) => {}
      :load(_) => {
        local = holder else free.pop() else count
        count = max(count, local + 1)
        holder = local
        instruction = :load(local)
      }
      :store(_) | :tee(_) => if holder.take() is some(local) {
        free.push(local)
        instruction = if instruction is :tee(_) { :tee(local) } else { :store(local) }
      } else {
        if instruction is :tee(_) { continue }
        instruction = :drop
      }
      else => {}
    }

    first_kept -= 1
    lines[first_kept] = Line { ..line, instruction }
  }

  lines.remove_range(0, first_kept)
}
