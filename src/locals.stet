// Numbers the locals. A local is reused once its value has been loaded for the last time, which
// keeps the numbers small enough for one byte.

import ./listing { Line }

// Gives each load, store and tee a local for its line's node. A value that's never loaded isn't
// saved after all.
pub fn assign(lines: [Line], node_count: Size) -> List<Line> {
  var held_in = List<u32?>.filled(node_count, none), free = List<u32>(), count = u32(0)
  var numbered = List<Line>()

  // Going backward, a value takes a local at its last load and frees it where it's saved.
  for line in reverse lines {
    var instruction = line.instruction
    edit holder = held_in[line.node]
    match instruction {
      :load(_) => {
        local = holder else free.pop() else count
        count = max(count, local + 1)
        holder = local
        instruction = :load(local)
      }
      :store(_) | :tee(_) => if holder.take() is some(local) {
        free.push(local)
        instruction = if instruction is :tee(_) { :tee(local) } else { :store(local) }
      } else {
        if instruction is :tee(_) { continue }
        instruction = :drop
      }
      else => {}
    }

    numbered.push(Line { ..line, instruction })
  }

  numbered.reverse()
  numbered
}
