// Finds how deep some code's stack gets, and checks that it's equally deep at an instruction, by
// whatever path the code gets there.

import ./instruction { Instruction }
import ./loader { Decoded }
import ./meaning { Route, growth_along }
import ./routes { are_reached, is_reached }

// No stack limit is lower than this, since it takes two entries to exchange two locals.
pub const lowest_stack_limit = 2

pub fn are_fixed(decoded: Decoded) -> Bool {
  claim if result { meaning.has_fixed_depths(decoded) }

  measure(decoded) is not none
}

// Returns the most entries on the stack, at the start or after any instruction on any path.
pub fn greatest(decoded: Decoded, input_count: Size) -> Size {
  claim meaning.is_greatest_depth(decoded, input_count, result)

  depths = measure(decoded) else panic("the code's depths aren't fixed")
  var most = 0
  for depth in depths {
    if depth is some(grown) { most = max(most, grown) }
  }

  prove every path: Route {
    if growth_along(decoded, path) is some(grown) { grown <= most }
  } by {
    routes.path_keeps_to(decoded, depths, path)
  }

  input_count + most
}

// Returns how much the stack has grown since the start, at each position that some path gets to.
// This reads the code once, in order, so it also refuses an instruction that only a later one leads
// to. The generator writes none.
fn measure(decoded: Decoded) -> List<Int?>? {
  claim if result is some(found) {
    meaning.keeps_to(decoded, found) and are_reached(decoded, found)
  }

  var depths = List<Int?>.filled(decoded.code.size + 1, none)
  depths[0] = 0
  proof routes.is_reached_by(decoded, Route { positions: [] }, 0, 0)
  for at, next in decoded.code {
    invariant meaning.has_depth(depths, 0, 0)
    invariant every done in 0..at { meaning.keeps_to_at(decoded, depths, done) }
    invariant are_reached(decoded, depths)
    invariant every depth in depths {
      if depth is some(grown) { grown <= at }
    }

    after = (depths[at] else return none) + growth(next)
    if next is not :jump(:always, _) {
      proof routes.path_goes_on(decoded, at, at + 1, after)
    }

    if next is :jump(_, _) {
      proof routes.path_goes_on(decoded, at, decoded.target_of(at), after)
    }

    if next is not :jump(:always, _) and not settle(edit depths, at + 1, after) { return none }
    if next is :jump(_, _) and not settle(edit depths, decoded.target_of(at), after) { return none }
  }

  depths
}

// Records a position's depth. Returns false if it already has another.
fn settle(edit depths: [Int?], at: Size, depth: Int) -> Bool {
  if depths[at] is none { depths[at] = depth }
  depths[at] == depth
}

fn growth(next: Instruction) -> Int {
  match next {
    :push(_) | :pick(_) | :load(_) => 1
    :roll(_) | :tee(_) => 0
    :drop | :store(_) | :jump(_, _) => -next.reach()
    :compute(_) => 1 - next.reach()
    :call(action) => Int(action.has_result) - next.reach()
  }
}
