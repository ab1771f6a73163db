// Facts about the paths through some code, for the proof that its greatest depth is exact.

import ./meaning { Route, can_go, growth, growth_along, has_depth, keeps_to }
import ./program { Program }

// If every step keeps to some depths, so does every path.
pub proof fn path_keeps_to(program: Program, depths: [Int?], path: Route) {
  require keeps_to(program, depths)
  decreases path.positions.size
  claim if growth_along(program, path) is some(grown) { has_depth(depths, path.end(), grown) }

  if not path.positions.is_empty() {
    path_keeps_to(program, depths, Route { positions: path.positions[..path.positions.size - 1] })
  }
}

// Whether some path gets to a position with the stack this much deeper than at the start.
pub spec fn is_reached(program: Program, at: Int, depth: Int) -> Bool {
  any path: Route { leads_to(program, path, at, depth) }
}

pub spec fn are_reached(program: Program, depths: [Int?]) -> Bool {
  every at, depth in depths {
    if depth is some(grown) { is_reached(program, at, grown) }
  }
}

spec fn leads_to(program: Program, path: Route, at: Int, depth: Int) -> Bool {
  path.end() == at and growth_along(program, path) is some(grown) and grown == depth
}

// A path that gets to an instruction can go on to wherever that leads.
pub proof fn path_goes_on(program: Program, at: Size, to: Size, after: Int) {
  require can_go(program, at, to)

  spec before = after - growth(program.code[at])
  claim if is_reached(program, at, before) { is_reached(program, to, after) }

  prove every path: Route {
    if leads_to(program, path, at, before) { is_reached(program, to, after) }
  } by {
    is_reached_by(program, Route { positions: path.positions + [to] }, to, after)
  }
}

pub proof fn is_reached_by(program: Program, path: Route, at: Int, depth: Int) {
  require leads_to(program, path, at, depth)
  claim is_reached(program, at, depth)
}
