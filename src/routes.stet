// Facts about the paths through some code, for the proofs that its greatest depth is exact and that
// it never overflows.

import ./loader { Decoded }
import ./meaning { Host, MachineState, Route, can_go, growth, growth_along, has_depth, keeps_to }

// If every step keeps to some depths, so does every path.
pub proof fn path_keeps_to(decoded: Decoded, depths: [Int?], path: Route) {
  require keeps_to(decoded, depths)
  decreases path.positions.size
  claim if growth_along(decoded, path) is some(grown) { has_depth(depths, path.end(), grown) }

  if not path.positions.is_empty() {
    path_keeps_to(decoded, depths, Route { positions: path.positions[..path.positions.size - 1] })
  }
}

// Whether some path gets to a position with the stack this much deeper than at the start.
pub spec fn is_reached(decoded: Decoded, at: Int, depth: Int) -> Bool {
  any path: Route { leads_to(decoded, path, at, depth) }
}

pub spec fn are_reached(decoded: Decoded, depths: [Int?]) -> Bool {
  every at, depth in depths {
    if depth is some(grown) { is_reached(decoded, at, grown) }
  }
}

spec fn leads_to(decoded: Decoded, path: Route, at: Int, depth: Int) -> Bool {
  path.end() == at and growth_along(decoded, path) is some(grown) and grown == depth
}

// A path that gets to an instruction can go on to wherever that leads.
pub proof fn path_goes_on(decoded: Decoded, at: Size, to: Size, after: Int) {
  require can_go(decoded, at, to)

  spec before = after - growth(decoded.code[at])
  claim if is_reached(decoded, at, before) { is_reached(decoded, to, after) }

  prove every path: Route {
    if leads_to(decoded, path, at, before) { is_reached(decoded, to, after) }
  } by {
    is_reached_by(decoded, Route { positions: path.positions + [to] }, to, after)
  }
}

pub proof fn is_reached_by(decoded: Decoded, path: Route, at: Int, depth: Int) {
  require leads_to(decoded, path, at, depth)
  claim is_reached(decoded, at, depth)
}

// Code with fixed depths runs as if the stack were endless, whatever it starts on.
pub proof fn never_overflows(
  decoded: Decoded,
  inputs: [i32],
  jump_limit: Int,
  reach: Int,
  host: Host,
) {
  require meaning.has_fixed_depths(decoded)

  spec start = meaning.fresh_state(inputs)
  spec is_unhindered = meaning.run(decoded, inputs, jump_limit, reach, host)
    == meaning.run_from(decoded, 0, start, jump_limit, reach, host, none)
  claim is_unhindered

  prove every depths: List<Int?> {
    if keeps_to(decoded, depths) { is_unhindered }
  } by {
    room_is_enough(
      decoded,
      depths,
      0,
      start,
      jump_limit,
      reach,
      host,
      meaning.room_for(decoded, inputs),
    )
  }
}

proof fn room_is_enough(
  decoded: Decoded,
  depths: [Int?],
  at: Int,
  state: MachineState,
  jumps_left: Int,
  reach: Int,
  host: Host,
  room: Int,
) {
  require keeps_to(decoded, depths)
  require depths.get(at) is some(some(grown))
    and state.stack.size - grown + decoded.code.size <= room
  decreases (max(jumps_left, 0), max(decoded.code.size - at, 0))
  claim meaning.run_from(decoded, at, state, jumps_left, reach, host, room)
    == meaning.run_from(decoded, at, state, jumps_left, reach, host, none)

  if decoded.code.get(at) is some(next) and meaning.step(next, state, reach, host) is some(after) {
    prove meaning.keeps_to_at(decoded, depths, at)
    meaning.growth_is_right(next, state, reach, host)
    if not (next is :jump(when, _) and meaning.is_met(when, state.stack)) {
      room_is_enough(decoded, depths, at + 1, after, jumps_left, reach, host, room)
    } else if decoded.targets.get(at) is some(target) and (target > at or jumps_left > 0) {
      spec left = if target > at { jumps_left } else { jumps_left - 1 }
      room_is_enough(decoded, depths, target, after, left, reach, host, room)
    }
  }
}
