// Checks which segments are sure to have run by the time that another starts. The checker needs
// that to know which locals have been written, without keeping a list of them for each segment.

import ./flowchart { Flowchart, SegmentId }

// A segment covers those after it, up to its end. Its parent is the last one that covers it.
type Scope { end: SegmentId, parent: SegmentId }

pub type Scopes { all: List<Scope> }
  claim is_nested(@all)

spec fn is_nested(all: [Scope]) -> Bool {
  every later, scope in all {
    scope.parent <= max(later - 1, 0) and every earlier in 0..later {
      if later < all[earlier].end { earlier <= scope.parent and scope.end <= all[earlier].end }
    }
  }
}

// Returns none unless the block's scopes nest.
pub fn Scopes.of(chart: Flowchart) -> Scopes? {
  var all: List<Scope> = [Scope { end: chart.segments.size, parent: 0 }]
  for segment in 1..chart.segments.size {
    invariant all.size == segment and is_nested(all)

    var parent: SegmentId = segment - 1
    while parent > 0 and all[parent].end <= segment {
      invariant parent < segment
        and every passed in parent + 1..segment { all[passed].end <= segment }

      parent = all[parent].parent
    }

    end = chart.scope_end(segment)
    if end > all[parent].end { return none }
    all.push(Scope { end, parent })
  }

  Scopes { all }
}

pub fn Scopes.covers(self, earlier: SegmentId, later: SegmentId) -> Bool {
  earlier < later < @all.size and later < @all[earlier].end
}

// Returns whether going from one segment to another skips none of those that cover the second.
pub fn Scopes.allows(self, from: SegmentId, to: SegmentId) -> Bool {
  claim every earlier: SegmentId {
    if result and @covers(earlier, to) { earlier == from or @covers(earlier, from) }
  }

  scope = @all.get(to) else return false
  scope.parent == from or @covers(scope.parent, from)
}
