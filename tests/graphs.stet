// Lets a test drive the emitter by itself, without a placement to give it a task.

import ../src/flowchart { Flowchart }
import ../src/graph { Graph, Task }

// Returns the graph of a flowchart that has only one segment.
pub fn whole(chart: Flowchart, capacity: Int? = none) -> Graph {
  require chart.is_straight()

  Graph.of(chart, Task { segment: 0, inputs: chart.inputs(), outputs: chart.outputs, capacity })
}
