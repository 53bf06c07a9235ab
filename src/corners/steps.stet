// Finds the steps that a tracing's pixels leave. They can fake a blunt corner, or hide one.

import ../surveying { Survey }

// A step is a pixel or its diagonal, and turns by 45 or 90 degrees and back again.
const longest_step_in_grains = 1.5
const least_step_degrees = 40.0

// After a step, the outline goes on within this angle of the way that it went before.
const most_drift_degrees = 5.0

// For each node, whether it's an end of a step.
pub type Steps { pub readonly is_end: List<Bool> }

pub fn Steps.of(survey: Survey) -> Steps {
  claim never panics
  claim terminates
  claim result.is_end.size == survey.drawn.size

  var turns = List<Size>(), is_end = List.filled(survey.drawn.size, false)
  for node, directions in survey.drawn {
    if directions.turn() >= least_step_degrees { turns.push(node) }
  }

  for at, node in turns {
    next = turns[(at + 1) % turns.size]
    length = survey.samples.node_point(node).distance_to(survey.samples.node_point(next))
    if length > survey.grain * longest_step_in_grains { continue }
    if survey.drawn[node].arriving.degrees_to(survey.drawn[next].leaving) < most_drift_degrees {
      (is_end[node], is_end[next]) = (true, true)
    }
  }

  Steps { is_end }
}

// Says whether a node has a step within its reach.
pub fn Steps.are_near(self, survey: Survey, node: Size) -> Bool {
  survey.room_around(node, @is_end, survey.reach()).least() < survey.reach()
}
