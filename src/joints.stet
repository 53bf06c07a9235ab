// Works out how the outline passes through each node: around a corner, or smoothly in some
// direction.

import ./corners/near_misses { NearMisses }
import ./geometry { Outline, Point }
import ./sampling { Samples }
import ./surveying { Room, Survey, drawn_directions, touches_curve }

// The directions have length 1, unless the outline goes nowhere. They differ only at a corner.
pub data Joint { is_corner: Bool, arriving: Point, leaving: Point }

// Returns a joint for each node.
pub fn find(
  outline: Outline,
  samples: Samples,
  allowed_error: F64,
  corner_degrees: F64,
) -> List<Joint> {
  proved require samples.of_node.size == outline.nodes.size + 1
  claim never panics
  claim terminates
  claim result.size == outline.nodes.size

  survey = Survey.new(samples, drawn_directions(outline), allowed_error)
  misses = NearMisses.of(outline, survey, allowed_error)
  is_corner = misses.find_corners(corner_degrees)
  List.filled_by(is_corner.size, node => {
    room = survey.room_around(node, is_corner, survey.reach())
    if is_corner[node] {
      seen = survey.directions_seen(node, room)
      return Joint { is_corner: true, arriving: seen.arriving.unit(), leaving: seen.leaving.unit() }
    }

    tangent = misses.tangent_if_pinned_copy(node, is_corner, room)
      else tangent_at(outline, survey, node, room)
    Joint { is_corner: false, arriving: tangent.unit(), leaving: tangent.unit() }
  })
}

// A node whose edges differ by less than this was drawn to be smooth.
const smooth_degrees = 0.5

// A node that was drawn smooth on a curve keeps its direction. Any other's is seen from a way off.
fn tangent_at(outline: Outline, survey: Survey, node: Size, room: Room) -> Point {
  drawn = survey.drawn[node]
  is_smooth = touches_curve(outline, node) and drawn.turn() < smooth_degrees
  if is_smooth { drawn.arriving } else { survey.tangent_seen(node, room) }
}

// Says whether the outline turns by more than a right angle at a node that isn't a corner.
pub fn has_hairpin(samples: Samples, joints: [Joint]) -> Bool {
  proved require samples.of_node.size == joints.size + 1
  claim never panics
  claim terminates

  for node in 1..joints.size {
    around = samples.points[samples.of_node[node] - 1..]
    turns_back = around[1].minus(around[0]).unit().dot(around[2].minus(around[1])) < 0.0
    if turns_back and not joints[node].is_corner { return true }
  }

  false
}
