// Rounded or relative coordinates leave points that just miss where they were meant to be. The
// direction of such a miss is noise, so corners are judged on an outline that has them put right.

import ./geometry { Handles, Node, Outline, Point }

// A near miss is a tenth of the allowed error, and a little for the rounding of that distance.
const miss_share = 0.1 + 1e-9

// In an outline that is hardly larger than the allowed error, every handle is that near its node.
const most_handle_miss_in_perimeters = 0.005

// Returns the outline with each handle that just misses an end of its edge put on that end.
pub fn with_handles_on_nodes(outline: Outline, allowed_error: F64, perimeter: F64) -> Outline {
  claim never panics
  claim terminates
  claim result.nodes.size == outline.nodes.size

  most = min(miss_share * allowed_error, most_handle_miss_in_perimeters * perimeter)
  Outline {
    nodes: List.filled_by(outline.nodes.size, index => {
      edge = outline.edge(index)
      handles = edge.handles.map(both => Handles {
        first: snapped(both.first, edge.start, edge.end, most),
        second: snapped(both.second, edge.end, edge.start, most),
      })

      Node { ..outline.nodes[index], handles }
    }),
  }
}

fn snapped(handle: Point, own_node: Point, other_node: Point, most: F64) -> Point {
  if handle.distance_to(own_node) <= most { return own_node }
  if handle.distance_to(other_node) <= most { other_node } else { handle }
}
