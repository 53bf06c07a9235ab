// Rounded or relative coordinates leave points that just miss where they were meant to be. The
// direction of such a miss is noise, so corners are judged on an outline that has them put right.

import ./geometry { Curve, Handles, Node, Outline, Point }

// A near miss is a tenth of the allowed error, and a little for the rounding of that distance.
const miss_share = 0.1 + 1e-9

// In an outline that is hardly larger than the allowed error, every detail would be a near miss.
const most_miss_in_perimeters = 0.005

// Returns how far a point may be from a node, and still be taken for it.
pub fn most_miss(allowed_error: F64, perimeter: F64) -> F64 {
  min(miss_share * allowed_error, most_miss_in_perimeters * perimeter)
}

// Returns, for each node, the start or pin that it's a copy of, or else the node itself.
pub fn originals(outline: Outline, most: F64) -> List<Size> {
  claim never panics
  claim terminates
  claim result.size == outline.nodes.size and result.all(each => each < outline.nodes.size)

  count = outline.nodes.size
  var found: List<Size> = List.filled_by(count, node => node), is_taken = List.filled(count, false)
  for index, node in outline.nodes {
    if is_taken[index] or not (index == 0 or node.is_pinned) { continue }
    is_taken[index] = true
    for later in index + 1..count {
      if is_taken[later] or not stays_near(outline.edge(later - 1), node.point, most) { break }
      (found[later], is_taken[later]) = (index, true)
    }

    for earlier in reverse 0..(if index == 0 { count } else { index }) {
      if is_taken[earlier] or not stays_near(outline.edge(earlier), node.point, most) { break }
      (found[earlier], is_taken[earlier]) = (index, true)
    }
  }

  found
}

fn stays_near(edge: Curve, point: Point, most: F64) -> Bool {
  (first, second) = (edge.handles?.first else point, edge.handles?.second else point)
  [edge.start, first, second, edge.end].all(each => each.distance_to(point) <= most)
}

// Returns the outline with each copy put on its original, and each handle that just misses an end
// of its edge put on that end.
pub fn tidied(outline: Outline, originals: [Size], most: F64) -> Outline {
  proved require originals.all(each => each < outline.nodes.size)
  proved require originals.size == outline.nodes.size
  claim never panics
  claim terminates
  claim result.nodes.size == outline.nodes.size

  Outline {
    nodes: List.filled_by(outline.nodes.size, index => {
      start = outline.nodes[originals[index]].point
      end = outline.nodes[originals[(index + 1) % originals.size]].point
      handles = outline.nodes[index].handles.map(both => Handles {
        first: snapped(both.first, start, end, most),
        second: snapped(both.second, end, start, most),
      })

      Node { ..outline.nodes[index], point: start, handles }
    }),
  }
}

fn snapped(handle: Point, own_node: Point, other_node: Point, most: F64) -> Point {
  if handle.distance_to(own_node) <= most { return own_node }
  if handle.distance_to(other_node) <= most { other_node } else { handle }
}
