// Rounded or relative coordinates leave points that just miss where they were meant to be. The
// direction of such a miss is noise, so corners are judged on an outline that has them put right.

import ../geometry { Curve, Handles, Node, Outline, Point }
import ../sampling { Samples }
import ../surveying { Directions, Room, Survey, drawn_directions, touches_curve }
import ./finding

// A near miss is a tenth of the allowed error, and a little for the rounding of that distance.
const miss_share = 0.1 + 1e-9

// In an outline that is hardly larger than the allowed error, every detail would be a near miss.
const most_miss_in_perimeters = 0.005

// Returns how far a handle may be from a node, and still be taken for it.
fn most_miss(survey: Survey, allowed_error: F64) -> F64 {
  min(miss_share * allowed_error, most_miss_in_perimeters * survey.samples.perimeter())
}

// The same for a copy of the start or a pin. A node that is more than a grain away is no copy, but
// the other corner of a thin bar's end.
fn most_miss_of_copy(survey: Survey, allowed_error: F64) -> F64 {
  min(most_miss(survey, allowed_error), survey.grain)
}

pub type NearMisses {
  pub readonly outline: read Outline,
  survey: read Survey,
  allowed_error: F64,
  originals: List<Size>,  // For each node, the start or pin that it's a copy of, or else itself.
}
  claim @originals.size == @survey.drawn.size == @outline.nodes.size
  claim @originals.all(each => each < @originals.size)

pub fn NearMisses.of(outline: Outline, survey: Survey, allowed_error: F64) -> NearMisses {
  proved require survey.drawn.size == outline.nodes.size
  claim never panics
  claim terminates
  claim identical(result.outline, outline)

  originals = find_originals(outline, most_miss_of_copy(survey, allowed_error))
  NearMisses { outline, survey, allowed_error, originals }
}

// Says of each node whether it's a corner, once the near misses are put right. A corner among the
// copies of a start or pin goes to that start or pin.
pub fn NearMisses.find_corners(self, corner_degrees: F64) -> List<Bool> {
  claim never panics
  claim terminates
  claim result.size == @outline.nodes.size

  tidy = tidied(@outline, @originals, most_miss(@survey, @allowed_error))
  found = if tidy == @outline {
    finding.find_corners(@survey, corner_degrees)
  } else {
    samples = Samples.of(tidy, @allowed_error)
    directions = tidy_directions(tidy, @originals, @survey.drawn)
    finding.find_corners(Survey.new(samples, directions, @allowed_error), corner_degrees)
  }

  var is_corner = List.filled(@originals.size, false)
  for node, original in @originals {
    if found[node] { is_corner[original] = true }
  }

  is_corner
}

// A corner's copy that has to stay goes by the side that leads away from the corner. This is none
// for any other node that isn't a corner.
pub fn NearMisses.tangent_if_pinned_copy(
  self,
  node: Size,
  is_corner: [Bool],
  room: Room,
) -> Point? {
  if not (@outline.nodes[node].is_pinned and is_corner[@originals[node]]) { return none }
  ways = if touches_curve(@outline, node) {
    @survey.drawn[node]
  } else {
    @survey.directions_seen(node, room)
  }

  if room.ahead < room.behind { ways.arriving } else { ways.leaving }
}

// Returns, for each node, the start or pin that it's a copy of, or else the node itself.
fn find_originals(outline: Outline, most: F64) -> List<Size> {
  claim never panics
  claim terminates
  claim result.size == outline.nodes.size and result.all(each => each < outline.nodes.size)

  count = outline.nodes.size
  var found: List<Size> = List.filled_by(count, node => node), is_taken = List.filled(count, false)
  for index, node in outline.nodes {
    if is_taken[index] or not (index == 0 or node.is_pinned) { continue }
    is_taken[index] = true
    for later in index + 1..count {
      if is_taken[later] or not stays_near(outline.edge(later - 1), node.point, most) { break }
      (found[later], is_taken[later]) = (index, true)
    }

    for earlier in reverse 0..(if index == 0 { count } else { index }) {
      if is_taken[earlier] or not stays_near(outline.edge(earlier), node.point, most) { break }
      (found[earlier], is_taken[earlier]) = (index, true)
    }
  }

  found
}

fn stays_near(edge: Curve, point: Point, most: F64) -> Bool {
  (first, second) = (edge.handles?.first else point, edge.handles?.second else point)
  [edge.start, first, second, edge.end].all(each => each.distance_to(point) <= most)
}

// Returns the outline with each copy put on its original, and each handle that just misses an end
// of its edge put on that end.
fn tidied(outline: Outline, originals: [Size], most: F64) -> Outline {
  proved require originals.all(each => each < outline.nodes.size)
  proved require originals.size == outline.nodes.size
  claim never panics
  claim terminates
  claim result.nodes.size == outline.nodes.size

  Outline {
    nodes: List.filled_by(outline.nodes.size, index => {
      start = outline.nodes[originals[index]].point
      end = outline.nodes[originals[(index + 1) % originals.size]].point
      handles = outline.nodes[index].handles.map(both => Handles {
        first: snapped(both.first, start, end, most),
        second: snapped(both.second, end, start, most),
      })

      Node { ..outline.nodes[index], point: start, handles }
    }),
  }
}

fn snapped(handle: Point, own_node: Point, other_node: Point, most: F64) -> Point {
  if handle.distance_to(own_node) <= most { return own_node }
  if handle.distance_to(other_node) <= most { other_node } else { handle }
}

// A copy may really be the next node of a finely cut outline. Moving it then bends the edge beyond
// it, which can split a turn. So the nodes that would get no turn, since they're repeated, get the
// directions of the edges that were drawn into and out of their group.
fn tidy_directions(tidy: Outline, originals: [Size], drawn: [Directions]) -> List<Directions> {
  proved require originals.size == drawn.size == tidy.nodes.size
  proved require originals.all(each => each < drawn.size)
  claim never panics
  claim terminates
  claim result.size == drawn.size

  var of_group = copy drawn, is_repeated = List.filled(drawn.size, false)
  for node, original in originals {
    next = (node + 1) % drawn.size
    is_repeated[node] = originals[next] == original and tidy.edge(node).leaving().length() == 0.0
    if is_repeated[node] { continue }
    of_group[original].leaving = drawn[node].leaving
    of_group[originals[next]].arriving = drawn[next].arriving
  }

  own = drawn_directions(tidy)
  List.filled_by(drawn.size, node => {
    if is_repeated[node] { of_group[originals[node]] } else { own[node] }
  })
}
