// Works out how the outline passes through each node: around a corner, or smoothly in some
// direction.

import ./corners/finding { find_corners }
import ./geometry { Outline, Point }
import ./sampling { Samples }
import ./surveying { Directions, Survey, drawn_directions }
import ./tidying

// A node whose edges differ by less than this was drawn to be smooth.
const smooth_degrees = 0.5

// The directions have length 1, unless the outline goes nowhere. They differ only at a corner.
pub data Joint { is_corner: Bool, arriving: Point, leaving: Point }

// Returns a joint for each node.
pub fn find(
  outline: Outline,
  samples: Samples,
  allowed_error: F64,
  corner_degrees: F64,
) -> List<Joint> {
  proved require samples.of_node.size == outline.nodes.size + 1
  claim never panics
  claim terminates
  claim result.size == outline.nodes.size

  survey = Survey.new(samples, drawn_directions(outline), allowed_error)
  drawn = survey.drawn
  miss = tidying.most_miss(allowed_error, samples.perimeter())

  // A node that is more than a grain away is no copy, but the other corner of a thin bar's end.
  originals = tidying.originals(outline, min(miss, survey.grain))
  tidy = tidying.tidied(outline, originals, miss)
  found = if tidy == outline {
    find_corners(survey, corner_degrees)
  } else {
    tidy_samples = Samples.of(tidy, allowed_error)
    directions = tidy_directions(tidy, originals, drawn)
    find_corners(Survey.new(tidy_samples, directions, allowed_error), corner_degrees)
  }

  var is_corner = List.filled(drawn.size, false)
  for node, original in originals {
    if found[node] { is_corner[original] = true }
  }

  List.filled_by(drawn.size, node => {
    room = survey.room_around(node, is_corner, survey.reach())
    if is_corner[node] {
      seen = survey.directions_seen(node, room)
      return Joint { is_corner: true, arriving: seen.arriving.unit(), leaving: seen.leaving.unit() }
    }

    touches_curve = outline.nodes[node].handles is not none
      or outline.nodes[(node + drawn.size - 1) % drawn.size].handles is not none
    tangent = if outline.nodes[node].is_pinned and is_corner[originals[node]] {
      // A corner's copy that has to stay goes by the side that leads away from the corner.
      ways = if touches_curve { drawn[node] } else { survey.directions_seen(node, room) }
      if room.ahead < room.behind { ways.arriving } else { ways.leaving }
    } else if touches_curve and drawn[node].turn() < smooth_degrees {
      drawn[node].arriving
    } else {
      survey.tangent_seen(node, room)
    }

    Joint { is_corner: false, arriving: tangent.unit(), leaving: tangent.unit() }
  })
}

// Says whether the outline turns by more than a right angle at a node that isn't a corner.
pub fn has_hairpin(samples: Samples, joints: [Joint]) -> Bool {
  proved require samples.of_node.size == joints.size + 1
  claim never panics
  claim terminates

  for node in 1..joints.size {
    around = samples.points[samples.of_node[node] - 1..]
    turns_back = around[1].minus(around[0]).unit().dot(around[2].minus(around[1])) < 0.0
    if turns_back and not joints[node].is_corner { return true }
  }

  false
}

// A copy may really be the next node of a finely cut outline. Moving it then bends the edge beyond
// it, which can split a turn. So the nodes that would get no turn, since they're repeated, get the
// directions of the edges that were drawn into and out of their group.
fn tidy_directions(tidy: Outline, originals: [Size], drawn: [Directions]) -> List<Directions> {
  proved require originals.size == drawn.size == tidy.nodes.size
  proved require originals.all(each => each < drawn.size)
  claim never panics
  claim terminates
  claim result.size == drawn.size

  var of_group = copy drawn, is_repeated = List.filled(drawn.size, false)
  for node, original in originals {
    next = (node + 1) % drawn.size
    is_repeated[node] = originals[next] == original and tidy.edge(node).leaving().length() == 0.0
    if is_repeated[node] { continue }
    of_group[original].leaving = drawn[node].leaving
    of_group[originals[next]].arriving = drawn[next].arriving
  }

  own = drawn_directions(tidy)
  List.filled_by(drawn.size, node => {
    if is_repeated[node] { of_group[originals[node]] } else { own[node] }
  })
}
