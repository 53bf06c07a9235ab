// Works out how the outline passes through each node: around a corner, or smoothly in some
// direction. A traced outline turns sharply at every pixel, so both are judged from a little way
// off, where wiggles of the size of the allowed error average out.

import ./geometry { Outline, Point }
import ./sampling { Samples }

// How far to look on each side of a node, in grains.
const reach_in_grains = 8.0

// Two sharp turns that are this close together, in grains, are one blunt corner.
const corner_size_in_grains = 2.0

// A node whose edges differ by less than this was drawn to be smooth.
const smooth_degrees = 0.5

// The directions have length 1, unless the outline goes nowhere. They differ only at a corner.
pub data Joint { is_corner: Bool, arriving: Point, leaving: Point }

// Returns the size below which a detail is noise. That is the allowed error, except in an outline
// so thin that all of it would be noise.
pub fn grain(samples: Samples, allowed_error: F64) -> F64 {
  min(allowed_error, samples.width() / 6.0)
}

// Returns a joint for each node.
pub fn find(outline: Outline, samples: Samples, grain: F64, corner_degrees: F64) -> List<Joint> {
  reach = grain * reach_in_grains
  drawn = drawn_directions(outline)
  is_corner = find_corners(samples, drawn, grain, corner_degrees)
  List.filled_by(drawn.size, node => {
    room = room_around(samples, is_corner, node, reach)
    if is_corner[node] {
      seen = directions_seen(samples, node, room)
      return Joint { is_corner: true, arriving: seen.arriving.unit(), leaving: seen.leaving.unit() }
    }

    touches_curve = outline.nodes[node].handles is not none
      or outline.nodes[(node + drawn.size - 1) % drawn.size].handles is not none
    is_drawn_smooth = touches_curve and drawn[node].turn() < smooth_degrees
    tangent = if is_drawn_smooth { drawn[node].arriving } else { tangent_seen(samples, node, room) }
    Joint { is_corner: false, arriving: tangent.unit(), leaving: tangent.unit() }
  })
}

data Directions { arriving: Point, leaving: Point }

fn Directions.turn(self) -> F64 { @arriving.degrees_to(@leaving) }

// Returns the directions of the edges at each node. Where a node is repeated, its last copy gets
// the whole turn.
fn drawn_directions(outline: Outline) -> List<Directions> {
  zero = Point { x: 0.0, y: 0.0 }
  edges = List.filled_by(outline.nodes.size, node => outline.edge(node))
  var arriving = edges.last_where(edge => edge.arriving() != zero)?.arriving() else zero
  var directions = List<Directions>()
  for edge in edges {
    directions.push(Directions { arriving, leaving: edge.leaving() })
    if edge.arriving() != zero { arriving = edge.arriving() }
  }

  directions
}

// A corner turns sharply both up close and from a little way off. The sharpest are taken first, and
// then hide what is behind them, so that a corner's neighbors don't borrow its turn.
fn find_corners(samples: Samples, drawn: [Directions], grain: F64, degrees: F64) -> List<Bool> {
  reach = grain * reach_in_grains
  var sharp = List<(Size, F64)>()
  for node, directions in drawn {
    if directions.turn() < degrees { continue }
    turn = directions_seen(samples, node, Room { behind: reach, ahead: reach }).turn()
    if turn >= degrees or grain == 0.0 { sharp.push((node, turn)) }
  }

  sharp.sort_by(((_, turn)) => -turn)
  var is_corner = List.filled(drawn.size, false)
  for (node, _) in sharp {
    room = room_around(samples, is_corner, node, reach)
    is_apart = min(room.behind, room.ahead) > grain * corner_size_in_grains
    is_corner[node] =
      grain == 0.0 or (is_apart and directions_seen(samples, node, room).turn() >= degrees)
  }

  is_corner
}

// Distances along the outline from a node.
data Room { behind: F64, ahead: F64 }

// Returns how far the outline goes each way before it meets a corner, up to `reach`.
fn room_around(samples: Samples, is_corner: [Bool], node: Size, reach: F64) -> Room {
  count = is_corner.size
  var behind = 0.0, ahead = 0.0
  for step in 1..=count {
    other = (node - step).floor_mod(count)
    behind += samples.node_distance(other + 1) - samples.node_distance(other)
    if behind >= reach or is_corner[other] { break }
  }

  for step in 0..count {
    other = (node + step) % count
    ahead += samples.node_distance(other + 1) - samples.node_distance(other)
    if ahead >= reach or is_corner[(other + 1) % count] { break }
  }

  Room { behind: min(behind, reach), ahead: min(ahead, reach) }
}

fn directions_seen(samples: Samples, node: Size, room: Room) -> Directions {
  Directions {
    arriving: mean_offset(samples, node, -room.behind).times(-1.0),
    leaving: mean_offset(samples, node, room.ahead),
  }
}

// This looks equally far both ways, so that the outline's bend cancels out.
fn tangent_seen(samples: Samples, node: Size, room: Room) -> Point {
  reach = min(room.behind, room.ahead)
  mean_offset(samples, node, reach).minus(mean_offset(samples, node, -reach))
}

// Returns the vector from a node to the middle of the next `reach` of the outline.
fn mean_offset(samples: Samples, node: Size, reach: F64) -> Point {
  var mean = Point { x: 0.0, y: 0.0 }
  if reach == 0.0 { return mean }
  for step in 1..=8 {
    point = samples.point_at(samples.node_distance(node) + reach * F64(step) / 8.0)
    mean = mean.plus(point.minus(samples.node_point(node)).times(1.0 / 8.0))
  }

  mean
}
