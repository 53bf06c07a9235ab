// Measures which way an outline goes at a node: as it's drawn, and as it's seen from a little way
// off. A traced outline turns sharply at every pixel, but from there those wiggles average out.

import ./geometry { Outline, Point }
import ./sampling { Samples }

// As a share of the perimeter. With less, a flat outline's directions would be lost in rounding.
const least_grain = 1e-10

// Returns the size below which a detail is noise. That is the allowed error, except in an outline
// so thin that all of it would be noise.
pub fn grain(samples: Samples, allowed_error: F64) -> F64 {
  claim never panics
  claim terminates

  min(allowed_error, max(samples.width() / 8.0, least_grain * samples.perimeter()))
}

pub data Directions { arriving: Point, leaving: Point }

pub fn Directions.turn(self) -> F64 { @arriving.degrees_to(@leaving) }

// Returns the directions of the edges at each node. Where a node is repeated, the last one gets
// the whole turn.
pub fn drawn_directions(outline: Outline) -> List<Directions> {
  claim result.size == outline.nodes.size

  zero = Point { x: 0.0, y: 0.0 }
  var arriving = zero
  for node in reverse 0..outline.nodes.size {
    if outline.edge(node).arriving() != zero {
      arriving = outline.edge(node).arriving()
      break
    }
  }

  List.filled_by(outline.nodes.size, node => {
    edge = outline.edge(node)
    directions = Directions { arriving, leaving: edge.leaving() }
    if edge.arriving() != zero { arriving = edge.arriving() }
    directions
  })
}

// Says whether either of a node's edges is a curve.
pub fn touches_curve(outline: Outline, node: Size) -> Bool {
  before = (node + outline.nodes.size - 1) % outline.nodes.size
  outline.nodes[node].handles is not none or outline.nodes[before].handles is not none
}

// An outline, ready to be looked at from any of its nodes.
pub type Survey {
  pub readonly samples: read Samples,
  pub readonly drawn: List<Directions>,  // For each node.
  pub readonly grain: F64,
}
  claim @samples.of_node.size == @drawn.size + 1

pub fn Survey.new(samples: Samples, take drawn: List<Directions>, allowed_error: F64) -> Survey {
  proved require samples.of_node.size == drawn.size + 1
  claim result.drawn.size == drawn.size

  Survey { samples, drawn, grain: grain(samples, allowed_error) }
}

const reach_in_grains = 8.0

// How far to look on each side of a node.
pub fn Survey.reach(self) -> F64 { @grain * reach_in_grains }

const corner_size_in_grains = 4.0

// Two sharp turns that are this close together are one blunt corner.
pub fn Survey.corner_size(self) -> F64 { @grain * corner_size_in_grains }

// Distances along the outline from a node.
pub data Room { behind: F64, ahead: F64 }

pub fn Room.least(self) -> F64 { min(@behind, @ahead) }

// Returns how far the outline goes each way before it meets a marked node, up to `reach`.
pub fn Survey.room_around(self, node: Size, is_marked: [Bool], reach: F64) -> Room {
  count = is_marked.size
  var behind = 0.0, ahead = 0.0
  for step in 1..=count {
    other = (node - step).floor_mod(count)
    behind += @samples.node_distance(other + 1) - @samples.node_distance(other)
    if behind >= reach or is_marked[other] { break }
  }

  for step in 0..count {
    other = (node + step) % count
    ahead += @samples.node_distance(other + 1) - @samples.node_distance(other)
    if ahead >= reach or is_marked[(other + 1) % count] { break }
  }

  Room { behind: min(behind, reach), ahead: min(ahead, reach) }
}

pub fn Survey.directions_seen(self, node: Size, room: Room) -> Directions {
  Directions {
    arriving: @mean_offset(node, -room.behind).times(-1.0),
    leaving: @mean_offset(node, room.ahead),
  }
}

// This looks equally far both ways, so that the outline's bend cancels out.
pub fn Survey.tangent_seen(self, node: Size, room: Room) -> Point {
  reach = room.least()
  @mean_offset(node, reach).minus(@mean_offset(node, -reach))
}

// How many points of the outline to look at on one side of a node.
pub const look_count = 8

// Returns the vector from a node to the middle of the next `reach` of the outline, after `skipped`.
pub fn Survey.mean_offset(self, node: Size, reach: F64, skipped: F64 = 0.0) -> Point {
  var mean = Point { x: 0.0, y: 0.0 }
  if reach == 0.0 { return mean }
  (origin, from) = (@samples.node_point(node), @samples.node_distance(node) + skipped)
  var near = @samples.of_node[node]
  for step in 1..=look_count {
    point = @samples.point_at(from + reach * F64(step) / F64(look_count), edit near)
    mean = mean.plus(point.minus(origin).times(1.0 / F64(look_count)))
  }

  mean
}
