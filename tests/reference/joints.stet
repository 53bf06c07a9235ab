// Works out how the outline passes through each node: around a corner, or smoothly in some
// direction. A traced outline turns sharply at every pixel, so both are judged from a little way
// off, where wiggles of the size of the allowed error average out.

import math
import ../../src/geometry { Outline, Point }
import ./sampling { Samples }

// As a share of the perimeter. With less, a flat outline's directions would be lost in rounding.
const least_grain = 1e-10

// How far to look on each side of a node, in grains.
const reach_in_grains = 8.0

// How many points of the outline to look at within that reach.
const probe_count = 8

// How far an edge may wander from its direction beside a corner, and still be clean.
const crisp_degrees = 5.0

// How far to look to tell a corner from a tight bend, and by how many square grains the corner has
// to be the better fit. These were chosen on traced circles and polygons, like those in the tests.
const pointed_reach_in_grains = 12.0
const least_pointed_lead = 0.7

// Two sharp turns that are this close together, in grains, are one blunt corner.
const corner_size_in_grains = 4.0

// In a tracing they may be exactly that far apart, which rounding may add this share to.
const size_rounding = 1e-9

// A tracing's step is a pixel or its diagonal, and turns by 45 or 90 degrees and back again.
const longest_step_in_grains = 1.5
const least_step_degrees = 40.0

// Among steps, a circle with a radius of 16 grains can look pointed, and seem to turn by 42.1.
const least_traced_point_degrees = 43.0

// Where two straight sides of a tracing meet, the node shows this much of their turn, and hides no
// more than this. The sides bend by less than this share of it, and a circle's by two thirds.
const least_shown_degrees = 25.0
const most_hidden_degrees = 25.0
const most_side_bend = 0.3

// A node whose edges differ by less than this was drawn to be smooth.
const smooth_degrees = 0.5

// A turn that equals `corner_degrees` may be rounded down by up to this share of it.
const turn_rounding = 1e-9

// The directions have length 1, unless the outline goes nowhere. They differ only at a corner.
pub data Joint { is_corner: Bool, arriving: Point, leaving: Point }

// Returns the size below which a detail is noise. That is the allowed error, except in an outline
// so thin that all of it would be noise.
pub fn grain(samples: Samples, allowed_error: F64) -> F64 {
  min(allowed_error, max(samples.width() / 8.0, least_grain * samples.perimeter()))
}

// Returns a joint for each node.
pub fn find(
  outline: Outline,
  samples: Samples,
  allowed_error: F64,
  corner_degrees: F64,
) -> List<Joint> {
  reach = grain(samples, allowed_error) * reach_in_grains
  drawn = drawn_directions(outline)
  miss = min((0.1 + 1e-9) * allowed_error, 0.005 * samples.perimeter())
  var tidy = copy outline, originals = List.filled_by(drawn.size, node => node)
  groups = groups_of_copies(outline, min(miss, grain(samples, allowed_error)))
  for (original, group) in groups {
    for node in group {
      (originals[node], tidy.nodes[node].point) = (original, outline.nodes[original].point)
    }
  }

  tidy = with_handles_on_nodes(tidy, miss)
  var directions = drawn_directions(tidy)
  for (_, group) in groups {
    (first, last) = (drawn[group[0]], drawn[group[group.size - 1]])
    for node in group[..group.size - 1] {
      if directions[node].leaving.length() == 0.0 {
        directions[node] = Directions { arriving: first.arriving, leaving: last.leaving }
      }
    }
  }

  tidy_samples = Samples.of(tidy, allowed_error)
  degrees = corner_degrees * (1.0 - turn_rounding)
  turns = find_corners(tidy_samples, directions, grain(tidy_samples, allowed_error), degrees)
  var is_corner = List.filled(drawn.size, false)
  for node, is_turn in turns {
    if is_turn { is_corner[originals[node]] = true }
  }

  List.filled_by(drawn.size, node => {
    room = room_around(samples, is_corner, node, reach)
    if is_corner[node] {
      seen = directions_seen(samples, node, room)
      return Joint { is_corner: true, arriving: seen.arriving.unit(), leaving: seen.leaving.unit() }
    }

    touches_curve = outline.nodes[node].handles is not none
      or outline.nodes[(node + drawn.size - 1) % drawn.size].handles is not none
    tangent = if outline.nodes[node].is_pinned and is_corner[originals[node]] {
      // A corner's copy that has to stay goes by the side that leads away from the corner.
      ways = if touches_curve { drawn[node] } else { directions_seen(samples, node, room) }
      if room.ahead < room.behind { ways.arriving } else { ways.leaving }
    } else if touches_curve and drawn[node].turn() < smooth_degrees {
      drawn[node].arriving
    } else {
      tangent_seen(samples, node, room)
    }

    Joint { is_corner: false, arriving: tangent.unit(), leaving: tangent.unit() }
  })
}

// Returns each start or pin that isn't a copy itself, and it and its copies in order.
fn groups_of_copies(outline: Outline, most: F64) -> List<(Int, List<Int>)> {
  count = outline.nodes.size
  var groups = List<(Int, List<Int>)>(), taken = Set<Int>()
  for original, node in outline.nodes {
    if taken.has(original) or not (original == 0 or node.is_pinned) { continue }
    var group: List<Int> = [original]
    taken.add(original)
    for way in [1, -1] {
      for step in 1..count {
        other = (original + way * step).floor_mod(count)
        edge = outline.edge(if way == 1 { (other - 1).floor_mod(count) } else { other })
        var points: List<Point> = [edge.start, edge.end]
        if edge.handles is some(both) { points.extend([both.first, both.second]) }
        if taken.has(other) or not points.all(at => at.distance_to(node.point) <= most) { break }
        taken.add(other)
        group.insert(if way == 1 { group.size } else { 0 }, other)
      }
    }

    groups.push((original, group))
  }

  groups
}

fn with_handles_on_nodes(outline: Outline, most: F64) -> Outline {
  var tidy = copy outline
  for index, edit node in tidy.nodes {
    edit both = node.handles else continue
    (start, end) = (outline.edge(index).start, outline.edge(index).end)
    both.first = [start, end].first_where(at => at.distance_to(both.first) <= most) else both.first
    both.second =
      [end, start].first_where(at => at.distance_to(both.second) <= most) else both.second
  }

  tidy
}

// Says whether the outline turns by more than a right angle at a node that isn't a corner.
pub fn has_hairpin(samples: Samples, joints: [Joint]) -> Bool {
  for node in 1..joints.size {
    around = samples.points[samples.of_node[node] - 1..]
    turns_back = around[1].minus(around[0]).unit().dot(around[2].minus(around[1])) < 0.0
    if turns_back and not joints[node].is_corner { return true }
  }

  false
}

data Directions { arriving: Point, leaving: Point }

fn Directions.turn(self) -> F64 { @arriving.degrees_to(@leaving) }

// Returns the directions of the edges at each node. Where a node is repeated, its last copy gets
// the whole turn.
fn drawn_directions(outline: Outline) -> List<Directions> {
  zero = Point { x: 0.0, y: 0.0 }
  edges = List.filled_by(outline.nodes.size, node => outline.edge(node))
  var arriving = edges.last_where(edge => edge.arriving() != zero)?.arriving() else zero
  var directions = List<Directions>()
  for edge in edges {
    directions.push(Directions { arriving, leaving: edge.leaving() })
    if edge.arriving() != zero { arriving = edge.arriving() }
  }

  directions
}

// A sharp turn between clean edges is a corner. Among wiggles, it also has to look like one from a
// little way off. A tracing's steps can fake or hide a blunt point, so there it's straight sides
// that make one. The sharpest of those are taken first, and then hide what is behind them, so that
// a corner's neighbors don't borrow its turn.
fn find_corners(samples: Samples, drawn: [Directions], grain: F64, degrees: F64) -> List<Bool> {
  reach = grain * reach_in_grains
  is_step = find_steps(samples, drawn, grain)
  var is_corner = List.filled(drawn.size, false), sharp = List<Suspect>()
  for node, directions in drawn {
    if directions.turn() < degrees { continue }
    turn = directions_seen(samples, node, Room { behind: reach, ahead: reach }).turn()
    if is_crisp(samples, node, directions, grain * corner_size_in_grains) {
      // Seen from far enough, the small steps beside a corner can line up with its sides too.
      room = room_around(samples, is_corner, node, reach)
      is_corner[node] = room.least() >= grain * corner_size_in_grains / 2.0
      continue
    }

    if turn < min(degrees, least_shown_degrees) { continue }
    is_traced = room_around(samples, is_step, node, reach).least() < reach
    least_turn = if is_traced { max(degrees, least_traced_point_degrees) } else { degrees }
    if turn >= least_turn and is_pointed(samples, node, grain) {
      sharp.push(Suspect { node, turn, looks_pointed: true })
    } else if is_traced and joins_straight_sides(samples, node, reach, turn, degrees) {
      sharp.push(Suspect { node, turn, looks_pointed: false })
    }
  }

  sharp.sort_by(suspect => -suspect.turn)
  for Suspect { node, looks_pointed, .. } in sharp {
    is_corner[node] = if looks_pointed {
      room = room_around(samples, is_corner, node, reach)
      room.least() > grain * corner_size_in_grains * (1.0 + size_rounding)
        and directions_seen(samples, node, room).turn() >= degrees
    } else {
      clear = grain * pointed_reach_in_grains
      room_around(samples, is_corner, node, clear).least() >= clear
    }
  }

  is_corner
}

// A node that is a corner unless a sharper one is too near.
data Suspect { node: Size, turn: F64, looks_pointed: Bool }

// Marks both ends of each short sidestep, after which the outline goes on as it did before.
fn find_steps(samples: Samples, drawn: [Directions], grain: F64) -> List<Bool> {
  var turns = List<Size>(), is_step = List.filled(drawn.size, false)
  for node, directions in drawn {
    if directions.turn() >= least_step_degrees { turns.push(node) }
  }

  for at, node in turns {
    next = turns[(at + 1) % turns.size]
    length = samples.node_point(node).distance_to(samples.node_point(next))
    if length > grain * longest_step_in_grains { continue }
    if drawn[node].arriving.degrees_to(drawn[next].leaving) < crisp_degrees {
      (is_step[node], is_step[next]) = (true, true)
    }
  }

  is_step
}

// Says whether the outline is straight for three reaches on both sides of a node, and those sides
// turn by `degrees`. A rounded corner has such sides too, but shows too little of their turn.
fn joins_straight_sides(
  samples: Samples,
  node: Size,
  reach: F64,
  shown: F64,
  degrees: F64,
) -> Bool {
  (back, bend_behind) = side_seen(samples, node, -reach)
  (onward, bend_ahead) = side_seen(samples, node, reach)
  turn = back.times(-1.0).degrees_to(onward)
  turn >= degrees
    and shown >= max(least_shown_degrees, turn - most_hidden_degrees)
    and bend_behind + bend_ahead < most_side_bend * turn
}

// Returns the direction of the next three reaches of the outline, and how many degrees they bend
// by.
fn side_seen(samples: Samples, node: Size, reach: F64) -> (Point, F64) {
  near = mean_offset(samples, node, reach)
  middle = mean_offset(samples, node, reach, skipped: reach)
  far = mean_offset(samples, node, reach, skipped: 2.0 * reach)
  (far.minus(near), middle.minus(near).degrees_to(far.minus(middle)))
}

// Says whether the outline holds its drawn directions for `reach` on both sides of a node.
fn is_crisp(samples: Samples, node: Size, drawn: Directions, reach: F64) -> Bool {
  seen = directions_seen(samples, node, Room { behind: reach, ahead: reach })
  seen.arriving.degrees_to(drawn.arriving) < crisp_degrees
    and seen.leaving.degrees_to(drawn.leaving) < crisp_degrees
}

// Says whether the outline around a node is more like a V than a U. The midpoints of chords across
// a V move away from its tip in proportion to their reach, and across a U in proportion to its
// square. This compares how much of their movement each of those explains.
fn is_pointed(samples: Samples, node: Size, grain: F64) -> Bool {
  here = samples.node_distance(node)
  middles = List.filled_by(probe_count + 1, step => {
    distance = grain * pointed_reach_in_grains * F64(step) / F64(probe_count)
    middle = samples.point_at(here - distance).toward(samples.point_at(here + distance), 0.5)
    middle.minus(samples.node_point(node)).times(1.0 / grain)
  })

  lead = explained(middles, step => step) - explained(middles, step => step * step)
  lead > least_pointed_lead
}

// Returns the sum of squares of the part of the points' movement that follows a trend.
fn explained(points: [Point], trend: fn(F64) -> F64) -> F64 {
  values = List.filled_by(points.size, step => trend(F64(step)))
  mean = math.sum(values) / F64(values.size)
  var covariance = Point { x: 0.0, y: 0.0 }, variance = 0.0
  for step, value in values {
    covariance = covariance.plus(points[step].times(value - mean))
    variance += (value - mean) * (value - mean)
  }

  covariance.dot(covariance) / variance
}

// Distances along the outline from a node.
data Room { behind: F64, ahead: F64 }

fn Room.least(self) -> F64 { min(@behind, @ahead) }

// Returns how far the outline goes each way before it meets a marked node, up to `reach`.
fn room_around(samples: Samples, is_marked: [Bool], node: Size, reach: F64) -> Room {
  count = is_marked.size
  var behind = 0.0, ahead = 0.0
  for step in 1..=count {
    other = (node - step).floor_mod(count)
    behind += samples.node_distance(other + 1) - samples.node_distance(other)
    if behind >= reach or is_marked[other] { break }
  }

  for step in 0..count {
    other = (node + step) % count
    ahead += samples.node_distance(other + 1) - samples.node_distance(other)
    if ahead >= reach or is_marked[(other + 1) % count] { break }
  }

  Room { behind: min(behind, reach), ahead: min(ahead, reach) }
}

fn directions_seen(samples: Samples, node: Size, room: Room) -> Directions {
  Directions {
    arriving: mean_offset(samples, node, -room.behind).times(-1.0),
    leaving: mean_offset(samples, node, room.ahead),
  }
}

// This looks equally far both ways, so that the outline's bend cancels out.
fn tangent_seen(samples: Samples, node: Size, room: Room) -> Point {
  reach = room.least()
  mean_offset(samples, node, reach).minus(mean_offset(samples, node, -reach))
}

// Returns the vector from a node to the middle of the next `reach` of the outline, after `skipped`.
fn mean_offset(samples: Samples, node: Size, reach: F64, skipped: F64 = 0.0) -> Point {
  var mean = Point { x: 0.0, y: 0.0 }
  if reach == 0.0 { return mean }
  for step in 1..=probe_count {
    point =
      samples.point_at(samples.node_distance(node) + skipped + reach * F64(step) / F64(probe_count))
    mean = mean.plus(point.minus(samples.node_point(node)).times(1.0 / F64(probe_count)))
  }

  mean
}
