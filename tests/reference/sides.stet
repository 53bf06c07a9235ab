// Finds the straight sides as NOTES.md defines them. It tries and ranks every row of edges.

import ../../src/geometry { Curve, Outline, Point }
import ./candidates { Fitter }
import ./joints { Joint }
import ./plain

// Its node numbers go on past the count of nodes, so that `last` is always the greater.
pub data Side { first: Size, last: Size }

// Returns the sides in order of their first nodes.
pub fn find(fitter: Fitter, length: F64, tolerance: F64) -> List<Side> {
  outline = fitter.outline
  count = outline.nodes.size
  var straight = List<Side>()
  for first in 0..count {
    for last in first + 1..first + count {
      side = Side { first, last }
      if is_straight(side, fitter, length, tolerance) { straight.push(side) }
      if fitter.joints[last % count].is_corner { break }
    }
  }

  straight.sort_by(side => {
    group = if is_level_or_upright(side, outline) { 0 } else { 1 }
    (group, -length_of(side, outline), side.first - side.last, side.first)
  })

  var sides = List<Side>(), taken = Set<Int>()
  for side in straight {
    edges = List.filled_by(side.last - side.first, step => Int((side.first + step) % count))
    if edges.any(edge => taken.has(edge)) { continue }
    taken.extend(edges)
    sides.push(side)
  }

  sides.sorted_by(side => side.first)
}

// Returns the first and last node of each part. Only the last may be the count of nodes.
pub fn parts_of(side: Side, outline: Outline) -> List<(Size, Size)> {
  count = outline.nodes.size
  var parts = List<(Size, Size)>(), start = side.first
  for end in side.first + 1..side.last + 1 {
    if end == side.last or end == count or outline.nodes[end % count].is_pinned {
      parts.push((start % count, start % count + end - start))
      start = end
    }
  }

  parts
}

// Gives the side's ends the directions of its first and last parts, where they aren't corners.
// Short parts don't count, unless there are no others.
pub fn direct_ends(side: Side, edit fitter: Fitter) {
  outline = copy fitter.outline
  var leaving = List<Point>(), arriving = List<Point>()
  has_long_part = parts_of(side, outline).any(((start, end)) => {
    length_of(Side { first: start, last: end }, outline) > fitter.allowed_error
  })

  for (start, end) in parts_of(side, outline) {
    is_short = length_of(Side { first: start, last: end }, outline) <= fitter.allowed_error
    if is_short and has_long_part { continue }
    handles = if end == start + 1 { outline.nodes[start].handles } else { none }
    edge = Curve { start: point_at(outline, start), handles, end: point_at(outline, end) }
    if edge.leaving() == (Point { x: 0.0, y: 0.0 }) { continue }
    leaving.push(edge.leaving().unit())
    arriving.push(edge.arriving().unit())
  }

  for (node, direction) in [(side.first, leaving[0]), (side.last, arriving[arriving.size - 1])] {
    edit joint = fitter.joints[node % outline.nodes.size]
    if not joint.is_corner {
      joint = Joint { is_corner: false, arriving: direction, leaving: direction }
    }
  }
}

fn is_straight(side: Side, fitter: Fitter, length: F64, tolerance: F64) -> Bool {
  outline = fitter.outline
  (from, to) = (point_at(outline, side.first), point_at(outline, side.last))
  most = tolerance + 1e-9 * length_of(side, outline)
  length_of(side, outline) >= length
    and inner_points(side, outline).all(point => distance_to_segment(point, from, to) <= most)
    and parts_of(side, outline)
      .all(((start, end)) => { end == start + 1 or passes_as_line(fitter, start, end) })
}

fn passes_as_line(fitter: Fitter, start: Size, end: Size) -> Bool {
  (from, to) = (fitter.samples.node_point(start), fitter.samples.node_point(end))
  samples = fitter.samples.between(start, end)
  margin = 2e-6 * (fitter.samples.node_distance(end) - fitter.samples.node_distance(start))
  most = min(fitter.grain + 2.0 * margin, fitter.allowed_error) - margin
  samples.all(sample => distance_to_segment(sample, from, to) <= most)
    and plain.worst_error(Curve { start: from, handles: none, end: to }, samples).error
      <= fitter.allowed_error
}

fn is_level_or_upright(side: Side, outline: Outline) -> Bool {
  from = point_at(outline, side.first)
  others = inner_points(side, outline) + [point_at(outline, side.last)]
  others.all(point => point.y == from.y) or others.all(point => point.x == from.x)
}

// Returns the side's nodes and handles, without its two ends.
fn inner_points(side: Side, outline: Outline) -> List<Point> {
  var points = List<Point>()
  for index in side.first..side.last {
    node = outline.nodes[index % outline.nodes.size]
    if index > side.first { points.push(node.point) }
    if node.handles is some(both) { points.extend([both.first, both.second]) }
  }

  points
}

fn point_at(outline: Outline, node: Size) -> Point {
  outline.nodes[node % outline.nodes.size].point
}

fn length_of(side: Side, outline: Outline) -> F64 {
  point_at(outline, side.last).distance_to(point_at(outline, side.first))
}

fn distance_to_segment(point: Point, from: Point, to: Point) -> F64 {
  direction = to.minus(from).unit()
  is_beside = direction.dot(point.minus(from)) > 0.0 and direction.dot(point.minus(to)) < 0.0
  if is_beside { return direction.cross(point.minus(from)).abs() }
  min(point.distance_to(from), point.distance_to(to))
}
