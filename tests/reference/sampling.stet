// Turns an outline into the samples that curves are fitted to and checked against.

import ../../src/geometry { Curve, Outline, Point }

// Only an edge that is tens of thousands of times as long as the allowed error gets this many.
const max_samples_per_edge = 256

// With its end, that is the four points that settle a cubic. Fewer could hide all of its shape.
const min_samples_per_curve = 3

// Each list has one more item at its end, for the return to the outline's start.
pub data Samples {
  points: List<Point>,
  distances: List<F64>,  // How far along the outline each point is.
  of_node: List<Size>,   // The index in `points` of each node.
}

pub fn Samples.of(outline: Outline, allowed_error: F64) -> Samples {
  require not outline.nodes.is_empty()

  var points = List<Point>(), of_node = List<Size>()
  for index, node in outline.nodes {
    of_node.push(points.size)
    points.push(node.point)
    edge = outline.edge(index)
    count = sample_count(edge, allowed_error)
    for step in 1..count { points.push(edge.at(F64(step) / F64(count))) }
  }

  of_node.push(points.size)
  points.push(outline.nodes[0].point)

  var distances: List<F64> = [0.0]
  for i in 1..points.size {
    distances.push(distances[i - 1] + points[i].distance_to(points[i - 1]))
  }

  Samples { points, distances, of_node }
}

// A curve's bulge between two samples shrinks with the square of their number, so the number grows
// with the square root of the edge's length.
fn sample_count(edge: Curve, allowed_error: F64) -> Int {
  span = match edge.handles {
    none => edge.start.distance_to(edge.end) / 2.0
    some(handles) => 2.0 * (
      edge.start.distance_to(handles.first) + handles.first.distance_to(handles.second)
        + handles.second.distance_to(edge.end)
    )
  }

  if span == 0.0 { return 1 }
  least = if edge.handles is none { 1 } else { min_samples_per_curve }

  // The allowed error may be -0.0.
  (span / allowed_error.abs()).sqrt().ceil().to_int_clamped(least, max_samples_per_edge)
}

pub fn Samples.perimeter(self) -> F64 { @distances[@distances.size - 1] }
pub fn Samples.node_point(self, node: Size) -> Point { @points[@of_node[node]] }
pub fn Samples.node_distance(self, node: Size) -> F64 { @distances[@of_node[node]] }

// Returns the samples from one node to a later one, with both of them.
pub fn Samples.between(self, start: Size, end: Size) -> [Point] {
  @points[@of_node[start]..@of_node[end] + 1]
}

// Returns the point at a distance along the outline, going around as often as that takes.
pub fn Samples.point_at(self, distance: F64) -> Point {
  within = distance.floor_mod(@perimeter())
  after = @distances.partition_point(each => each <= within)
  if after == 0 or after == @points.size { return @points[0] }
  share = (within - @distances[after - 1]) / (@distances[after] - @distances[after - 1])
  @points[after - 1].toward(@points[after], share)
}

// Returns how wide the outline is across its long axis.
pub fn Samples.width(self) -> F64 {
  one_end = @farthest_from(@points[0])
  axis = @farthest_from(one_end).minus(one_end).unit()
  var left = 0.0, right = 0.0
  for point in @points {
    offset = axis.cross(point.minus(one_end))
    (left, right) = (max(left, offset), min(right, offset))
  }

  left - right
}

fn Samples.farthest_from(self, from: Point) -> Point {
  @points.max_by(point => point.distance_to(from)) else panic("an outline has samples")
}
