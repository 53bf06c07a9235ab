// Turns an outline into the samples that curves are fitted to and checked against.

import ./geometry { Curve, Outline, Point }

// Only an edge that is tens of thousands of times as long as the allowed error gets this many.
const max_samples_per_edge = 256

// With its end, that is the four points that settle a cubic. Fewer could hide all of its shape.
const min_samples_per_curve = 3

// Each list has one more item at its end, for the return to the outline's start.
pub type Samples {
  pub readonly points: List<Point>,
  pub readonly distances: List<F64>,  // How far along the outline each point is.
  pub readonly of_node: List<Size>,   // The index in `points` of each node.
}
  claim @distances.size == @points.size and @of_node.size >= 2
  claim every index in @of_node { index < @points.size }
  claim every early in 0..@of_node.size {
    every late in early + 1..@of_node.size { @of_node[early] < @of_node[late] }
  }

// Every node is a sample, in order, and the start is the last one too.
pub spec fn Samples.has_nodes_of(self, outline: Outline) -> Bool {
  count = outline.nodes.size
  count > 0
    and @of_node.size == count + 1
    and @of_node[0] == 0
    and @of_node[count] == @points.size - 1
    and identical(@points[@points.size - 1], outline.nodes[0].point)
    and are_node_samples(@points, @of_node[..count], outline)
}

spec fn are_node_samples(points: [Point], of_node: [Size], outline: Outline) -> Bool {
  of_node.size <= outline.nodes.size and every node in 0..of_node.size {
    of_node[node] < points.size and identical(points[of_node[node]], outline.nodes[node].point)
  }
}

// The samples cut the edge into equal steps of t. The first of them is the edge's node.
spec fn are_along(points: [Point], first: Int, next: Int, edge: Curve, allowed_error: F64) -> Bool {
  count = sample_count(edge, allowed_error)
  0 <= first and next == first + count and next <= points.size and every step in 1..count {
    identical(points[first + step], edge.at(F64(step) / F64(count)))
  }
}

pub fn Samples.of(outline: Outline, allowed_error: F64) -> Samples {
  require not outline.nodes.is_empty()
  claim never panics
  claim terminates
  claim result.has_nodes_of(outline)
  claim every node in 0..outline.nodes.size {
    (first, next) = (result.of_node[node], result.of_node[node + 1])
    are_along(result.points, first, next, outline.edge(node), allowed_error)
  }

  var points = List<Point>(), of_node = List<Size>()
  points.reserve(outline.nodes.size + 1)
  of_node.reserve(outline.nodes.size + 1)
  for index, node in outline.nodes {
    invariant if index == 0 { points.is_empty() } else { of_node[0] == 0 }

    invariant every done in 0..index {
      next = if done + 1 == index { points.size } else { of_node[done + 1] }
      are_along(points, of_node[done], next, outline.edge(done), allowed_error)
    }

    of_node.push(points.size)
    points.push(node.point)
    edge = outline.edge(index)
    count = sample_count(edge, allowed_error)
    for step in 1..count { points.push(edge.at(F64(step) / F64(count))) }
  }

  of_node.push(points.size)
  points.push(outline.nodes[0].point)

  var distances = List.filled(points.size, 0.0)
  for i in 1..points.size {
    distances[i] = distances[i - 1] + points[i].distance_to(points[i - 1])
  }

  Samples { points, distances, of_node }
}

// A curve's bulge between two samples shrinks with the square of their number, so the number grows
// with the square root of the edge's length.
fn sample_count(edge: Curve, allowed_error: F64) -> Int {
  span = match edge.handles {
    none => edge.start.distance_to(edge.end) / 2.0
    some(handles) => 2.0 * (
      edge.start.distance_to(handles.first) + handles.first.distance_to(handles.second)
        + handles.second.distance_to(edge.end)
    )
  }

  if span == 0.0 { return 1 }
  least = if edge.handles is none { 1 } else { min_samples_per_curve }

  // The allowed error may be -0.0.
  (span / allowed_error.abs()).sqrt().ceil().to_int_clamped(least, max_samples_per_edge)
}

pub fn Samples.perimeter(self) -> F64 { @distances[@distances.size - 1] }
pub fn Samples.node_point(self, node: Size) -> Point { @points[@of_node[node]] }
pub fn Samples.node_distance(self, node: Size) -> F64 { @distances[@of_node[node]] }

// Returns the samples from one node to a later one, with both of them.
pub fn Samples.between(self, start: Size, end: Size) -> [Point] {
  // The claims about errors rely on this leaving out no sample.
  claim result.size == @of_node[end] + 1 - @of_node[start]
  claim every i in @of_node[start]..=@of_node[end] {
    identical(result[i - @of_node[start]], @points[i])
  }

  @points[@of_node[start]..@of_node[end] + 1]
}

// Returns the point at a distance along the outline, going around as often as that takes. `near`
// is the index of a sample to look near first, and is moved to the one after the point.
pub fn Samples.point_at(self, distance: F64, edit near: Size) -> Point {
  within = if 0.0 < distance < @perimeter() { distance } else { distance.floor_mod(@perimeter()) }
  after = @index_after(within, near)
  near = after
  if after == 0 or after == @points.size { return @points[0] }
  share = (within - @distances[after - 1]) / (@distances[after] - @distances[after - 1])
  @points[after - 1].toward(@points[after], share)
}

// Counts the samples that are at most `distance` along the outline.
inline fn Samples.index_after(self, distance: F64, near: Size) -> Size {
  if 3 <= near <= @distances.size - 4 {
    nearby = @distances[near - 3..near + 4]
    if nearby[0] <= distance < nearby[6] {
      var after = near - 2
      for i in 1..6 { after += Int(nearby[i] <= distance) }
      return after
    }
  }

  @distances.partition_point(each => each <= distance)
}

// Returns how wide the outline is across its long axis.
pub fn Samples.width(self) -> F64 {
  one_end = @farthest_from(@points[0])
  axis = @farthest_from(one_end).minus(one_end).unit()
  var left = 0.0, right = 0.0
  for point in @points {
    offset = axis.cross(point.minus(one_end))
    (left, right) = (max(left, offset), min(right, offset))
  }

  left - right
}

fn Samples.farthest_from(self, from: Point) -> Point {
  @points.max_by(point => point.distance_to(from)) else panic("an outline has samples")
}
