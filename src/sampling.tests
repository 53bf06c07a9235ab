import ./geometry { Handles, Node }
import ./shapes { point }

fn triangle() -> Outline {
  Outline.polygon([point(0.0, 0.0), point(8.0, 0.0), point(8.0, 6.0)])
}

test "short edges are sampled at their nodes alone" {
  samples = Samples.of(triangle(), 5.0)
  expect samples.points == [point(0.0, 0.0), point(8.0, 0.0), point(8.0, 6.0), point(0.0, 0.0)]
  expect samples.distances == [0.0, 8.0, 14.0, 24.0]
}

test "long edges get samples between their nodes" {
  samples = Samples.of(triangle(), 0.25)
  expect samples.between(0, 1).map(sample => sample.x) == [0.0, 2.0, 4.0, 6.0, 8.0]
  expect samples.node_point(2) == point(8.0, 6.0) and samples.node_point(3) == point(0.0, 0.0)
  expect samples.node_distance(2) == 14.0
}

test "a curved edge is sampled on the curve" {
  handles = Handles { first: point(9.0, 9.0), second: point(-9.0, 9.0) }
  drop = Outline { nodes: [Node { point: point(0.0, 0.0), handles }] }
  samples = Samples.of(drop, 1.0)
  expect samples.points.size == 11 and samples.points[5] == point(0.0, 6.75)
}

test "an allowed error of zero still gives a finite number of samples" {
  expect Samples.of(triangle(), 0.0).points.size == 3 * max_samples_per_edge + 1
  expect Samples.of(Outline.polygon([point(1.0, 1.0)]), 0.0).points.size == 2
}

test "a distance along the outline wraps around both ways" {
  samples = Samples.of(triangle(), 5.0)
  var near: Size = 0
  expect samples.point_at(11.0, edit near) == point(8.0, 3.0)
  expect samples.point_at(26.0, edit near) == point(2.0, 0.0)
  expect samples.point_at(-5.0, edit near) == point(4.0, 3.0)
}

test "the point at a distance doesn't depend on which sample is looked at first" {
  samples = Samples.of(triangle(), 0.25)
  distance = F64(each(-2..50)) / 2.0
  var near: Size = each(0..14), far: Size = 0
  expect samples.point_at(distance, edit near) == samples.point_at(distance, edit far)
    and near == far
}

test "the width is measured across the long axis" {
  expect (Samples.of(triangle(), 5.0).width() - 4.8).abs() < 1e-9
}
