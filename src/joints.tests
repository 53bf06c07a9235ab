import ./shapes { chopped, circle, drop, point, polygon, rectangle, star, traced }

fn joints_of(outline: Outline, allowed_error: F64) -> List<Joint> {
  find(outline, Samples.of(outline, allowed_error), allowed_error, 35.0)
}

fn corners_of(outline: Outline, allowed_error: F64) -> List<Int> {
  var corners = List<Int>()
  for node, joint in joints_of(outline, allowed_error) {
    if joint.is_corner { corners.push(node) }
  }

  corners
}

test "a rectangle has four corners, however thin or small it is" {
  (width, height) = each((100.0, 60.0), (100.0, 0.1), (0.01, 0.01))
  expect corners_of(chopped(rectangle(width, height), 10), 1.0) == [0, 10, 20, 30]
}

test "a corner has a direction on each side" {
  joint = joints_of(chopped(rectangle(100.0, 60.0), 10), 1.0)[10]
  expect joint == Joint { is_corner: true, arriving: point(1.0, 0.0), leaving: point(0.0, 1.0) }
}

test "the steps of a traced circle aren't corners" {
  radius = each(8.0, 10.3, 12.0, 15.0, 24.5, 40.0, 77.0)
  expect corners_of(traced(circle(radius, 1000)), 1.0) == []
}

test "a traced star has one corner at each tip and each notch" {
  ideal = star(each(45.0, 60.0, 83.0))
  outline = traced(chopped(ideal, 100))
  corners = corners_of(outline, 1.0)
  expect corners.size == 10
  for node in ideal.nodes {
    expect corners.any(corner => outline.nodes[corner].point.distance_to(node.point) < 2.0)
  }
}

test "a repeated node doesn't hide a corner or make two" {
  var outline = rectangle(10.0, 10.0)
  outline.nodes.insert(2, outline.nodes[2])
  outline.nodes.push(outline.nodes[0])
  expect corners_of(outline, each(0.0, 0.5)) == [0, 1, 3, 4]
}

test "a traced circle's tangents are close to the true ones" {
  outline = traced(circle(40.0, 1000))
  for node, joint in joints_of(outline, 1.0) {
    place = outline.nodes[node].point
    expect joint.leaving.degrees_to(point(-place.y, place.x)) < 5.0
    expect joint.arriving == joint.leaving
  }
}

test "a node that was drawn smooth keeps its direction, however tight the bend" {
  joints = joints_of(drop(), 10.0)
  expect joints[0].is_corner
  expect joints[1]
    == Joint { is_corner: false, arriving: point(-1.0, 0.0), leaving: point(-1.0, 0.0) }
}

test "a large allowed error doesn't turn a corner's steps into more corners" {
  places = [(0.0, 0.0), (100.0, 0.0), (100.0, 0.5), (100.5, 0.5), (100.5, 100.0), (0.0, 100.0)]
  expect corners_of(polygon(places), 10.0) == [0, 1, 4, 5]
}

test "a sharp turn is a hairpin unless it's a corner" {
  samples = Samples.of(chopped(star(50.0), 10), 1.0)
  (corner_degrees, expected) = each((35.0, false), (180.0, true))
  joints = find(chopped(star(50.0), 10), samples, 1.0, corner_degrees)
  expect has_hairpin(samples, joints) == expected
}
