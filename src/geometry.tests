import ./shapes { point }

test "a curve follows its handles" {
  handles = Handles { first: point(0.0, 4.0), second: point(8.0, 4.0) }
  arch = Curve { start: point(0.0, 0.0), handles, end: point(8.0, 0.0) }
  expect arch.at(0.0) == arch.start and arch.at(1.0) == arch.end
  expect arch.at(0.25) == point(1.25, 2.25)
  expect Curve { ..arch, handles: none }.at(0.25) == point(2.0, 0.0)
}

test "the last edge closes the outline" {
  triangle = Outline.polygon([point(1.0, 1.0), point(5.0, 1.0), point(1.0, 4.0)])
  expect triangle.edge(2) == Curve { start: point(1.0, 4.0), handles: none, end: point(1.0, 1.0) }
  expect triangle.control_point_count() == 3
}

test "a point is measured from the nearest place on a segment" {
  (end, point, distance) = each(
    (Point { x: 10.0, y: 0.0 }, Point { x: 3.0, y: -4.0 }, 4.0),
    (Point { x: 10.0, y: 0.0 }, Point { x: -3.0, y: 4.0 }, 5.0),
    (Point { x: 10.0, y: 0.0 }, Point { x: 13.0, y: 4.0 }, 5.0),
    (Point { x: 0.0, y: 0.0 }, Point { x: 3.0, y: 4.0 }, 5.0),
  )

  segment = Segment.new(Point { x: 0.0, y: 0.0 }, end)
  expect segment.is_within(point, distance) and not segment.is_within(point, distance - 0.001)
}
