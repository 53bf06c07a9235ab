import ./geometry { Segment }
import ./shapes { point }

fn wedge_of(points: [Point], slack: F64) -> Wedge {
  var wedge = Wedge.new(zero, 1.0, slack)
  for each_point in points { wedge.add(each_point) }
  wedge
}

test "a segment has to point between a wedge's points, and reach them" {
  wedge = wedge_of([point(10.0, 0.5), point(20.0, -1.0)], 1.0)
  expect wedge.has_segment_to(point(30.0, -1.0)) and wedge.has_segment_to(point(19.5, -0.5))
  for end in [point(30.0, 0.1), point(30.0, -1.6), point(18.0, -0.5), point(-30.0, 1.0)] {
    expect not wedge.has_segment_to(end)
  }
}

test "no line passes near a bend, and no segment near both sides of the apex" {
  expect not wedge_of([point(10.0, 2.0), point(20.0, 0.0)], 1.0).has_line()
  across = wedge_of([point(10.0, 0.0), point(-10.0, 0.5)], 1.0)
  expect across.has_line() and not across.has_segment()
}

test "a segment or line that passes near the points is never ruled out" (
  places: List<(i8, i8)>,
  end: (i8, i8),
  slack: u8,
) {
  tip = point(F64(end.0), F64(end.1))
  points = places.map(((x, y)) => point(F64(x), F64(y)))
  near = F64(slack) / 4.0
  beside = points.filter(place => Segment.new(zero, tip).is_within(place, near))
  expect wedge_of(beside, near + 1e-9).has_segment_to(tip)
  along = points.filter(place => Segment.new(tip.times(-1.0), tip).is_within(place, near))
  expect wedge_of(along, near + 1e-9).has_line()
}
