import ./geometry { Handles }
import ./shapes { point }

fn line() -> Curve {
  Curve { start: point(0.0, 0.0), handles: none, end: point(10.0, 0.0) }
}

test "a sample is measured to the nearest place, which may be an end" {
  expect measure(line(), point(3.3, 2.0)).nearest.distance_to(point(3.3, 0.0)) < 1e-6
  expect measure(line(), point(13.0, 4.0)).error == 5.0
  expect measure(line(), point(-3.0, 4.0)).error == 5.0
}

test "the farthest sample is marked" {
  mark = worst_error(line(), [point(1.0, 1.0), point(5.0, -3.0), point(7.5, 3.0), point(9.0, 2.0)])
  expect mark == Mark { sample: point(5.0, -3.0), nearest: point(5.0, 0.0), error: 3.0 }
}

test "a distance that overflows isn't taken for a small one" {
  wide = Curve { start: point(-1e308, 0.0), handles: none, end: point(1e308, 0.0) }
  expect worst_error(wide, [point(1e308, 0.0), point(0.0, 1e300)]).error >= 1e300
}

test "the nearest place on any curve is as near as a fine scan finds" (places: [(i8, i8); 5]) {
  points = places.map(((x, y)) => point(F64(x), F64(y)))
  handles = Handles { first: points[1], second: points[2] }
  curve = Curve { start: points[0], handles, end: points[3] }
  var least = F64.infinity()
  for step in 0..=4000 {
    least = min(least, curve.at(F64(step) / 4000.0).distance_to(points[4]))
  }

  // No point of such a curve is 0.14 or more from the nearest point of the fine scan.
  expect least - 0.14 <= measure(curve, points[4]).error <= least + 1e-5
}

test "the nearest place is found in a hairpin at the curve's very start" {
  handles = Handles { first: point(8.0, 5.0), second: point(7.0, 41.0) }
  hairpin = Curve { start: point(8.0, 8.0), handles, end: point(50.0, 0.0) }
  expect measure(hairpin, point(0.0, 8.0)).error < 7.99999
}
