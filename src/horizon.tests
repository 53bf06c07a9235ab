import ../tests/generators
import ../tests/reference/horizon as reference_horizon
import ../tests/reference/sampling as reference_sampling
import ./geometry { Curve, Handles, Outline }
import ./shapes { point }

fn horizon_of(points: [Point], allowed_error: F64) -> Size {
  find(Samples.of(Outline.polygon(points), allowed_error), [0], points.size - 1, allowed_error)[0]
}

test "the horizon comes before the fourth leg of a zigzag, unless the error hides the legs" {
  zigzag = List.filled_by(10, i => point(10.0 * F64(i), F64(i % 2)))
  expect horizon_of(zigzag, 0.49) == 3
  expect horizon_of(zigzag, 0.5) == 9
}

test "the horizon never cuts short points that are near one curve" (
  places: [(i8, i8); 4],
  nudges: [(i8, i8); 24],
) {
  controls = places.map(((x, y)) => point(F64(x), F64(y)))
  handles = Handles { first: controls[1], second: controls[2] }
  curve = Curve { start: controls[0], handles, end: controls[3] }
  points = List.filled_by(24, i => {
    nudge = point(F64(nudges[i].0), F64(nudges[i].1)).unit().times(2.999)
    curve.at(F64(i) / 23.0).plus(nudge)
  })

  expect horizon_of(points, 3.0) == 23
}

test "each review gets the horizon that the reference finds" (seed: u64) {
  case = generators.odd(seed, 400)
  samples = Samples.of(case.outline, max(case.allowed_error, 0.3))
  reference = reference_sampling.Samples.of(case.outline, max(case.allowed_error, 0.3))
  last = case.outline.nodes.size
  var expected = List<Size>()
  for start in reverse 2..last {
    if (last - start) % 16 != 2 { continue }
    limit = expected.last() else last
    expected.push(reference_horizon.find(reference, start, limit, case.allowed_error))
  }

  expect for_reviews(samples, 1, last, case.allowed_error) == expected
}
