import ./geometry { Curve, Handles, Outline }
import ./shapes { point }

fn horizon_of(points: [Point], allowed_error: F64) -> Size {
  find(Samples.of(Outline.polygon(points), allowed_error), 0, points.size - 1, allowed_error)
}

test "the horizon comes before the fourth leg of a zigzag, unless the error hides the legs" {
  zigzag = List.filled_by(10, i => point(10.0 * F64(i), F64(i % 2)))
  expect horizon_of(zigzag, 0.49) == 3
  expect horizon_of(zigzag, 0.5) == 9
}

test "it never cuts short points that are near one curve" (
  places: [(i8, i8); 4],
  nudges: [(i8, i8); 24],
) {
  controls = places.map(((x, y)) => point(F64(x), F64(y)))
  handles = Handles { first: controls[1], second: controls[2] }
  curve = Curve { start: controls[0], handles, end: controls[3] }
  points = List.filled_by(24, i => {
    nudge = point(F64(nudges[i].0), F64(nudges[i].1)).unit().times(2.999)
    curve.at(F64(i) / 23.0).plus(nudge)
  })

  expect horizon_of(points, 3.0) == 23
}
