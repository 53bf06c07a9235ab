import ../geometry { Curve, Handles, Point }
import ../plain
import ../shapes { point }

// Gives each lane one stretch of the points. Lane k's ends at `ends[k]`, with `backs[k]`.
fn load(points: [Point], ends: [Size], backs: [Point], may_turn: F32) -> (List<Sample>, Lanes) {
  var samples = List<Sample>(), distance = 0.0
  for i, place in points {
    if i > 0 { distance += place.distance_to(points[i - 1]) }
    samples.push(Sample { x: F32(place.x), y: F32(place.y), distance: F32(distance) })
  }

  var lanes = Lanes { start_may_turn: [may_turn; 16], end_may_turn: [may_turn; 16] }
  for k, end in ends {
    (lanes.end_x[k], lanes.end_y[k]) = (samples[end].x, samples[end].y)
    (lanes.back_x[k], lanes.back_y[k]) = (F32(backs[k].x), F32(backs[k].y))
    lanes.length[k] = samples[end].distance
  }

  (samples, lanes)
}

fn fit_points(
  points: [Point],
  ends: [Size],
  backs: [Point],
  may_turn: F32,
  limit: F32 = F32.infinity(),
) -> Fits {
  (samples, lanes) = load(points, ends, backs, may_turn)
  var places = List<Row>()
  fit(samples, lanes, Effort { rounds: 8, counts_bulge: true, limit }, edit places)
}

fn points_on(first: Point, second: Point, end: Point) -> List<Point> {
  curve = Curve { start: point(0.0, 0.0), handles: Handles { first, second }, end }
  List.filled_by(201, i => curve.at(F64(i) / 200.0))
}

fn has_handles(fits: Fits, expected: [F32; 4]) -> Bool {
  [0, 1, 2, 3].all(i => fits.handles[i][0].is_near(expected[i], 0.001))
}

test "a curve is recovered from its samples and tangents" {
  points = points_on(point(0.7, 0.0), point(1.0, 0.8), point(1.0, 1.0))
  fits = fit_points(points, [200], [point(0.0, -1.0)], 0.0)
  expect has_handles(fits, [0.7, 0.0, 0.2, 0.0]) and fits.curve_error[0] < 1e-4
}

test "handles turn away from their tangents only at corners" {
  points = points_on(point(0.5, -0.1), point(1.1, 0.6), point(1.0, 1.0))
  expect has_handles(fit_points(points, [200], [point(0.0, -1.0)], 1.0), [0.5, -0.1, 0.4, 0.1])

  smooth = fit_points(points, [200], [point(0.0, -1.0)], 0.0)
  expect smooth.handles[1][0] == 0.0 and smooth.handles[3][0] == 0.0
}

test "each lane fits its own arc of a circle" {
  // Sample i is i half degrees around a circle of radius 1, and lane k's arc is 15 + 5k degrees.
  angles = List.filled_by(181, i => (F64(i) / 2.0).to_radians())
  points = angles.map(angle => point(angle.sin(), 1.0 - angle.cos()))
  ends: List<Size> = List.filled_by(16, k => 30 + 10 * k)
  backs = ends.map(end => point(-angles[end].cos(), -angles[end].sin()))
  fits = fit_points(points, ends, backs, 0.0)
  for k, end in ends {
    // The textbook curve for a quarter circle is off by 0.00027.
    expect fits.curve_error[k] < 0.00027
    expect F64(fits.line_error[k]).is_near(1.0 - (angles[end] / 2.0).cos(), 1e-6)
  }
}

test "a curve that could bulge between sparse samples has that as its error" {
  points = [point(0.0, 0.0), point(0.70711, 0.29289), point(1.0, 1.0)]
  expect fit_points(points, [2], [point(0.0, -1.0)], 0.0).curve_error[0] > 0.05
}

test "a stretch that goes nowhere has no error" {
  fits = fit_points([point(0.0, 0.0), point(0.0, 0.0)], [1], [point(0.0, 0.0)], 0.0)
  expect fits.line_error[0] == 0.0 and fits.curve_error[0] == 0.0
}

test "a limit changes no error that is within it" {
  samples = points_on(point(0.7, 0.0), point(1.0, 0.8), point(1.0, 1.0))
  ends: List<Size> = List.filled_by(16, k => 20 + 12 * k)
  backs = ends.map(end => samples[end - 9].minus(samples[end]).unit())
  exact = fit_points(samples, ends, backs, 0.0)
  limit = exact.curve_error[each(0..16)]
  limited = fit_points(samples, ends, backs, 0.0, limit)
  for k in 0..16 {
    for (full, short) in [
      (exact.curve_error, limited.curve_error),
      (exact.line_error, limited.line_error),
    ] {
      expect if full[k] <= limit { short[k] == full[k] } else { short[k] > limit }
    }
  }
}

// Returns the error of the points' curve, which arrives upward, once it has these handles.
fn error_with(points: [Point], handles: [F32; 4]) -> F64 {
  (samples, lanes) = load(points, [points.size - 1], [point(0.0, -1.0)], 0.0)
  effort = Effort { rounds: 8, counts_bulge: true, limit: F32.infinity(), keeps_places: true }
  var places = List<Row>()
  var fits = fit(samples, lanes, effort, edit places), rounded = copy fits.handles
  for i in 0..4 { rounded[i][0] = handles[i] }
  fits.remeasure(rounded, samples, lanes, edit places)

  rows = samples.map(sample => spread(sample, lanes, false))
  places = samples.map(sample => [sample.distance; 16])
  var apart = fit_apart(rows, lanes, effort, edit places)
  apart.remeasure_apart(rounded, rows, lanes, edit places)
  expect apart.curve_error == fits.curve_error
  F64(fits.curve_error[0])
}

test "a curve whose handles have moved has the error that the plain check measures" {
  (along, left, back) = each((0.75, 0.0, 0.2), (0.7, 0.05, 0.2), (0.5, -0.1, 0.5))
  points = points_on(point(0.7, 0.0), point(1.0, 0.8), point(1.0, 1.0))
  handles = Handles { first: point(along, left), second: point(1.0, 1.0 - back) }
  expected = plain.worst_error(Curve { start: points[0], handles, end: points[200] }, points).error
  expect error_with(points, [F32(along), F32(left), F32(back), 0.0]).is_near(expected, 1e-5)
}

test "moved handles can make a curve bulge, though it still goes through its samples" {
  points = [point(0.0, 0.0), point(0.70711, 0.29289), point(1.0, 1.0)]
  fitted = F64(fit_points(points, [2], [point(0.0, -1.0)], 0.0).curve_error[0])
  expect error_with(points, [0.55228, 1.0, 1.55228, 0.0]) > 2.0 * fitted
}

test "handles that haven't moved change no error, however oddly the curve bends" (x: u8, y: i8) {
  points = points_on(point(F64(x) / 64.0, 0.0), point(1.0, F64(y) / 32.0), point(1.0, 1.0))
  fits = fit_points(points, [200], [point(0.0, -1.0)], 0.0)
  rows = fits.handles
  expect error_with(points, [rows[0][0], rows[1][0], rows[2][0], rows[3][0]])
    == F64(fits.curve_error[0])
}
