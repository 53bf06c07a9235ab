import ../geometry { Curve, Handles, Outline }
import ../plain
import ../shapes { chopped, circle, drop, flower, point, rectangle, traced }

fn fit_one(outline: Outline, allowed_error: F64, start: Size, end: Size) -> Stretch? {
  fitter = Fitter.new(outline, allowed_error, 40.0)
  Fan.new(fitter, start).passing([end]).first()
}

test "a straight stretch becomes a line, and one around a corner fails" {
  box = chopped(rectangle(100.0, 60.0), 10)
  expect fit_one(box, 0.5, 0, 10) is some(side) and side.handles is none
  expect fit_one(box, 0.5, 0, 20) is none
}

test "a chopped curve gets its handles back" {
  stretch = fit_one(chopped(drop(), 20), 0.01, 0, 20) else panic("it should pass")
  handles = stretch.handles else panic("it should be a curve")
  expect handles.first.distance_to(point(50.0, 40.0)) < 0.01
  expect handles.second.distance_to(point(40.0, 100.0)) < 0.01
}

test "a gentle arc stays a curve, though a line would be near enough" {
  expect fit_one(circle(100.0, 360), 1.0, 0, 10) is some(arc) and arc.handles is not none
}

test "a line passes alone just when it does in the lanes" {
  // Two lines never become a curve, so the lanes have only the line to offer.
  (height, allowed_error, bump, passes) = each(
    (60.0, 0.5, 0.49, true),
    (60.0, 0.5, 0.5, false),  // This leaves no margin for rounding.
    (60.0, 0.0, 0.0, false),
    (0.8, 0.5, 0.19, true),
    (0.8, 0.5, 0.21, false),  // Across its diagonal, the box is only 1.6 wide.
  )

  var box = chopped(rectangle(100.0, height), 10)
  box.nodes[5].point.y = bump
  expect Fitter.new(box, allowed_error, 40.0).line_passes(4, 6) == passes
  expect (fit_one(box, allowed_error, 4, 6) is not none) == passes
}

test "two lines never become a curve" {
  expect fit_one(circle(100.0, 36), 1.0, 0, 2) is none
  expect fit_one(circle(100.0, 36), 1.0, 0, 3) is not none
}

test "a lane's answer doesn't depend on the other lanes" {
  fitter = Fitter.new(flower(50.0, 3, 8.0, 120), 0.3, 40.0)
  ends: List<Size> = List.filled_by(16, k => 52 - 3 * k)
  together = Fan.new(fitter, 4).passing(ends)
  expect 3 < together.size < 13
  for end in ends {
    alone = Fan.new(fitter, 4).passing([end])
    expect alone.size == together.count(stretch => stretch.end == end)
    for stretch in alone {
      expect together.any(other => other.end == end and other.cost.is_near(stretch.cost, 1e-3))
    }
  }
}

// The plain version of the fit: one stretch, in double precision, with
// hundreds of rounds of the textbook least squares (Schneider, Graphics Gems, 1990). It handles
// smooth ends only, and returns the least error that it reached.
fn plain_fit_error(points: [Point], leaving: Point, back: Point) -> F64 {
  (start, end) = (points[0], points[points.size - 1])
  var places = List.filled_by(points.size, i => F64(i) / F64(points.size - 1))
  var curve = Curve { start, handles: none, end }
  for _ in 0..300 {
    var aa = 0.0, ab = 0.0, bb = 0.0, ar = 0.0, br = 0.0
    for i, t in places {
      a = leaving.times(3.0 * t * (1.0 - t) * (1.0 - t))
      b = back.times(3.0 * t * t * (1.0 - t))
      rest = points[i].minus(start.toward(end, t * t * (3.0 - 2.0 * t)))
      (aa, ab, bb) = (aa + a.dot(a), ab + a.dot(b), bb + b.dot(b))
      (ar, br) = (ar + a.dot(rest), br + b.dot(rest))
    }

    first = start.plus(leaving.times((ar * bb - br * ab) / (aa * bb - ab * ab)))
    second = end.plus(back.times((br * aa - ar * ab) / (aa * bb - ab * ab)))
    curve.handles = Handles { first, second }
    for i in 0..places.size {
      t = places[i]
      speed = curve.at(t + 1e-6).minus(curve.at(t - 1e-6)).times(0.5e6)
      places[i] = (t + points[i].minus(curve.at(t)).dot(speed) / speed.dot(speed)).clamp(0.0, 1.0)
    }
  }

  plain.worst_error(curve, points).error
}

test "the lanes pass what the plain fit passes, and nothing that the plain check refuses" {
  (outline, allowed_error) = each(
    (flower(50.0, 3, 8.0, 150), 0.3),
    (flower(50.0, 7, 6.0, 200), 0.2),
    (traced(circle(25.0, 600)), 1.0),
  )

  fitter = Fitter.new(outline, allowed_error, 40.0)
  var plain_passes = 0
  for start in [0, 7, 22, 41] {
    ends: List<Size> = List.filled_by(16, k => start + 5 + 4 * k)
    passed = Fan.new(fitter, start).passing(ends)
    for end in ends {
      points = fitter.samples.between(start, end)
      back = fitter.joints[end].arriving.times(-1.0)
      plain_error = plain_fit_error(points, fitter.joints[start].leaving, back)

      // The two fits stop at slightly different curves, so a close call may go either way.
      if plain_error < 0.9 * allowed_error {
        plain_passes += 1
        expect passed.any(stretch => stretch.end == end)
      }

      if passed.first_where(stretch => stretch.end == end) is some(stretch) {
        curve = Curve { start: points[0], handles: stretch.handles, end: points[points.size - 1] }
        expect plain.worst_error(curve, points).error <= allowed_error
      }
    }
  }

  expect plain_passes >= 10
}
