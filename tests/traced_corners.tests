// Checks which nodes of a tracing are corners, at an allowed error of one pixel.

import ../src/candidates { Fitter }
import ../src/geometry { Outline, Point }
import ../src/shapes { along_pixels, circle, point, turned }

// This leaves out the fitting, which would take most of the time.
fn corners_of(outline: Outline) -> List<Point> {
  var corners = List<Point>()
  for node, joint in Fitter.new(outline, 1.0, 35.0).joints {
    if joint.is_corner { corners.push(outline.nodes[node].point) }
  }

  corners
}

fn expect_corners_at(tracing: Outline, drawn: Outline) {
  corners = corners_of(tracing)
  expect corners.size == drawn.nodes.size
  for tip in drawn.nodes {
    expect corners.any(corner => corner.distance_to(tip.point) <= 4.0)
  }
}

fn traced_polygon(drawn: Outline) -> Outline {
  along_pixels(at => {
    var is_inside = false
    for index in 0..drawn.nodes.size {
      (from, to) = (drawn.edge(index).start, drawn.edge(index).end)
      if (from.y < at.y) == (to.y < at.y) { continue }
      if from.toward(to, (at.y - from.y) / (to.y - from.y)).x < at.x { is_inside = not is_inside }
    }

    is_inside
  })
}

fn traced_disc(center: Point, radius: F64) -> Outline {
  along_pixels(at => at.distance_to(center) < radius)
}

test "a traced hexagon has six corners" {
  h = F64(each(32..=128))
  sine = (3.0).sqrt() / 2.0
  tracing = along_pixels(at => at.x.abs() < h and at.x.abs() / 2.0 + at.y.abs() * sine < h)
  expect_corners_at(tracing, turned(circle(h / sine, 6), 30.0))
}

test "a traced octagon has eight corners at any tilt" {
  drawn = turned(circle(60.0 / (22.5).to_radians().cos(), 8), 22.5 + F64(each(0..45)))
  expect_corners_at(traced_polygon(drawn), drawn)
}

test "a traced disc has no corners" {
  center = each(point(0.0, 0.0), point(0.5, 0.0), point(0.5, 0.5), point(0.25, 0.25))
  for tenths in 160..=300 {
    expect corners_of(traced_disc(center, F64(tenths) / 10.0)) == []
  }
}
