// Checks which nodes of a tracing are corners, at an allowed error of one pixel.

import math { tau }
import random { Rng }
import ../src/fitting/fitter { Fitter }
import ../src/geometry { Outline, Point }
import ../src/shapes { along_pixels, at_every_pixel, backward, circle, mapped, point, turned }

// This leaves out the fitting, which would take most of the time.
fn corners_of(outline: Outline) -> List<Point> {
  var corners = List<Point>()
  for node, joint in Fitter.new(outline, 1.0, 35.0).joints {
    if joint.is_corner { corners.push(outline.nodes[node].point) }
  }

  corners
}

fn expect_corners_at(tracing: Outline, drawn: Outline) {
  corners = corners_of(tracing)
  expect corners.size == drawn.nodes.size
  for tip in drawn.nodes {
    expect corners.any(corner => corner.distance_to(tip.point) <= 4.0)
  }
}

fn traced_polygon(drawn: Outline) -> Outline {
  along_pixels(at => {
    var is_inside = false
    for index in 0..drawn.nodes.size {
      (from, to) = (drawn.edge(index).start, drawn.edge(index).end)
      if (from.y < at.y) == (to.y < at.y) { continue }
      if from.toward(to, (at.y - from.y) / (to.y - from.y)).x < at.x { is_inside = not is_inside }
    }

    is_inside
  })
}

fn traced_disc(center: Point, radius: F64) -> Outline {
  along_pixels(at => at.distance_to(center) < radius)
}

// Returns the tracing of a regular hexagon with upright sides, and the hexagon itself.
fn traced_hexagon(half_width: F64) -> (Outline, Outline) {
  sine = (3.0).sqrt() / 2.0
  tracing = along_pixels(at => {
    at.x.abs() < half_width and at.x.abs() / 2.0 + at.y.abs() * sine < half_width
  })

  (tracing, turned(circle(half_width / sine, 6), 30.0))
}

test "a traced hexagon has six corners" {
  (tracing, drawn) = traced_hexagon(F64(each(32..=128)))
  expect_corners_at(tracing, drawn)
}

test "a traced hexagon with a node at every pixel has six corners, either way round" {
  (tracing, drawn) = traced_hexagon(50.0)
  dense = at_every_pixel(tracing)
  expect dense.nodes.size == 428
  expect_corners_at(if each(false, true) { backward(dense) } else { dense }, drawn)
}

test "a traced octagon has eight corners at any tilt" {
  drawn = turned(circle(60.0 / (22.5).to_radians().cos(), 8), 22.5 + F64(each(0..45)))
  expect_corners_at(traced_polygon(drawn), drawn)
}

test "a traced disc has no corners" {
  center = each(point(0.0, 0.0), point(0.5, 0.0), point(0.5, 0.5), point(0.25, 0.25))
  for tenths in 160..=300 {
    expect corners_of(traced_disc(center, F64(tenths) / 10.0)) == []
  }
}

// These are the limits that README.md gives.
const least_turn = 45.0
const most_turn = 135.0
const least_side = 30.0
const least_radius = 16.0

// It's regular, a parallelogram, or uneven and perhaps notched. It may be outside the limits.
fn any_polygon(edit rng: Rng) -> Outline {
  count = 3 + rng.below(6)
  side = least_side * (1.0 + rng.float() * rng.float())
  match rng.below(3) {
    0 => circle(side / 2.0 / (tau / F64(2 * count)).sin(), count)
    1 => {
      slant = (least_turn + 45.0 * rng.float()).to_radians()
      mapped(turned(circle(side / (2.0).sqrt(), 4), 45.0), at => {
        point(at.x + at.y * slant.cos(), at.y * slant.sin())
      })
    }
    else => Outline.polygon(List.filled_by(count, i => {
      angle = tau * (F64(i) + 0.4 * rng.float()) / F64(count)
      point(angle.cos(), angle.sin()).times(side * (0.4 + 1.2 * rng.float()))
    }))
  }
}

fn is_within_limits(drawn: Outline) -> Bool {
  sides = List.filled_by(drawn.nodes.size, index => drawn.edge(index).leaving())
  List.filled_by(sides.size, i => (sides[i], sides[(i + 1) % sides.size])).all(((side, next)) => {
    side.length() >= least_side and least_turn - 1e-9 <= side.degrees_to(next) <= most_turn
  })
}

fn expect_corners_of_polygons(seed: u64) {
  var rng = random.new(seed)
  for _ in 0..8 {
    (tilt, center) = (360.0 * rng.float(), point(rng.float(), rng.float()))
    drawn = mapped(turned(any_polygon(edit rng), tilt), at => at.plus(center))
    if is_within_limits(drawn) { expect_corners_at(traced_polygon(drawn), drawn) }
  }
}

test "any traced polygon within the limits has its corners, and no others" (seed: u64) {
  expect_corners_of_polygons(seed)
}

test "both ends of a tip that is 4 pixels wide aren't corners, however that distance is rounded" {
  expect_corners_of_polygons(each(5904, 12762))
}

test "no traced disc within the limit has a corner" (seed: u64) {
  var rng = random.new(seed)
  for most_radius in [18.0, 20.0, 25.0, 40.0, 200.0] {
    radius = least_radius + (most_radius - least_radius) * rng.float()
    expect corners_of(traced_disc(point(rng.float(), rng.float()), radius)) == []
  }
}
