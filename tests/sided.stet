// Makes outlines whose sides are hard to choose.

import math { tau }
import random { Rng }
import ../src/geometry { Handles, Node, Outline, Point }
import ../src/straight { Straightness }
import ./comparing { Case, one_of }

// Returns an outline of up to `most_nodes`, and what to ask of its sides. A third are odd outlines,
// and the rest are made of legs.
pub fn case(seed: u64, most_nodes: Size) -> (Case, Straightness) {
  var rng = random.new(seed)
  wanted = Straightness {
    length: one_of([1e-3, 1.0, 2.0, 3.0, 5.0, 10.0], edit rng),
    tolerance: one_of([0.0, 0.0, 0.002, 0.05, 0.25, 0.5, 1.0, 3.0, 1000.0], edit rng),
  }

  if rng.below(3) == 0 { return (comparing.odd_case(rng.next(), most_nodes), wanted) }
  made = Case {
    outline: of_legs(2 + rng.below(most_nodes - 1), edit rng),
    allowed_error: one_of([0.0, 3e-5, 0.02, 0.1, 0.3, 0.5, 1.0, 2.0, 100.0], edit rng),
    corner_degrees: one_of([35.0, 35.0, 100.0, 180.0], edit rng),
  }

  (made, wanted)
}

// The legs are level, upright, slanted or gently bent. They may be noisy, traced, pinned or made of
// curves, and may stand still or step back. The start is anywhere along one.
fn of_legs(count: Size, edit rng: Rng) -> Outline {
  noise = one_of([0.0, 0.0, 0.0, 1e-8, 0.002, 0.1, 0.6], edit rng)
  grid = one_of([0.0, 0.0, 0.001, 0.25, 1.0], edit rng)
  pin_odds = one_of([0.0, 0.0, 0.05, 0.3, 1.0], edit rng)
  curve_odds = one_of([0.0, 0.0, 0.1, 1.0], edit rng)
  stumble_odds = one_of([0.0, 0.0, 0.05, 0.3], edit rng)
  var points = List<Point>(), at = Point { x: 0.0, y: 0.0 }, turns = 0.0, bend = 0.0
  for _ in 0..count {
    if rng.below(4 + count / 8) == 0 {
      turns += one_of([0.25, 0.25, 0.125, 0.0, 0.01, -0.03, 0.49], edit rng)
      if rng.below(2) == 0 { turns = (4.0 * turns).round() / 4.0 }
      bend = one_of([0.0, 0.0, 0.0, 0.002, 0.05], edit rng)
    }

    turns += bend
    pace = if rng.chance(stumble_odds) { one_of([0.0, -0.3, -2.0, 4.0], edit rng) } else { 1.0 }
    step = Point { x: (tau * turns).cos().round_to(15), y: (tau * turns).sin().round_to(15) }
    at = at.plus(step.times(pace))
    points.push(snapped(shaken(at, noise, edit rng), grid))
  }

  start = rng.below(count)
  Outline {
    nodes: List.filled_by(count, i => {
      (point, next) = (points[(start + i) % count], points[(start + i + 1) % count])
      bulge = one_of([0.0, 0.0, noise, 0.3], edit rng)
      handles = Handles {
        first: shaken(point.toward(next, 0.3), bulge, edit rng),
        second: point.toward(next, one_of([0.7, 0.7, 1.0, 1.2], edit rng)),
      }

      is_curve = rng.chance(curve_odds)
      Node {
        point,
        handles: if is_curve { handles } else { none },
        is_pinned: rng.chance(pin_odds),
      }
    }),
  }
}

fn shaken(point: Point, noise: F64, edit rng: Rng) -> Point {
  point.plus(Point { x: rng.float() - 0.5, y: rng.float() - 0.5 }.times(noise))
}

fn snapped(point: Point, grid: F64) -> Point {
  if grid == 0.0 { return point }
  Point { x: (point.x / grid).round() * grid, y: (point.y / grid).round() * grid }
}
