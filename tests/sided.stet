// Makes outlines whose sides are hard to choose.

import math { tau }
import random { Rng }
import ../src/geometry { Handles, Node, Outline, Point }
import ../src/straight { Straightness }
import ./comparing { Case, one_of }

// Returns an outline of up to `most_nodes`, and what to ask of its sides. A third are odd outlines,
// and the rest are made of legs.
pub fn case(seed: u64, most_nodes: Size) -> (Case, Straightness) {
  var rng = random.new(seed)
  wanted = Straightness {
    length: one_of([1e-3, 1.0, 2.0, 3.0, 5.0, 10.0], edit rng),
    tolerance: one_of([0.0, 0.0, 0.002, 0.05, 0.25, 0.5, 1.0, 3.0, 1000.0], edit rng),
  }

  if rng.below(3) == 0 { return (comparing.odd_case(rng.next(), most_nodes), wanted) }
  made = Case {
    outline: of_legs(2 + rng.below(most_nodes - 1), edit rng),
    allowed_error: one_of([0.0, 3e-5, 0.02, 0.1, 0.3, 0.5, 1.0, 2.0, 100.0], edit rng),
    corner_degrees: one_of([35.0, 35.0, 100.0, 180.0], edit rng),
  }

  (made, wanted)
}

// The legs are level, upright, slanted or gently bent. They may be noisy, traced, pinned or made of
// curves, and may stand still or step back. The start is anywhere along one.
fn of_legs(count: Size, edit rng: Rng) -> Outline {
  noise = one_of([0.0, 0.0, 0.0, 1e-8, 0.002, 0.1, 0.6], edit rng)
  grid = one_of([0.0, 0.0, 0.001, 0.25, 1.0], edit rng)
  pin_odds = one_of([0.0, 0.0, 0.05, 0.3, 1.0], edit rng)
  curve_odds = one_of([0.0, 0.0, 0.1, 1.0], edit rng)
  stumble_odds = one_of([0.0, 0.0, 0.05, 0.3], edit rng)
  var points = List<Point>(), at = Point { x: 0.0, y: 0.0 }, turns = 0.0, bend = 0.0
  for _ in 0..count {
    if rng.below(4 + count / 8) == 0 {
      turns += one_of([0.25, 0.25, 0.125, 0.0, 0.01, -0.03, 0.49], edit rng)
      if rng.below(2) == 0 { turns = (4.0 * turns).round() / 4.0 }
      bend = one_of([0.0, 0.0, 0.0, 0.002, 0.05], edit rng)
    }

    turns += bend
    pace = if rng.chance(stumble_odds) { one_of([0.0, -0.3, -2.0, 4.0], edit rng) } else { 1.0 }
    step = Point { x: (tau * turns).cos().round_to(15), y: (tau * turns).sin().round_to(15) }
    at = at.plus(step.times(pace))
    points.push(snapped(shaken(at, noise, edit rng), grid))
  }

  start = rng.below(count)
  Outline {
    nodes: List.filled_by(count, i => {
      (point, next) = (points[(start + i) % count], points[(start + i + 1) % count])
      bulge = one_of([0.0, 0.0, noise, 0.3], edit rng)
      handles = Handles {
        first: shaken(point.toward(next, 0.3), bulge, edit rng),
        second: point.toward(next, one_of([0.7, 0.7, 1.0, 1.2], edit rng)),
      }

      is_curve = rng.chance(curve_odds)
      Node {
        point,
        handles: if is_curve { handles } else { none },
        is_pinned: rng.chance(pin_odds),
      }
    }),
  }
}

// Returns a box whose top edge has `count` nodes, and bumps that are a hair too high for most of
// the sides along it. There may be one bump or many, in nodes or in handles, and it may be the
// allowed error or the tolerance that they break. Half of the nodes may crowd together before a
// bump.
pub fn ragged(seed: u64, count: Size) -> (Case, Straightness) {
  var rng = random.new(seed)
  width = 3000.0 + 9000.0 * rng.float()
  (bump_odds, pin_odds) = (one_of([0.0, 0.01, 0.3], edit rng), one_of([0.0, 0.0, 2.0], edit rng))
  (is_crowded, is_curved) = (rng.below(4) == 0, rng.below(4) == 0)
  sure_bump = if is_crowded { count / 2 } else { count / 4 + rng.below(count / 2) }
  height = if is_crowded { 1.5 } else { 1.0 }
  var nodes = List.filled_by(count, i => {
    share = F64(i) / F64(count)
    x = if is_crowded and i <= sure_bump { share } else { width * share }
    bump = Point { x, y: if i == sure_bump or rng.chance(bump_odds) { height } else { 0.0 } }
    is_pinned = rng.chance(pin_odds / F64(count))
    if not is_curved { return Node { point: bump, is_pinned } }
    Node { point: Point { x, y: 0.0 }, handles: Handles { first: bump, second: bump }, is_pinned }
  })

  for (x, y) in [(width, 0.0), (width, 500.0), (0.0, 500.0)] {
    nodes.push(Node { point: Point { x, y } })
  }

  // A line has a margin for rounding that grows with its length.
  is_tolerance = is_curved or rng.below(3) == 0
  made = Case {
    outline: Outline { nodes },
    allowed_error: if is_tolerance { 5.0 } else { 1.0 + one_of([0.0, 3e-7], edit rng) * width },
    corner_degrees: 180.0,
  }

  (
    made,
    Straightness {
      length: width / 5.0,
      tolerance: if is_tolerance { 1.0 - 1.5e-9 * width } else { 3.0 },
    },
  )
}

fn shaken(point: Point, noise: F64, edit rng: Rng) -> Point {
  point.plus(Point { x: rng.float() - 0.5, y: rng.float() - 0.5 }.times(noise))
}

fn snapped(point: Point, grid: F64) -> Point {
  if grid == 0.0 { return point }
  Point { x: (point.x / grid).round() * grid, y: (point.y / grid).round() * grid }
}
