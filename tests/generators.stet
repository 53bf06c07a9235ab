// Makes hard cases from a seed, for the tests and the larger comparisons. Some tests name a seed
// that once found a bug, so a generator has to go on making the same case from it.

import math { tau }
import random { Rng }
import ../demo/icon_set
import ../src/geometry { Handles, Node, Outline, Point }
import ../src/rounding { Decimals }
import ../src/straight { Straightness }

pub data Case { outline: Outline, allowed_error: F64, corner_degrees: F64 }

// As a test's parameter, these are a polygon's nodes, with any numbers at all.
pub type Places = List<(F64, F64)> where it.size <= 6

// Scaling an outline by two to this power rounds nothing.
pub type Exponent = Int where -900 <= it <= 900

pub fn one_of(choices: [F64], edit rng: Rng) -> F64 { choices[rng.below(choices.size)] }

// Returns an outline of up to `most_nodes`, of a sort that icons seldom have: wavy, flat, noisy,
// spiked, doubling back, with repeated nodes, or far from the origin.
pub fn odd(seed: u64, most_nodes: Size) -> Case {
  var rng = random.new(seed)
  count = 3 + rng.below(most_nodes - 2)
  radius = F64(count) / 6.0
  (petals, depth) = (F64(rng.below(12)), one_of([0.0, 0.03, 0.1, 0.4], edit rng))
  height = one_of([1.0, 1.0, 1.0, 0.5, 0.1, 0.0], edit rng)
  noise = one_of([0.0, 0.0, 0.01, 0.3, 1.0, 3.0], edit rng)
  backtrack = one_of([0.0, 0.0, 0.0, 8.0], edit rng)
  (is_traced, is_marred) = (rng.below(3) == 0, rng.below(2) == 0)
  offset = one_of([0.0, 0.0, 0.0, 0.0, 1e6, 1e15], edit rng)
  var outline = Outline.polygon(List.filled_by(count, i => {
    angle = tau * (F64(i) + backtrack * (F64(i) / 5.0).sin()) / F64(count)
    spike = if is_marred and rng.below(60) == 0 { 4.0 } else { 0.0 }
    reach = radius * (1.0 + depth * (petals * angle).cos()) + noise * rng.float() + spike
    (x, y) = (offset + reach * angle.cos(), offset + height * reach * angle.sin())
    if is_traced { Point { x: x.round(), y: y.round() } } else { Point { x, y } }
  }))

  if is_marred {
    for _ in 0..rng.below(4) {
      outline.nodes[rng.below(count)].is_pinned = true
      node = rng.below(count)
      edge = outline.edge(node)
      outline.nodes[node].handles = Handles { first: edge.at(0.6), second: edge.at(0.9) }
    }
  }

  Case {
    outline,
    allowed_error: one_of([0.0, 1e-4, 0.02, 0.3, 0.6, 1.0, 1.0, 2.0, 5.0, 100.0], edit rng),
    corner_degrees: one_of([35.0, 35.0, 10.0, 100.0, 180.0], edit rng),
  }
}

// Returns an oval whose pen keeps going back over its own track, so that one curve can pass near
// all of a stretch that zigzags. Its turns aren't corners, which would cut it into short runs.
pub fn doubling_back(seed: u64, most_nodes: Size) -> Case {
  var rng = random.new(seed)
  count = most_nodes / 2 + rng.below(most_nodes / 2)
  (swing, period) = (3.0 + 7.0 * rng.float(), 1.5 + 4.0 * rng.float())
  (radius, height) = (F64(count) / 6.0, [1.0, 0.5, 0.1][rng.below(3)])
  noise = [0.0, 0.3, 1.0][rng.below(3)]
  outline = Outline.polygon(List.filled_by(count, i => {
    angle = tau * (F64(i) + swing * (F64(i) / period).sin()) / F64(count)
    reach = radius + noise * rng.float()
    Point { x: reach * angle.cos(), y: height * reach * angle.sin() }
  }))

  Case { outline, allowed_error: 0.5 + 2.0 * rng.float(), corner_degrees: 180.0 }
}

// Returns a few curves with handles anywhere, cut into pieces. They have tight bends, loops and
// near cusps, where a fit is slow to settle.
pub fn freely_drawn(seed: u64) -> Case {
  var rng = random.new(seed)
  count = 2 + rng.below(4)
  nodes = List.filled_by(count, _ => Node {
    point: anywhere(edit rng),
    handles: Handles { first: anywhere(edit rng), second: anywhere(edit rng) },
  })

  pieces = F64(count * (3 + rng.below(12)))
  outline = icon_set.cut([Outline { nodes }], pieces, true)[0]
  Case { outline, allowed_error: 0.7 * (0.005).pow(rng.float()), corner_degrees: 35.0 }
}

fn anywhere(edit rng: Rng) -> Point { Point { x: rng.float(), y: rng.float() } }

// Returns an outline of up to `most_nodes` whose sides are hard to choose, and what to ask of them.
// A third are odd outlines, and the rest are made of legs.
pub fn with_sides(seed: u64, most_nodes: Size) -> (Case, Straightness) {
  var rng = random.new(seed)
  wanted = Straightness {
    length: one_of([1e-3, 1.0, 2.0, 3.0, 5.0, 10.0], edit rng),
    tolerance: one_of([0.0, 0.0, 0.002, 0.05, 0.25, 0.5, 1.0, 3.0, 1000.0], edit rng),
  }

  if rng.below(3) == 0 { return (odd(rng.next(), most_nodes), wanted) }
  made = Case {
    outline: of_legs(2 + rng.below(most_nodes - 1), edit rng),
    allowed_error: one_of([0.0, 3e-5, 0.02, 0.1, 0.3, 0.5, 1.0, 2.0, 100.0], edit rng),
    corner_degrees: one_of([35.0, 35.0, 100.0, 180.0], edit rng),
  }

  (made, wanted)
}

// The legs are level, upright, slanted or gently bent. They may be noisy, traced, pinned or made of
// curves, and may stand still or step back. The start is anywhere along one.
fn of_legs(count: Size, edit rng: Rng) -> Outline {
  noise = one_of([0.0, 0.0, 0.0, 1e-8, 0.002, 0.1, 0.6], edit rng)
  grid = one_of([0.0, 0.0, 0.001, 0.25, 1.0], edit rng)
  pin_odds = one_of([0.0, 0.0, 0.05, 0.3, 1.0], edit rng)
  curve_odds = one_of([0.0, 0.0, 0.1, 1.0], edit rng)
  stumble_odds = one_of([0.0, 0.0, 0.05, 0.3], edit rng)
  var points = List<Point>(), at = Point { x: 0.0, y: 0.0 }, turns = 0.0, bend = 0.0
  for _ in 0..count {
    if rng.below(4 + count / 8) == 0 {
      turns += one_of([0.25, 0.25, 0.125, 0.0, 0.01, -0.03, 0.49], edit rng)
      if rng.below(2) == 0 { turns = (4.0 * turns).round() / 4.0 }
      bend = one_of([0.0, 0.0, 0.0, 0.002, 0.05], edit rng)
    }

    turns += bend
    pace = if rng.chance(stumble_odds) { one_of([0.0, -0.3, -2.0, 4.0], edit rng) } else { 1.0 }
    step = Point { x: (tau * turns).cos().round_to(15), y: (tau * turns).sin().round_to(15) }
    at = at.plus(step.times(pace))
    points.push(snapped(shaken(at, noise, edit rng), grid))
  }

  start = rng.below(count)
  Outline {
    nodes: List.filled_by(count, i => {
      (point, next) = (points[(start + i) % count], points[(start + i + 1) % count])
      bulge = one_of([0.0, 0.0, noise, 0.3], edit rng)
      handles = Handles {
        first: shaken(point.toward(next, 0.3), bulge, edit rng),
        second: point.toward(next, one_of([0.7, 0.7, 1.0, 1.2], edit rng)),
      }

      is_curve = rng.chance(curve_odds)
      Node {
        point,
        handles: if is_curve { handles } else { none },
        is_pinned: rng.chance(pin_odds),
      }
    }),
  }
}

fn shaken(point: Point, noise: F64, edit rng: Rng) -> Point {
  point.plus(Point { x: rng.float() - 0.5, y: rng.float() - 0.5 }.times(noise))
}

fn snapped(point: Point, grid: F64) -> Point {
  if grid == 0.0 { return point }
  Point { x: (point.x / grid).round() * grid, y: (point.y / grid).round() * grid }
}

// Returns a box whose top edge has `count` nodes, and bumps that are a hair too high for most of
// the sides along it. They may be one or many, and break the allowed error or the tolerance.
pub fn ragged(seed: u64, count: Size) -> (Case, Straightness) {
  var rng = random.new(seed)
  width = 3000.0 + 9000.0 * rng.float()
  bumps = Bumps.all[rng.below(Bumps.all.size)]
  (bump_odds, pin_odds) = (one_of([0.0, 0.01, 0.3], edit rng), one_of([0.0, 0.0, 2.0], edit rng))
  sure_bump = if bumps == :after_a_crowd { count / 2 } else { count / 4 + rng.below(count / 2) }
  pose = Pose {
    angle: one_of([0.0, 0.0, 0.5], edit rng),
    offset: one_of([0.0, 0.0, 1e15], edit rng),
  }

  var nodes = List.filled_by(count, i => {
    share = F64(i) / F64(count)
    (x, y) = (width * share, if i == sure_bump or rng.chance(bump_odds) { 1.0 } else { 0.0 })
    (place, handle): (Point, Point?) = match bumps {
      :level => (pose.at(x, y), none)
      :growing => (pose.at(x, y * (1.0 + 1e-7 * share)), none)
      :after_a_crowd => (pose.at(if i <= sure_bump { share } else { x }, 1.5 * y), none)
      :in_handles => (pose.at(x, 0.0), pose.at(x, y))
      :overshooting => (pose.at(x, 0.0), pose.at(x + width / F64(count) + 0.8, 0.8))
    }

    handles = handle.map(at => Handles { first: at, second: at })
    Node { point: place, handles, is_pinned: rng.chance(pin_odds / F64(count)) }
  })

  for (x, y) in [(width, 0.0), (width, 500.0), (0.0, 500.0)] {
    nodes.push(Node { point: pose.at(x, y) })
  }

  // Both limits have a margin for rounding that grows with a side's length.
  (allowed_error, tolerance) = if nodes[0].handles is not none or rng.below(3) == 0 {
    (5.0, 1.0 - 1.5e-9 * width)
  } else {
    (1.0 + one_of([0.0, 3e-7], edit rng) * width, 3.0)
  }

  made = Case { outline: Outline { nodes }, allowed_error, corner_degrees: 180.0 }
  (made, Straightness { length: width / 5.0, tolerance })
}

type Bumps = level | growing | after_a_crowd | in_handles | overshooting

// Far from the origin, it's the plain check that refuses a side.
data Pose { angle: F64, offset: F64 }

fn Pose.at(self, x: F64, y: F64) -> Point {
  (cos, sin) = (@angle.cos(), @angle.sin())
  Point { x: @offset + x * cos - y * sin, y: @offset + x * sin + y * cos }
}

// Most are so few that rounding moves a handle by about the allowed error, or about its own length.
const decimal_choices: List<Decimals> = [0, 0, 0, 0, 1, 1, 1, 2, 2, 3, 6, 9]

// Returns an outline whose curves are hard to round, and the sides and decimals to ask for. It has
// up to `most_nodes`, unless it's freely drawn.
pub fn with_decimals(seed: u64, most_nodes: Size) -> (Case, Straightness?, Decimals) {
  var rng = random.new(seed)
  decimals = decimal_choices[rng.below(decimal_choices.size)]
  (with_legs, wanted) = with_sides(rng.next(), most_nodes)
  match rng.below(5) {
    0 => (doubling_back(rng.next(), most_nodes), none, decimals)
    1 => (freely_drawn(rng.next()), none, decimals)
    2 => (odd(rng.next(), most_nodes), none, decimals)
    else => (with_legs, wanted, decimals)
  }
}
