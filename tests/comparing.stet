// Compares the package with the version in reference/, which is the package as it was before it was
// tuned. That one takes a node at a time, on one core, and is not to be made faster. A mend that
// changes answers is made in both.

import fewer { Outline, Point, Straightness }
import math { tau }
import random { Rng }
import ../src/rounding { Decimals }
import ./reference/simplifying

// Says whether every bit of the two answers is the same.
pub fn agrees(
  outline: Outline,
  allowed_error: F64,
  corner_degrees: F64 = 35.0,
  straight_sides: Straightness? = none,
  decimals: Decimals? = none,
) -> Bool {
  fast = fewer.simplify([outline], allowed_error, corner_degrees, straight_sides, decimals)[0]
  slow = simplifying.simplify(outline, allowed_error, corner_degrees, straight_sides, decimals)
  fast.sources == slow.sources
    and fast.corners == slow.corners
    and fast.sides == slow.sides
    and bits_of(fast.outline) == bits_of(slow.outline)
    and fast.worst.map(mark => (bits(mark.sample), bits(mark.nearest), mark.error.bits()))
      == slow.worst.map(mark => (bits(mark.sample), bits(mark.nearest), mark.error.bits()))
}

type Bits = (u64, u64)

fn bits(point: Point) -> Bits { (point.x.bits(), point.y.bits()) }

fn bits_of(outline: Outline) -> List<(Bits, (Bits, Bits)?, Bool)> {
  outline.nodes.map(node => {
    handles = node.handles.map(both => (bits(both.first), bits(both.second)))
    (bits(node.point), handles, node.is_pinned)
  })
}

pub data Case { outline: Outline, allowed_error: F64, corner_degrees: F64 }

// Returns an outline of up to `most_nodes`, of a sort that icons seldom have: wavy, flat, noisy,
// spiked, doubling back, with repeated nodes, or far from the origin.
pub fn odd_case(seed: u64, most_nodes: Size) -> Case {
  var rng = random.new(seed)
  count = 3 + rng.below(most_nodes - 2)
  radius = F64(count) / 6.0
  (petals, depth) = (F64(rng.below(12)), one_of([0.0, 0.03, 0.1, 0.4], edit rng))
  height = one_of([1.0, 1.0, 1.0, 0.5, 0.1, 0.0], edit rng)
  noise = one_of([0.0, 0.0, 0.01, 0.3, 1.0, 3.0], edit rng)
  backtrack = one_of([0.0, 0.0, 0.0, 8.0], edit rng)
  (is_traced, is_marred) = (rng.below(3) == 0, rng.below(2) == 0)
  offset = one_of([0.0, 0.0, 0.0, 0.0, 1e6, 1e15], edit rng)
  var outline = Outline.polygon(List.filled_by(count, i => {
    angle = tau * (F64(i) + backtrack * (F64(i) / 5.0).sin()) / F64(count)
    spike = if is_marred and rng.below(60) == 0 { 4.0 } else { 0.0 }
    reach = radius * (1.0 + depth * (petals * angle).cos()) + noise * rng.float() + spike
    (x, y) = (offset + reach * angle.cos(), offset + height * reach * angle.sin())
    if is_traced { Point { x: x.round(), y: y.round() } } else { Point { x, y } }
  }))

  if is_marred {
    for _ in 0..rng.below(4) {
      outline.nodes[rng.below(count)].is_pinned = true
      node = rng.below(count)
      edge = outline.edge(node)
      outline.nodes[node].handles = fewer.Handles { first: edge.at(0.6), second: edge.at(0.9) }
    }
  }

  Case {
    outline,
    allowed_error: one_of([0.0, 1e-4, 0.02, 0.3, 0.6, 1.0, 1.0, 2.0, 5.0, 100.0], edit rng),
    corner_degrees: one_of([35.0, 35.0, 10.0, 100.0, 180.0], edit rng),
  }
}

pub fn one_of(choices: [F64], edit rng: Rng) -> F64 { choices[rng.below(choices.size)] }
