// Compares the package with the plain version of it in reference/. That one follows the same rules,
// sides and decimals too, but takes a node at a time, on one core, and is not to be made faster. A
// change to a rule is made in both.

import fewer { Outline, Point, Straightness }
import ../src/rounding { Decimals }
import ./reference/simplifying

// Says whether every bit of the two answers is the same.
pub fn agrees(
  outline: Outline,
  allowed_error: F64,
  corner_degrees: F64 = 35.0,
  straight_sides: Straightness? = none,
  decimals: Decimals? = none,
) -> Bool {
  fast = fewer.simplify([outline], allowed_error, corner_degrees, straight_sides, decimals)[0]
  slow = simplifying.simplify(outline, allowed_error, corner_degrees, straight_sides, decimals)
  fast.sources == slow.sources
    and fast.corners == slow.corners
    and fast.sides == slow.sides
    and bits_of(fast.outline) == bits_of(slow.outline)
    and fast.worst.map(mark => (bits(mark.sample), bits(mark.nearest), mark.error.bits()))
      == slow.worst.map(mark => (bits(mark.sample), bits(mark.nearest), mark.error.bits()))
}

type Bits = (u64, u64)

fn bits(point: Point) -> Bits { (point.x.bits(), point.y.bits()) }

fn bits_of(outline: Outline) -> List<(Bits, (Bits, Bits)?, Bool)> {
  outline.nodes.map(node => {
    handles = node.handles.map(both => (bits(both.first), bits(both.second)))
    (bits(node.point), handles, node.is_pinned)
  })
}
