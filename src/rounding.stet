// Rounds a new curve's handles to the number of decimals that a caller asks for.

import ./geometry { Curve, Point }

pub type Decimals = Int where 0 <= it <= 9

const powers_of_ten = [1.0, 1e1, 1e2, 1e3, 1e4, 1e5, 1e6, 1e7, 1e8, 1e9]

// From 2^53 of the last decimal's units on, doubles are more than a unit apart. So each of them is
// the nearest to some number with that many decimals, and already prints with no more.
const most_units = 9_007_199_254_740_992.0

// It's the double for a whole number of the last decimal's units, or too large to have more.
spec fn has_decimals(number: F64, decimals: Decimals) -> Bool {
  power = powers_of_ten[decimals]
  number.abs() * power >= most_units or any units: Int { number == F64(units) / power }
}

// It has no more decimals than that, unless it's the node's, and it isn't a negative zero.
spec fn is_short(number: F64, of_node: F64, decimals: Decimals) -> Bool {
  (number == of_node or has_decimals(number, decimals)) and not identical(number, -0.0)
}

spec fn is_rounded(handle: Point, node: Point, decimals: Decimals) -> Bool {
  is_short(handle.x, node.x, decimals) and is_short(handle.y, node.y, decimals)
}

// A line has nothing to round, and nor has any curve if no decimals were asked for.
pub spec fn has_rounded_handles(curve: Curve, asked: Int?) -> Bool {
  decimals = asked else return true
  handles = curve.handles else return true
  0 <= decimals <= 9
    and is_rounded(handles.first, curve.start, decimals)
    and is_rounded(handles.second, curve.end, decimals)
}

// An x or y that the handle shares with its node stays, so that it's still level or upright.
pub fn round_handle(handle: Point, node: Point, decimals: Decimals) -> Point {
  claim never panics
  claim if result.is_finite() { is_rounded(result, node, decimals) }
  claim (handle.x != node.x or result.x == node.x) and (handle.y != node.y or result.y == node.y)

  x = if handle.x == node.x { handle.x } else { round(handle.x, decimals) }
  y = if handle.y == node.y { handle.y } else { round(handle.y, decimals) }

  // Adding zero turns -0 into 0.
  Point { x: x + 0.0, y: y + 0.0 }
}

// Returns the nearest number with that many decimals. A half goes away from zero. `F64.round_to`
// won't do, since it rounds twice, and so can go the wrong way near a half.
fn round(number: F64, decimals: Decimals) -> F64 {
  claim result.is_nan() or has_decimals(result, decimals)

  power = powers_of_ten[decimals]
  units = number.abs() * power
  if not (units < most_units) { return number }
  lost = number.abs().mul_add(power, -units)  // This is exactly what the product left out.
  below = units.to_int(0, 1 << 53) else panic("it's less than `most_units`")
  nearest = below + Int(lost >= 0.5 - (units - F64(below)))
  F64(if number < 0.0 { -nearest } else { nearest }) / power
}
